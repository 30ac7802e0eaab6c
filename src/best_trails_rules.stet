// The terms in which best_trails.stet states its claims.
part of best_trails

// Each cause and result that some period calls for has one trail, and none of theirs is better.
// Every contradiction's trail is kept.
pub spec fn is_choice_for(trails: [Trail], model: Model, tape: Tape) -> Bool {
  (every found in trails { is_due(tape, model.results, found) })
    and has_no_rivals(trails, model)
    and every due: Trail {
      if is_due(tape, model.results, due) { is_covered(trails, model, due) }
    }
}

// If a result is broken in any period, it has a trail that isn't hidden.
pub spec fn shows_each_break(trails: [Trail], model: Model, tape: Tape) -> Bool {
  every target in model.results {
    if target < tape.entries.size and not tape.entries[target].value.is_finite() {
      any found in trails {
        not found.is_hidden and name_of(model, found.result) == name_of(model, target)
      }
    }
  }
}

spec fn are_rivals(model: Model, first: Trail, second: Trail) -> Bool {
  have_same_cause(model, first, second) and have_same_result(model, first, second)
}

spec fn is_pair_of(pair: (Origin, Text?), model: Model, found: Trail) -> Bool {
  site_of(model, found) == pair.0.site
    and found.verdict == pair.0.verdict
    and name_of(model, found.result) == pair.1
}

// The steps all belong to one result.
spec fn are_periods(steps: [Size], model: Model) -> Bool {
  every step in steps {
    model.results.has(step)
      and every other in steps { name_of(model, other) == name_of(model, step) }
  }
}

spec fn has_no_rivals(trails: [Trail], model: Model) -> Bool {
  every first in trails {
    every second in trails {
      first == second or first.verdict is :withheld(_) or not are_rivals(model, first, second)
    }
  }
}

// A contradiction's trail has to be there itself. For a blamed one, a rival that's as good will do.
spec fn is_covered(trails: [Trail], model: Model, due: Trail) -> Bool {
  if due.verdict is :withheld(_) { trails.has(due) } else { has_match(trails, model, due) }
}

spec fn has_match(trails: [Trail], model: Model, due: Trail) -> Bool {
  any found in trails {
    are_rivals(model, found, due) and standing(model, found) <= standing(model, due)
  }
}

spec fn standing(model: Model, found: Trail) -> Preference {
  from = model.steps.get(found.start)?.period
  to = if found.result is some(target) { model.steps.get(target)?.period } else { none }
  Preference {
    is_hidden: found.is_hidden,
    distance: if from is some(first) and to is some(last) {
      max(first, last) - min(first, last)
    } else {
      0
    },
    cause_period: from else 0,
    start: found.start,
    result_period: to else 0,
  }
}

proof fn choice_shows_each_break(trails: [Trail], model: Model, tape: Tape) {
  require is_choice_for(trails, model, tape)
  claim shows_each_break(trails, model, tape)

  prove every target in model.results {
    if target < tape.entries.size and not tape.entries[target].value.is_finite() {
      any found in trails {
        not found.is_hidden and name_of(model, found.result) == name_of(model, target)
      }
    }
  } by {
    trail.break_has_a_trail(tape, model.results, target, target)
  }
}
