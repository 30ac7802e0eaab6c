// Chooses a projected policy's trails: one for each cause and result, whatever their periods.
part best_trails_rules

import ./groups {
  Origin, have_same_cause, have_same_result, name_of, origin_of, result_name, site_of,
}
import ./model { Model }
import ./tape { Tape }
import ./trail { Trail, is_due }

pub fn choose(model: Model, tape: Tape) -> List<Trail> {
  require every target in model.results { target < tape.entries.size }

  claim is_choice_for(result, model, tape)
  claim shows_each_break(result, model, tape) by { choice_shows_each_break(result, model, tape) }

  one_each(model, candidates(model, tape))
}

// Finds trails that include the best for each cause and result.
fn candidates(model: Model, tape: Tape) -> List<Trail> {
  require every target in model.results { target < tape.entries.size }

  claim every found in result { is_due(tape, model.results, found) }
  claim every due: Trail {
    if is_due(tape, model.results, due) { is_covered(result, model, due) }
  }

  // A contradiction withholds the blame period by period, so each has to be traced by itself.
  if tape.entries.any(entry => entry.contradiction is not none) {
    return trail.trace_all(tape, model.results)
  }

  if tape.entries.all(entry => entry.value.is_finite()) { return [] }

  var trails = List<Trail>()
  by_name = model.results.group_by(step => copy model.site(step).name)
  prove every name, periods in by_name {
    every step in periods { model.results.has(step) and name_of(model, step) == name }
  }

  results = by_name.values()
  prove every target in model.results {
    any periods in results { periods.has(target) }
  }

  is_troubled = trail.troubled(tape)
  for at, periods in results {
    invariant every due: Trail {
      if is_due(tape, model.results, due)
          and due.result is some(target)
          and any done in results[..at] { done.has(target) } {
        has_match(trails, model, due)
      }
    }

    if periods.any(step => is_troubled[step]) {
      trails.append(best_from_each_step(model, tape, periods))
    }
  }

  trails
}

fn best_from_each_step(model: Model, tape: Tape, periods: [Size]) -> List<Trail> {
  require tape.entries.size == model.steps.size
  require every target in periods { target < tape.entries.size }
  proved require are_periods(periods, model)
  proved require every entry in tape.entries { entry.contradiction is none }
  proved require any target in periods { trail.has_trouble_behind(tape, target) }

  claim every found in result { is_due(tape, model.results, found) }
  claim every due: Trail {
    if is_due(tape, model.results, due) and due.result is some(target) and periods.has(target) {
      has_match(result, model, due)
    }
  }

  trails = trail.trace_together(tape, periods, found => preference(model, found))

  prove every found in trails {
    every due: Trail {
      if is_due(tape, periods, due) and found.start == due.start { are_rivals(model, found, due) }
    }
  }

  prove every due: Trail {
    if is_due(tape, periods, due) {
      any found in trails {
        found.start == due.start and standing(model, found) <= standing(model, due)
      }
    }
  }

  trails
}

// Keeps the best blamed trail for each cause and result, and every contradiction.
fn one_each(model: Model, trails: [Trail]) -> List<Trail> {
  claim every found in result { trails.has(found) }
  claim every found in trails { is_covered(result, model, found) }
  claim has_no_rivals(result, model)

  var best = Map<(Origin, Text?), Trail>()
  for at, found in trails {
    invariant every pair, kept in best {
      trails.has(kept) and kept.verdict is :blamed(_) and is_pair_of(pair, model, kept)
    }

    invariant every done in trails[..at] {
      done.verdict is :withheld(_) or any pair, kept in best {
        is_pair_of(pair, model, done) and standing(model, kept) <= standing(model, done)
      }
    }

    if found.verdict is :withheld(_) { continue }
    pair = (origin_of(model, found), result_name(model, found))
    if best.get(pair) is some(rival) and preference(model, rival) <= preference(model, found) {
      continue
    }

    best[pair] = found
  }

  chosen = Set.of(best.values())
  prove every found in trails {
    if chosen.has(found) {
      any _, kept in best { kept == found }
    }
  }

  prove every pair, kept in best {
    every other, rival in best {
      if are_rivals(model, kept, rival) { pair == other and kept == rival }
    }
  }

  trails.filter(found => found.verdict is :withheld(_) or chosen.has(found))
}

// The lowest is best. In one period, only the additions of a sum differ by `start`.
data Preference {
  is_hidden: Bool,
  distance: Int,
  cause_period: Int,
  start: Size,
  result_period: Int,
}

Preference is Ordered

fn preference(model: Model, found: Trail) -> Preference {
  claim result == standing(model, found)

  (from, to) = (model.steps[found.start].period, model.steps[found.target()].period)
  Preference {
    is_hidden: found.is_hidden,
    distance: if from is some(first) and to is some(last) { (last - first).abs() } else { 0 },
    cause_period: from else 0,
    start: found.start,
    result_period: to else 0,
  }
}
