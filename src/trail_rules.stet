// What trail.stet promises its callers.
part of trail

// All that `trace_all` claims of its trails, for other modules to pass on.
pub spec fn is_account_of(trails: [Trail], tape: Tape, results: [Size]) -> Bool {
  opaque

  (every target in results {
    misses_nothing(tape, target, trails) and finds_each_origin(tape, target, trails)
  })
    and (every found in trails {
      is_fair(tape, found) and is_true_to_harm(tape, found) and is_about(results, found)
    })
    and tells_each_contradiction(tape, trails)
}

// A trail leads to one of the results, if to any, and only a blamed one can be hidden.
spec fn is_about(results: [Size], found: Trail) -> Bool {
  (found.verdict is :blamed(_) or not found.is_hidden)
    and if found.result is some(target) { results.has(target) }
}

pub spec fn damages_one_of(tape: Tape, step: Size, others: [Size]) -> Bool {
  any other in others {
    other < tape.entries.size and leads_to(tape, :damage, step, other)
  }
}

// What can be said of any choice among the trails. Each blamed one is due, and no contradiction is
// lost or made up.
pub spec fn is_honest(trails: [Trail], tape: Tape, results: [Size]) -> Bool {
  (every found in trails {
    is_fair(tape, found)
      and is_about(results, found)
      and (found.verdict is :withheld(_) or is_due(tape, results, found))
  })
    and tells_each_contradiction(tape, trails)
    and every target in results {
      every step, entry in tape.entries {
        if entry.contradiction is not none and leads_to(tape, :operand, step, target) {
          any found in trails {
            found.start == step
              and found.result == target
              and found.verdict is :withheld(_)
              and not found.is_hidden
          }
        }
      }
    }
}

// The user hears of every contradiction, even one that no result depends on.
spec fn tells_each_contradiction(tape: Tape, trails: [Trail]) -> Bool {
  every step, entry in tape.entries {
    entry.contradiction is none
      or any found in trails { found.start == step and found.verdict is :withheld(_) }
  }
}

pub spec fn is_disputed(tape: Tape, target: Size) -> Bool {
  any step, entry in tape.entries {
    leads_to(tape, :operand, step, target) and entry.contradiction is not none
  }
}

// The target depends on an infinity, a NaN or a contradiction.
pub spec fn has_trouble_behind(tape: Tape, target: Size) -> Bool {
  any step, entry in tape.entries {
    leads_to(tape, :operand, step, target)
      and (not entry.value.is_finite() or entry.contradiction is not none)
  }
}

spec fn has_trail(trails: [Trail], start: Size, target: Size) -> Bool {
  any found in trails { found.start == start and found.result == target }
}

// The trails have all that the user has to be told about one result.
spec fn misses_nothing(tape: Tape, target: Size, trails: [Trail]) -> Bool {
  every step, entry in tape.entries {
    if leads_to(tape, :operand, step, target) {
      is_broken = not entry.value.is_finite()
      is_origin = is_broken and entry.health is :began(_) and not is_disputed(tape, target)

      // A broken result has a trail that explains it, and a broken step has one even if it's
      // hidden.
      (not is_broken or any found in trails {
        found.result == target and (step != target or not found.is_hidden)
      }) and (not (is_origin or entry.contradiction is not none) or has_trail(trails, step, target))
    }
  }
}

// Blame only goes to a step behind the result that began some trouble, and never if the result is
// in dispute. A step that's blamed for an infinity or a NaN had finite operands.
spec fn is_fair(tape: Tape, found: Trail) -> Bool {
  if found.start >= tape.entries.size { return false }
  entry = tape.entries[found.start]
  match found.verdict {
    :blamed(cause) => entry.health == :began(cause)
      and found.result is some(target)
      and leads_to(tape, :operand, found.start, target)
      and not is_disputed(tape, target)
      and (entry.value.is_finite()
        or every operand in entry.operands { tape.entries[operand].value.is_finite() })
    :withheld(contradiction) => entry.contradiction == contradiction
  }
}

// Whether `to` is `from`, or is worked out from it along links of this kind.
spec fn leads_to(tape: Tape, link: Link, from: Size, to: Size) -> Bool {
  decreases tape.entries.size - from

  from == to or any user in 0..tape.entries.size {
    user > from and links(tape.entries[user], link).has(from) and leads_to(tape, link, user, to)
  }
}

// The step's damage, which may be a false zero, reaches an infinity or a NaN behind the target.
spec fn does_harm(tape: Tape, target: Size, step: Size) -> Bool {
  any broken, entry in tape.entries {
    not entry.value.is_finite()
      and leads_to(tape, :operand, broken, target)
      and leads_to(tape, :damage, step, broken)
  }
}

// Each step that began some harm has a trail, even if its own value is finite.
spec fn finds_each_origin(tape: Tape, target: Size, trails: [Trail]) -> Bool {
  is_disputed(tape, target) or every step, entry in tape.entries {
    if entry.health is :began(_) and does_harm(tape, target, step) {
      has_trail(trails, step, target)
    }
  }
}

// A carrier takes the damage toward a break, or else takes what broke toward the target, even if
// the trouble is hidden by then.
spec fn is_carrier(tape: Tape, start: Size, target: Size, step: Size) -> Bool {
  (leads_to(tape, :damage, start, step) and does_harm(tape, target, step))
    or (leads_to(tape, :operand, step, target) and any broken, entry in tape.entries {
      not entry.value.is_finite()
        and leads_to(tape, :operand, broken, target)
        and leads_to(tape, :damage, start, broken)
        and leads_to(tape, :operand, broken, step)
    })
}

// A step that's blamed did harm, and its trail is called hidden unless the damage broke the result
// itself.
spec fn is_true_to_harm(tape: Tape, found: Trail) -> Bool {
  opaque

  target = found.result else return true
  target < tape.entries.size
    and if found.verdict is :blamed(_) {
      does_harm(tape, target, found.start)
        and found.is_hidden
          == (tape.entries[target].value.is_finite()
            or not leads_to(tape, :damage, found.start, target))
    }
}

// It's a blamed trail that one of the targets should have, whether or not it's then chosen.
pub spec fn is_due(tape: Tape, targets: [Size], found: Trail) -> Bool {
  opaque

  found.result is some(target)
    and targets.has(target)
    and target < tape.entries.size
    and found.start < tape.entries.size
    and found.verdict is :blamed(cause)
    and tape.entries[found.start].health == :began(cause)
    and not is_disputed(tape, target)
    and does_harm(tape, target, found.start)
    and found.is_hidden
      == (tape.entries[target].value.is_finite()
        or not leads_to(tape, :damage, found.start, target))
}

// These are exactly the steps that passed the trail's trouble along, in order.
spec fn are_carriers(steps: [Size], tape: Tape, found: Trail) -> Bool {
  target = found.result else return steps.size == 0
  is_rising(steps)
    and (every step in steps { found.start < step < tape.entries.size })
    and every step in found.start + 1..tape.entries.size {
      steps.has(step) == match found.verdict {
        :blamed(_) => is_carrier(tape, found.start, target, step)
        :withheld(_) =>
          leads_to(tape, :operand, step, target) and leads_to(tape, :operand, found.start, step)
      }
    }
}

spec fn is_rising(steps: [Size]) -> Bool {
  every at in 1..steps.size { steps[at - 1] < steps[at] }
}
