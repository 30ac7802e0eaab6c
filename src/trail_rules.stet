// What trail.stet promises. `is_due` says which trails a policy should have, and `are_carriers`
// says which steps belong on each. The lemmas at the end say what that means for the user.
part of trail

// Whether a policy with these results should have the trail, before any repeats are left out.
pub spec fn is_due(tape: Tape, results: [Size], found: Trail) -> Bool {
  opaque

  if found.result is some(target) {
    results.has(target) and is_due_for(tape, target, found)
  } else {
    reports_contradiction(tape, found)
      and not any target in results { leads_to(tape, :operand, found.start, target) }
  }
}

// A result has a trail from each contradiction that it depends on. If there's none, it has one from
// each step that began some harm to it, which is hidden unless that damage broke the result itself.
spec fn is_due_for(tape: Tape, target: Size, found: Trail) -> Bool {
  if found.result != target or max(found.start, target) >= tape.entries.size { return false }
  match found.verdict {
    :withheld(_) =>
      reports_contradiction(tape, found) and leads_to(tape, :operand, found.start, target)
    :blamed(cause) => not is_disputed(tape, target)
      and tape.entries[found.start].health == :began(cause)
      and does_harm(tape, target, found.start)
      and found.is_hidden
        == (tape.entries[target].value.is_finite()
          or not leads_to(tape, :damage, found.start, target))
  }
}

spec fn reports_contradiction(tape: Tape, found: Trail) -> Bool {
  found.start < tape.entries.size
    and found.verdict is :withheld(contradiction)
    and tape.entries[found.start].contradiction == contradiction
    and not found.is_hidden
}

pub spec fn are_just_those_due(trails: [Trail], tape: Tape, results: [Size]) -> Bool {
  (every found in trails { is_due(tape, results, found) }) and every due: Trail {
    if is_due(tape, results, due) { trails.has(due) }
  }
}

// These are exactly the steps that passed the trail's trouble along, in order.
spec fn are_carriers(steps: [Size], tape: Tape, found: Trail) -> Bool {
  target = found.result else return steps.size == 0
  is_rising(steps)
    and (every step in steps { found.start < step < tape.entries.size })
    and every step in found.start + 1..tape.entries.size {
      steps.has(step) == match found.verdict {
        :blamed(_) => is_carrier(tape, found.start, target, step)
        :withheld(_) =>
          leads_to(tape, :operand, step, target) and leads_to(tape, :operand, found.start, step)
      }
    }
}

// A carrier takes the damage toward a break, or else takes what broke toward the target, even if
// the trouble is hidden by then.
spec fn is_carrier(tape: Tape, start: Size, target: Size, step: Size) -> Bool {
  (leads_to(tape, :damage, start, step) and does_harm(tape, target, step))
    or (leads_to(tape, :operand, step, target) and any broken, entry in tape.entries {
      not entry.value.is_finite()
        and leads_to(tape, :operand, broken, target)
        and leads_to(tape, :damage, start, broken)
        and leads_to(tape, :operand, broken, step)
    })
}

spec fn is_rising(steps: [Size]) -> Bool {
  every at in 1..steps.size { steps[at - 1] < steps[at] }
}

// Whether `to` is `from`, or is worked out from it along links of this kind.
spec fn leads_to(tape: Tape, link: Link, from: Size, to: Size) -> Bool {
  decreases tape.entries.size - from

  from == to or any user in 0..tape.entries.size {
    user > from and links(tape.entries[user], link).has(from) and leads_to(tape, link, user, to)
  }
}

// The step's damage, which may be a false zero, reaches an infinity or a NaN behind the target.
spec fn does_harm(tape: Tape, target: Size, step: Size) -> Bool {
  any broken, entry in tape.entries {
    not entry.value.is_finite()
      and leads_to(tape, :operand, broken, target)
      and leads_to(tape, :damage, step, broken)
  }
}

// The target depends on a contradiction.
spec fn is_disputed(tape: Tape, target: Size) -> Bool {
  any step, entry in tape.entries {
    leads_to(tape, :operand, step, target) and entry.contradiction is not none
  }
}

// The target depends on an infinity, a NaN or a contradiction.
pub spec fn has_trouble_behind(tape: Tape, target: Size) -> Bool {
  any step, entry in tape.entries {
    leads_to(tape, :operand, step, target)
      and (not entry.value.is_finite() or entry.contradiction is not none)
  }
}

pub spec fn damages_one_of(tape: Tape, step: Size, others: [Size]) -> Bool {
  any other in others {
    other < tape.entries.size and leads_to(tape, :damage, step, other)
  }
}

// Blame only goes to a step that the result depends on. A step that's blamed for an infinity or a
// NaN had finite operands, so it didn't just pass one along.
pub proof fn blame_goes_where_trouble_began(tape: Tape, results: [Size], found: Trail) {
  require is_due(tape, results, found), found.verdict is :blamed(_)
  claim found.result is some(target) and leads_to(tape, :operand, found.start, target)
  claim tape.entries[found.start].value.is_finite()
    or every operand in tape.entries[found.start].operands {
      tape.entries[operand].value.is_finite()
    }

  if found.result is some(target) {
    harm_is_behind(tape, target, found.start)
    prove every operand in tape.entries[found.start].operands {
      not is_unexplained(tape.entries[operand])
    } by {
      unexplained_means_disputed(tape, target, operand)
    }
  }
}

// A result that depends on an infinity or a NaN has a trail, even if it looks innocent. It comes
// from where that break began, unless the result is in dispute. If the result is itself the break,
// the trail isn't hidden.
pub proof fn break_has_a_trail(tape: Tape, results: [Size], target: Size, broken: Size) {
  require results.has(target), target < tape.entries.size, broken < tape.entries.size
  claim if not tape.entries[broken].value.is_finite() and leads_to(tape, :operand, broken, target) {
    any due: Trail {
      is_due(tape, results, due)
        and due.result == target
        and (due.verdict is :withheld(_) or leads_to(tape, :damage, due.start, broken))
        and (broken != target or not due.is_hidden)
    }
  }

  if tape.entries[broken].value.is_finite() or not leads_to(tape, :operand, broken, target) {
    return
  }

  if is_disputed(tape, target) {
    prove every start, entry in tape.entries {
      if entry.contradiction is some(contradiction) and leads_to(tape, :operand, start, target) {
        is_due(tape, results, Trail { start, verdict: :withheld(contradiction), result: target })
      }
    }
  } else {
    unexplained_means_disputed(tape, target, broken)
    damage_began(tape, broken, broken)
    prove every start, entry in tape.entries {
      if entry.health is :began(cause) and leads_to(tape, :damage, start, broken) {
        is_hidden =
          tape.entries[target].value.is_finite() or not leads_to(tape, :damage, start, target)
        is_due(tape, results, Trail { start, verdict: :blamed(cause), result: target, is_hidden })
      }
    }
  }
}

// A result that's a guess has a trail from the source of a NaN behind it, unless it's in dispute.
pub proof fn guess_has_a_trail(tape: Tape, results: [Size], target: Size) {
  require results.has(target), target < tape.entries.size
  claim if tape.entries[target].nans.size > 0 {
    any due: Trail {
      is_due(tape, results, due)
        and due.result == target
        and (due.verdict is :withheld(_)
          or damages_one_of(tape, due.start, tape.entries[target].nans))
    }
  }

  if tape.entries[target].nans.first() is some(nan) {
    nan_is_behind(tape, target, target, nan)
    break_has_a_trail(tape, results, target, nan)
  }
}

// The user hears of every contradiction, even one that no result depends on.
pub proof fn contradiction_has_a_trail(tape: Tape, results: [Size], start: Size) {
  require start < tape.entries.size, every target in results { target < tape.entries.size }
  claim if tape.entries[start].contradiction is not none {
    any due: Trail {
      is_due(tape, results, due) and due.start == start and due.verdict is :withheld(_)
    }
  }

  if tape.entries[start].contradiction is some(contradiction) {
    unused = Trail { start, verdict: :withheld(contradiction) }
    prove is_due(tape, results, unused)
      or any target in results { is_due(tape, results, Trail { ..unused, result: target }) }
  }
}
