// The terms in which trail.stet states its claims, and the lemmas that prove them.
part of trail

// All that `trace_all` claims of its trails, for other modules to pass on.
pub spec fn is_account_of(trails: [Trail], tape: Tape, results: [Size]) -> Bool {
  opaque

  (every target in results {
    misses_nothing(tape, target, trails) and finds_each_origin(tape, target, trails)
  })
    and (every found in trails {
      is_fair(tape, found) and is_true_to_harm(tape, found) and is_about(results, found)
    })
    and tells_each_contradiction(tape, trails)
}

// A trail leads to one of the results, if to any, and only a blamed one can be hidden.
spec fn is_about(results: [Size], found: Trail) -> Bool {
  (found.verdict is :blamed(_) or not found.is_hidden)
    and if found.result is some(target) { results.has(target) }
}

pub spec fn damages_one_of(tape: Tape, step: Size, others: [Size]) -> Bool {
  any other in others {
    other < tape.entries.size and leads_to(tape, :damage, step, other)
  }
}

// What can be said of any choice among the trails. Each blamed one is due, and no contradiction is
// lost or made up.
pub spec fn is_honest(trails: [Trail], tape: Tape, results: [Size]) -> Bool {
  (every found in trails {
    is_fair(tape, found)
      and is_about(results, found)
      and (found.verdict is :withheld(_) or is_due(tape, results, found))
  })
    and tells_each_contradiction(tape, trails)
    and every target in results {
      every step, entry in tape.entries {
        if entry.contradiction is not none and leads_to(tape, :operand, step, target) {
          any found in trails {
            found.start == step
              and found.result == target
              and found.verdict is :withheld(_)
              and not found.is_hidden
          }
        }
      }
    }
}

// The user hears of every contradiction, even one that no result depends on.
spec fn tells_each_contradiction(tape: Tape, trails: [Trail]) -> Bool {
  every step, entry in tape.entries {
    entry.contradiction is none
      or any found in trails { found.start == step and found.verdict is :withheld(_) }
  }
}

pub spec fn is_disputed(tape: Tape, target: Size) -> Bool {
  any step, entry in tape.entries {
    leads_to(tape, :operand, step, target) and entry.contradiction is not none
  }
}

// The target depends on an infinity, a NaN or a contradiction.
pub spec fn has_trouble_behind(tape: Tape, target: Size) -> Bool {
  any step, entry in tape.entries {
    leads_to(tape, :operand, step, target)
      and (not entry.value.is_finite() or entry.contradiction is not none)
  }
}

spec fn has_trail(trails: [Trail], start: Size, target: Size) -> Bool {
  any found in trails { found.start == start and found.result == target }
}

// The trails have all that the user has to be told about one result.
spec fn misses_nothing(tape: Tape, target: Size, trails: [Trail]) -> Bool {
  every step, entry in tape.entries {
    if leads_to(tape, :operand, step, target) {
      is_broken = not entry.value.is_finite()
      is_origin = is_broken and entry.health is :began(_) and not is_disputed(tape, target)

      // A broken result has a trail that explains it, and a broken step has one even if it's
      // hidden.
      (not is_broken or any found in trails {
        found.result == target and (step != target or not found.is_hidden)
      }) and (not (is_origin or entry.contradiction is not none) or has_trail(trails, step, target))
    }
  }
}

// Blame only goes to a step behind the result that began some trouble, and never if the result is
// in dispute. A step that's blamed for an infinity or a NaN had finite operands.
spec fn is_fair(tape: Tape, found: Trail) -> Bool {
  if found.start >= tape.entries.size { return false }
  entry = tape.entries[found.start]
  match found.verdict {
    :blamed(cause) => entry.health == :began(cause)
      and found.result is some(target)
      and leads_to(tape, :operand, found.start, target)
      and not is_disputed(tape, target)
      and (entry.value.is_finite()
        or every operand in entry.operands { tape.entries[operand].value.is_finite() })
    :withheld(contradiction) => entry.contradiction == contradiction
  }
}

// Whether `to` is `from`, or is worked out from it along links of this kind.
spec fn leads_to(tape: Tape, link: Link, from: Size, to: Size) -> Bool {
  decreases tape.entries.size - from

  from == to or any user in 0..tape.entries.size {
    user > from and links(tape.entries[user], link).has(from) and leads_to(tape, link, user, to)
  }
}

// The step's damage, which may be a false zero, reaches an infinity or a NaN behind the target.
spec fn does_harm(tape: Tape, target: Size, step: Size) -> Bool {
  any broken, entry in tape.entries {
    not entry.value.is_finite()
      and leads_to(tape, :operand, broken, target)
      and leads_to(tape, :damage, step, broken)
  }
}

// Each step that began some harm has a trail, even if its own value is finite.
spec fn finds_each_origin(tape: Tape, target: Size, trails: [Trail]) -> Bool {
  is_disputed(tape, target) or every step, entry in tape.entries {
    if entry.health is :began(_) and does_harm(tape, target, step) {
      has_trail(trails, step, target)
    }
  }
}

// A carrier takes the damage toward a break, or else takes what broke toward the target, even if
// the trouble is hidden by then.
spec fn is_carrier(tape: Tape, start: Size, target: Size, step: Size) -> Bool {
  (leads_to(tape, :damage, start, step) and does_harm(tape, target, step))
    or (leads_to(tape, :operand, step, target) and any broken, entry in tape.entries {
      not entry.value.is_finite()
        and leads_to(tape, :operand, broken, target)
        and leads_to(tape, :damage, start, broken)
        and leads_to(tape, :operand, broken, step)
    })
}

// A step that's blamed did harm, and its trail is called hidden unless the damage broke the result
// itself.
spec fn is_true_to_harm(tape: Tape, found: Trail) -> Bool {
  opaque

  target = found.result else return true
  target < tape.entries.size
    and if found.verdict is :blamed(_) {
      does_harm(tape, target, found.start)
        and found.is_hidden
          == (tape.entries[target].value.is_finite()
            or not leads_to(tape, :damage, found.start, target))
    }
}

// It's a blamed trail that one of the targets should have, whether or not it's then chosen.
pub spec fn is_due(tape: Tape, targets: [Size], found: Trail) -> Bool {
  opaque

  found.result is some(target)
    and targets.has(target)
    and target < tape.entries.size
    and found.start < tape.entries.size
    and found.verdict is :blamed(cause)
    and tape.entries[found.start].health == :began(cause)
    and not is_disputed(tape, target)
    and does_harm(tape, target, found.start)
    and found.is_hidden
      == (tape.entries[target].value.is_finite()
        or not leads_to(tape, :damage, found.start, target))
}

// These are exactly the steps that passed the trail's trouble along, in order.
spec fn are_carriers(steps: [Size], tape: Tape, found: Trail) -> Bool {
  target = found.result else return steps.size == 0
  is_rising(steps)
    and (every step in steps { found.start < step < tape.entries.size })
    and every step in found.start + 1..tape.entries.size {
      steps.has(step) == match found.verdict {
        :blamed(_) => is_carrier(tape, found.start, target, step)
        :withheld(_) =>
          leads_to(tape, :operand, step, target) and leads_to(tape, :operand, found.start, step)
      }
    }
}

spec fn is_rising(steps: [Size]) -> Bool {
  every at in 1..steps.size { steps[at - 1] < steps[at] }
}

spec fn marks_dependencies(tape: Tape, target: Size, marks: [Bool]) -> Bool {
  target < tape.entries.size
    and marks.size == tape.entries.size
    and every step in 0..marks.size { marks[step] == leads_to(tape, :operand, step, target) }
}

spec fn follows_a_seed(tape: Tape, link: Link, seeds: [Bool], step: Size) -> Bool {
  any seed in 0..seeds.size { seeds[seed] and leads_to(tape, link, seed, step) }
}

spec fn is_closed(tape: Tape, link: Link, marks: [Bool]) -> Bool {
  marks.size == tape.entries.size and every step, entry in tape.entries {
    if marks[step] {
      every operand in links(entry, link) { operand < step and marks[operand] }
    }
  }
}

// The step is a seed, or leads to one.
spec fn reaches_a_seed(tape: Tape, link: Link, seeds: [Bool], step: Size) -> Bool {
  any seed in 0..seeds.size { seeds[seed] and leads_to(tape, link, step, seed) }
}

proof fn unexplained_means_disputed(tape: Tape, target: Size, step: Size) {
  require 0 <= step < tape.entries.size, leads_to(tape, :operand, step, target)
  decreases step
  claim if is_unexplained(tape.entries[step]) { is_disputed(tape, target) }

  if tape.entries[step].operands.first_where(operand => is_unexplained(tape.entries[operand]))
      is some(operand) {
    unexplained_means_disputed(tape, target, operand)
  }
}

// Following damage backward from a step that two walks have marked ends where it began, in both.
proof fn damage_has_an_origin(tape: Tape, first: [Bool], second: [Bool], step: Size) {
  require is_closed(tape, :damage, first), is_closed(tape, :damage, second)
  require 0 <= step < first.size, first[step], second[step]
  require tape.entries[step].health is not :sound
  decreases step
  claim any start in 0..=step {
    first[start] and second[start] and tape.entries[start].health is :began(_)
  }

  if tape.entries[step].health is :carried(culprits) | :excused(culprits) {
    damage_has_an_origin(tape, first, second, culprits[0])
  }
}

// A path can be taken apart at its last link, as well as at its first.
proof fn last_link(tape: Tape, link: Link, from: Size, to: Size) {
  require from < tape.entries.size, to < tape.entries.size
  decreases tape.entries.size - from
  claim leads_to(tape, link, from, to)
    == (from == to
      or any operand in links(tape.entries[to], link) { leads_to(tape, link, from, operand) })

  prove every user in from + 1..tape.entries.size {
    leads_to(tape, link, user, to)
      == (user == to
        or any operand in links(tape.entries[to], link) { leads_to(tape, link, user, operand) })
  } by {
    last_link(tape, link, user, to)
  }
}

proof fn seeds_come_by_a_link(tape: Tape, link: Link, seeds: [Bool], step: Size) {
  require seeds.size == tape.entries.size, step < seeds.size
  claim follows_a_seed(tape, link, seeds, step)
    == (seeds[step] or any operand in links(tape.entries[step], link) {
      follows_a_seed(tape, link, seeds, operand)
    })

  prove every seed in 0..seeds.size {
    leads_to(tape, link, seed, step)
      == (seed == step
        or any operand in links(tape.entries[step], link) { leads_to(tape, link, seed, operand) })
  } by {
    last_link(tape, link, seed, step)
  }
}

// A step that did harm to a target is one that the target was worked out from.
proof fn harm_is_behind(tape: Tape, target: Size, step: Size) {
  require step < tape.entries.size
  decreases tape.entries.size - step
  claim if does_harm(tape, target, step) { leads_to(tape, :operand, step, target) }

  prove every user in step + 1..tape.entries.size {
    if does_harm(tape, target, user) { leads_to(tape, :operand, user, target) }
  } by {
    harm_is_behind(tape, target, user)
  }

  prove every user, entry in tape.entries {
    if leads_to(tape, :operand, user, target) and entry.nans.has(step) {
      leads_to(tape, :operand, step, target)
    }
  } by {
    nan_is_behind(tape, target, user, step)
  }
}

// A guess was worked out from each NaN that it stands in for, and so was whatever uses the guess.
proof fn nan_is_behind(tape: Tape, target: Size, guess: Size, nan: Size) {
  require guess < tape.entries.size
  decreases guess
  claim if leads_to(tape, :operand, guess, target) and tape.entries[guess].nans.has(nan) {
    leads_to(tape, :operand, nan, target)
  }

  if tape.entries[guess].operands.first_where(operand => tape.entries[operand].nans.has(nan))
      is some(operand) {
    nan_is_behind(tape, target, operand, nan)
  }
}

// Whatever damaged a step began somewhere.
proof fn damage_began(tape: Tape, step: Size, later: Size) {
  require step < tape.entries.size, tape.entries[step].health is not :sound
  require leads_to(tape, :damage, step, later)
  decreases step
  claim any start in 0..=step {
    tape.entries[start].health is :began(_) and leads_to(tape, :damage, start, later)
  }

  if tape.entries[step].health is :carried(culprits) | :excused(culprits) {
    damage_began(tape, culprits[0], later)
  }
}

// Unless a target is in dispute, each break that it depends on has a trail that's due.
proof fn break_is_due(tape: Tape, targets: [Size], target: Size, step: Size) {
  require targets.has(target), target < tape.entries.size, not is_disputed(tape, target)
  require step < tape.entries.size,
    leads_to(tape, :operand, step, target),
    not tape.entries[step].value.is_finite()
  claim any due: Trail {
    is_due(tape, targets, due)
      and due.result == target
      and leads_to(tape, :damage, due.start, step)
      and (step != target or not due.is_hidden)
  }

  unexplained_means_disputed(tape, target, step)
  damage_began(tape, step, step)
  prove every start, entry in tape.entries {
    if entry.health is :began(cause) and leads_to(tape, :damage, start, step) {
      is_hidden =
        tape.entries[target].value.is_finite() or not leads_to(tape, :damage, start, target)
      is_due(tape, targets, Trail { start, verdict: :blamed(cause), result: target, is_hidden })
    }
  }
}

// A full account has every trail that's due, and no other blame.
pub proof fn account_has_all_due(trails: [Trail], tape: Tape, results: [Size]) {
  require is_account_of(trails, tape, results)
  claim is_honest(trails, tape, results)
  claim every due: Trail {
    if is_due(tape, results, due) { trails.has(due) }
  }

  prove every target in results {
    every step in 0..tape.entries.size {
      if does_harm(tape, target, step) { leads_to(tape, :operand, step, target) }
    }
  } by {
    harm_is_behind(tape, target, step)
  }
}

// A broken result has a trail that isn't hidden, unless it's in dispute.
pub proof fn broken_result_is_due(tape: Tape, results: [Size], target: Size) {
  require results.has(target), target < tape.entries.size
  claim if not tape.entries[target].value.is_finite() and not is_disputed(tape, target) {
    any due: Trail {
      is_due(tape, results, due) and due.result == target and not due.is_hidden
    }
  }

  if not tape.entries[target].value.is_finite() and not is_disputed(tape, target) {
    break_is_due(tape, results, target, target)
  }
}

// A result that's a guess has a trail from the source of a NaN behind it, unless it's in dispute.
pub proof fn guess_is_due(tape: Tape, results: [Size], target: Size) {
  require results.has(target), target < tape.entries.size
  claim if tape.entries[target].nans.size > 0 and not is_disputed(tape, target) {
    any due: Trail {
      is_due(tape, results, due)
        and due.result == target
        and damages_one_of(tape, due.start, tape.entries[target].nans)
    }
  }

  if tape.entries[target].nans.first() is some(nan) and not is_disputed(tape, target) {
    nan_is_behind(tape, target, target, nan)
    break_is_due(tape, results, target, nan)
  }
}

// With no contradiction, any trails that are due will do.
pub proof fn due_is_honest(trails: [Trail], tape: Tape, results: [Size]) {
  require every entry in tape.entries { entry.contradiction is none }
  require every found in trails { is_due(tape, results, found) }
  claim is_honest(trails, tape, results)

  prove every found in trails { is_fair(tape, found) } by { due_is_fair(tape, results, found) }
}

proof fn due_is_fair(tape: Tape, results: [Size], found: Trail) {
  require is_due(tape, results, found)
  claim is_fair(tape, found)

  if found.result is some(target) {
    harm_is_behind(tape, target, found.start)
    prove every operand in tape.entries[found.start].operands {
      not is_unexplained(tape.entries[operand])
    } by {
      unexplained_means_disputed(tape, target, operand)
    }
  }
}
