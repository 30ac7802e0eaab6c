// What the proofs about trails need, beyond the promises in trail_rules.stet.
part of trail

spec fn marks_dependencies(tape: Tape, target: Size, marks: [Bool]) -> Bool {
  target < tape.entries.size
    and marks.size == tape.entries.size
    and every step in 0..marks.size { marks[step] == leads_to(tape, :operand, step, target) }
}

spec fn follows_a_seed(tape: Tape, link: Link, seeds: [Bool], step: Size) -> Bool {
  any seed in 0..seeds.size { seeds[seed] and leads_to(tape, link, seed, step) }
}

spec fn is_closed(tape: Tape, link: Link, marks: [Bool]) -> Bool {
  marks.size == tape.entries.size and every step, entry in tape.entries {
    if marks[step] {
      every operand in links(entry, link) { operand < step and marks[operand] }
    }
  }
}

// The step is a seed, or leads to one.
spec fn reaches_a_seed(tape: Tape, link: Link, seeds: [Bool], step: Size) -> Bool {
  any seed in 0..seeds.size { seeds[seed] and leads_to(tape, link, step, seed) }
}

proof fn unexplained_means_disputed(tape: Tape, target: Size, step: Size) {
  require 0 <= step < tape.entries.size, leads_to(tape, :operand, step, target)
  decreases step
  claim if is_unexplained(tape.entries[step]) { is_disputed(tape, target) }

  if tape.entries[step].operands.first_where(operand => is_unexplained(tape.entries[operand]))
      is some(operand) {
    unexplained_means_disputed(tape, target, operand)
  }
}

// Following damage backward from a step that two walks have marked ends where it began, in both.
proof fn damage_has_an_origin(tape: Tape, first: [Bool], second: [Bool], step: Size) {
  require is_closed(tape, :damage, first), is_closed(tape, :damage, second)
  require 0 <= step < first.size, first[step], second[step]
  require tape.entries[step].health is not :sound
  decreases step
  claim any start in 0..=step {
    first[start] and second[start] and tape.entries[start].health is :began(_)
  }

  if tape.entries[step].health is :carried(culprits) | :excused(culprits) {
    damage_has_an_origin(tape, first, second, culprits[0])
  }
}

// A path can be taken apart at its last link, as well as at its first.
proof fn last_link(tape: Tape, link: Link, from: Size, to: Size) {
  require from < tape.entries.size, to < tape.entries.size
  decreases tape.entries.size - from
  claim leads_to(tape, link, from, to)
    == (from == to
      or any operand in links(tape.entries[to], link) { leads_to(tape, link, from, operand) })

  prove every user in from + 1..tape.entries.size {
    leads_to(tape, link, user, to)
      == (user == to
        or any operand in links(tape.entries[to], link) { leads_to(tape, link, user, operand) })
  } by {
    last_link(tape, link, user, to)
  }
}

proof fn seeds_come_by_a_link(tape: Tape, link: Link, seeds: [Bool], step: Size) {
  require seeds.size == tape.entries.size, step < seeds.size
  claim follows_a_seed(tape, link, seeds, step)
    == (seeds[step] or any operand in links(tape.entries[step], link) {
      follows_a_seed(tape, link, seeds, operand)
    })

  prove every seed in 0..seeds.size {
    leads_to(tape, link, seed, step)
      == (seed == step
        or any operand in links(tape.entries[step], link) { leads_to(tape, link, seed, operand) })
  } by {
    last_link(tape, link, seed, step)
  }
}

// A step that did harm to a target is one that the target was worked out from.
proof fn harm_is_behind(tape: Tape, target: Size, step: Size) {
  require step < tape.entries.size
  decreases tape.entries.size - step
  claim if does_harm(tape, target, step) { leads_to(tape, :operand, step, target) }

  prove every user in step + 1..tape.entries.size {
    if does_harm(tape, target, user) { leads_to(tape, :operand, user, target) }
  } by {
    harm_is_behind(tape, target, user)
  }

  prove every user, entry in tape.entries {
    if leads_to(tape, :operand, user, target) and entry.nans.has(step) {
      leads_to(tape, :operand, step, target)
    }
  } by {
    nan_is_behind(tape, target, user, step)
  }
}

// A guess was worked out from each NaN that it stands in for, and so was whatever uses the guess.
proof fn nan_is_behind(tape: Tape, target: Size, guess: Size, nan: Size) {
  require guess < tape.entries.size
  decreases guess
  claim if leads_to(tape, :operand, guess, target) and tape.entries[guess].nans.has(nan) {
    leads_to(tape, :operand, nan, target)
  }

  if tape.entries[guess].operands.first_where(operand => tape.entries[operand].nans.has(nan))
      is some(operand) {
    nan_is_behind(tape, target, operand, nan)
  }
}

// Whatever damaged a step began somewhere.
proof fn damage_began(tape: Tape, step: Size, later: Size) {
  require step < tape.entries.size, tape.entries[step].health is not :sound
  require leads_to(tape, :damage, step, later)
  decreases step
  claim any start in 0..=step {
    tape.entries[start].health is :began(_) and leads_to(tape, :damage, start, later)
  }

  if tape.entries[step].health is :carried(culprits) | :excused(culprits) {
    damage_began(tape, culprits[0], later)
  }
}

// Unless a target is in dispute, each break that it depends on has a trail that's due.
proof fn break_is_due(tape: Tape, targets: [Size], target: Size, step: Size) {
  require targets.has(target), target < tape.entries.size, not is_disputed(tape, target)
  require step < tape.entries.size,
    leads_to(tape, :operand, step, target),
    not tape.entries[step].value.is_finite()
  claim any due: Trail {
    is_due(tape, targets, due)
      and due.result == target
      and leads_to(tape, :damage, due.start, step)
      and (step != target or not due.is_hidden)
  }

  unexplained_means_disputed(tape, target, step)
  damage_began(tape, step, step)
  prove every start, entry in tape.entries {
    if entry.health is :began(cause) and leads_to(tape, :damage, start, step) {
      is_hidden =
        tape.entries[target].value.is_finite() or not leads_to(tape, :damage, start, target)
      is_due(tape, targets, Trail { start, verdict: :blamed(cause), result: target, is_hidden })
    }
  }
}

// A full account has every trail that's due, and no other blame.
pub proof fn account_has_all_due(trails: [Trail], tape: Tape, results: [Size]) {
  require is_account_of(trails, tape, results)
  claim is_honest(trails, tape, results)
  claim every due: Trail {
    if is_due(tape, results, due) { trails.has(due) }
  }

  prove every target in results {
    every step in 0..tape.entries.size {
      if does_harm(tape, target, step) { leads_to(tape, :operand, step, target) }
    }
  } by {
    harm_is_behind(tape, target, step)
  }
}

// A broken result has a trail that isn't hidden, unless it's in dispute.
pub proof fn broken_result_is_due(tape: Tape, results: [Size], target: Size) {
  require results.has(target), target < tape.entries.size
  claim if not tape.entries[target].value.is_finite() and not is_disputed(tape, target) {
    any due: Trail {
      is_due(tape, results, due) and due.result == target and not due.is_hidden
    }
  }

  if not tape.entries[target].value.is_finite() and not is_disputed(tape, target) {
    break_is_due(tape, results, target, target)
  }
}

// A result that's a guess has a trail from the source of a NaN behind it, unless it's in dispute.
pub proof fn guess_is_due(tape: Tape, results: [Size], target: Size) {
  require results.has(target), target < tape.entries.size
  claim if tape.entries[target].nans.size > 0 and not is_disputed(tape, target) {
    any due: Trail {
      is_due(tape, results, due)
        and due.result == target
        and damages_one_of(tape, due.start, tape.entries[target].nans)
    }
  }

  if tape.entries[target].nans.first() is some(nan) and not is_disputed(tape, target) {
    nan_is_behind(tape, target, target, nan)
    break_is_due(tape, results, target, nan)
  }
}

// With no contradiction, any trails that are due will do.
pub proof fn due_is_honest(trails: [Trail], tape: Tape, results: [Size]) {
  require every entry in tape.entries { entry.contradiction is none }
  require every found in trails { is_due(tape, results, found) }
  claim is_honest(trails, tape, results)

  prove every found in trails { is_fair(tape, found) } by { due_is_fair(tape, results, found) }
}

proof fn due_is_fair(tape: Tape, results: [Size], found: Trail) {
  require is_due(tape, results, found)
  claim is_fair(tape, found)

  if found.result is some(target) {
    harm_is_behind(tape, target, found.start)
    prove every operand in tape.entries[found.start].operands {
      not is_unexplained(tape.entries[operand])
    } by {
      unexplained_means_disputed(tape, target, operand)
    }
  }
}
