// What the proofs about trails need, beyond the promises in trail_rules.stet.
part of trail

spec fn marks_dependencies(tape: Tape, target: Size, marks: [Bool]) -> Bool {
  target < tape.entries.size
    and marks.size == tape.entries.size
    and every step in 0..marks.size { marks[step] == leads_to(tape, :operand, step, target) }
}

spec fn follows_a_seed(tape: Tape, link: Link, seeds: [Bool], step: Size) -> Bool {
  any seed in 0..seeds.size { seeds[seed] and leads_to(tape, link, seed, step) }
}

spec fn is_closed(tape: Tape, link: Link, marks: [Bool]) -> Bool {
  marks.size == tape.entries.size and every step, entry in tape.entries {
    if marks[step] {
      every operand in links(entry, link) { operand < step and marks[operand] }
    }
  }
}

// The step is a seed, or leads to one.
spec fn reaches_a_seed(tape: Tape, link: Link, seeds: [Bool], step: Size) -> Bool {
  any seed in 0..seeds.size { seeds[seed] and leads_to(tape, link, step, seed) }
}

proof fn unexplained_means_disputed(tape: Tape, target: Size, step: Size) {
  require 0 <= step < tape.entries.size, leads_to(tape, :operand, step, target)
  decreases step
  claim if is_unexplained(tape.entries[step]) { is_disputed(tape, target) }

  if tape.entries[step].operands.first_where(operand => is_unexplained(tape.entries[operand]))
      is some(operand) {
    unexplained_means_disputed(tape, target, operand)
  }
}

// A path can be taken apart at its last link, as well as at its first.
proof fn last_link(tape: Tape, link: Link, from: Size, to: Size) {
  require from < tape.entries.size, to < tape.entries.size
  decreases tape.entries.size - from
  claim leads_to(tape, link, from, to)
    == (from == to
      or any operand in links(tape.entries[to], link) { leads_to(tape, link, from, operand) })

  prove every user in from + 1..tape.entries.size {
    leads_to(tape, link, user, to)
      == (user == to
        or any operand in links(tape.entries[to], link) { leads_to(tape, link, user, operand) })
  } by {
    last_link(tape, link, user, to)
  }
}

proof fn seeds_come_by_a_link(tape: Tape, link: Link, seeds: [Bool], step: Size) {
  require seeds.size == tape.entries.size, step < seeds.size
  claim follows_a_seed(tape, link, seeds, step)
    == (seeds[step] or any operand in links(tape.entries[step], link) {
      follows_a_seed(tape, link, seeds, operand)
    })

  prove every seed in 0..seeds.size {
    leads_to(tape, link, seed, step)
      == (seed == step
        or any operand in links(tape.entries[step], link) { leads_to(tape, link, seed, operand) })
  } by {
    last_link(tape, link, seed, step)
  }
}

// A step that did harm to a target is one that the target was worked out from.
proof fn harm_is_behind(tape: Tape, target: Size, step: Size) {
  require step < tape.entries.size
  decreases tape.entries.size - step
  claim if does_harm(tape, target, step) { leads_to(tape, :operand, step, target) }

  prove every user in step + 1..tape.entries.size {
    if does_harm(tape, target, user) { leads_to(tape, :operand, user, target) }
  } by {
    harm_is_behind(tape, target, user)
  }

  prove every user, entry in tape.entries {
    if leads_to(tape, :operand, user, target) and entry.nans.has(step) {
      leads_to(tape, :operand, step, target)
    }
  } by {
    nan_is_behind(tape, target, user, step)
  }
}

// A guess was worked out from each NaN that it stands in for, and so was whatever uses the guess.
proof fn nan_is_behind(tape: Tape, target: Size, guess: Size, nan: Size) {
  require guess < tape.entries.size
  decreases guess
  claim if leads_to(tape, :operand, guess, target) and tape.entries[guess].nans.has(nan) {
    leads_to(tape, :operand, nan, target)
  }

  if tape.entries[guess].operands.first_where(operand => tape.entries[operand].nans.has(nan))
      is some(operand) {
    nan_is_behind(tape, target, operand, nan)
  }
}

// Whatever damaged a step began somewhere.
proof fn damage_began(tape: Tape, step: Size, later: Size) {
  require step < tape.entries.size, tape.entries[step].health is not :sound
  require leads_to(tape, :damage, step, later)
  decreases step
  claim any start in 0..=step {
    tape.entries[start].health is :began(_) and leads_to(tape, :damage, start, later)
  }

  if tape.entries[step].health is :carried(culprits) | :excused(culprits) {
    damage_began(tape, culprits[0], later)
  }
}

// Among the trails that are due, one leads from a contradiction just if some result depends on it.
proof fn traced_just_if_used(tape: Tape, results: [Size], trails: [Trail], start: Size) {
  require start < tape.entries.size, every target in results { target < tape.entries.size }
  require every found: Trail {
    trails.has(found)
      == (is_due(tape, results, found) and (found.result is not none or found.start < start))
  }

  claim if tape.entries[start].contradiction is not none {
    trails.any(found => found.start == start)
      == any target in results { leads_to(tape, :operand, start, target) }
  }

  prove every found in trails {
    if found.result is some(target) { leads_to(tape, :operand, found.start, target) }
  } by {
    if found.result is some(target) { harm_is_behind(tape, target, found.start) }
  }

  if tape.entries[start].contradiction is some(contradiction) {
    prove every target in results {
      if leads_to(tape, :operand, start, target) {
        trails.has(Trail { start, verdict: :withheld(contradiction), result: target })
      }
    }
  }
}
