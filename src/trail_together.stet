// Walks backward from many results at once. A series has up to 1,201 of them, and a walk for each
// would take far longer than working the series out.
part of trail

// Of the trails that lead from each step to the targets, returns the one that ranks lowest. It's
// for a tape with no contradiction, so all of them are blamed. It walks the whole tape, so it's
// only for targets that have something to find.
pub fn trace_together<K: Ordered>(
  tape: Tape,
  targets: [Size],
  rank: fn(Trail) -> K,
) -> List<Trail> {
  require every target in targets { target < tape.entries.size }
  proved require every entry in tape.entries { entry.contradiction is none }
  proved require any target in targets { has_trouble_behind(tape, target) }

  claim every found in result { is_due(tape, targets, found) }
  claim every due: Trail {
    if is_due(tape, targets, due) {
      any found in result { found.start == due.start and rank(found) <= rank(due) }
    }
  }

  (harmed, broken) = (harmed_by_each(tape, targets), broken_by_each(tape, targets))
  var trails = List<Trail>()
  for start, entry in tape.entries {
    invariant every due: Trail {
      if is_due(tape, targets, due) and due.start < start {
        any found in trails { found.start == due.start and rank(found) <= rank(due) }
      }
    }

    :began(cause) = entry.health else continue
    choices = harmed[start].list().map(at => Trail {
      start,
      verdict: :blamed(cause),
      result: targets[at],
      is_hidden: not broken[start].has(at),
    })

    prove every at, target in targets {
      if harmed[start].has(at) {
        choices.has(Trail {
          start,
          verdict: :blamed(cause),
          result: target,
          is_hidden: not broken[start].has(at),
        })
      }
    }

    prove every due: Trail {
      if is_due(tape, targets, due) and due.start == start { choices.has(due) }
    }

    if choices.min_by(rank) is some(best) { trails.push(best) }
  }

  trails
}

// For each step, the positions of the targets that depend on a break which its damage reaches.
fn harmed_by_each(tape: Tape, targets: [Size]) -> List<BitSet> {
  require every target in targets { target < tape.entries.size }

  claim result.size == tape.entries.size
  claim every step, set in result {
    every at: Size {
      set.has(at) == (at < targets.size and does_harm(tape, targets[at], step))
    }
  }

  users = behind_each(tape, :operand, places(tape, targets))
  behind_each(tape, :damage, where_broken(tape, users))
}

// For each step, the positions of the targets that its damage broke.
fn broken_by_each(tape: Tape, targets: [Size]) -> List<BitSet> {
  require every target in targets { target < tape.entries.size }

  claim result.size == tape.entries.size
  claim every step, set in result {
    every at, target in targets {
      set.has(at)
        == (not tape.entries[target].value.is_finite() and leads_to(tape, :damage, step, target))
    }
  }

  behind_each(tape, :damage, where_broken(tape, places(tape, targets)))
}

// For each step, the positions that it has in `targets`.
fn places(tape: Tape, targets: [Size]) -> List<BitSet> {
  claim result.size == tape.entries.size
  claim every step, set in result {
    every at: Size { set.has(at) == (at < targets.size and targets[at] == step) }
  }

  var sets = List.filled(tape.entries.size, BitSet.new())
  for at, target in targets { sets[target].add(at) }
  sets
}

// Empties the set of each step whose value is finite.
fn where_broken(tape: Tape, sets: [BitSet]) -> List<BitSet> {
  claim result.size == sets.size
  claim every step, set in result {
    every at: Size {
      set.has(at) == (sets[step].has(at) and not tape.entries[step].value.is_finite())
    }
  }

  List.filled_by(sets.size, step => if tape.entries[step].value.is_finite() {
    BitSet.new()
  } else {
    sets[step]
  })
}

// Adds to each step's set those of all the steps that it leads to.
fn behind_each(tape: Tape, link: Link, seeds: [BitSet]) -> List<BitSet> {
  require seeds.size == tape.entries.size

  claim result.size == seeds.size
  claim every step in 0..seeds.size {
    every at: Size {
      result[step].has(at) == reaches_a_set_with(tape, link, seeds, step, at)
    }
  }

  var sets = copy seeds
  for step in reverse 0..tape.entries.size {
    invariant every other in 0..seeds.size {
      every at: Size {
        sets[other].has(at)
          == (seeds[other].has(at) or any user in step..seeds.size {
            links(tape.entries[user], link).has(other)
              and reaches_a_set_with(tape, link, seeds, user, at)
          })
      }
    }

    operands = links(tape.entries[step], link)
    spec before = sets
    for done, operand in operands {
      invariant every other in 0..seeds.size {
        every at: Size {
          sets[other].has(at)
            == (before[other].has(at) or (operands[..done].has(other) and before[step].has(at)))
        }
      }

      sets.edit_two(operand, step, (earlier, later) => earlier.add_all(later))
    }
  }

  sets
}

// The step leads to one whose set has `at`, or its own set has it.
spec fn reaches_a_set_with(tape: Tape, link: Link, seeds: [BitSet], step: Size, at: Size) -> Bool {
  any seed in 0..seeds.size { seeds[seed].has(at) and leads_to(tape, link, step, seed) }
}
