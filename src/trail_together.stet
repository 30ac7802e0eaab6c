// Walks backward from many results at once. A series has up to 1,201 of them, and a walk for each
// would take far longer than working the series out.
part of trail

// Of the trails that lead from each step to the targets, returns the one that ranks lowest. It's
// for a tape with no contradiction, so all of them are blamed.
pub fn trace_together<K: Ordered>(
  tape: Tape,
  targets: [Size],
  rank: fn(Trail) -> K,
) -> List<Trail> {
  // For each step, these hold positions in `targets`.
  own = places(tape, targets)
  users = behind_each(tape, :operand, own)
  harmed = behind_each(tape, :damage, where_broken(tape, users))
  broken = behind_each(tape, :damage, where_broken(tape, own))

  var trails = List<Trail>()
  for start, entry in tape.entries {
    :began(cause) = entry.health else continue
    choices = harmed[start].list().map(at => Trail {
      start,
      verdict: :blamed(cause),
      result: targets[at],
      is_hidden: not broken[start].has(at),
    })

    if choices.min_by(rank) is some(best) { trails.push(best) }
  }

  trails
}

// For each step, the positions that it has in `targets`.
fn places(tape: Tape, targets: [Size]) -> List<BitSet> {
  var sets = List.filled(tape.entries.size, BitSet.new())
  for at, target in targets { sets[target].add(at) }
  sets
}

// Empties the set of each step whose value is finite.
fn where_broken(tape: Tape, sets: [BitSet]) -> List<BitSet> {
  List.filled_by(sets.size, step => if tape.entries[step].value.is_finite() {
    BitSet.new()
  } else {
    sets[step]
  })
}

// Adds to each step's set those of all the steps that it leads to.
fn behind_each(tape: Tape, link: Link, seeds: [BitSet]) -> List<BitSet> {
  var sets = copy seeds
  for step in reverse 0..tape.entries.size {
    for operand in links(tape.entries[step], link) {
      sets.edit_two(operand, step, (earlier, later) => earlier.add_all(later))
    }
  }

  sets
}
