// The terms in which trail.stet states its claims, and the lemmas that prove them.
part of trail

spec fn depends_on(tape: Tape, target: Size, step: Size) -> Bool {
  decreases tape.entries.size - step

  step == target or any user in 0..tape.entries.size {
    user > step and tape.entries[user].operands.has(step) and depends_on(tape, target, user)
  }
}

spec fn is_disputed(tape: Tape, target: Size) -> Bool {
  any step, entry in tape.entries {
    depends_on(tape, target, step) and entry.contradiction is not none
  }
}

spec fn has_trail(trails: [Trail], start: Size, target: Size) -> Bool {
  any found in trails { found.start == start and found.result == target }
}

// The trails have all that the user has to be told about one result.
spec fn misses_nothing(tape: Tape, target: Size, trails: [Trail]) -> Bool {
  every step, entry in tape.entries {
    if depends_on(tape, target, step) {
      is_broken = not entry.value.is_finite()
      is_origin = is_broken and entry.health is :began(_) and not is_disputed(tape, target)

      // A broken result has a trail that explains it, and a broken step has one even if it's
      // hidden.
      (not is_broken or any found in trails {
        found.result == target and (step != target or not found.is_hidden)
      }) and (not (is_origin or entry.contradiction is not none) or has_trail(trails, step, target))
    }
  }
}

// Blame only goes to a step behind the result that began some trouble, and never if the result is
// in dispute. A step that's blamed for an infinity or a NaN had finite operands.
spec fn is_fair(tape: Tape, found: Trail) -> Bool {
  if found.start >= tape.entries.size { return false }
  entry = tape.entries[found.start]
  match found.verdict {
    :blamed(cause) => entry.health == :began(cause)
      and found.result is some(target)
      and depends_on(tape, target, found.start)
      and not is_disputed(tape, target)
      and (entry.value.is_finite()
        or every operand in entry.operands { tape.entries[operand].value.is_finite() })
    :withheld(contradiction) => entry.contradiction == contradiction
  }
}

spec fn is_closed(tape: Tape, link: Link, marks: [Bool]) -> Bool {
  marks.size == tape.entries.size and every step, entry in tape.entries {
    if marks[step] {
      every operand in links(entry, link) { operand < step and marks[operand] }
    }
  }
}

// Only the users at `from` or later count.
spec fn has_marked_user(tape: Tape, link: Link, marks: [Bool], step: Size, from: Int) -> Bool {
  any user in 0..tape.entries.size {
    from <= user < marks.size and marks[user] and links(tape.entries[user], link).has(step)
  }
}

proof fn marks_are_dependencies(tape: Tape, marks: [Bool], target: Size, step: Size) {
  require marks.size == tape.entries.size, 0 <= step < marks.size
  require every other in 0..marks.size {
    marks[other] == (other == target or has_marked_user(tape, :operand, marks, other, 0))
  }

  decreases marks.size - step
  claim marks[step] == depends_on(tape, target, step)

  prove every user in step + 1..marks.size { marks[user] == depends_on(tape, target, user) } by {
    marks_are_dependencies(tape, marks, target, user)
  }
}

proof fn unexplained_means_disputed(tape: Tape, target: Size, step: Size) {
  require 0 <= step < tape.entries.size, depends_on(tape, target, step)
  decreases step
  claim if is_unexplained(tape.entries[step]) { is_disputed(tape, target) }

  if tape.entries[step].operands.first_where(operand => is_unexplained(tape.entries[operand]))
      is some(operand) {
    unexplained_means_disputed(tape, target, operand)
  }
}

// Following damage backward from a step that two walks have marked ends where it began, in both.
proof fn damage_has_an_origin(tape: Tape, first: [Bool], second: [Bool], step: Size) {
  require is_closed(tape, :damage, first), is_closed(tape, :damage, second)
  require 0 <= step < first.size, first[step], second[step]
  require tape.entries[step].health is not :sound
  decreases step
  claim any start in 0..=step {
    first[start] and second[start] and tape.entries[start].health is :began(_)
  }

  if tape.entries[step].health is :carried(culprits) {
    damage_has_an_origin(tape, first, second, culprits[0])
  }
}

// Damage travels along operands, so a walk that follows it stays among the steps that were used.
proof fn damage_stays_used(tape: Tape, is_involved: [Bool], is_used: [Bool], step: Size) {
  require is_closed(tape, :operand, is_used), step < is_used.size, is_involved.size == is_used.size
  require every other in 0..is_used.size {
    if is_involved[other] {
      is_used[other] or has_marked_user(tape, :damage, is_involved, other, 0)
    }
  }

  decreases is_used.size - step
  claim if is_involved[step] { is_used[step] }

  prove every user in step + 1..is_used.size {
    if is_involved[user] { is_used[user] }
  } by {
    damage_stays_used(tape, is_involved, is_used, user)
  }
}
