// Walks backward along a tape, from a result to the steps where its trouble began.
part trail_lemmas, trail_rules, trail_together

import bitset { BitSet }
import ./audit { Contradiction }
import ./blame { Cause }
import ./tape { Entry, Tape, culprits_of, is_unexplained }

pub type Verdict = blamed(Cause) | withheld(Contradiction)

pub data Trail {
  start: Size,
  verdict: Verdict,
  // This is none for a contradiction that no result depends on.
  result: Size? = none,
  // Whether the trouble was covered up on the way, so that the result's value doesn't show it.
  is_hidden: Bool = false,
}

pub fn Trail.target(self) -> Size { @result else panic("only a contradiction can lack a result") }

// Returns all that there is to report about one policy.
pub fn trace_all(tape: Tape, results: [Size]) -> List<Trail> {
  require every target in results { target < tape.entries.size }

  claim are_just_those_due(result, tape, results)

  var trails = List<Trail>()
  if tape.entries.all(entry => entry.value.is_finite() and entry.contradiction is none) {
    return trails
  }

  is_troubled = troubled(tape)
  for at, target in results {
    invariant every found: Trail {
      trails.has(found) == any done in results[..at] { is_due_for(tape, done, found) }
    }

    if is_troubled[target] { trails.append(trace_result(tape, target)) }
  }

  // A contradiction in a branch that wasn't taken spoils no result, but the user should know of it.
  for start, entry in tape.entries {
    // All that's still missing is the trails with no result, from this step on.
    invariant every found: Trail {
      trails.has(found)
        == (is_due(tape, results, found) and (found.result is not none or found.start < start))
    }

    proof traced_just_if_used(tape, results, trails, start)
    if entry.contradiction is some(contradiction)
        and not trails.any(trail => trail.start == start) {
      trails.push(Trail { start, verdict: :withheld(contradiction) })
    }
  }

  trails
}

// Marks each step that depends on an infinity, a NaN or a contradiction.
pub fn troubled(tape: Tape) -> List<Bool> {
  claim result.size == tape.entries.size
  claim every step in 0..result.size { result[step] == has_trouble_behind(tape, step) }

  seeds = tape.entries.map(entry => not entry.value.is_finite() or entry.contradiction is not none)
  ahead(tape, :operand, seeds, List.filled(seeds.size, true))
}

// Marks the step and all that it was worked out from.
pub fn used_by(tape: Tape, step: Size) -> List<Bool> {
  claim is_closed(tape, :operand, result)
  claim every other in 0..result.size { result[other] == leads_to(tape, :operand, other, step) }

  behind(tape, :operand, only(tape, step))
}

// Marks these steps and all whose damage reaches one of them.
pub fn damaging(tape: Tape, steps: [Size]) -> List<Bool> {
  claim result.size == tape.entries.size
    and every step in 0..result.size { result[step] == damages_one_of(tape, step, steps) }

  behind(tape, :damage, List.filled_by(tape.entries.size, step => steps.has(step)))
}

// Returns the later steps that passed the trouble along to the result, in order. A Trail doesn't
// hold them, since a policy can have thousands of long trails that are never printed.
pub fn carriers_of(tape: Tape, found: Trail) -> List<Size> {
  claim are_carriers(result, tape, found)

  target = found.result else return []
  is_used = used_by(tape, target)
  if found.verdict is :withheld(_) {
    return marked_after(found.start, ahead_of(tape, :operand, found.start, is_used))
  }

  // A false zero is followed only on its way to an infinity or a NaN, since its other uses are
  // harmless. Once a value has broken, all that's worked out from it is in doubt.
  is_damaged = ahead_of(tape, :damage, found.start, harmful_among(tape, is_used))
  prove every step in 0..is_used.size {
    if is_damaged[step] { is_used[step] }
  } by {
    harm_is_behind(tape, target, step)
  }

  is_in_doubt = ahead(tape, :operand, broken_among(tape, is_damaged), is_used)
  marked_after(
    found.start,
    List.filled_by(is_used.size, step => is_damaged[step] or is_in_doubt[step]),
  )
}

// Returns the carriers that the trail's cause takes the blame for. An excused step whose damage
// breaks nothing isn't one, since it wouldn't have been blamed.
pub fn excused_among(tape: Tape, found: Trail, carriers: [Size]) -> List<Size> {
  target = found.result else return []
  excused = carriers.filter(step => tape.entries[step].health is :excused(_))
  if excused.is_empty() or found.verdict is :withheld(_) { return [] }

  is_harmful = harmful_among(tape, used_by(tape, target))
  is_damaged = ahead_of(tape, :damage, found.start, is_harmful)
  excused.filter(step => is_damaged[step])
}

// It walks the whole tape, so it's only for a result that has something to find.
fn trace_result(tape: Tape, target: Size) -> List<Trail> {
  require target < tape.entries.size
  proved require has_trouble_behind(tape, target)

  claim every found: Trail { result.has(found) == is_due_for(tape, target, found) }

  is_used = used_by(tape, target)
  disputes = disputed_trails(tape, target, is_used)
  if not disputes.is_empty() { return disputes }
  blamed_trails(tape, target, is_used)
}

// Returns a trail for each contradiction that the target depends on.
fn disputed_trails(tape: Tape, target: Size, is_used: [Bool]) -> List<Trail> {
  proved require marks_dependencies(tape, target, is_used)

  claim result.is_empty() == not is_disputed(tape, target)
  claim every found: Trail {
    result.has(found) == (found.verdict is :withheld(_) and is_due_for(tape, target, found))
  }

  var trails = List<Trail>()
  for start, entry in tape.entries {
    invariant every found: Trail {
      trails.has(found)
        == (found.start < start
          and found.verdict is :withheld(_)
          and is_due_for(tape, target, found))
    }

    if is_used[start] and entry.contradiction is some(contradiction) {
      trails.push(Trail { start, verdict: :withheld(contradiction), result: target })
    }
  }

  trails
}

// Returns a trail for each origin of an infinity or a NaN that the target depends on.
fn blamed_trails(tape: Tape, target: Size, is_used: [Bool]) -> List<Trail> {
  proved require marks_dependencies(tape, target, is_used), not is_disputed(tape, target)

  claim every found: Trail { result.has(found) == is_due_for(tape, target, found) }

  is_broken = not tape.entries[target].value.is_finite()
  is_harmful = harmful_among(tape, is_used)
  damages_target = behind(tape, :damage, only(tape, target))
  prove every step in 0..is_used.size {
    is_harmful[step] == does_harm(tape, target, step)
      and damages_target[step] == leads_to(tape, :damage, step, target)
  }

  var trails = List<Trail>()
  for start, entry in tape.entries {
    invariant every found: Trail {
      trails.has(found) == (found.start < start and is_due_for(tape, target, found))
    }

    if is_harmful[start] and entry.health is :began(cause) {
      is_hidden = not (is_broken and damages_target[start])
      trails.push(Trail { start, verdict: :blamed(cause), result: target, is_hidden })
    }
  }

  trails
}

// Marks the steps whose damage reaches an infinity or a NaN among those that are used.
fn harmful_among(tape: Tape, is_used: [Bool]) -> List<Bool> {
  proved require is_used.size == tape.entries.size

  claim result.size == is_used.size

  behind(tape, :damage, broken_among(tape, is_used))
}

fn broken_among(tape: Tape, marks: [Bool]) -> List<Bool> {
  List.filled_by(marks.size, step => marks[step] and not tape.entries[step].value.is_finite())
}

fn marked_after(start: Size, marks: [Bool]) -> List<Size> {
  claim is_rising(result)
  claim every step in result { start < step < marks.size }
  claim every step in start + 1..marks.size { result.has(step) == marks[step] }

  var steps = List<Size>()
  for step in start + 1..marks.size {
    if marks[step] { steps.push(step) }
  }

  steps
}

// What a walk follows from a step: all of its operands, or what damaged it. For a step that a guess
// excused, that's the NaNs behind the guess.
type Link = operand | damage

fn links(entry: Entry, link: Link) -> [Size] {
  // The claims about walks use this function too, so a slip here wouldn't show in them.
  claim result == if link == :operand { entry.operands[..] } else { culprits_of(entry) }

  match (link, entry.health) {
    (:operand, _) => entry.operands
    (:damage, :carried(culprits) | :excused(culprits)) => culprits
    (:damage, :sound | :began(_)) => []
  }
}

fn only(tape: Tape, step: Size) -> List<Bool> {
  List.filled_by(tape.entries.size, other => other == step)
}

// Marks the seeds and every step that leads to one. Links point backward, so one pass is enough.
fn behind(tape: Tape, link: Link, seeds: [Bool]) -> List<Bool> {
  require seeds.size == tape.entries.size

  claim result.size == seeds.size and is_closed(tape, link, result)
  claim every step in 0..seeds.size { result[step] == reaches_a_seed(tape, link, seeds, step) }

  var marks = copy seeds
  for step in reverse 0..tape.entries.size {
    // The steps that are done have passed their marks back along their links.
    invariant every other in 0..seeds.size {
      marks[other]
        == (seeds[other] or any user in step..seeds.size {
          links(tape.entries[user], link).has(other) and reaches_a_seed(tape, link, seeds, user)
        })
    }

    if not marks[step] { continue }
    operands = links(tape.entries[step], link)
    spec before = marks
    for at, operand in operands {
      invariant every other in 0..seeds.size {
        marks[other] == (before[other] or operands[..at].has(other))
      }

      marks[operand] = true
    }
  }

  marks
}

fn ahead_of(tape: Tape, link: Link, start: Size, is_allowed: [Bool]) -> List<Bool> {
  proved require is_closed(tape, link, is_allowed)
  require start < is_allowed.size, is_allowed[start]

  claim result.size == is_allowed.size
  claim every step in 0..result.size {
    result[step] == (is_allowed[step] and leads_to(tape, link, start, step))
  }

  ahead(tape, link, only(tape, start), is_allowed)
}

// Marks the seeds and every step that they lead to through allowed steps.
fn ahead(tape: Tape, link: Link, seeds: [Bool], is_allowed: [Bool]) -> List<Bool> {
  proved require is_closed(tape, link, is_allowed), seeds.size == is_allowed.size
  proved require every step in 0..seeds.size {
    if seeds[step] { is_allowed[step] }
  }

  claim result.size == seeds.size
  claim every step in 0..seeds.size {
    result[step] == (is_allowed[step] and follows_a_seed(tape, link, seeds, step))
  }

  var marks = copy seeds
  for step, entry in tape.entries {
    // The marks before this step are final, and the rest are still just the seeds.
    invariant every other in 0..step {
      marks[other] == (is_allowed[other] and follows_a_seed(tape, link, seeds, other))
    }

    invariant every other in step..seeds.size { marks[other] == seeds[other] }

    proof seeds_come_by_a_link(tape, link, seeds, step)
    if is_allowed[step] and links(entry, link).any(operand => marks[operand]) { marks[step] = true }
  }

  marks
}
