// Walks backward along a tape, from a result to the steps where its trouble began.
import ./audit { Contradiction }
import ./blame { Cause }
import ./tape { Entry, Tape }

pub type Verdict = blamed(Cause) | withheld(Contradiction)

pub data Trail {
  start: Size,
  verdict: Verdict,
  // The later steps that passed the trouble along to the result, in order.
  carriers: List<Size> = [],
  // This is none for a contradiction that no result depends on.
  result: Size? = none,
  // Whether the trouble was covered up on the way, so that the result's value doesn't show it.
  is_hidden: Bool = false,
}

// Returns all that there is to report about one policy.
pub fn trace_all(tape: Tape, results: [Size]) -> List<Trail> {
  var trails = List<Trail>()
  if tape.entries.all(entry => entry.value.is_finite() and entry.contradiction is none) {
    return trails
  }

  for target in results { trails.append(trace_result(tape, target)) }

  // A contradiction in a branch that wasn't taken spoils no result, but the user should know of it.
  for start, entry in tape.entries {
    if entry.contradiction is some(contradiction)
        and not trails.any(trail => trail.start == start) {
      trails.push(Trail { start, verdict: :withheld(contradiction) })
    }
  }

  trails
}

// Marks the step and all that it was worked out from.
pub fn used_by(tape: Tape, step: Size) -> List<Bool> { behind(tape, :operand, only(tape, step)) }

fn trace_result(tape: Tape, target: Size) -> List<Trail> {
  require target < tape.entries.size

  is_used = used_by(tape, target)
  disputes = disputed_trails(tape, target, is_used)
  if disputes.is_empty() { blamed_trails(tape, target, is_used) } else { disputes }
}

// Returns a trail for each contradiction that the target depends on.
fn disputed_trails(tape: Tape, target: Size, is_used: [Bool]) -> List<Trail> {
  var trails = List<Trail>()
  for start, entry in tape.entries {
    if is_used[start] and entry.contradiction is some(contradiction) {
      carriers = marked_after(start, ahead(tape, :operand, only(tape, start), is_used))
      trails.push(Trail { start, verdict: :withheld(contradiction), carriers, result: target })
    }
  }

  trails
}

// Returns a trail for each origin of an infinity or a NaN that the target depends on.
fn blamed_trails(tape: Tape, target: Size, is_used: [Bool]) -> List<Trail> {
  is_broken = broken_among(tape, is_used)
  is_involved = behind(tape, :damage, is_broken)
  damages_target = behind(tape, :damage, only(tape, target))

  var trails = List<Trail>()
  for start, entry in tape.entries {
    if is_involved[start] and entry.health is :began(cause) {
      carriers = carriers_of(tape, start, is_involved, is_used)
      is_hidden = not (is_broken[target] and damages_target[start])
      trails.push(Trail { start, verdict: :blamed(cause), carriers, result: target, is_hidden })
    }
  }

  trails
}

// A false zero is followed only on its way to an infinity or a NaN, since its other uses are
// harmless. Once a value has broken, all that's worked out from it is in doubt.
fn carriers_of(tape: Tape, start: Size, is_involved: [Bool], is_used: [Bool]) -> List<Size> {
  is_damaged = ahead(tape, :damage, only(tape, start), is_involved)
  is_in_doubt = ahead(tape, :operand, broken_among(tape, is_damaged), is_used)
  marked_after(start, List.filled_by(is_used.size, step => is_damaged[step] or is_in_doubt[step]))
}

fn broken_among(tape: Tape, marks: [Bool]) -> List<Bool> {
  List.filled_by(marks.size, step => marks[step] and not tape.entries[step].value.is_finite())
}

fn marked_after(start: Size, marks: [Bool]) -> List<Size> {
  var steps = List<Size>()
  for step in start + 1..marks.size {
    if marks[step] { steps.push(step) }
  }

  steps
}

// Which of a step's operands a walk follows: all of them, or those that damaged it.
type Link = operand | damage

fn links(entry: Entry, link: Link) -> [Size] {
  match (link, entry.health) {
    (:operand, _) => entry.operands
    (:damage, :carried(culprits)) => culprits
    (:damage, :sound | :began(_)) => []
  }
}

fn only(tape: Tape, step: Size) -> List<Bool> {
  List.filled_by(tape.entries.size, other => other == step)
}

// Marks the seeds and every step that leads to one. Links point backward, so one pass is enough.
fn behind(tape: Tape, link: Link, seeds: [Bool]) -> List<Bool> {
  var marks = copy seeds
  for step in reverse 0..tape.entries.size {
    if not marks[step] { continue }
    for operand in links(tape.entries[step], link) { marks[operand] = true }
  }

  marks
}

// Marks the seeds and every step that they lead to through allowed steps.
fn ahead(tape: Tape, link: Link, seeds: [Bool], is_allowed: [Bool]) -> List<Bool> {
  var marks = copy seeds
  for step, entry in tape.entries {
    if is_allowed[step] and links(entry, link).any(operand => marks[operand]) { marks[step] = true }
  }

  marks
}
