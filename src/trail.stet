// Walks backward along a tape, from a result to the steps where its trouble began.
import ./blame { Cause }
import ./tape { Entry, Tape }

pub data Trail {
  start: Size,
  cause: Cause,
  // The later steps that passed the trouble along to the result, in order.
  carriers: List<Size>,
  // Whether the trouble was covered up on the way, so that the result's value doesn't show it.
  is_hidden: Bool,
}

// Returns a trail for each origin of an infinity or a NaN that the result depends on.
pub fn trace(tape: Tape, result: Size) -> List<Trail> {
  require result < tape.entries.size

  is_used = behind(tape, :operand, only(tape, result))
  is_broken = List.filled_by(tape.entries.size, step => {
    is_used[step] and not tape.entries[step].value.is_finite()
  })

  is_involved = behind(tape, :damage, is_broken)
  damages_result = behind(tape, :damage, only(tape, result))

  var trails = List<Trail>()
  for start, entry in tape.entries {
    if is_involved[start] and entry.health is :began(cause) {
      carriers = carriers_of(tape, start, is_involved, is_used)
      is_hidden = not (is_broken[result] and damages_result[start])
      trails.push(Trail { start, cause, carriers, is_hidden })
    }
  }

  trails
}

// A false zero is followed only on its way to an infinity or a NaN, since its other uses are
// harmless. Once a value has broken, all that's worked out from it is in doubt.
fn carriers_of(tape: Tape, start: Size, is_involved: [Bool], is_used: [Bool]) -> List<Size> {
  is_damaged = ahead(tape, :damage, only(tape, start), is_involved)
  is_broken = List.filled_by(tape.entries.size, step => {
    is_damaged[step] and not tape.entries[step].value.is_finite()
  })

  is_in_doubt = ahead(tape, :operand, is_broken, is_used)
  var carriers = List<Size>()
  for step in start + 1..tape.entries.size {
    if is_damaged[step] or is_in_doubt[step] { carriers.push(step) }
  }

  carriers
}

// Which of a step's operands a walk follows: all of them, or those that damaged it.
type Link = operand | damage

fn links(entry: Entry, link: Link) -> [Size] {
  match (link, entry.health) {
    (:operand, _) => entry.operands
    (:damage, :carried(culprits)) => culprits
    (:damage, :sound | :began(_)) => []
  }
}

fn only(tape: Tape, step: Size) -> List<Bool> {
  List.filled_by(tape.entries.size, other => other == step)
}

// Marks the seeds and every step that leads to one. Links point backward, so one pass is enough.
fn behind(tape: Tape, link: Link, seeds: [Bool]) -> List<Bool> {
  var marks = copy seeds
  for step in reverse 0..tape.entries.size {
    if not marks[step] { continue }
    for operand in links(tape.entries[step], link) { marks[operand] = true }
  }

  marks
}

// Marks the seeds and every step that they lead to through allowed steps.
fn ahead(tape: Tape, link: Link, seeds: [Bool], is_allowed: [Bool]) -> List<Bool> {
  var marks = copy seeds
  for step, entry in tape.entries {
    if is_allowed[step] and links(entry, link).any(operand => marks[operand]) { marks[step] = true }
  }

  marks
}
