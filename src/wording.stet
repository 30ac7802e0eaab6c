// Puts one trail into words.
import printf
import ./audit { Flag }
import ./columns { Cell, Row }
import ./digits { Answer }
import ./model { Action, Model, Step }
import ./policies { Policy }
import ./tape { Entry, Tape }
import ./terms
import ./trail { Trail }

const max_source_width = 44

// A trail that wouldn't fit on a screen is cut down to its ends and its main turning points.
const max_rows = 30
const carriers_at_each_end = 3

// A heading with the result, a line with the inputs, and a row for each step that's worth showing.
pub fn describe(model: Model, policy: Policy, tape: Tape, found: Trail) -> Text {
  claim result.starts_with("  {printf.replace_control_chars(policy.id)} (line {policy.line}): ")

  rows = [row(model, tape, found, found.start)] + carrier_rows(model, tape, found)
  var text = "  {policy_label(policy)}: {ending(model, tape, found)}\n"
  if broken_periods(model, tape, found) is some(periods) { text.add("    broken at: {periods}\n") }
  text.add("    inputs: {inputs_behind(model, tape, found.start)}\n")
  for line in columns.lined_up(rows) { text.add("    {line}\n") }
  text
}

pub fn policy_label(policy: Policy) -> Text {
  "{printf.replace_control_chars(policy.id)} (line {policy.line})"
}

fn ending(model: Model, tape: Tape, found: Trail) -> Text {
  step = found.result else return "no result depends on this step"
  answer = answer_of(model, tape, found, step)
  note = if not found.is_hidden {
    ""
  } else if answer.value.is_finite() and not answer.is_bad_term {
    ", which looks innocent"
  } else {
    // It may still be why the result broke, by way of an ordinary number that it made wrong.
    ", though this trouble was hidden on the way"
  }

  "{model.label(step)} = {answer.text()}{note}"
}

fn answer_of(model: Model, tape: Tape, found: Trail, step: Size) -> Answer {
  Answer {
    value: tape.entries[step].value,
    is_bad_term: found.result == step and terms.bad_step(model, tape) == step,
  }
}

// Each period in which a result that's a series is infinite or NaN, as in "t = 0, 3-4".
fn broken_periods(model: Model, tape: Tape, found: Trail) -> Text? {
  projection = try model.projection
  var runs = List<(Size, Size)>()
  for period, step in model.periods_of(try found.result) {
    if tape.entries[step].value.is_finite() { continue }
    if edit runs.last() is some(run) and run.1 + 1 == period {
      run.1 = period
    } else {
      runs.push((period, period))
    }
  }

  if runs.is_empty() { return none }
  parts = runs.map(((first, last)) => if first == last { "{first}" } else { "{first}-{last}" })
  "{projection.period_name} = {parts.join(", ")}"
}

// A step in a series has the term behind it too, since its period might not have come otherwise.
fn inputs_behind(model: Model, tape: Tape, start: Size) -> Text {
  var is_used = trail.used_by(tape, start)
  if model.projection is some(projection) and model.steps[start].period is not none {
    for step, is_behind_term in trail.used_by(tape, projection.term_step) {
      if is_behind_term { is_used[step] = true }
    }
  }

  var parts = List<Text>()
  for step, name in model.inputs {
    if is_used[step] {
      parts.push("{name} = {digits.in_full(tape.entries[step].value)}")
    }
  }

  if parts.is_empty() { "none" } else { parts.join(", ") }
}

fn carrier_rows(model: Model, tape: Tape, found: Trail) -> List<Row> {
  // The step that's blamed for a bad term is the result itself.
  if found.verdict is :blamed(:bad_term) { return [] }

  carriers = trail.carriers_of(tape, found)
  excused = Set.of(trail.excused_among(tape, found, carriers))
  steps = carriers.filter(step => {
    excused.has(step) or is_worth_showing(model.steps[step], tape, tape.entries[step])
  })

  if steps.size < max_rows { return steps.map(step => row(model, tape, found, step)) }

  first_break = steps.find_where(step => breaks(tape, tape.entries[step]))
  last_hiding = steps.find_last_where(step => hides(tape, tape.entries[step]))
  var rows = List<Row>(), skipped = 0
  for at, step in steps {
    is_in_middle = carriers_at_each_end <= at < steps.size - carriers_at_each_end
    if is_in_middle and at != first_break and at != last_hiding {
      skipped += 1
      continue
    }

    if skipped > 0 {
      rows.push([Cell("..."), Cell(""), Cell(skipped.with_noun("more step"))])
    }

    skipped = 0
    rows.push(row(model, tape, found, step))
  }

  rows
}

fn is_worth_showing(step: Step, tape: Tape, entry: Entry) -> Bool {
  step.is_last or breaks(tape, entry) or hides(tape, entry) or is_doubtful_test(step.action, entry)
}

fn breaks(tape: Tape, entry: Entry) -> Bool {
  not entry.value.is_finite() and not has_broken_operand(tape, entry)
}

fn hides(tape: Tape, entry: Entry) -> Bool {
  entry.value.is_finite() and has_broken_operand(tape, entry)
}

fn is_doubtful_test(action: Action, entry: Entry) -> Bool {
  action is :apply(operation, _)
    and operation.form == :comparison
    and (entry.health is :carried(_) or entry.is_nan_or_guess())
}

fn has_broken_operand(tape: Tape, entry: Entry) -> Bool {
  entry.operands.any(operand => not tape.entries[operand].value.is_finite())
}

fn row(model: Model, tape: Tape, found: Trail, step: Size) -> Row {
  entry = tape.entries[step]
  answer = answer_of(model, tape, found, step)
  working = match model.steps[step].action {
    :apply(operation, operands) =>
      digits.working(operation, operands.map(operand => tape.entries[operand].value), answer)
    :input(_) | :number(_) | :refer(_) | :choose(_, _, _) => Cell(answer.text())
  }

  var notes = Flag.all.filter(flag => flag.is_in(entry.flags)).map(flag => "{flag.label} flag")
  if hides(tape, entry) { notes.push("hides it") }

  [
    Cell(role(model, found, step)),
    Cell(model.label(step)),
    Cell(shortened(model.source(model.site(step)))),
    working,
    Cell(notes.join(", ")),
  ]
}

fn role(model: Model, found: Trail, step: Size) -> Str {
  is_blamed = found.verdict is :blamed(_)
  if step == found.start {
    return if is_blamed { "BLAMED" } else { "DISPUTED" }
  }

  if model.label(step) == model.label(found.start) { return "then" }
  if is_blamed { "carrier" } else { "used by" }
}

// The source of a step is always ASCII.
fn shortened(source: Str) -> Text {
  if source.size <= max_source_width { return source }
  kept = (max_source_width - 3) / 2
  "{source.first_bytes(kept)}...{source.last_bytes(kept)}"
}
