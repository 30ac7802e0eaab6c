import ./arithmetic { Arithmetic, Flags, Operation, Outcome }
import ./model { Model }
import ./policies
import ./report
import ./tape { Tape }

// Real arithmetic, except that a square root of 49 raises the overflow flag, and a square root of
// -49 raises no flag.
pub data FaultyRoots {}

pub FaultyRoots is Arithmetic {
  fn perform(self, operation: Operation, left: F64, right: F64) -> Outcome {
    outcome = Arithmetic.perform(operation, left, right)
    if operation != :sqrt or left.abs() != 49.0 { return outcome }
    Outcome { ..outcome, flags: Flags { overflow: left > 0.0 } }
  }
}

// A test may write a model on one line, with "; " for each line break.
pub fn as_lines(formulas: Str) -> Text { formulas.replace("; ", "\n") }

pub fn model_of(formulas: Str) -> Model { model.read(as_lines(formulas)) }

// The first two lines of a projection whose term is its only input.
pub const over_n = "input n; project t to n"

// The whole report, without its last newline.
pub fn report_on(formulas: Str, rows: Str) -> Text {
  written = model_of(formulas)
  report.investigate(written, policies.read(rows, written.inputs)).written(written).trim_end()
}

// The steps that give the value of an input, a formula or a period of a series.
pub fn last_steps(written: Model) -> List<Size> {
  List<Size>.filled_by(written.steps.size, step => step).filter(step => written.steps[step].is_last)
}

// The name that a step's value would have in a model with no series, such as s1_3 for s1[3].
pub fn plain_name(written: Model, step: Size) -> Text {
  written.label(step).replace("[", "_").replace("]", "")
}

// Each step's name and the exact bits of its value, in the order of the names.
pub fn values(written: Model, run: Tape, steps: [Size]) -> List<Text> {
  steps.map(step => "{plain_name(written, step)} = {run.entries[step].value.bits()}").sorted()
}
