import random
import ./arithmetic { Arithmetic }
import ./fractions
import ./helpers { report_on }
import ./model
import ./tape

fn shown(value: F64) -> Text { Answer { value }.text() }

test shown {
  123456.789      => "123457"
  -0.000123456449 => "-0.000123456"
  999999.7        => "1000000"
  0.9999999999    => "0.9999999999"
  -0.0            => "-0"
  5e-324          => "5e-324"
  F64.max_value() => "1.79769e+308"
}

// The working up to its equals sign.
fn left_side(operation: Operation, operands: [F64]) -> Text {
  value = Arithmetic.perform(operation, operands[0], operands[operands.size - 1]).value
  working(operation, operands, Answer { value }).text.cut_text(" = ").0
}

expect left_side(:power, [-2.0, 0.5]) == "(-2) ^ 0.5"
expect left_side(:power, [-2.0, 3.0000001]) == "(-2) ^ 3.0000001"
expect left_side(:negate, [-2.0]) == "-(-2)"

// A small whole number, or one that six digits can't tell from it.
fn nearly_whole(edit rng: random.Rng) -> F64 {
  F64(rng.below(7) - 3) * (1.0 + F64(rng.below(3) - 1) * 1e-9)
}

test "a row shows a NaN just when the numbers that it shows would give one" (seed: u64) {
  var rng = random.new(seed)
  for operation in Operation.all.filter(operation => operation.form != :comparison) {
    operands = [nearly_whole(edit rng), nearly_whole(edit rng)]
    value = Arithmetic.perform(operation, operands[0], operands[1]).value
    read_back = model.read("r = {left_side(operation, operands[..operation.operand_count])}")
    expect tape.record(read_back, []).entries[read_back.results[0]].value.is_nan() == value.is_nan()
  }
}

// A whole number or a half of any size, or a number that's a little to one side of it.
fn near_a_jump(edit rng: random.Rng) -> F64 {
  jump = F64(rng.below(Int(10).pow(1 + rng.below(17)))) / 2.0
  offset = F64(rng.below(3) - 1) * F64(10).powi(-rng.below(17))
  (jump + offset) * [1.0, -1.0][rng.below(2)]
}

fn number_shown(text: Str) -> F64 { text.to_float() else panic("{text} isn't a number") }

test "every floor, ceil and round in a trail is right for the numbers shown" (seed: u64) {
  var rng = random.new(seed)

  // The row is a carrier's, a guessed term's or one that's blamed for a bad term.
  (operand, project_line) =
    each(("min(a, b)", ""), ("min(a, b)", "project t to n"), ("b", "project t to n"))
  for operation in [Operation.floor, :ceil, :round] {
    formulas = "input a, b\nx = {operand}\nn = {operation.symbol}(x)\n{project_line}"
    rows = List.filled_by(8, _ => "P,,{near_a_jump(edit rng)}").join("\n")
    for line in report_on(formulas, "id,a,b\n{rows}").lines() {
      [_, "n", _, call, "=", answer] = line.words().list() else continue
      given = fractions.of(number_shown(call.trim_prefix("{operation.symbol}(").trim_suffix(")")))
      expect fractions.answer(operation, given, given).is_exactly(number_shown(answer))
    }
  }
}
