// Made-up models that are full of trouble, for the tests that try many.
import random
import ./arithmetic { Operation }

// A formula with one operation. A comparison is the test of an `if`, and only it uses the branches.
pub data Line {
  name: Text,
  operation: Operation,
  left: Text,
  right: Text,
  if_true: Text = "",
  if_false: Text = "",
}

pub fn Line.written(self) -> Text {
  symbol = @operation.symbol
  formula = match @operation.form {
    :infix => "{@left} {symbol} {@right}"
    :comparison => "if({@left} {symbol} {@right}, {@if_true}, {@if_false})"
    :function if @operation.operand_count == 2 => "{symbol}({@left}, {@right})"
    :function | :prefix => "{symbol}({@left})"
  }

  "{@name} = {formula}"
}

pub table Input | value: F64 {
  zero          | 0.0
  one           | 1.0
  minus_one     | -1.0
  two           | 2.0
  minus_two     | -2.0
  half          | 0.5
  large         | 1e200
  small         | 1e-200
  smaller       | 1e-120
  blank         | F64.nan()
}

// Each kind of false value, on both sides of the true one, and some numbers that stand in for the
// blank.
pub fn false_values() -> List<Line> {
  [
    Line { name: "above_zero", operation: :multiply, left: "small", right: "small" },
    Line { name: "below_zero", operation: :negate, left: "above_zero", right: "above_zero" },
    Line { name: "subnormal", operation: :multiply, left: "small", right: "smaller" },
    Line { name: "minus_subnormal", operation: :negate, left: "subnormal", right: "subnormal" },
    Line { name: "above_one", operation: :add, left: "one", right: "small" },
    Line { name: "below_one", operation: :subtract, left: "one", right: "small" },
    Line { name: "near_subnormal", operation: :multiply, left: "subnormal", right: "above_one" },
    Line { name: "near_minus_one", operation: :add, left: "minus_one", right: "small" },
    Line { name: "too_large", operation: :multiply, left: "large", right: "large" },
    Line { name: "too_low", operation: :negate, left: "too_large", right: "too_large" },
    Line { name: "guessed_two", operation: :min, left: "blank", right: "two" },
    Line { name: "guessed_zero", operation: :subtract, left: "guessed_two", right: "two" },
    Line { name: "guessed_large", operation: :max, left: "large", right: "blank" },
  ]
}

pub fn first_names() -> List<Text> {
  Input.all.map(input => "{input.name}") + false_values().map(line => line.name)
}

// The false values, and then `count` formulas that each use any operation on any earlier names.
pub fn random_lines(edit rng: random.Rng, count: Size) -> List<Line> {
  var lines = false_values(), names = first_names()
  for at in 0..count {
    lines.push(Line {
      name: "f{at}",
      operation: Operation.all[rng.below(Operation.all.size)],
      left: earlier_name(edit rng, names),
      right: earlier_name(edit rng, names),
      if_true: earlier_name(edit rng, names),
      if_false: earlier_name(edit rng, names),
    })

    names.push("f{at}")
  }

  lines
}

// Half are among the latest three, which makes long chains.
fn earlier_name(edit rng: random.Rng, names: [Text]) -> Text {
  names[names.size - 1 - rng.below(if rng.below(2) == 0 { 3 } else { names.size })]
}

pub fn model_text(lines: [Line]) -> Text {
  "input "
    + Input.all.map(input => input.name).join(", ")
    + "\n"
    + lines.map(line => line.written()).join("\n")
}

// A model in which many causes reach many results, some openly and some hidden. A formula may have
// several causes, and the names aren't in ASCII order. FaultyRoots disputes the root of 49.
pub fn tangled_model(edit rng: random.Rng) -> Text {
  lines = random_lines(edit rng, 8)
  var text = model_text(lines)
  var terms: List<Text> = ["1 / zero", "exp(large)", "ln(-2)", "1 / above_zero", "blank"]
  terms.append(lines.last_items(8).map(line => line.name))
  text.add("\ntotal = {random_sum(edit rng, terms, 6)}")

  terms.append(List.filled(terms.size, "total") + ["sqrt(49)"])
  for name in ["r9", "r10", "r", "_r", "Z"] {
    text.add("\n{name} = {random_sum(edit rng, terms, 3)}")
  }

  text
}

fn random_sum(edit rng: random.Rng, terms: [Text], count: Size) -> Text {
  var parts = List<Text>()
  for _ in 0..count {
    term = terms[rng.below(terms.size)]
    parts.push(if rng.below(3) == 0 { "min({term}, 5)" } else { term })
  }

  parts.join(" + ")
}

pub fn input_values() -> List<F64> { Input.all.map(input => input.value) }
