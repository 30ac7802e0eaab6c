// Made-up models that are full of trouble, for the tests to share.
import random
import ./arithmetic { Operation }
import ./policies { Policy }

// A fund that's shared among the survivors, and policies of which two outlive them all.
pub const shares = """
  input age, term, fund
  project t to term
  q[t] = min(1, (age + t) / 100)
  alive[0] = 1
  alive[t] = alive[t - 1] * (1 - q[t - 1])
  share[t] = fund / alive[t]
  """

pub const shares_rows = "id,age,term,fund\nP1,98,5,10\nP2,40,3,10\nP3,99,2,20\nP4,99,1,20"

// A formula with one operation. A comparison is the test of an `if`, and only it uses the branches.
pub data Line {
  name: Text,
  operation: Operation,
  left: Text,
  right: Text,
  if_true: Text = "",
  if_false: Text = "",
}

pub fn Line.written(self) -> Text { "{@name} = {@expression()}" }

fn Line.expression(self) -> Text {
  symbol = @operation.symbol
  match @operation.form {
    :infix => "{@left} {symbol} {@right}"
    :comparison => "if({@left} {symbol} {@right}, {@if_true}, {@if_false})"
    :function if @operation.operand_count == 2 => "{symbol}({@left}, {@right})"
    :function | :prefix => "{symbol}({@left})"
  }
}

pub table Input | value: F64 {
  zero          | 0.0
  one           | 1.0
  minus_one     | -1.0
  two           | 2.0
  minus_two     | -2.0
  half          | 0.5
  large         | 1e200
  small         | 1e-200
  smaller       | 1e-120
  blank         | F64.nan()
}

// Each kind of false value, on both sides of the true one, and some numbers that stand in for the
// blank.
pub fn false_values() -> List<Line> {
  [
    Line { name: "above_zero", operation: :multiply, left: "small", right: "small" },
    Line { name: "below_zero", operation: :negate, left: "above_zero", right: "above_zero" },
    Line { name: "subnormal", operation: :multiply, left: "small", right: "smaller" },
    Line { name: "minus_subnormal", operation: :negate, left: "subnormal", right: "subnormal" },
    Line { name: "above_one", operation: :add, left: "one", right: "small" },
    Line { name: "below_one", operation: :subtract, left: "one", right: "small" },
    Line { name: "near_subnormal", operation: :multiply, left: "subnormal", right: "above_one" },
    Line { name: "near_minus_one", operation: :add, left: "minus_one", right: "small" },
    Line { name: "too_large", operation: :multiply, left: "large", right: "large" },
    Line { name: "too_low", operation: :negate, left: "too_large", right: "too_large" },
    Line { name: "guessed_two", operation: :min, left: "blank", right: "two" },
    Line { name: "guessed_zero", operation: :subtract, left: "guessed_two", right: "two" },
    Line { name: "guessed_large", operation: :max, left: "large", right: "blank" },
  ]
}

pub fn first_names() -> List<Text> {
  Input.all.map(input => "{input.name}") + false_values().map(line => line.name)
}

// The false values, and then `count` formulas that each use any operation on any earlier names.
pub fn random_lines(edit rng: random.Rng, count: Size) -> List<Line> {
  var lines = false_values(), names = first_names()
  for at in 0..count {
    lines.push(Line {
      name: "f{at}",
      operation: Operation.all[rng.below(Operation.all.size)],
      left: earlier_name(edit rng, names),
      right: earlier_name(edit rng, names),
      if_true: earlier_name(edit rng, names),
      if_false: earlier_name(edit rng, names),
    })

    names.push("f{at}")
  }

  lines
}

// Half are among the latest three, which makes long chains.
fn earlier_name(edit rng: random.Rng, names: [Text]) -> Text {
  names[names.size - 1 - rng.below(if rng.below(2) == 0 { 3 } else { names.size })]
}

pub fn model_text(lines: [Line]) -> Text {
  "input "
    + Input.all.map(input => input.name).join(", ")
    + "\n"
    + lines.map(line => line.written()).join("\n")
}

// A test's parameter, which shrinks if the test fails. Each choice stands for one Line.
pub type Choices = List<Choice> where 1 <= it.size <= 16
pub data Choice { operation: Operation, left: u8, right: u8 }

// Each formula reads earlier formulas, awkward numbers or the model's only input, which is `bad`.
pub fn chosen_model(choices: Choices) -> Text {
  var names: List<Text> = ["0", "1", "1e300", "1e-300", "(-800)", "bad"], text = "input bad"
  for at, choice in choices {
    (first, second) = (names[Int(choice.left) % names.size], names[Int(choice.right) % names.size])
    line = Line {
      name: "f{at}",
      operation: choice.operation,
      left: first,
      right: if choice.operation.form == :comparison { "1" } else { second },
      if_true: first,
      if_false: second,
    }

    text.add("\n{line.written()}")
    names.insert(0, line.name)  // Small numbers are drawn most often, and this makes long chains.
  }

  text
}

// A model in which many causes reach many results, some openly and some hidden. A formula may have
// several causes, and the names aren't in ASCII order. FaultyRoots disputes the root of 49.
pub fn tangled_model(edit rng: random.Rng) -> Text {
  lines = random_lines(edit rng, 8)
  var text = model_text(lines)
  var addends: List<Text> = ["1 / zero", "exp(large)", "ln(-2)", "1 / above_zero", "blank"]
  addends.append(lines.last_items(8).map(line => line.name))
  text.add("\ntotal = {random_sum(edit rng, addends, 6)}")

  addends.append(List.filled(addends.size, "total") + ["sqrt(49)"])
  for name in ["r9", "r10", "r", "_r", "Z"] {
    text.add("\n{name} = {random_sum(edit rng, addends, 3)}")
  }

  text
}

fn random_sum(edit rng: random.Rng, addends: [Text], count: Size) -> Text {
  var parts = List<Text>()
  for _ in 0..count {
    addend = addends[rng.below(addends.size)]
    parts.push(if rng.below(3) == 0 { "min({addend}, 5)" } else { addend })
  }

  parts.join(" + ")
}

pub fn input_values() -> List<F64> { Input.all.map(input => input.value) }

// Every policy has the same awkward inputs, dealt out differently. FaultyRoots disputes the 49s.
pub fn shuffled_policies(edit rng: random.Rng) -> List<Policy> {
  var rows = List<Policy>(), inputs = input_values()
  for line in 2..6 {
    rows.push(Policy { id: "P{line % 3}", line, inputs })
    inputs[rng.below(inputs.size)] = if line % 2 == 0 { 49.0 } else { -49.0 }
    rng.shuffle(edit inputs)
  }

  rows
}

// One formula of a projection. `index` is "t", "0" or "n", or empty if it isn't in a series.
pub data Rule { name: Text, index: Text, expression: Text }

// Formulas that each have one operation or one sum. They run forward and backward, and now and then
// a value depends on itself.
pub fn random_rules(edit rng: random.Rng) -> List<Rule> {
  names = List.filled_by(8, at => if at > 1 and rng.below(4) == 0 { "k{at}" } else { "s{at}" })
  var rules = List<Rule>()
  for at, name in names {
    if name.starts_with("k") {
      rules.push(Rule { name, index: "", expression: random_expression(edit rng, names, at, []) })
      continue
    }

    var indexes: List<Text> = ["t", "t", "t"]
    if rng.below(3) > 0 {
      (end, neighbor) = if rng.below(2) == 0 { ("0", "t - 1") } else { ("n", "t + 1") }
      rules.push(Rule {
        name,
        index: end,
        expression: random_expression(edit rng, names, at, indexes),
      })

      indexes.append([neighbor, neighbor, neighbor])
    }

    rules.push(Rule {
      name,
      index: "t",
      expression: random_expression(edit rng, names, at, indexes),
    })
  }

  rules
}

// It's for `names[at]`, which may read series at [0], at [n] and at `indexes`.
fn random_expression(edit rng: random.Rng, names: [Text], at: Size, indexes: [Text]) -> Text {
  earlier_series = names[..at].filter(name => name.starts_with("s"))
  if rng.below(6) == 0 and rng.choice(earlier_series) is some(series) { return "sum({series})" }

  operands = List.filled_by(4, _ => random_operand(edit rng, names, at, indexes))
  common: List<Operation> = [
    :divide,
    :divide,
    :multiply,
    :multiply,
    :subtract,
    :min,
    :less,
    :greater,
  ]
  choices = common + Operation.all
  line = Line {
    name: "",
    operation: choices[rng.below(choices.size)],
    left: operands[0],
    right: operands[1],
    if_true: operands[2],
    if_false: operands[3],
  }

  line.expression()
}

fn random_operand(edit rng: random.Rng, names: [Text], at: Size, indexes: [Text]) -> Text {
  if rng.below(4) == 0 {
    return if rng.below(6) == 0 { "1e308" } else { Input.all[rng.below(Input.all.size)].name }
  }

  if rng.below(5) == 0 and not indexes.is_empty() { return "(t)" }

  choices = indexes + ["0", "n"]
  index = choices[rng.below(choices.size)]
  reach = if rng.below(50) == 0 {
    names.size
  } else if index.size > 1 {
    min(at + 2, names.size)
  } else {
    at
  }

  name = rng.choice(names[..reach]) else return "1e308"
  if name.starts_with("s") { "{name}[{index}]" } else { name }
}

// Its term is the input n, which comes after the others.
pub fn projection_text(rules: [Rule]) -> Text {
  lines = rules.map(rule => {
    if rule.index == "" {
      "{rule.name} = {rule.expression}"
    } else {
      "{rule.name}[{rule.index}] = {rule.expression}"
    }
  })

  "{model_text([]).trim_end()}, n\nproject t to n\n{lines.join("\n")}"
}

// These are for a projection. FaultyRoots disputes the 49.
pub fn inputs_with_term(edit rng: random.Rng, term: F64) -> List<F64> {
  var inputs = input_values()
  inputs[rng.below(inputs.size)] = 49.0
  inputs + [term]
}

// Policies with good and bad terms, some of them the same as the one before.
pub fn policies_with_terms(edit rng: random.Rng) -> List<Policy> {
  terms = [0.0, 1.0, 4.0, 4.0, 4.0, 7.0, 2.5, F64.nan()]
  List.filled_by(5, at => Policy {
    id: "P",
    line: at + 2,
    inputs: inputs_with_term(edit rng, terms[rng.below(terms.size)]),
  })
}
