fn bracketed(nodes: [Node], at: Size) -> Text {
  (head, operands): (Text, List<Size>) = match nodes[at].expression {
    :number(value) => return "{value}"
    :name(name) => return name
    :period => return "period"
    :element(series, index) => return "{series}.{index.name}"
    :sum(series) => return "(sum {series})"
    :apply(operation, operands) => (operation.symbol, operands)
    :choose(condition, if_true, if_false) => ("if", [condition, if_true, if_false])
  }

  inner = operands.map(operand => bracketed(nodes, operand)).join(" ")
  "({head} {inner})"
}

// The first formula with all of its brackets, or else the complaint.
fn parsed(text: Str) -> Text {
  notation = parse(text) catch e { return "{e.line}:{e.column}: {e.message}" }
  nodes = notation.formulas[0].nodes
  bracketed(nodes, nodes.size - 1)
}

test parsed {
  "x = a - b - c * d / e"       => "(- (- a b) (/ (* c d) e))"
  "x = (a + b) * c"             => "(* (+ a b) c)"
  "x = -a ^ b ^ -c"             => "(- (^ a (^ b (- c))))"
  "x = 1e-3-.5+2E+2"            => "(+ (- 0.001 0.5) 200)"
  "x = max(exp(a), 0)"          => "(max (exp a) 0)"
  "x = if(a + 1 <= b, c, d)"    => "(if (<= (+ a 1) b) c d)"
  "x = if(a<b, c, d)"           => "(if (< a b) c d)"
  "x = a # one\r\n  + b\ny = c" => "(+ a b)"
  "\u{feff}inputs = exp"        => "exp"
  "x ="                         => "1:4: expected a number, a name or ("
  "x = 2 y\nz = 1"              => "1:7: expected an operator or the end of the line"
  "x = a < b"                   => "1:7: expected an operator or the end of the line"
  "# top\n2x = 1"               => "2:1: expected a name"
  "input a,"                    => "1:9: expected a name"
  "x = 2y"                      => "1:5: 2y isn't a number"
  "x = 1e999"                   => "1:5: 1e999 is too large for a 64-bit float"
  "x = abs()"                   => "1:9: expected a number, a name or ("
  "x = min(a)"                  => "1:5: min takes 2 arguments"
  "x = if(a, b, c)"             => "1:9: expected a comparison, such as > or =="
  "x = log(a)"                  => "1:5: log isn't one of the functions: exp, ln, sqrt, abs, min, max, floor, ceil, round, if"
}

test "a function that rounds takes one argument, and is named if it's given any other number" {
  name = each("floor", "ceil", "round")
  arguments = each("", " ", "a, 2", "a, 2, 3")
  expect parsed("x = {name}({arguments})") == "1:5: {name} takes 1 argument"
}

test "an input, a formula, a series or the period may be named floor, ceil or round" {
  name = each("floor", "ceil", "round")
  expect parsed("input {name}\n{name} = {name}({name})") == "({name} {name})"
  expect parsed_in_projection("{name}[k] = {name}({name}[0])") == "({name} {name}.first)"
  expect parsed("project {name} to n\nx[{name}] = {name}({name})") == "({name} period)"
}

fn parsed_in_projection(formula: Str) -> Text { parsed("{formula}\nproject k to n") }

test parsed_in_projection {
  "x[k] = a[0] + a[n] * a[k]"     => "(+ a.first (* a.last a.current))"
  "x[ 0 ] = a[k-1] - a [ k + 1 ]" => "(- a.previous a.next)"
  "x[n] = k / n + sum( a ) * sum" => "(+ (/ period n) (* (sum a) sum))"
  "project[k] = project"          => "project"
  "x[k + 1] = 1"                  => "1:1: the period of x isn't one of [k], [0], [n]"
  "x = a[1]"                      => "1:5: the period of a isn't one of [0], [n], [k], [k - 1], [k + 1]"
  "x = a[k - 2]"                  => "1:5: the period of a isn't one of [0], [n], [k], [k - 1], [k + 1]"
  "x = a[n - 1]"                  => "1:5: the period of a isn't one of [0], [n], [k], [k - 1], [k + 1]"
  "x = a[k"                       => "1:5: the period of a isn't one of [0], [n], [k], [k - 1], [k + 1]"
  "x = sum(a[k])"                 => "1:9: sum takes just the name of a series, as in sum(a)"
  "x = sum(2)"                    => "1:9: sum takes just the name of a series"
  "x = log(a)"                    => "1:5: log isn't one of the functions: exp, ln, sqrt, abs, min, max, floor, ceil, round, if, sum"
  "project t to term"             => "2:9: project k to n is a second project line"
  "project t until n"             => "1:11: expected \"to\" and the term after project t"
}

test "without a project line, project and sum are ordinary names" {
  expect parsed("project = sum +\n  project\nsum = 1") == "(+ sum project)"
  expect parsed("project\n  = 1") == "1"
  expect parsed("x = sum(a)")
    == "1:5: sum isn't one of the functions: exp, ln, sqrt, abs, min, max, floor, ceil, round, if"
  expect parsed("x[t] = 1") == "1:1: x has a period, but the model has no project line"
}

test "the project line may have any names" {
  line = parse("x = 1\n  project to to project  # why not").project else panic("it has one")
  expect line.period.text == "to" and line.term.text == "project"
}

test "inputs may be declared on several lines" {
  expect parse("input a, b\nx = a\ninput c").inputs.map(name => name.text) == ["a", "b", "c"]
}

test "each node knows its own text" {
  notation = parse("x = (a + 1) * exp(b)  # why\ny = 2")
  texts = notation.formulas[0].nodes.map(node => notation.text[node.span.start..node.span.end])
  expect texts == ["a", "1", "a + 1", "b", "exp(b)", "(a + 1) * exp(b)"]
}

test "what a formula says twice gets one node, and what only looks alike doesn't" {
  notation = parse("y = a\nx = exp(a) / (1.0 + exp( a )) - (1.0000000000000002 + ln(a)) * (a + 1)")
  nodes = notation.formulas[1].nodes
  expect nodes.size == 11
  expect bracketed(nodes, 10)
    == "(- (/ (exp a) (+ 1 (exp a))) (* (+ 1.0000000000000002 (ln a)) (+ a 1)))"
}

test "a long formula is read, and one that would overflow the stack is refused" {
  expect parse("x = 1" + " + 1".repeat(50_000)).formulas[0].nodes.size == 50_001
  expect parsed("x = " + each("(", "-", "exp(", "if(", "2^").repeat(50_000))
    .ends_with("the formula is nested too deeply")
}

test "damaged text is read or refused, and never panics" (position: u8, replacement: Char?) {
  var chars = each(
    "input a, b # in\nx = if(a <= 1e-3, -b ^ 2, min(a, .5)) / (a + y)\ny = 2",
    "x[0] = sum(y)\nproject t to n\nx[t] = x[t - 1] * t + y[n]",
  ).char_list()
  at = Int(position) % chars.size
  if replacement is some(char) { chars[at] = char } else { chars.truncate(at) }
  text = chars.map(char => "{char}").join("")
  _ = parse(text) catch e { expect e.line >= 1 }
}
