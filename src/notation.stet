// Parses the text of a model. README.md describes the notation.
import scan { Scanner }
import ./arithmetic { Operation }
import ./numbers

// Which of a series' periods is meant: [0], [term], [t], [t - 1] or [t + 1].
pub type Index = first | last | current | previous | next

// An operand is the position of an earlier node in the same formula.
pub type Expression =
  | number(F64)
  | name(Text)
  | period
  | element(series: Text, Index)
  | sum(series: Text)
  | apply(Operation, operands: List<Size>)
  | choose(condition: Size, if_true: Size, if_false: Size)

// The input or the formula that an expression reads by name.
pub fn Expression.name_read(self) -> Str? {
  if self is :name(name) | :element(name, _) | :sum(name) { name } else { none }
}

// Byte offsets in a Notation's text.
pub data Span { start: Size, end: Size }

pub data Node { expression: Expression, span: Span }
pub data Name { text: Text, span: Span }

// The last node gives the formula's value. It has an index if it's one of a series' formulas.
pub data Formula { name: Name, index: Index?, nodes: List<Node> }

pub fn Formula.is_end(self) -> Bool { @index is some(:first | :last) }

// project {period} to {term}
pub data ProjectLine { period: Name, term: Name }

// `text` is the model without its comments, on the same lines.
pub data Notation { text: Text, inputs: List<Name>, formulas: List<Formula>, project: ProjectLine? }

pub fn Notation.error_at(self, offset: Size, message: Str) -> scan.ParseError {
  scan.new(@text).error_at(offset, message)
}

const digits = ascii_set("0123456789")
const name_bytes = ascii_set_where(c => c is 'a'..='z' | 'A'..='Z' | '0'..='9' | '_')
const number_bytes = ascii_set_where(c => c is 'a'..='z' | 'A'..='Z' | '0'..='9' | '_' | '.')

pub fn parse(source: Str) -> Notation {
  text = source.trim_prefix("\u{feff}").lines().map(line => line.cut('#').0).join("\n")
  project = find_project_line(text)
  var parser = Parser { input: scan.new(text), project }
  var inputs = List<Name>()
  var formulas = List<Formula>()
  while parser.input.skip_to_token() is not none {
    if parser.input.eat_keyword("input", name_bytes) {
      inputs.push(parser.name())
      while parser.input.eat_token(",") { inputs.push(parser.name()) }
    } else if parser.is_at_project_line() {
      line = parser.project_line()
      if line != project {
        fail parser.input.error_at(
          line.period.span.start,
          "project {line.period.text} to {line.term.text} is a second project line",
        )
      }
    } else {
      formulas.push(parser.formula())
    }

    parser.expect_line_end()
  }

  Notation { text, inputs, formulas, project }
}

// It's read first, since it may come after the formulas that use its names.
fn find_project_line(text: Str) -> ProjectLine? {
  var parser = Parser { input: scan.new(text), project: none }
  while parser.input.skip_to_token() is not none {
    if parser.is_at_project_line() { return parser.project_line() }
    _ = parser.input.eat_until('\n')
  }

  none
}

// Each method that parses part of an expression adds its nodes, and returns the position of the
// last.
type Parser {
  input: Scanner,
  project: ProjectLine?,
  nodes: List<Node> = [],
  // The position of each of those nodes, by its expression in print, since a float can't be in a
  // key.
  positions: Map<Text, Size> = Map(),
}

// A formula may be named project too, but then no name follows it on its line.
fn Parser.is_at_project_line(self) -> Bool {
  var ahead = copy @input
  ahead.eat_keyword("project", name_bytes)
    and ahead.eat_until('\n').trim_start().get(0) is some(byte)
    and name_bytes.has(byte)
}

fn Parser.project_line(edit self) -> ProjectLine {
  @input.expect_token("project")
  period = @name()
  if not @input.eat_keyword("to", name_bytes) {
    fail @input.error("expected \"to\" and the term after project {period.text}")
  }

  ProjectLine { period, term: @name() }
}

fn Parser.formula(edit self) -> Formula {
  name = @name()
  index: Index? = if @input.eat_token("[") { @index(name, [:current, :first, :last]) } else { none }
  @input.expect_token("=")
  _ = @expression() catch TooDeep(_) { fail @input.error("the formula is nested too deeply") }
  @positions.clear()
  Formula { name, index, nodes: replace(edit @nodes, []) }
}

fn Parser.name(edit self) -> Name {
  start = @next_token_start()
  text = @input.eat_while(name_bytes)
  if text.is_empty() or digits.has(text[0]) { fail @input.error_at(start, "expected a name") }
  Name { text, span: Span { start, end: @input.offset() } }
}

// Parses what follows a series' name and "[".
fn Parser.index(edit self, series: Name, choices: [Index]) -> Index {
  project = @project else fail @input.error_at(
    series.span.start,
    "{series.text} has a period, but the model has no project line",
  )

  inside = @input.eat_until(']').replace("-", " - ").replace("+", " + ")
  spelling = inside.words().list().join(" ")
  if @input.eat("]")
      and choices.first_where(index => project.spelling(index) == spelling) is some(index) {
    return index
  }

  known = choices.map(index => "[{project.spelling(index)}]").join(", ")
  fail @input.error_at(series.span.start, "the period of {series.text} isn't one of {known}")
}

pub fn ProjectLine.spelling(self, index: Index) -> Text {
  match index {
    :first => "0"
    :last => @term.text
    :current => @period.text
    :previous => "{@period.text} - 1"
    :next => "{@period.text} + 1"
  }
}

// Parses products that are joined by + and -.
fn Parser.expression(edit self) -> Size {
  start = @next_token_start()
  var left = @product()
  while @eat_operator([:add, :subtract]) is some(operation) {
    right = @product()
    left = @add_node(:apply(operation, [left, right]), start)
  }

  left
}

fn Parser.product(edit self) -> Size {
  start = @next_token_start()
  var left = @factor()
  while @eat_operator([:multiply, :divide]) is some(operation) {
    right = @factor()
    left = @add_node(:apply(operation, [left, right]), start)
  }

  left
}

// As in mathematics, -a ^ b is -(a ^ b), and a ^ b ^ c is a ^ (b ^ c).
fn Parser.factor(edit self) -> Size {
  max_depth 1000  // Every nested expression comes through here, and the stack has room for these.

  start = @next_token_start()
  if @input.eat_token("-") {
    operand = @factor()
    return @add_node(:apply(:negate, [operand]), start)
  }

  base = @atom()
  if not @input.eat_token("^") { return base }
  exponent = @factor()
  @add_node(:apply(:power, [base, exponent]), start)
}

fn Parser.atom(edit self) -> Size {
  start = @next_token_start()
  if @input.eat("(") {
    inner = @expression()
    @input.expect_token(")")
    return inner
  }

  expression: Expression = match @input.peek() {
    some('0'..='9' | '.') => :number(@number())
    some('a'..='z' | 'A'..='Z' | '_') => {
      name = @name()
      if @input.eat_token("[") {
        :element(name.text, @index(name, Index.all))
      } else if not @input.eat_token("(") {
        if @project?.period.text == name.text { :period } else { :name(name.text) }
      } else if name.text == "if" {
        @choice()
      } else if name.text == "sum" and @project is not none {
        :sum(@summed_series())
      } else {
        @call(name)
      }
    }
    else => fail @input.error("expected a number, a name or (")
  }

  @add_node(expression, start)
}

fn Parser.number(edit self) -> F64 {
  start = @input.offset()
  first_part = @input.eat_while(number_bytes)
  has_exponent = first_part.ends_with("e") or first_part.ends_with("E")
  if has_exponent and (@input.eat("-") or @input.eat("+")) { @input.skip_while(number_bytes) }

  text = @input.text_since(start)
  numbers.read(text) catch e { fail @input.error_at(start, "{text} {e.complaint}") }
}

// Parses what follows "if(".
fn Parser.choice(edit self) -> Expression {
  start = @next_token_start()
  left = @expression()
  comparison = @eat_operator(Operation.all.filter(operation => operation.form == :comparison))
    else fail @input.error("expected a comparison, such as > or ==")
  right = @expression()
  condition = @add_node(:apply(comparison, [left, right]), start)

  @input.expect_token(",")
  if_true = @expression()
  @input.expect_token(",")
  if_false = @expression()
  @input.expect_token(")")
  :choose(condition, if_true, if_false)
}

// Parses what follows "sum(".
fn Parser.summed_series(edit self) -> Text {
  start = @next_token_start()
  series = @name() catch _ {
    fail @input.error_at(start, "sum takes just the name of a series")
  }

  if not @input.eat_token(")") {
    fail @input.error_at(start, "sum takes just the name of a series, as in sum({series.text})")
  }

  series.text
}

// Parses what follows a function's name and "(".
fn Parser.call(edit self, name: Name) -> Expression {
  functions = Operation.all.filter(operation => operation.form == :function)
  function = functions.first_where(operation => operation.symbol == name.text) else {
    known = functions.map(operation => operation.symbol).join(", ")
    special = if @project is none { "if" } else { "if, sum" }
    fail @input.error_at(
      name.span.start,
      "{name.text} isn't one of the functions: {known}, {special}",
    )
  }

  // Empty brackets are a wrong count for these three, and a missing expression for the others.
  var operands = List<Size>()
  if function is not :floor | :ceil | :round or not @input.eat_token(")") {
    operands.push(@expression())
    while @input.eat_token(",") { operands.push(@expression()) }
    @input.expect_token(")")
  }

  if operands.size != function.operand_count {
    wanted = function.operand_count.with_noun("argument")
    fail @input.error_at(name.span.start, "{name.text} takes {wanted}")
  }

  :apply(function, operands)
}

// The first choice that matches wins, so <= has to come before <.
fn Parser.eat_operator(edit self, choices: [Operation]) -> Operation? {
  for operation in choices {
    if @input.eat_token(operation.symbol) { return operation }
  }

  none
}

// What a formula says twice gets one node, so that any trouble there has one cause.
fn Parser.add_node(edit self, take expression: Expression, start: Size) -> Size {
  key = "{expression}"
  if @positions.get(key) is some(position) { return position }
  @positions[key] = @nodes.size
  @nodes.push(Node { expression, span: Span { start, end: @last_token_end() } })
  @nodes.size - 1
}

fn Parser.expect_line_end(edit self) {
  if @input.skip_to_token() is not none and not @input.text_since(@last_token_end()).has('\n') {
    fail @input.error("expected an operator or the end of the line")
  }
}

fn Parser.next_token_start(edit self) -> Size {
  _ = @input.skip_to_token()
  @input.offset()
}

// Looking for an operator skips whitespace even if none follows, so this steps back over it.
fn Parser.last_token_end(self) -> Size { @input.text_since(0).trim_end().size }
