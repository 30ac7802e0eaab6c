// Gathers a model's formulas by name, and refuses a name that's defined or read in a way that the
// notation doesn't allow.
import graph
import ./notation { Expression, Formula, Index, Name, Node, Notation, ProjectLine }

// In a series, `formula` is the one for [t], and `end` is any for [0] or [term].
pub data Definition { formula: Formula, end: Formula? = none }

pub fn Definition.is_series(self) -> Bool { @formula.index is not none }

pub fn Definition.name(self) -> Str { @formula.name.text }

pub fn Definition.nodes(self) -> List<Node> {
  if @end is some(end) { @formula.nodes + end.nodes } else { @formula.nodes }
}

// The definitions keep the order of their formulas, leaving aside end formulas.
pub fn gather(written: Notation) -> Map<Text, Definition> {
  if written.formulas.is_empty() { fail written.error_at(0, "the model has no formulas") }

  main_formulas = written.formulas.filter(formula => not formula.is_end())
  var names: List<Name> = written.inputs + main_formulas.map(formula => formula.name)
  if written.project is some(line) { names.push(line.period) }
  defined = each_once(written, names)

  var definitions = Map.of(main_formulas, formula => (formula.name.text, Definition { formula }))
  for end in written.formulas.filter(formula => formula.is_end()) {
    (name, start) = (end.name.text, end.name.span.start)
    if not is_series(definitions, name) {
      fail written.error_at(start, "{name} has an end formula, but no [{period(written)}] formula")
    }

    if definitions[name].end is not none {
      fail written.error_at(start, "{name} has two end formulas")
    }

    definitions[name].end = end
  }

  if written.project is some(line)
      and (not defined.has(line.term.text) or line.term.text == line.period.text) {
    fail written.error_at(
      line.term.span.start,
      "{line.term.text} is neither an input nor a formula",
    )
  }

  for formula in written.formulas {
    for node in formula.nodes {
      if node.expression.name_read() is some(name) and not defined.has(name) {
        fail written.error_at(node.span.start, "{name} is neither an input nor a formula")
      }

      if misuse(written, definitions, formula, node) is some(complaint) {
        fail written.error_at(node.span.start, complaint)
      }
    }
  }

  definitions
}

// An edge leads from each definition to each definition that it reads in a way that counts.
pub fn dependencies(defined: [Definition], counts: fn(Expression) -> Bool) -> graph.Graph {
  var positions = Map<Text, Size>()
  for position, definition in defined { positions[definition.name()] = position }

  graph.Graph.of(defined, (edges, definition) => {
    for node in definition.nodes() {
      if counts(node.expression)
          and node.expression.name_read() is some(name)
          and positions.get(name) is some(position) {
        edges.add(position)
      }
    }
  })
}

fn is_series(definitions: Map<Text, Definition>, name: Str) -> Bool {
  definitions.get(name) is some(definition) and definition.is_series()
}

fn each_once(written: Notation, names: [Name]) -> Set<Text> {
  var defined = Set<Text>()
  for name in names.sorted_by(name => name.span.start) {
    if defined.has(name.text) {
      fail written.error_at(name.span.start, "{name.text} is defined twice")
    }

    defined.add(name.text)
  }

  defined
}

fn period(written: Notation) -> Text {
  written.project?.period.text else panic("the parser allows a period only beside a project line")
}

// Says why the formula can't read what this node does, if it can't.
fn misuse(
  written: Notation,
  definitions: Map<Text, Definition>,
  reader: Formula,
  node: Node,
) -> Text? {
  line = try written.project
  if node.expression is :element(name, _) | :sum(name) and not is_series(definitions, name) {
    return "{name} isn't a series"
  }

  own_end = definitions[reader.name.text].end?.index
  reason = try match node.expression {
    :name(name) if is_series(definitions, name) => return "{name} is a series, so it needs a period"
    :period => obstacle(line, reader.index, own_end, :current)
    :element(_, index) => obstacle(line, reader.index, own_end, index)
    :name(_) | :sum(_) | :number(_) | :apply(_, _) | :choose(_, _, _) => none
  }

  source = written.text[node.span.start..node.span.end].words().list().join(" ")
  "{reader.name.text} can't read {source}, since {reason}"
}

// What stops a formula from reading a period. `own_end` is the end formula that its series has.
fn obstacle(line: ProjectLine, reader: Index?, own_end: Index?, index: Index) -> Text? {
  if index is :first | :last { return none }
  if reader is none { return "it isn't a series" }
  if index == :current { return none }
  if reader != :current { return "this is its end formula" }

  needed: Index = if index == :previous { :first } else { :last }
  if own_end == needed { none } else { "it has no [{line.spelling(needed)}] formula" }
}
