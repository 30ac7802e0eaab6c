// Puts a model's formulas in dependency order, as one list of steps that every policy goes through.
import graph
import scan
import ./arithmetic { Operation }
import ./definitions
import ./notation { Notation, Span }

// An operand is the position of an earlier step.
pub type Action =
  | input(column: Size)
  | number(F64)
  | refer(operand: Size)  // uses an input or another formula by its name
  | apply(Operation, operands: List<Size>)
  | choose(condition: Size, if_true: Size, if_false: Size)

// Where the model's text asks for a step. `name` is the input or the formula that it belongs to.
pub data Site { name: Text, span: Span }

// `site` is a position in the model's sites. The last step of an input or a formula gives its
// value.
pub data Step { action: Action, site: Size, is_last: Bool }

pub type Model {
  // The first steps read these, in this order.
  pub readonly inputs: List<Text>,
  pub readonly steps: List<Step>,
  pub readonly sites: List<Site>,
  // The last step of each formula that no other formula uses.
  pub readonly results: List<Size>,
  text: Text,
}

pub fn read(source: Str) -> Model {
  written = notation.parse(source)
  if written.formulas.is_empty() { fail written.error_at(0, "the model has no formulas") }
  _ = definitions.gather(written)
  if written.project is some(line) {
    fail written.error_at(line.period.span.start, "a projection can't be run yet")
  }

  var steps = List<Step>(), sites = List<Site>(), last_steps = Map<Text, Size>()
  for column, input in written.inputs {
    last_steps[input.text] = steps.size
    steps.push(Step { action: :input(column), site: sites.size, is_last: true })
    sites.push(Site { name: input.text, span: input.span })
  }

  needs = dependencies(written)
  for position in in_order(written, needs) {
    formula = written.formulas[position]
    first = steps.size
    for at, node in formula.nodes {
      action = action_for(node.term, first, last_steps)
      is_last = at == formula.nodes.size - 1
      steps.push(Step { action, site: sites.size, is_last })
      sites.push(Site { name: formula.name.text, span: node.span })
    }

    last_steps[formula.name.text] = steps.size - 1
  }

  var is_needed = List.filled(written.formulas.size, false), results = List<Size>()
  for position in needs.targets { is_needed[position] = true }
  for position, formula in written.formulas {
    if not is_needed[position] { results.push(last_step(last_steps, formula.name.text)) }
  }

  Model {
    inputs: written.inputs.map(input => input.text),
    steps,
    sites,
    results,
    text: written.text,
  }
}

pub fn Model.site(self, step: Size) -> read Site { @sites[@steps[step].site] }

// What the model says there, on one line.
pub fn Model.source(self, site: Site) -> Text {
  @text[site.span.start..site.span.end].words().list().join(" ")
}

pub fn Model.line(self, site: Site) -> Int { scan.position(@text, site.span.start).line }

// An edge leads from each formula to each formula that it uses.
fn dependencies(written: Notation) -> graph.Graph {
  var positions = Map<Text, Size>()
  for position, formula in written.formulas { positions[formula.name.text] = position }

  graph.Graph.of(written.formulas, (edges, formula) => {
    for node in formula.nodes {
      if node.term is :name(name) and positions.get(name) is some(position) { edges.add(position) }
    }
  })
}

fn in_order(written: Notation, needs: graph.Graph) -> List<u32> {
  needs.reverse_toposort() catch cycle {
    names = cycle.nodes.map(position => written.formulas[position].name)
    circle = (names + [names[0]]).map(name => name.text).join(" -> ")
    fail written.error_at(names[0].span.start, "{names[0].text} depends on itself: {circle}")
  }
}

// `first` is the position of the formula's first step.
fn action_for(term: notation.Term, first: Size, last_steps: Map<Text, Size>) -> Action {
  match term {
    :number(value) => :number(value)
    :period | :element(_, _) | :sum(_) => panic("only a projection has these")
    :name(name) => :refer(last_step(last_steps, name))
    :apply(operation, operands) => :apply(operation, operands.map(operand => first + operand))
    :choose(condition, if_true, if_false) =>
      :choose(first + condition, first + if_true, first + if_false)
  }
}

fn last_step(last_steps: Map<Text, Size>, name: Str) -> Size {
  last_steps.get(name) else panic("a name gets its steps before anything uses it")
}
