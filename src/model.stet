// Puts a model's formulas in dependency order, as one list of steps that every policy goes through.
// What depends on a series gets its steps later, once a policy's term is known.
part projection, writer

import graph
import scan
import ./arithmetic { Operation }
import ./definitions { Definition }
import ./notation { Formula, Index, Notation, Span }
import ./results

// An operand is the position of an earlier step.
pub type Action =
  | input(column: Size)
  | number(F64)
  | refer(operand: Size)  // uses an input or another formula by its name
  | apply(Operation, operands: List<Size>)
  | choose(condition: Size, if_true: Size, if_false: Size)

// Where the model's text asks for a step. `name` is the input or the formula that it belongs to.
pub data Site { name: Text, span: Span, is_in_series: Bool = false }

// `site` is a position in the model's sites, and is the same whatever the period or the term. The
// last step of an input or a formula gives its value. Only the steps of a series have a period.
pub data Step { action: Action, site: Size, is_last: Bool, period: Size? = none }

pub type Model {
  // The first steps read these, in this order.
  pub readonly inputs: List<Text>,
  pub readonly steps: List<Step>,
  pub readonly sites: List<Site>,
  // The last step of each result that has its steps. A series has one for each period, in order.
  pub readonly results: List<Size>,
  pub readonly projection: Projection?,
  // The term that a projection has been written out for, if it has been. It's the last period.
  pub readonly term: Size? = none,
  text: Text,
}

pub type Projection {
  pub readonly period_name: Text,
  pub readonly term_step: Size,
  // The series and all that depends on one. The rest already has its steps, which end at `values`.
  templates: List<Template>,
  values: Values,
  result_names: List<Text>,
}

// A definition's nodes have a site each, in order, with those of an end formula last.
data Template { definition: Definition, first_site: Size }

pub fn read(source: Str) -> Model {
  written = notation.parse(source)
  if written.formulas.is_empty() { fail written.error_at(0, "the model has no formulas") }
  defined = definitions.gather(written).values()
  needs = definitions.dependencies(defined, _ => true)
  order = in_order(written, defined, needs)
  series_behind = series_behind_each(defined, needs)

  var writer = Writer {}, sites = List<Site>()
  for column, input in written.inputs {
    writer.add_input(input.text, column, sites.size)
    sites.push(Site { name: input.text, span: input.span })
  }

  for position in order.filter(position => series_behind[position] is none) {
    writer.add_formula(defined[position].formula, sites.size, none)
    sites.append(sites_of(defined[position]))
  }

  var templates = List<Template>()
  for position in needs.strongly_connected_components().order {
    if series_behind[position] is none { continue }
    templates.push(Template { definition: defined[position], first_site: sites.size })
    sites.append(sites_of(defined[position]))
  }

  result_names = results.names(written, defined, needs)
  var projection: Projection? = none
  if written.project is some(line) {
    if defined.find_where(definition => definition.name() == line.term.text) is some(position)
        and series_behind[position] is some(series) {
      fail written.error_at(
        line.term.span.start,
        "{line.term.text} can't be the term, since {series} is a series",
      )
    }

    term_step = writer.last_step(line.term.text, 0)
    projection = Projection {
      period_name: line.period.text,
      term_step,
      templates,
      values: writer.values,
      result_names,
    }
  }

  Model {
    inputs: written.inputs.map(input => input.text),
    results: writer.last_steps(result_names),
    steps: take writer.steps,
    sites,
    projection,
    text: written.text,
  }
}

pub fn Model.site(self, step: Size) -> read Site { @sites[@steps[step].site] }

// The result's step in each period, if the step is one of them. There are none if it isn't a
// series.
pub fn Model.periods_of(self, target: Size) -> List<Size> {
  @results.filter(
    step => @steps[step].period is not none and @site(step).name == @site(target).name
  )
}

// The name of the value that a step belongs to, as in alive[3].
pub fn Model.label(self, step: Size) -> Text { label(@site(step).name, @steps[step].period) }

fn label(name: Str, period: Size?) -> Text {
  if period is some(number) { "{name}[{number}]" } else { name }
}

// What the model says there, on one line.
pub fn Model.source(self, site: Site) -> Text {
  @text[site.span.start..site.span.end].words().list().join(" ")
}

pub fn Model.line(self, site: Site) -> Int { scan.position(@text, site.span.start).line }

fn sites_of(definition: Definition) -> List<Site> {
  definition.nodes().map(node => Site {
    name: definition.name(),
    span: node.span,
    is_in_series: definition.is_series(),
  })
}

// A circle that goes through a series may not be one from period to period, so it's let be.
fn in_order(written: Notation, defined: [Definition], needs: graph.Graph) -> List<u32> {
  needs.filter_edges((user, _) => not defined[user].is_series()).reverse_toposort() catch cycle {
    names = cycle.nodes.map(position => defined[position].formula.name)
    circle = (names + [names[0]]).map(name => name.text).join(" -> ")
    fail written.error_at(names[0].span.start, "{names[0].text} depends on itself: {circle}")
  }
}

// For each definition, the name of a series that it is or that it depends on, if there is one.
fn series_behind_each(defined: [Definition], needs: graph.Graph) -> List<Text?> {
  series = List
    .filled_by(defined.size, position => position)
    .filter(position => defined[position].is_series())

  // allow(slow-guard): This runs once for a model.
  needs.first_goal(series).map(goal => goal.map(at => copy defined[series[at]].name()))
}
