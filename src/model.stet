// Turns a model's text into one list of steps that every policy goes through. What depends on a
// series gets its steps later, once a policy's term is known.
part projection, sums, writer

import graph
import scan
import ./arithmetic { Operation }
import ./definitions { Definition }
import ./notation { Formula, Index, Name, ProjectLine }
import ./ordering
import ./results
import ./sites { Numbering, Site }

// An operand is the position of an earlier step.
pub type Action =
  | input(column: Size)
  | number(F64)
  | refer(operand: Size)  // uses an input or another formula by its name
  | apply(Operation, operands: List<Size>)
  | choose(condition: Size, if_true: Size, if_false: Size)

// `site` is a position in the model's sites, and is the same whatever the period or the term. The
// last step of an input or a formula gives its value. Only the steps of a series have a period.
pub data Step { action: Action, site: Size, is_last: Bool, period: Size? = none }

pub type Model {
  // The first steps read these, in this order.
  pub readonly inputs: List<Text>,
  pub readonly steps: List<Step>,
  pub readonly sites: List<Site>,
  // The last step of each result that has its steps. A series has one for each period, in order.
  pub readonly results: List<Size>,
  pub readonly projection: Projection?,
  // The term that a projection has been written out for, if it has been. It's the last period.
  pub readonly term: Size? = none,
  text: Text,
}

pub fn read(source: Str) -> Model {
  written = notation.parse(source)
  defined = definitions.gather(written).values()
  needs = definitions.dependencies(defined, _ => true)
  order = ordering.sort(written, defined, needs)
  result_names = results.names(written, defined, needs)
  numbering = Numbering(written.inputs, defined, order.plain + order.projected)
  writer = write_plain(written.inputs, defined, order.plain, numbering)
  templates = templates_of(defined, order.projected, numbering)

  Model {
    inputs: written.inputs.map(input => input.text),
    results: writer.last_steps(result_names),
    projection: if written.project is some(line) {
      Projection(line, templates, writer, result_names)
    } else {
      none
    },
    steps: take writer.steps,
    sites: take numbering.sites,
    text: written.text,
  }
}

pub fn Model.site(self, step: Size) -> read Site { @sites[@steps[step].site] }

// The result's step in each period, if the step is one of them. There are none if it isn't a
// series.
pub fn Model.periods_of(self, target: Size) -> List<Size> {
  @results.filter(
    step => @steps[step].period is not none and @site(step).name == @site(target).name
  )
}

// The name of the value that a step belongs to, as in alive[3].
pub fn Model.label(self, step: Size) -> Text { label(@site(step).name, @steps[step].period) }

fn label(name: Str, period: Size?) -> Text {
  if period is some(number) { "{name}[{number}]" } else { name }
}

// What the model says there, on one line.
pub fn Model.source(self, site: Site) -> Text {
  @text[site.span.start..site.span.end].words().list().join(" ")
}

pub fn Model.line(self, site: Site) -> Int { scan.position(@text, site.span.start).line }
