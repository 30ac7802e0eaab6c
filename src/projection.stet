// Writes a projection out for one term, with steps for each period of each series.
part of model

// A longer circle is cut down to its ends.
const max_circle_shown = 8

pub type Projection {
  pub readonly period_name: Text,
  pub readonly term_step: Size,
  // The series and all that depends on one. The rest already has its steps, which end at `values`.
  templates: List<Template>,
  values: Values,
  result_names: List<Text>,
}

// `plain` has written all that depends on no series, which includes the term.
fn Projection.new(
  line: ProjectLine,
  take templates: List<Template>,
  plain: Writer,
  take result_names: List<Text>,
) -> Projection {
  Projection {
    period_name: line.period.text,
    term_step: plain.last_step(line.term.text, 0),
    templates,
    values: plain.values,
    result_names,
  }
}

// A definition that gets its steps once the term is known.
data Template { definition: Definition, first_site: Size }

fn templates_of(defined: [Definition], order: [u32], numbering: Numbering) -> List<Template> {
  order.map(at => Template { definition: defined[at], first_site: numbering.first_sites[at] })
}

// Adds the steps that depend on a series, after those that the model has. It fails if a value
// depends on itself for this term. sums.stet explains `unshared_sums`.
pub fn Model.written_out(self, term: Size, unshared_sums: [Size] = []) -> Model {
  claim if succeeds { result.continues(self) and result.term == term }

  projection = @projection else panic("only a projection has a term")
  grid = Grid(projection.templates, term)
  order = grid.dependencies().reverse_toposort() catch cycle { fail grid.complaint(@text, cycle) }

  var writer = Writer { first_step: @steps.size, values: projection.values, term, unshared_sums }
  for cell in order {
    (template, period) = (grid.template(cell), grid.period(cell))
    formula = grid.formula(cell) else continue
    sites_before = if formula.is_end() { template.definition.formula.nodes.size } else { 0 }
    writer.add_formula(formula, template.first_site + sites_before, period)
  }

  Model {
    ..self,
    term,
    results: writer.last_steps(projection.result_names),
    steps: @steps + writer.steps,
  }
}

pub spec fn Model.continues(self, start: Model) -> Bool {
  @inputs == start.inputs
    and identical(@projection, start.projection)
    and @steps.size >= start.steps.size
    and every at, step in start.steps { identical(@steps[at], step) }
}

// Numbers the values, as cells in a column for each template and a row for each period. One more
// row has the values that aren't series. A series' cell there stands for all of it, as `sum` reads.
type Grid { templates: [Template], columns: Map<Text, Size>, term: Size }

fn Grid.new(templates: [Template], term: Size) -> Grid {
  var columns = Map<Text, Size>()
  for column, template in templates { columns[template.definition.name()] = column }
  Grid { templates, columns, term }
}

fn Grid.cell(self, column: Size, period: Size?) -> Size {
  (period else (@term + 1)) * @templates.size + column
}

fn Grid.column(self, cell: Size) -> Size { cell % @templates.size }

fn Grid.template(self, cell: Size) -> read Template { @templates[@column(cell)] }

fn Grid.period(self, cell: Size) -> Size? {
  row = cell / @templates.size
  if row <= @term { row } else { none }
}

fn Grid.is_whole_series(self, cell: Size) -> Bool {
  @template(cell).definition.is_series() and @period(cell) is none
}

// The formula that gives the cell's value, if it has one.
fn Grid.formula(self, cell: Size) -> read Formula? {
  (definition, period) = (@template(cell).definition, @period(cell))
  if definition.is_series() != (period is not none) { return none }
  if definition.end is some(end) and period == (if end.index == :first { 0 } else { @term }) {
    return end
  }

  definition.formula
}

// An edge leads from each cell to each cell that it reads.
fn Grid.dependencies(self) -> graph.Graph {
  graph.Graph.filled_by((@term + 2) * @templates.size, (edges, cell) => {
    if @is_whole_series(cell) {
      for period in 0..=@term { edges.add(@cell(@column(cell), period)) }
    } else if @formula(cell) is some(formula) {
      for node in formula.nodes {
        column = @columns.get(node.expression.name_read() else continue) else continue
        period: Size? = if node.expression is :element(_, index) {
          period_at(index, @period(cell), @term)
        } else {
          none
        }

        edges.add(@cell(column, period))
      }
    }
  })
}

fn Grid.complaint(self, text: Str, cycle: graph.Cycle) -> scan.ParseError {
  cells = cycle.nodes.filter(cell => not @is_whole_series(cell))
  var labels =
    (cells + [cells[0]]).map(cell => label(@template(cell).definition.name(), @period(cell)))
  if labels.size > max_circle_shown {
    labels =
      labels.first_items(max_circle_shown / 2) + ["..."] + labels.last_items(max_circle_shown / 2)
  }

  formula = @formula(cells[0]) else panic("a cell that reads another has a formula")
  scan.new(text).error_at(
    formula.name.span.start,
    "{labels[0]} depends on itself when the term is {@term}: {labels.join(" -> ")}",
  )
}
