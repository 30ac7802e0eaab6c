// Turns formulas into steps, one value at a time. What a formula reads has to be added first.
part of model

// The last step of each name, by period. A name that isn't a series has just one.
type Values = Map<Text, List<Size?>>

type Writer {
  // Its steps come after this many others.
  first_step: Size = 0,
  steps: List<Step> = [],
  values: Values = Map(),
  term: Size = 0,
  // The step that all the periods share for a number inside a formula, by its site.
  shared_numbers: Map<Size, Size> = Map(),
  // sums.stet explains these two.
  shared_subtotals: Map<Size, Size> = Map(),
  unshared_sums: List<Size> = [],
}

// Writes the inputs, and then the definitions in `order`, which depend on no series.
fn write_plain(
  inputs: [Name],
  defined: [Definition],
  order: [u32],
  numbering: Numbering,
) -> Writer {
  var writer = Writer {}
  for column, input in inputs {
    _ = writer.add(:input(column), site: column, period: none)
    writer.finish(input.text, none)
  }

  for at in order {
    writer.add_formula(defined[at].formula, numbering.first_sites[at], none)
  }

  writer
}

fn Writer.add_formula(edit self, formula: Formula, first_site: Size, period: Size?) {
  var positions = List<Size>()
  for at, node in formula.nodes {
    site = first_site + at
    action: Action = match node.expression {
      :number(value) => :number(value)
      :period => :number(F64(period else panic("only a series reads the period")))
      :name(name) => :refer(@last_step(name, 0))
      :element(series, index) => :refer(@last_step(series, period_at(index, period, @term)))
      :sum(series) => @last_addition(series, site, period)
      :apply(operation, operands) => :apply(operation, operands.map(operand => positions[operand]))
      :choose(condition, if_true, if_false) =>
        :choose(positions[condition], positions[if_true], positions[if_false])
    }

    // A name or a number inside a formula never gets a row, so a period needs no step for it.
    is_inside_series = period is not none and at < formula.nodes.size - 1
    positions.push(match action {
      :refer(step) if is_inside_series => step
      :number(value) if is_inside_series and node.expression is :number(_) =>
        @shared_number(value, site)
      else => @add(action, site, period)
    })
  }

  @finish(formula.name.text, period)
}

fn Writer.shared_number(edit self, value: F64, site: Size) -> Size {
  if not @shared_numbers.has(site) { @shared_numbers[site] = @add(:number(value), site, none) }
  @shared_numbers[site]
}

fn Writer.add(edit self, take action: Action, site: Size, period: Size?) -> Size {
  @steps.push(Step { action, site, is_last: false, period })
  @first_step + @steps.size - 1
}

// Makes the latest step the name's value.
fn Writer.finish(edit self, name: Str, period: Size?) {
  @steps[@steps.size - 1].is_last = true
  at = period else 0
  edit periods = @values.get_or_insert(name, [])
  if periods.size <= at { periods.grow_to(at + 1, none) }
  periods[at] = @first_step + @steps.size - 1
}

fn Writer.last_step(self, name: Str, period: Size) -> Size {
  @values[name][period] else panic("a value gets its steps before anything uses it")
}

// It leaves out the names that have no steps yet.
fn Writer.last_steps(self, names: [Text]) -> List<Size> {
  names.filter(name => @values.has(name)).flat_map(name => @values[name].filter_map(step => step))
}

// The period that an index means to a formula that's worked out for `period`.
fn period_at(index: Index, period: Size?, term: Size) -> Size {
  match (index, period) {
    (:first, _) => 0
    (:last, _) => term
    (:current, some(now)) => now
    (:previous, some(now)) => now - 1
    (:next, some(now)) => now + 1
    (_, none) => panic("only a series reads the period")
  }
}
