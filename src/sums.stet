// Writes the additions of a `sum`, and shares them among the periods of a series that reads it.
//
// In `weight[t] = paid[t] / sum(paid)`, the sum is the same in every period, and adding it up in
// each would take over a million steps at the longest term. So all the periods share its subtotal,
// which is every addition but the last, and those steps have no period.
//
// But a row in a trail has to name the period that the trouble went through, and only a run shows
// which additions go wrong. If a shared one does, the tracer has the model written out again with
// that sum's site among `unshared_sums`, so that each period adds it up for itself.
part of model

// The sites of the sums whose shared subtotals have any of these steps.
pub fn Model.sums_that_share(self, steps: [Size]) -> List<Size> {
  Set.of(steps.filter(step => @is_shared_addition(step)).map(step => @steps[step].site)).keys()
}

fn Model.is_shared_addition(self, step: Size) -> Bool {
  @steps[step].action is :apply(:add, _)
    and @steps[step].period is none
    and @site(step).is_in_series
}

// Adds the steps of a sum, but for its last, which it returns.
fn Writer.last_addition(edit self, series: Str, site: Size, period: Size?) -> Action {
  if @term == 0 { return :refer(@last_step(series, 0)) }

  is_shared = period is not none and not @unshared_sums.has(site)
  subtotal = if is_shared {
    @shared_subtotal(series, site)
  } else {
    @add_subtotal(series, site, period)
  }

  :apply(:add, [subtotal, @last_step(series, @term)])
}

// The first period that asks for it adds its steps.
fn Writer.shared_subtotal(edit self, series: Str, site: Size) -> Size {
  if not @shared_subtotals.has(site) { @shared_subtotals[site] = @add_subtotal(series, site, none) }
  @shared_subtotals[site]
}

// Adds up the periods before the last, and returns the step that has their total.
fn Writer.add_subtotal(edit self, series: Str, site: Size, period: Size?) -> Size {
  var total = @last_step(series, 0)
  for next in 1..@term {
    total = @add(:apply(:add, [total, @last_step(series, next)]), site, period)
  }

  total
}
