import random
import ./helpers { model_of, over_n, report_on }
import ./model
import ./policies { Policy }
import ./report
import ./samples { Rule }

// best_trails.tests has the report itself.
test "asking for one period of a series doesn't hide the rest" {
  expect report_on("{samples.shares}; opening = share[0]", samples.shares_rows)
    == report_on(samples.shares, samples.shares_rows)
}

test "each series in a circle is a result, even if another formula reads its first period" {
  reader = each("", "opening = alive[0]")
  formulas = """
    input rate, term
    project t to term
    alive[0] = 100
    alive[t] = alive[t - 1] - deaths[t - 1]
    deaths[t] = alive[t] * rate
    {reader}
    """

  rows = "id,rate,term\nP1,0.1,3\nP2,,3"
  expect report_on(formulas, rows) == """
    Checked 2 policies: 1 broken, 0 more with hidden trouble.

    1.  bad input in rate  1 policy

    == 1. bad input in rate
    On line 1 of the model, rate is blank, infinite or not a number in the table.

      P2 (line 3): alive[1] = NaN
        broken at: t = 1-3
        inputs: rate = NaN
        BLAMED   rate       rate                          NaN
        carrier  deaths[0]  alive[t] * rate               100 * NaN = NaN
        carrier  alive[1]   alive[t - 1] - deaths[t - 1]  100 - NaN = NaN

      P2 (line 3): deaths[0] = NaN
        broken at: t = 0-3
        inputs: rate = NaN
        BLAMED   rate       rate             NaN
        carrier  deaths[0]  alive[t] * rate  100 * NaN = NaN
    """
}

test "a circle keeps its results, though the formula that reads its first period is used" {
  formulas = """
    input rate, term
    project t to term
    alive[0] = 100
    alive[t] = alive[t - 1] - deaths[t - 1]
    deaths[t] = alive[t] * rate / opening
    opening = alive[0]
    shown = opening
    """

  rows = "id,rate,term\nP1,2,2\nP2,,2"
  expect report_on(formulas, rows) == """
    Checked 2 policies: 1 broken, 0 more with hidden trouble.

    1.  bad input in rate  1 policy

    == 1. bad input in rate
    On line 1 of the model, rate is blank, infinite or not a number in the table.

      P2 (line 3): alive[1] = NaN
        broken at: t = 1-2
        inputs: rate = NaN
        BLAMED   rate       rate                          NaN
        carrier  deaths[0]  alive[t] * rate / opening     NaN / 100 = NaN
        carrier  alive[1]   alive[t - 1] - deaths[t - 1]  100 - NaN = NaN

      P2 (line 3): deaths[0] = NaN
        broken at: t = 0-2
        inputs: rate = NaN
        BLAMED   rate       rate                       NaN
        carrier  deaths[0]  alive[t] * rate / opening  NaN / 100 = NaN
    """
}

test "a sum uses a series, and a read of its last period doesn't" {
  formulas = """
    input fund, term
    project t to term
    draw[t] = fund / (2 - t)
    closing = draw[term] * 2
    fee[t] = 6 / (3 - t)
    total = sum(fee)
    first = fee[0]
    """

  rows = "id,fund,term\nP1,10,2\nP2,20,3\nP3,30,1"
  expect report_on(formulas, rows) == """
    Checked 3 policies: 2 broken, 0 more with hidden trouble.

    1.  division by zero in draw  2 policies
    2.  division by zero in fee   1 policy

    == 1. division by zero in draw
    On line 3 of the model, fund / (2 - t) is infinite, because an operand is exactly zero.

      P1 (line 2): draw[2] = Infinity
        broken at: t = 2
        inputs: fund = 10, term = 2
        BLAMED  draw[2]  fund / (2 - t)  10 / 0 = Infinity  divide-by-zero flag

      P1 (line 2): closing = Infinity
        inputs: fund = 10, term = 2
        BLAMED   draw[2]  fund / (2 - t)  10 / 0 = Infinity        divide-by-zero flag
        carrier  closing  draw[term] * 2  Infinity * 2 = Infinity

      P2 (line 3): draw[2] = Infinity
        broken at: t = 2
        inputs: fund = 20, term = 3
        BLAMED  draw[2]  fund / (2 - t)  20 / 0 = Infinity  divide-by-zero flag

    == 2. division by zero in fee
    On line 5 of the model, 6 / (3 - t) is infinite, because an operand is exactly zero.

      P2 (line 3): total = Infinity
        inputs: term = 3
        BLAMED   fee[3]  6 / (3 - t)  6 / 0 = Infinity          divide-by-zero flag
        carrier  total   sum(fee)     11 + Infinity = Infinity
    """
}

// The names of the results, and each cause that a policy is reported under.
fn results_and_causes(rules: [Rule], term: Size) -> Set<Text> {
  written = model.read(samples.projection_text(rules))
  policy = Policy { id: "P", line: 2, inputs: samples.input_values() + [F64(term)] }
  causes = report.investigate(written, [policy]).groups.map(group => {
    site = written.sites[group.origin.site]
    "{group.origin.verdict} in {site.name}, on line {written.line(site)}"
  })

  projected = written.written_out(term)
  Set.of(projected.results.map(step => projected.label(step)) + causes)
}

test "a formula that just reads an end of a series takes away no result and no cause" (seed: u64) {
  var rng = random.new(seed)
  (rules, term) = (samples.random_rules(edit rng), rng.below(5))
  before = results_and_causes(rules, term) catch _ { return }
  for series in rules.filter(rule => rule.index == "t") {
    (index, end) = (["", "t"][rng.below(2)], ["0", "n"][rng.below(2)])
    added = Rule { name: "added", index, expression: "{series.name}[{end}]" }
    expect before.difference(results_and_causes(rules + [added], term)).keys() == []
  }
}

// The names of a projection's results.
fn results_in(formulas: Str) -> Text {
  written = model_of("{over_n}; {formulas}").written_out(0)
  written.results.map(step => written.site(step).name).join(" ")
}

test "a circle that's read only at an end keeps its results, even inside one that's used" {
  expect results_in("a[0] = 1; a[t] = d[t - 1]; d[t] = a[t] * k; k = a[0]; r = k") == "n a d r"
  expect results_in("a[0] = 1; a[t] = j + k; j = a[0]; k = a[0]; r = k") == "n a j r"
  expect results_in("a[0] = 1; a[t] = j; j = k; k = a[0]; r = k") == "n a r"
}

// One formula's reading of another. It's a use unless it only reads [0] or [n].
data Reading { reader: Size, source: Size, is_use: Bool }

// A slow model of the rule, which shares no code with results.stet. It tries every group of
// formulas, to find the circles that nothing outside them uses.
pub fn results_of(rules: [Rule]) -> Set<Text> {
  names = Set.of(rules.map(rule => rule.name)).keys()
  var readings = List<Reading>(), results = Set.of([copy "n"])
  for rule in rules {
    reader = names.find(rule.name) else panic("each rule's name is listed")
    for source, name in names {
      at_ends = rule.expression.count("{name}[0]") + rule.expression.count("{name}[n]")
      in_all = rule.expression.count(name)
      if in_all > 0 {
        readings.push(Reading { reader, source, is_use: in_all > at_ends })
      }
    }
  }

  for bits in 1..1 << names.size {
    group = List<Size>.filled_by(names.size, at => at).filter(at => (bits >> at) % 2 == 1)
    is_used = readings.any(
      reading => reading.is_use and group.has(reading.source) and not group.has(reading.reader)
    )
    if not is_used and is_circle(group, readings) { results.extend(group.map(at => names[at])) }
  }

  results
}

// Whether each member leads to all the others without leaving the group. One alone always does.
fn is_circle(group: [Size], readings: [Reading]) -> Bool {
  inside = readings.filter(reading => group.has(reading.reader) and group.has(reading.source))
  group.all(start => {
    var reached: List<Size> = [start]
    for _ in group {
      for reading in inside {
        if reached.has(reading.reader) { reached.push_unique(reading.source) }
      }
    }

    reached.size == group.size
  })
}

test "the results are the circles that nothing uses, even where circles overlap" (seed: u64) {
  var rng = random.new(seed)
  rules = List.filled_by(6, at => {
    reads =
      List.filled_by(1 + rng.below(2), _ => "s{rng.below(6)}[{["t", "t", "0", "n"][rng.below(4)]}]")
    Rule { name: "s{at}", index: "t", expression: reads.join(" + ") }
  })

  written = notation.parse(samples.projection_text(rules))
  defined = definitions.gather(written).values()
  needs = definitions.dependencies(defined, _ => true)
  expect Set.of(names(written, defined, needs)) == results_of(rules)
}
