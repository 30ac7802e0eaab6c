// Writes projections out by hand, as plain text with a formula for each period, and expects the
// same from both. Each rule here is taken from README.md, and shares no code with projections.
import random
import ./arithmetic { Arithmetic }
import ./best_trails
import ./helpers { FaultyRoots, last_steps, plain_name, values }
import ./model { Model }
import ./policies { Policy }
import ./report
import ./results { results_of }
import ./samples { Rule }
import ./tape { Tape }
import ./tracer { Tracer }
import ./trail { Trail }

fn written_out(rules: [Rule], term: Size) -> Model {
  model.read(samples.projection_text(rules)).written_out(term)
}

// Period 3 of s1 becomes s1_3.
fn by_hand(rules: [Rule], term: Size) -> Text {
  var text = "{samples.model_text([]).trim_end()}, n"
  for rule in rules {
    for period in 0..=term {
      if rule_for(rules, rule.name, period, term) != rule { continue }
      var expression = rule.expression
      for (index, meant) in [
        ("t - 1", period - 1),
        ("t + 1", period + 1),
        ("t", period),
        ("0", 0),
        ("n", term),
      ] {
        expression = expression.replace("[{index}]", "_{meant}")
      }

      if expression.strip_prefix("sum(") is some(rest) {
        expression = List.filled_by(term + 1, at => "{rest.trim_suffix(")")}_{at}").join(" + ")
      }

      name = if rule.index == "" { rule.name } else { "{rule.name}_{period}" }
      text.add("\n{name} = {expression.replace("(t)", "({period})")}")
      if rule.index == "" { break }
    }
  }

  text
}

fn rule_for(rules: [Rule], name: Str, period: Int?, term: Size) -> Rule? {
  own = rules.filter(rule => rule.name == name)
  end = own.first_where(
    rule => (rule.index == "0" and period == 0) or (rule.index == "n" and period == term)
  )
  end else own.first_where(rule => rule.index is "t" | "")
}

data Value { name: Text, period: Int? }

// A step's value is named in the same way in both models.
fn value_of(written: Model, step: Size) -> Value {
  label = plain_name(written, step)
  (name, suffix) = label.cut_last('_')
  if suffix is some(digits) and digits.to_int() is some(period) {
    Value { name, period }
  } else {
    Value { name: label, period: none }
  }
}

fn Value.text(self) -> Text { "{@name} {@period else -1}" }

// Each trail's ends, the value that it begins with, and the values that carried it.
fn outlines(written: Model, run: Tape, trails: [Trail]) -> List<Text> {
  trails
    .map(found => {
      carriers = trail.carriers_of(run, found).filter(step => written.steps[step].is_last)
      target = found.result.map(step => value_of(written, step).text()) else "nothing"
      "{found.verdict} in {value_of(written, found.start).text()} = {run.entries[found.start].value}, "
        + "to {target}, hidden: {found.is_hidden}, by {values(written, run, carriers)}"
    })
    .sorted()
}

// The best trail for each cause and result, of those in the model that was written by hand.
fn preferred(rules: [Rule], term: Size, written: Model, trails: [Trail]) -> List<Trail> {
  (withheld, blamed) = (
    trails.filter(found => found.verdict is :withheld(_)),
    trails.filter(found => found.verdict is :blamed(_)),
  )
  rivals = blamed.group_by(found => {
    (cause, target) = (value_of(written, found.start), value_of(written, found.target()))
    (cause.name, rule_for(rules, cause.name, cause.period, term)?.index, found.verdict, target.name)
  })

  withheld + rivals.filter_map((_, group) => {
    group.min_by(found => {
      (from, to) = (value_of(written, found.start).period, value_of(written, found.target()).period)
      between = if from is some(first) and to is some(last) { (first - last).abs() } else { 0 }
      (found.is_hidden, between, from else 0, found.start, to else 0)
    })
  })
}

test "a projection has the values, results and causes that it would if it were written by hand" (
  seed: u64,
) with Arithmetic = FaultyRoots {} {
  var rng = random.new(seed)
  for term in [0, 1, 2, 3, 6] {
    rules = samples.random_rules(edit rng)
    plain = model.read(by_hand(rules, term)) catch e {
      expect e.message.contains("depends on itself")
      expect written_out(rules, term) fails _
      continue
    }

    inputs = samples.inputs_with_term(edit rng, F64(term))
    var tracer = Tracer(model.read(samples.projection_text(rules)))
    traced = tracer.trace(inputs)
    (written, run, plain_run) = (traced.model, traced.run, tape.record(plain, inputs))
    names = results_of(rules)
    results = last_steps(plain).filter(step => names.has(value_of(plain, step).name))
    expect values(written, run, last_steps(written)) == values(plain, plain_run, last_steps(plain))
    expect values(written, run, written.results) == values(plain, plain_run, results)

    expected = preferred(rules, term, plain, trail.trace_all(plain_run, results))
    expect outlines(written, run, traced.trails) == outlines(plain, plain_run, expected)
  }
}

// The periods that the trails to a series list as broken.
fn listed_as_broken(text: Str, name: Str) -> Set<Int> {
  var periods = Set<Int>()
  lines = text.lines()
  for at, line in lines {
    ranges = line.strip_prefix("    broken at: t = ") else continue
    if not lines[at - 1].contains("): {name}[") { continue }
    for range in ranges.split_text(", ") {
      ends = range.split('-').filter_map(digits => digits.to_int())
      for period in ends[0]..=ends[ends.size - 1] { periods.add(period) }
    }
  }

  periods
}

test "just the broken periods of a result are named in the report" (seed: u64)
    with Arithmetic = FaultyRoots {} {
  var rng = random.new(seed)
  rules = samples.random_rules(edit rng)
  plain = model.read(by_hand(rules, 5)) catch _ { return }
  written = model.read(samples.projection_text(rules))
  policy = Policy { id: "P", line: 2, inputs: samples.inputs_with_term(edit rng, 5.0) }
  text = report.investigate(written, [policy]).written(written)
  (run, results) = (tape.record(plain, policy.inputs), results_of(rules))
  for step in last_steps(plain) {
    value = value_of(plain, step)
    period = value.period else continue
    is_broken = results.has(value.name) and not run.entries[step].value.is_finite()
    expect listed_as_broken(text, value.name).has(period) == is_broken
  }
}

// The counts, and each trail as far as its first row. Which rows are cut depends on the order.
fn lines_of(text: Str, rows: [Policy]) -> List<Text> {
  written = model.read(text)
  found = report.investigate(written, rows)
  lines = found.groups.flat_map(group => group.cases.flat_map(case => {
    case.text.lines()
      .filter(line => line.words().first() is not some("carrier" | "then" | "used" | "..."))
      .map(line => line.words().list().join(" "))
  }))

  lines.sorted() + ["{found.tally}, {found.trails_left_out}, {found.groups.size}"]
}

test "moving a projection's formulas doesn't change which trails are printed" (seed: u64)
    with Arithmetic = FaultyRoots {} {
  var rng = random.new(seed)
  text = samples.projection_text(samples.random_rules(edit rng))
  var moved = text.lines()
  rng.shuffle(edit moved)
  rows = samples.policies_with_terms(edit rng)
  expect (lines_of(text, rows) catch _ { [] }) == (lines_of(moved.join("\n"), rows) catch _ { [] })
}

test "most generated projections can be run, and have trouble in several periods" {
  var rng = random.new(1), refused = 0, with_repeats = 0
  for _ in 0..100 {
    written = written_out(samples.random_rules(edit rng), 4) catch _ {
      refused += 1
      continue
    }

    run = tape.record(written, samples.inputs_with_term(edit rng, 4.0))
    if best_trails.choose(written, run).size < trail.trace_all(run, written.results).size {
      with_repeats += 1
    }
  }

  expect refused < 40 and with_repeats > 30
}
