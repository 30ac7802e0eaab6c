// The names in the order that they're worked out, and then the results, or else the complaint.
fn outline(text: Str) -> Text {
  model = read(text) catch e { return "line {e.line}: {e.message}" }
  order =
    model.steps.filter(step => step.is_last).map(step => model.sites[step.site].name).join(" ")
  results = model.results.map(step => model.site(step).name).join(" ")
  "{order} / {results}"
}

test outline {
  "c = b + a\nb = a\ninput a" => "a b c / c"
  "x = z\ny = z * z\nz = 1"   => "z x y / x y"
  "input unused\nx = 1"       => "unused x / x"
  "input a # and no more"     => "line 1: the model has no formulas"
  "x = 1\nx = 2"              => "line 2: x is defined twice"
  "x = 1\n\ninput x"          => "line 3: x is defined twice"
  "x = 1 +\n  agee"           => "line 2: agee is neither an input nor a formula"
  "x = x + 1"                 => "line 1: x depends on itself: x -> x"
  "a = b\nb = c\nc = 2 * b"   => "line 2: b depends on itself: b -> c -> b"
}

test "a step's operands are positions in the whole model" {
  expect read("y = x / 2\nx = -a\ninput a").steps.map(step => step.action) == [
    Action.input(0),
    :refer(0),
    :apply(:negate, [1]),
    :refer(2),
    :number(2.0),
    :apply(:divide, [3, 4]),
  ]
}

test "a step's source is put on one line, without comments" {
  model = read("\nx = 1 # first\n    + 2")
  expect model.source(model.site(2)) == "1 + 2" and model.line(model.site(2)) == 2
}

test "a long chain of formulas is ordered, even if it's written backward" {
  var text = ""
  for n in 0..20_000 { text.add("f{n} = f{n + 1}\n") }
  model = read(text + "input f20000")
  expect model.results == [20_000] and model.site(1).name == "f19999"
}
