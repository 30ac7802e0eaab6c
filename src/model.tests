import ./helpers { last_steps, model_of, over_n }

// The names in the order that they're worked out, and then the results, or else the complaint.
fn outline(text: Str) -> Text {
  model = read(text) catch e { return "line {e.line}: {e.message}" }
  order =
    model.steps.filter(step => step.is_last).map(step => model.sites[step.site].name).join(" ")
  results = model.results.map(step => model.site(step).name).join(" ")
  "{order} / {results}"
}

test outline {
  "c = b + a\nb = a\ninput a" => "a b c / c"
  "x = z\ny = z * z\nz = 1"   => "z x y / x y"
  "input unused\nx = 1"       => "unused x / x"
  "input a # and no more"     => "line 1: the model has no formulas"
  "x = 1\nx = 2"              => "line 2: x is defined twice"
  "x = 1\n\ninput x"          => "line 3: x is defined twice"
  "x = 1 +\n  agee"           => "line 2: agee is neither an input nor a formula"
  "x = x + 1"                 => "line 1: x depends on itself: x -> x"
  "a = b\nb = c\nc = 2 * b"   => "line 2: b depends on itself: b -> c -> b"
}

test "a step's operands are positions in the whole model" {
  expect read("y = x / 2\nx = -a\ninput a").steps.map(step => step.action) == [
    Action.input(0),
    :refer(0),
    :apply(:negate, [1]),
    :refer(2),
    :number(2.0),
    :apply(:divide, [3, 4]),
  ]
}

test "a step's source is put on one line, without comments" {
  model = read("\nx = 1 # first\n    + 2")
  expect model.source(model.site(2)) == "1 + 2" and model.line(model.site(2)) == 2
}

test "a long chain of formulas is ordered, even if it's written backward" {
  var text = ""
  for n in 0..20_000 { text.add("f{n} = f{n + 1}\n") }
  model = read(text + "input f20000")
  expect model.results == [20_000] and model.site(1).name == "f19999"
}

// The outline of a projection that's written out for a term.
fn outline_for_term(formulas: Str, term: Size) -> Text {
  model = model_of("{over_n}; {formulas}").written_out(term) catch e {
    return "line {e.line}: {e.message}"
  }

  order = last_steps(model).map(step => model.label(step)).join(" ")
  "{order} / {model.results.map(step => model.label(step)).join(" ")}"
}

test outline_for_term {
  "x = 1", 3                                        => "n x / n x"
  "x[t] = t", 0                                     => "n x[0] / n x[0]"
  "x[t] = x[t - 1]; x[0] = 1", 2                    => "n x[0] x[1] x[2] / n x[0] x[1] x[2]"
  "x[t] = x[t + 1]; x[n] = 1; y = x[0]", 2          => "n x[2] x[1] x[0] y / n x[0] x[1] x[2] y"
  "y[t] = x[t] / s; s = sum(x); x[t] = k; k = 2", 1 => "n k x[0] x[1] s y[0] y[1] / n y[0] y[1]"
  "a[0] = 1; k = a[0]; a[t] = k", 1                 => "n a[0] k a[1] / n a[0] a[1] k"
  "a[0] = 1; k = a[0]; a[t] = k; r = k", 1          => "n a[0] k a[1] r / n a[0] a[1] r"
  "x[n] = 1; x[t] = x[t + 1] + x[n]", 0             => "n x[0] / n x[0]"
}

test "a value that depends on itself is refused, for just the terms where it does" {
  crossed = "f[0] = 0; f[t] = r[t - 1]; r[n] = 0; r[t] = f[t + 1]"
  expect outline_for_term(crossed, 0) == "n r[0] f[0] / n f[0] r[0]"
  expect outline_for_term(crossed, 3)
    == "line 6: r[0] depends on itself when the term is 3: r[0] -> f[1] -> r[0]"
  expect outline_for_term("x[0] = x[n]; x[t] = t", 1) == "n x[1] x[0] / n x[0] x[1]"
  expect outline_for_term("x[0] = x[n]; x[t] = t", 0)
    == "line 3: x[0] depends on itself when the term is 0: x[0] -> x[0]"
  expect outline_for_term("x[t] = s; s = sum(x)", 5)
    == "line 4: s depends on itself when the term is 5: s -> x[1] -> s"
  expect outline_for_term("x[0] = x[n]; x[t] = x[t - 1]", 99)
    .ends_with(": x[0] -> x[99] -> x[98] -> x[97] -> ... -> x[3] -> x[2] -> x[1] -> x[0]")
}

test "until a projection is written out, it has just what depends on no series" {
  start = "project t to n\nx[t] = k\nk = 1\n"
  expect outline("{start}f = 2\nn = 3\ns = sum(x)") == "k f n / f n"
  expect outline("{start}n = 3\na = b + x[0]\nb = a") == "line 5: a depends on itself: a -> b -> a"
  expect outline("{start}n = m\nm = x[0]") == "line 1: n can't be the term, since x is a series"
  expect outline("project t to x\nx[t] = 1") == "line 1: x can't be the term, since x is a series"
}

test "a step has the same site whatever the period or the term" {
  model =
    read("input n\nproject t to n\nx[t] = x[t - 1] / 2\nx[0] = 1 / 3").written_out(each(1, 2, 9))
  sources = model.results[1..].map(step => model.source(model.site(step)))
  expect sources == ["1 / 3"] + List<Text>.filled(sources.size - 1, "x[t - 1] / 2")
}

test "a period has a step for each operation, and none for a name or a number inside its formula" {
  model = read("input n\nproject t to n\nx[0] = 1\nx[t] = x[t - 1] / 2 + n")
  expect model.written_out(11).steps.size - model.written_out(1).steps.size == 2 * 10
}
