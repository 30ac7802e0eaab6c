import scan
import ./helpers { as_lines }
import ./notation

// The names, with a mark for each series and each end formula, or else the complaint.
fn gathered(formulas: Str) -> Text {
  written = notation.parse(as_lines("input n, a; project t to n; {formulas}"))
  definitions = gather(written) catch e { return "{e.line}:{e.column}: {e.message}" }
  definitions
    .map((name, definition) => {
      name
        + [some(definition.formula), definition.end]
          .filter_map(formula => formula?.index)
          .map(index => " {index.name}")
          .join("")
    })
    .join(", ")
}

test gathered {
  "x[0] = 1; y = 2; x[t] = x[t - 1] + y"       => "y, x current first"
  "x[t] = y[t + 1]; x[n] = t + y[t]; y[t] = t" => "x current last, y current"
  "x[t] = 1; y = x[0] + x[n] + sum(x)"         => "x current, y"
  "x[t] = 1; x[t] = 2"                         => "4:1: x is defined twice"
  "x = 1; x[t] = 2"                            => "4:1: x is defined twice"
  "a[t] = 1"                                   => "3:1: a is defined twice"
  "t = 1"                                      => "3:1: t is defined twice"
  "x[0] = 1"                                   => "3:1: x has an end formula, but no [t] formula"
  "x = 1; x[n] = 1"                            => "4:1: x has an end formula, but no [t] formula"
  "x[t] = 1; x[0] = 1; x[n] = 1"               => "5:1: x has two end formulas"
  "x[t] = 1; x[0] = 1; x[0] = 1"               => "5:1: x has two end formulas"
  "x[t] = y[t]"                                => "3:8: y is neither an input nor a formula"
  "x = sum(y)"                                 => "3:5: y is neither an input nor a formula"
  "x[t] = a[t]"                                => "3:8: a isn't a series"
  "x[t] = t[0]"                                => "3:8: t isn't a series"
  "x = 1; y = sum(x)"                          => "4:5: x isn't a series"
  "x[t] = 1; y[t] = 2 * x"                     => "4:12: x is a series, so it needs a period"
  "x = t"                                      => "3:5: x can't read t, since it isn't a series"
  "x[t] = 1; y = x[t]"                         => "4:5: y can't read x[t], since it isn't a series"
  "x[t] = x[t - 1] * 0.99"                     => "3:8: x can't read x[t - 1], since it has no [0] formula"
  "x[t] = x[t - 1]; x[n] = 1"                  => "3:8: x can't read x[t - 1], since it has no [0] formula"
  "x[t] = x[t + 1]; x[0] = 1"                  => "3:8: x can't read x[t + 1], since it has no [n] formula"
  "x[0] = 1; x[t] = 1; y[t] = x[t - 1]"        => "5:8: y can't read x[t - 1], since it has no [0] formula"
  "x[t] = 1; x[0] = x[t + 1]"                  => "4:8: x can't read x[t + 1], since this is its end formula"
}

test "the term has to be an input or a formula" {
  term = each("n", "t")
  expect gather(notation.parse("project t to {term}\nx = 1")) fails scan.ParseError {
    line: 1,
    column: 14,
    ..,
  }
}
