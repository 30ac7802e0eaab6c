import random
import ./helpers { FaultyRoots }
import ./model

// Each name's value and health, where a is the only input.
fn summary(formulas: Str, a: F64) -> Text {
  written = model.read("input a\n{formulas}")
  var parts = List<Text>()
  for at, entry in record(written, [a]).entries {
    if not written.steps[at].is_last { continue }
    note: Text = match entry.health {
      :sound => ""
      :began(cause) => " {cause.name}"
      :carried(_) => " carried"
      :excused(_) => " excused"
    }

    parts.push("{written.site(at).name}={entry.value}{note}")
  }

  parts.join(", ")
}

test summary {
  "y = x ^ 2 - 1\nx = a + 1", 2.0 => "a=2, x=3, y=8"
  "x = a", F64.nan()              => "a=NaN bad_input, x=NaN carried"
  "x = exp(a)\ny = 1 / x", 800.0  => "a=800, x=Infinity overflow, y=0 carried"
  "x = exp(a)\ny = 1 / x", -800.0 => "a=-800, x=0 underflow, y=Infinity carried"
  "x = if(a > 0, 1 / a, 7)", 4.0  => "a=4, x=0.25"
  "x = if(a > 0, 1 / a, 7)", 0.0  => "a=0, x=7"
  "x = if(a >= 0, 1 / a, 7)", 0.0 => "a=0, x=Infinity carried"
}

test "each step's flags are checked" with Arithmetic = FaultyRoots {} {
  tape = record(model.read("x = sqrt(49) + sqrt(4)"), [])
  expect tape.entries.map(entry => entry.contradiction is not none)
    == [false, true, false, false, false]
}

test "the order of the formulas doesn't change a value" (seed: u64, a: F64) {
  var lines: List<Text> = ["p = q / r", "q = exp(r) - s", "r = s * a", "s = a + 1", "t = p + s"]
  before = summary(lines.join("\n"), a).split_text(", ").list().sorted().join(", ")

  var rng = random.new(seed)
  rng.shuffle(edit lines)
  expect summary(lines.join("\n"), a).split_text(", ").list().sorted().join(", ") == before
}
