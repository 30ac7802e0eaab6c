import ./arithmetic { Arithmetic }

// A ! marks an operand as damaged. An infinity or a NaN always is.
fn operand(word: Str) -> Operand {
  digits = word.trim_suffix("!")
  value = digits.to_float() else digits.bytes.to_inf_or_nan() else panic("that's a number")
  Operand { value, is_damaged: word.ends_with("!") or not value.is_finite() }
}

// The operands that pass damage on, or else the operation's own cause.
fn culprit(operation: Operation, words: Str) -> Text {
  operands = words.words().map(word => operand(word))
  (left, right) = (operands[0].value, operands[operands.size - 1].value)
  outcome = Arithmetic.perform(operation, left, right)
  var sides = List<Str>()
  for side in 0..operands.size {
    if passes_damage(operation, operands, side, outcome.value) {
      sides.push(if side == 0 { "left" } else { "right" })
    }
  }

  if not sides.is_empty() { return sides.join(" and ") }
  own_cause(operation, left, right, outcome)?.name else "sound"
}

test culprit {
  :multiply, "1e200 1e200"  => "overflow"
  :divide, "1e9 1e-305"     => "overflow"
  :exp, "-800"              => "underflow"
  :divide, "1 0"            => "division_by_zero"
  :ln, "0"                  => "division_by_zero"
  :divide, "0 0"            => "invalid"
  :sqrt, "-1"               => "invalid"
  :add, "inf 1"             => "left"
  :subtract, "inf inf"      => "left and right"
  :multiply, "2 nan"        => "right"
  :multiply, "0 inf"        => "right"
  :multiply, "0! inf"       => "left and right"
  :multiply, "0! nan"       => "right"
  :add, "0! inf"            => "right"
  :divide, "1 0!"           => "right"
  :divide, "1 1e-320!"      => "right"
  :divide, "nan 1e-320!"    => "left"
  :divide, "0 0!"           => "right"
  :divide, "0! 0!"          => "left and right"
  :divide, "0! 0"           => "invalid"
  :divide, "1e-320! 0"      => "division_by_zero"
  :power, "0! -2"           => "left"
  :power, "0 -1e-320!"      => "division_by_zero"
  :power, "-1e-320! -0.5"   => "invalid"
  :ln, "0!"                 => "left"
  :sqrt, "-1e-320!"         => "invalid"
  :divide, "1 inf"          => "right"
  :divide, "0 inf"          => "sound"
  :divide, "0! 5"           => "left"
  :exp, "-inf"              => "left"
  :power, "inf -1"          => "left"
  :power, "0.5 inf"         => "right"
  :power, "0 inf"           => "sound"
  :multiply, "1e-320! 0.3"  => "left"
  :multiply, "0! 0"         => "sound"
  :multiply, "1e-320! 1e99" => "sound"
  :add, "0! 0"              => "left"
  :add, "0! 5"              => "sound"
  :min, "0! 5"              => "left"
  :max, "0! 5"              => "sound"
  :max, "-inf 0"            => "sound"
  :max, "nan 0"             => "left"
  :less, "nan 0"            => "left"
  :greater, "0! 0"          => "left"
  :equal, "1 1!"            => "right"
  :less, "inf inf"          => "left and right"
  :greater, "0! 1e-12"      => "sound"
  :greater, "inf 0"         => "sound"
  :less, "0! nan"           => "right"
  :add, "1 1e-20"           => "rounded_to_one"
  :subtract, "1e-20 1"      => "rounded_to_one"
  :exp, "-1e-20"            => "rounded_to_one"
  :power, "0.9 1e-20"       => "rounded_to_one"
  :subtract, "2 1"          => "sound"
  :add, "0.25 0.75"         => "sound"
  :add, "1 0"               => "sound"
  :exp, "0"                 => "sound"
  :power, "1 7"             => "sound"
  :power, "7 0"             => "sound"
  :subtract, "1 0!"         => "right"
  :exp, "0!"                => "left"
  :divide, "1 1!"           => "right"
  :divide, "5e-324! 5e-324" => "left"
  :power, "1! -20"          => "left"
  :power, "1! 0"            => "sound"
  :power, "0.9 0!"          => "right"
  :power, "1 0!"            => "sound"
  :min, "1! 1"              => "left"
  :min, "nan 1"             => "left"
  :subtract, "2 1!"         => "right"
  :subtract, "1 1!"         => "right"
  :subtract, "1 1"          => "sound"
  :ln, "1!"                 => "left"
  :multiply, "1! 0"         => "sound"
  :divide, "1! 0"           => "division_by_zero"
  :floor, "0.5"             => "sound"
  :floor, "1.5"             => "sound"
  :ceil, "1e-320"           => "sound"
  :round, "-0.9"            => "sound"
  :floor, "nan"             => "left"
  :round, "-inf"            => "left"
  :ceil, "0!"               => "left"
  :floor, "0!"              => "left"
  :floor, "1!"              => "left"
  :ceil, "-1!"              => "left"
  :round, "0!"              => "sound"
  :round, "1!"              => "sound"
  :floor, "1e-320!"         => "sound"
  :ceil, "1e-320!"          => "sound"
}
