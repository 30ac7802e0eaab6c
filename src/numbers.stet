// Reads the numbers that are written in a model or in a policy table.

pub table BadNumber | complaint: Str {
  malformed         | "isn't a number"
  too_large         | "is too large for a 64-bit float"
  too_small         | "is too small for a 64-bit float"
}

// A number that would be read as infinity or as a false zero is refused, since its trouble would
// begin before the first step that can be traced.
pub fn read(text: Str) -> F64 {
  value = text.parse_float() catch e {
    fail if e is :too_large { BadNumber.too_large } else { BadNumber.malformed }
  }

  (digits, _) = text.lower_ascii().cut('e')
  if value == 0.0 and digits.bytes.any(digit => digit is '1'..='9') { fail BadNumber.too_small }
  value
}

expect read("-2.5e3") == -2500.0
expect read("0.0E-999") == 0.0
expect read("5e-324") > 0.0
expect read("1e-999") fails BadNumber.too_small
expect read("1e999") fails BadNumber.too_large
expect read("1.2.3") fails BadNumber.malformed
