// Arithmetic that can't overflow, underflow or round to 1, for tests to judge the tracer by.
//
// The four basic operations are exact, and so is rounding. Powers, roots, exp and ln have about
// nine good digits, but they give exactly 0 or 1 only when that's the true answer.
import big { Integer }
import ./arithmetic { Operation }

// `bottom` is positive.
pub type Fraction { top: Integer, bottom: Integer }

pub type NoAnswer = undefined | too_long

// A float needs 2,100 at most.
const max_bits = 12_000

pub fn of(value: F64) -> Fraction {
  (fraction, exponent) = value.frexp()
  top = Integer.from_float(fraction.ldexp(53)) else panic("only a finite number is a fraction")
  Fraction { top, bottom: Integer.from_int(1) }.times_two_to(exponent - 53)
}

// The nearest float.
pub fn Fraction.rounded(self) -> F64 {
  @top.divide_to_float(@bottom) else (F64.infinity() * F64(@top.sign()))
}

pub fn Fraction.is_exactly(self, value: F64) -> Bool {
  value.is_finite() and @compare(of(value)) == 0
}

// An operation that has one operand ignores `right`.
pub fn answer(operation: Operation, left: Fraction, right: Fraction) -> Fraction {
  found = match operation {
    :add => left.plus(right)
    :subtract => left.plus(right.negated())
    :multiply => left.times(right)
    :divide => left.times(right.inverse())
    :power => left.raised_to(right)
    :negate => left.negated()
    :exp => left.exp()
    :ln => left.ln()
    :sqrt => left.raised_to(of(0.5))
    :abs => left.abs()
    :min => if left.compare(right) < 0 { left } else { right }
    :max => if left.compare(right) > 0 { left } else { right }
    :floor => left.floor()
    :ceil => left.negated().floor().negated()
    :round => left.abs().plus(of(0.5)).floor().times(of(F64(left.top.sign())))
    :at_most => one_if(left.compare(right) <= 0)
    :at_least => one_if(left.compare(right) >= 0)
    :less => one_if(left.compare(right) < 0)
    :greater => one_if(left.compare(right) > 0)
    :equal => one_if(left.compare(right) == 0)
    :unequal => one_if(left.compare(right) != 0)
  }

  if max(bits(found.top), bits(found.bottom)) > max_bits { fail NoAnswer.too_long }
  found
}

fn one_if(condition: Bool) -> Fraction {
  of(if condition { 1.0 } else { 0.0 })
}

fn bits(number: Integer) -> Int { number.magnitude.bit_length() }

fn Fraction.compare(self, other: Fraction) -> Int { @plus(other.negated()).top.sign() }
fn Fraction.negated(self) -> Fraction { Fraction { top: @top.neg(), bottom: @bottom } }
fn Fraction.abs(self) -> Fraction { Fraction { top: @top.abs(), bottom: @bottom } }
fn Fraction.is_small(self) -> Bool { @rounded().abs() < 1e-9 }

fn Fraction.plus(self, other: Fraction) -> Fraction {
  top = @top.mul(other.bottom).add(other.top.mul(@bottom))
  Fraction { top, bottom: @bottom.mul(other.bottom) }
}

fn Fraction.times(self, other: Fraction) -> Fraction {
  Fraction { top: @top.mul(other.top), bottom: @bottom.mul(other.bottom) }
}

fn Fraction.times_two_to(self, exponent: Int) -> Fraction {
  Fraction { top: @top.shl(max(exponent, 0)), bottom: @bottom.shl(max(-exponent, 0)) }
}

fn Fraction.floor(self) -> Fraction {
  whole = @top.div_rem_floor(@bottom) else panic("the bottom isn't zero")
  Fraction { top: whole.quotient, bottom: Integer.from_int(1) }
}

fn Fraction.inverse(self) -> Fraction {
  if @top.is_zero() { fail NoAnswer.undefined }
  Fraction { top: @bottom.mul_int(@top.sign()), bottom: @top.abs() }
}

fn Fraction.exp(self) -> Fraction {
  if @is_small() { return of(1.0).plus(self) }
  twos = @rounded() / F64(2).ln()
  whole = twos.round().to_int(-max_bits, max_bits) else fail NoAnswer.too_long
  of((twos - F64(whole)).exp2()).times_two_to(whole)
}

fn Fraction.ln(self) -> Fraction {
  if @top.sign() <= 0 { fail NoAnswer.undefined }
  excess = @plus(of(-1.0))
  if excess.is_small() { return excess }
  twos = bits(@top) - bits(@bottom)
  of(@times_two_to(-twos).rounded().ln() + F64(twos) * F64(2).ln())
}

fn Fraction.raised_to(self, exponent: Fraction) -> Fraction {
  if exponent.top.is_zero() { return of(1.0) }
  if @top.is_zero() {
    return if exponent.top.sign() > 0 { self } else { @inverse() }
  }

  if @top.sign() > 0 { return @ln().times(exponent).exp() }

  whole = exponent.top.div_rem_floor(exponent.bottom) else panic("the bottom isn't zero")
  if not whole.remainder.is_zero() { fail NoAnswer.undefined }
  size = @abs().raised_to(exponent)
  if whole.quotient.bit_and(Integer.from_int(1)).is_zero() { size } else { size.negated() }
}
