// The terms in which blame.stet states its claims. They share no code with it.
part of blame

// An operation that gave `value`, as one of its operands sees it.
spec data Step { operation: Operation, operand: F64, is_left: Bool, other: Operand, value: F64 }

spec fn vanishes(value: F64) -> Bool { value.abs() <= F64.smallest_normal() }

spec fn Step.has_undamaged_zero(self) -> Bool { @other.value == 0.0 and not @other.is_damaged }

// What becomes of the damage, if the operand has any.
spec fn Step.has_to_pass_damage(self) -> Bool {
  @breaks_on_zero()
    or @keeps_zero()
    or @makes_zero()
    or @makes_one()
    or @is_undecided()
    or @is_at_jump()
}

// 1 / 0, ln(0), 0 ^ -2 and 0 * inf
spec fn Step.breaks_on_zero(self) -> Bool {
  not @value.is_finite() and match @operation {
    :divide =>
      not @is_left and (@operand == 0.0 or (vanishes(@operand) and @other.value.is_finite()))
    :ln => @operand == 0.0
    :power => @is_left
      and @other.value < 0.0
      and (@operand == 0.0 or (vanishes(@operand) and not @value.is_nan()))
    :multiply => @operand == 0.0 and @other.value.abs() == F64.infinity()
    else => false
  }
}

// 0 + 0, 0 * 5, 0 / 5 and the like
spec fn Step.keeps_zero(self) -> Bool {
  vanishes(@operand) and vanishes(@value) and match @operation {
    :add | :subtract | :negate | :abs | :sqrt => true
    :multiply => not @has_undamaged_zero()
    :divide | :power => @is_left
    else => false
  }
}

// 1 - 1, ln(1), exp(-inf), 5 / inf and 0.5 ^ inf
spec fn Step.makes_zero(self) -> Bool {
  @value == 0.0 and match @operation {
    :add | :subtract | :ln => @operand.abs() == 1.0
    :exp | :divide | :power => not @operand.is_finite() and not @has_undamaged_zero()
    else => false
  }
}

// 1 - 0, exp(0), 1 * 1, 1e-323 / 1e-323, 1 ^ 5, 5 ^ 0 and (-1) ^ 1
spec fn Step.makes_one(self) -> Bool {
  @value.abs() == 1.0 and match @operation {
    :add | :subtract => @operand == 0.0 or @operand.abs() == 1.0
    :exp => @operand == 0.0
    :multiply | :divide => vanishes(@operand) or @operand.abs() == 1.0
    :negate | :abs | :sqrt => @operand.abs() == 1.0
    :power if @is_left => @operand.abs() == 1.0 and not @has_undamaged_zero()
    :power => @other.value == -1.0 or (@operand == 0.0 and @other.value != 1.0)
    else => false
  }
}

// max(0, 0), min(nan, 1), 0 > 0 and nan > 5
spec fn Step.is_undecided(self) -> Bool {
  rival = if @operation is :min | :max { @value } else { @other.value }
  (@operation is :min | :max or @operation.form == :comparison)
    and (@value == 0.0 or @value.abs() == 1.0)
    and (@operand == rival or @operand.is_nan())
}

// floor(0), ceil(0), floor(1) and ceil(-1)
spec fn Step.is_at_jump(self) -> Bool {
  @operation is :floor | :ceil and @value == @operand and (@value == 0.0 or @value.abs() == 1.0)
}

// round(0), round(1), floor(1e-320) and ceil(1e-320)
spec fn Step.rounds_the_same(self) -> Bool {
  @operand.is_finite() and @value.is_finite() and match @operation {
    :round => true
    :floor | :ceil => @value != @operand
    else => false
  }
}

// The value would be the same whatever this operand should have been.
spec fn Step.is_beyond_doubt(self) -> Bool {
  @has_undamaged_zero() and match @operation {
    :multiply => @value == 0.0
    :divide if @is_left => @operand.is_finite() and not @value.is_finite()
    :divide => @value == 0.0
    :power => @value == if @is_left { 1.0 } else { 0.0 }
    else => false
  }
}
