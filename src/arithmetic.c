// The C side of arithmetic.stet. These options stop the compiler from working out or replacing an operation itself.
// cc: -frounding-math -fno-builtin -lm
#include <fenv.h>
#include <math.h>
#include <stdlib.h>
#include "stet.h"

static double apply(Operation operation, double left, double right) {
  switch (operation) {
    case Operation_add: return left + right;
    case Operation_subtract: return left - right;
    case Operation_multiply: return left * right;
    case Operation_divide: return left / right;
    case Operation_power: return pow(left, right);
    case Operation_negate: return -left;
    case Operation_exp: return exp(left);
    case Operation_ln: return log(left);
    case Operation_sqrt: return sqrt(left);
    case Operation_abs: return fabs(left);
    case Operation_min: return fmin(left, right);
    case Operation_max: return fmax(left, right);
    case Operation_floor: return floor(left);
    case Operation_ceil: return ceil(left);
    case Operation_round: return round(left);
    // Unlike < and its kin, these macros raise no flag for a NaN that began somewhere else.
    case Operation_at_most: return islessequal(left, right);
    case Operation_at_least: return isgreaterequal(left, right);
    case Operation_less: return isless(left, right);
    case Operation_greater: return isgreater(left, right);
    case Operation_equal: return left == right;
    case Operation_unequal: return left != right;
  }
  abort();
}

// Each thread has its own flags, so this is safe to call on several at once.
static Outcome arithmetic_perform(Operation operation, double left, double right) {
  // GCC doesn't know that arithmetic sets the flags. Going through volatile variables keeps it between the two calls.
  volatile double held_left = left, held_right = right;

  if (feclearexcept(FE_ALL_EXCEPT) != 0) abort();
  volatile double value = apply(operation, held_left, held_right);
  int raised = fetestexcept(FE_ALL_EXCEPT);

  return (Outcome){
    .value = value,
    .flags = {
      .invalid = raised & FE_INVALID,
      .divide_by_zero = raised & FE_DIVBYZERO,
      .overflow = raised & FE_OVERFLOW,
      .underflow = raised & FE_UNDERFLOW,
    },
  };
}
