// The C side of rounding.stet: one operation, done once rounding down and once rounding up.
// cc: -frounding-math -lm
#include <fenv.h>
#include <math.h>
#include <stdlib.h>
#include "stet.h"

typedef double Function(double left, double right);

static double sum(double left, double right) { return left + right; }
static double difference(double left, double right) { return left - right; }
static double product(double left, double right) { return left * right; }
static double quotient(double left, double right) { return left / right; }
static double root(double left, double unused) { (void)unused; return sqrt(left); }

static double rounded(int mode, Function *function, double left, double right) {
  // Even with -frounding-math, a compiler may move arithmetic across fesetround, or use one result
  // for both modes. Reading and writing through volatile keeps it between the two calls.
  volatile double pinned_left = left, pinned_right = right, result;

  // There's no safe answer if the mode can't be changed.
  int saved_mode = fegetround();
  if (saved_mode < 0 || fesetround(mode) != 0) abort();
  result = function(pinned_left, pinned_right);
  if (fesetround(saved_mode) != 0) abort();
  return result;
}

static Pair both_ways(Function *function, double left, double right) {
  return (Pair){
    .down = rounded(FE_DOWNWARD, function, left, right),
    .up = rounded(FE_UPWARD, function, left, right),
  };
}

static Pair rounding_calculate(Operation operation, double left, double right) {
  switch (operation) {
    case Operation_add: return both_ways(sum, left, right);
    case Operation_subtract: return both_ways(difference, left, right);
    case Operation_multiply: return both_ways(product, left, right);
    case Operation_divide: return both_ways(quotient, left, right);
  }
  abort();
}

static Pair rounding_square_root(double operand) { return both_ways(root, operand, 0); }
