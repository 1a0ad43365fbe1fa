// Simplifies arithmetic over variables with exact fractions, and lists every assumption it needed.

pub module

import ./src/expr
import ./src/fraction
import ./src/limits

pub type Expr = expr.Expr
pub type Fraction = fraction.Fraction
pub type Limits = limits.Limits
pub type Problem = limits.Problem
