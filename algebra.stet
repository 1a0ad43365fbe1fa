// Simplifies arithmetic over variables with exact fractions, and lists every assumption it needed.

pub module

import scan
import ./src/expr
import ./src/fact
import ./src/fraction
import ./src/limits
import ./src/parser

pub type Expr = expr.Expr
pub type Fact = fact.Fact
pub type Relation = fact.Relation
pub type Fraction = fraction.Fraction
pub type Limits = limits.Limits
pub type Problem = limits.Problem

// Reads an expression such as "(x^2 - 1)/(x - 1) + 0.5*|y|".
pub fn parse(text: Str) -> Expr fails scan.ParseError | TooDeep { parser.parse(text) }

// Reads a comparison such as "x > 0" or "a != b".
pub fn parse_fact(text: Str) -> Fact fails scan.ParseError | TooDeep { parser.parse_fact(text) }
