// Simplifies arithmetic over variables with exact fractions, and lists every assumption it needed.

pub module

import ./src/fraction

pub type Fraction = fraction.Fraction
