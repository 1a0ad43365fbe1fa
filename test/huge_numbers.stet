// Runs squares and cubes of sums whose numbers have hundreds of thousands of bits.

import algebra { Fraction, Limits }
import ./helpers { Failed, run }

const raised = Limits { max_power_bits: 100_000_000 }

fn check(text: Str, given: [Text], limits: Limits, expected: Str) {
  if "{run(text, text, given, limits).stable_result()}" != expected {
    fail Failed { what: "{text} has another form" }
  }
}

fn check_products() {
  for limits in [Limits {}, raised] {
    check("y*(x/2^400000 + 1)^3", [], limits, "y*(x/{Fraction(2).power(400_000)} + 1)^3")
  }

  for (days, exponent) in [(18_250, 3), (25_550, 2)] {
    (a, b) = (Fraction(3_650_437).power(days), Fraction(3_650_000).power(days))
    text = "w*(P*(1 + r/365)^{days} - T)^{exponent}"
    check(text, ["r == 0.0437"], Limits {}, "w*({a}*P/{b} - T)^{exponent}")
  }
}

// Wherever a low power S is put, and whatever might cancel with it, no limit that lets its number
// be written may get it refused.
fn check_places() {
  places: List<Text> = [
    "y*S", "y/S", "S + y*z", "|y*S|", "f(y*S)", "max(y*S, z)", "S/x", "S/(x^2 - 1)",
  ]
  for sum in ["x/2^520000 + 1", "2^520000*x + 2^520000", "x*y/2^520000 + x/2^520000"] {
    for place in places {
      for exponent in [2, 3] {
        for limits in [Limits { max_power_bits: 600_000 }, Limits {}, raised] {
          text = place.replace("S", "({sum})^{exponent}")
          _ = run(text, text, ["x > 0"], limits).stable_result()
        }
      }
    }
  }
}

// A cube is canceled just where the caller's limit allows its number, whatever is beside it.
fn check_canceling() {
  (n, cube) = (Fraction(2).power(400_000), Fraction(2).power(1_200_000))
  text = "y*(2^400000*x + 2^400000)^3/(x + 1)^3"
  check(text, [], raised, "{cube}*y")
  check(text, [], Limits {}, "y*({n}*x + {n})^3/(x + 1)^3")
  beside = "(x/2^400000 + 1)^3*(2000*y + 2000)^2/(y + 1)^2"
  check(beside, [], Limits {}, "4000000*(x/{n} + 1)^3")
}

fn main() {
  check_places()
  check_canceling()
  check_products()
}
