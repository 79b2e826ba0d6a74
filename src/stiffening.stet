// The search for a stiffness at which a soft strand holds its shape.
import ./groom { Point, Stiffness, Strand }
import ./stability { Conditions, stable_rest_points }

// The search ends when a stiffness that holds is within this ratio of one that doesn't.
const precision = 1.02

// A strand that only just holds would fall in a simulator that differs by a hair.
const headroom = 1.1

pub data Hold { stiffness: Stiffness, rest_points: List<Point> }

fn hold_at(strand: Strand, stiffness: Stiffness, conditions: Conditions) -> Hold? {
  claim identical(result?.rest_points, stable_rest_points(strand, :uniform(stiffness), conditions))
  claim if result is some(hold) { identical(hold.stiffness, stiffness) }

  Hold { stiffness, rest_points: try stable_rest_points(strand, :uniform(stiffness), conditions) }
}

// Rounds up to three significant digits, for a number that an artist can read and type.
fn round_up(number: F64) -> F64 {
  (all_digits, lowest_place) = number.decimal_digits() else return number
  var digits = all_digits, exponent = lowest_place
  while digits >= 1000 {
    digits = digits.ceil_div(10)
    exponent += 1
  }

  F64.from_decimal(digits, exponent)
}

// Looks above `too_soft` for the least stiffness that holds, and adds what headroom the ceiling
// allows. Returns none if the strand doesn't hold even at the ceiling.
pub fn stiffen(
  strand: Strand,
  too_soft: Stiffness,
  ceiling: Stiffness,
  conditions: Conditions,
) -> Hold? {
  require too_soft <= ceiling

  claim (result is none) == (stable_rest_points(strand, :uniform(ceiling), conditions) is none)
  claim if result is some(hold) {
    too_soft <= hold.stiffness <= ceiling
      and identical(
        stable_rest_points(strand, :uniform(hold.stiffness), conditions),
        hold.rest_points,
      )
  }

  var soft = too_soft, firm = try hold_at(strand, ceiling, conditions)
  while firm.stiffness > soft * precision {
    invariant too_soft <= soft and too_soft <= firm.stiffness <= ceiling

    // `firm` has always passed the test, so the answer holds even if a firmer strand might not.
    invariant identical(
      stable_rest_points(strand, :uniform(firm.stiffness), conditions),
      firm.rest_points,
    )

    middle = soft.sqrt() * firm.stiffness.sqrt()
    if not (soft < middle < firm.stiffness) { break }  // The tiniest floats are over 2% apart.
    if hold_at(strand, middle, conditions) is some(hold) { firm = hold } else { soft = middle }
  }

  padded = min(round_up(firm.stiffness * headroom), ceiling)
  if padded > firm.stiffness and hold_at(strand, padded, conditions) is some(hold) { return hold }
  firm
}
