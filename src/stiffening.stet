// The search for the factor by which a soft strand has to be stiffened to hold its shape.
//
// A factor could overflow, so the search goes by its level: what it makes of the softest joint
// that has any weight beyond it.
import ./groom { PerJoint, Point, Stiffness, Strand }
import ./stability { Conditions, stable_rest_points }

// Factors that are this far apart can't step over a range whose top is 1.25 times its bottom, even
// if the stability test takes 1% off each of its ends.
const rung_ratio = 1.22

// The search ends when a factor that holds is within this ratio of one that doesn't.
const precision = 1.02

// A strand that only just holds would fall in a simulator that differs by a hair.
const headroom = 1.1

pub data Hold { stiffness: PerJoint, rest_points: List<Point> }

// The first level that was found to hold, and the one that was tried before it.
data Rung { below: F64, level: F64, hold: Hold }

fn hold_at(strand: Strand, stiffness: PerJoint, conditions: Conditions) -> Hold? {
  claim identical(result?.rest_points, stable_rest_points(strand, stiffness, conditions))
  claim if result is some(hold) { identical(hold.stiffness, stiffness) }

  Hold { stiffness, rest_points: try stable_rest_points(strand, stiffness, conditions) }
}

// Rounds up to three significant digits, for a number that an artist can read and type.
fn round_up(number: F64) -> F64 {
  (all_digits, lowest_place) = number.decimal_digits() else return number
  var digits = all_digits, exponent = lowest_place
  while digits >= 1000 {
    digits = digits.ceil_div(10)
    exponent += 1
  }

  F64.from_decimal(digits, exponent)
}

// Both are in the form that the strand's stiffness is written in, and no joint is softer in `high`.
spec fn is_at_most(strand: Strand, low: PerJoint, high: PerJoint) -> Bool {
  strand.has_form(low)
    and strand.has_form(high)
    and every joint in 0..strand.joint_count() { low.at(joint) <= high.at(joint) }
}

spec fn is_between(strand: Strand, low: PerJoint, stiffness: PerJoint, high: PerJoint) -> Bool {
  is_at_most(strand, low, stiffness) and is_at_most(strand, stiffness, high)
}

pub proof fn is_same_unless_raised(strand: Strand, low: PerJoint, high: PerJoint) {
  require is_at_most(strand, low, high)

  claim identical(low, high)
    or any joint in 0..strand.joint_count() { high.at(joint) > low.at(joint) }

  prove low.at(0) <= high.at(0)
}

// Raises each joint that can bend to what `wanted` makes of it, but no further than its ceiling.
fn raised(
  strand: Strand,
  start: PerJoint,
  ceiling: PerJoint,
  wanted: fn(Stiffness) -> F64,
) -> PerJoint {
  proved require is_at_most(strand, start, ceiling)

  claim is_between(strand, start, result, ceiling)

  strand.stiffness_with(joint => wanted(start.at(joint)).clamp(start.at(joint), ceiling.at(joint)))
}

// Tries every rung from the bottom up, since a curl can hold and then fall again when it's stiffer.
fn lowest_rung_that_holds(
  strand: Strand,
  too_soft: PerJoint,
  ceiling: PerJoint,
  softest: F64,
  top: F64,
  conditions: Conditions,
) -> Rung? {
  proved require is_at_most(strand, too_soft, ceiling)

  claim if result is none { stable_rest_points(strand, ceiling, conditions) is none }
  claim if result is none { stability.is_too_soft(strand, ceiling, conditions) }
  claim if result is some(rung) {
    is_between(strand, too_soft, rung.hold.stiffness, ceiling)
      and identical(
        stable_rest_points(strand, rung.hold.stiffness, conditions),
        rung.hold.rest_points,
      )
  }

  var below = softest
  loop {
    level = max(below * rung_ratio, below.nextafter(top))  // The tiniest floats would round back.
    if level >= top { break }
    trial = raised(strand, too_soft, ceiling, stiffness => level * (stiffness / softest))
    if hold_at(strand, trial, conditions) is some(hold) { return Rung { below, level, hold } }
    below = level
  }

  Rung { below, level: top, hold: try hold_at(strand, ceiling, conditions) }
}

// Multiplies the joints that can bend by the least factor that holds, each up to its own ceiling,
// and adds what headroom that allows. Returns none if no rung holds, and nor does the ceiling.
pub fn stiffen(
  strand: Strand,
  too_soft: PerJoint,
  ceiling: PerJoint,
  conditions: Conditions,
) -> Hold? {
  proved require is_at_most(strand, too_soft, ceiling)

  claim if result is none { stable_rest_points(strand, ceiling, conditions) is none }
  claim if result is none { stability.is_too_soft(strand, ceiling, conditions) }
  claim if result is some(hold) {
    is_between(strand, too_soft, hold.stiffness, ceiling)
      and identical(stable_rest_points(strand, hold.stiffness, conditions), hold.rest_points)
  }

  loaded = strand.loaded_joints(too_soft, conditions.gravity)
  softest = loaded.min() else return hold_at(strand, ceiling, conditions)

  // At `firm`, every loaded joint has reached its ceiling to begin with.
  var soft = softest, firm = softest
  for i, stiffness in loaded {
    firm = max(firm, ceiling.at(strand.first_free_joint() + i) / (stiffness / softest))
  }

  rung = try lowest_rung_that_holds(strand, too_soft, ceiling, softest, firm, conditions)
  var best = rung.hold

  // This halves the whole range, so that the answer doesn't depend on where the rungs fall. Only
  // the levels between the last two rungs need a trial.
  while firm > soft * precision {
    invariant is_between(strand, too_soft, best.stiffness, ceiling)

    // `best` has always passed the test, so the answer holds even if a firmer strand might not.
    invariant identical(stable_rest_points(strand, best.stiffness, conditions), best.rest_points)

    middle = soft.sqrt() * firm.sqrt()
    if not (soft < middle < firm) { break }  // The tiniest floats are over 2% apart.
    trial = raised(strand, too_soft, ceiling, stiffness => middle * (stiffness / softest))
    if middle >= rung.level {
      firm = middle
    } else if middle > rung.below and hold_at(strand, trial, conditions) is some(hold) {
      best = hold
      firm = middle
    } else {
      soft = middle
    }
  }

  padded = raised(
    strand,
    too_soft,
    ceiling,
    stiffness => round_up(firm * (stiffness / softest) * headroom),
  )
  if padded != best.stiffness and hold_at(strand, padded, conditions) is some(hold) { return hold }
  best
}
