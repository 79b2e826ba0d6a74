// The search for the factor by which a soft strand has to be stiffened to hold its shape.
//
// A factor could overflow, so the search goes by its level: what it makes of the softest joint
// that has any weight beyond it.
import ./geometry { Point }
import ./groom { PerJoint, Stiffness, Strand }
import ./stability { Conditions, rest_points_with_margin }
import ./stiffness_forms { has_form, stiffness_with }

// Factors that are this far apart can't step over a range whose top is 1.25 times its bottom, even
// if the stability test takes 1% off each of its ends.
const rung_ratio = 1.22

// The search ends when a factor that holds is within this ratio of one that doesn't.
const precision = 1.02

// A strand that only just holds would fall in a simulator that differs by a hair.
const headroom = 1.1

pub data Hold { stiffness: PerJoint, rest_points: List<Point> }

// One strand's search, from a stiffness that's too soft up to a ceiling.
type Search {
  strand: read Strand,
  start: read PerJoint,
  ceiling: read PerJoint,
  start_level: F64,
  ceiling_level: F64,  // the level at which every loaded joint has reached its ceiling
  conditions: Conditions,
}
  claim is_at_most(@strand, @start, @ceiling)

// The least level that holds is above `low`, and is at most `high`. `hold` is the softest so far.
data Bracket { low: F64, high: F64, hold: Hold }

fn hold_at(strand: Strand, stiffness: PerJoint, conditions: Conditions) -> Hold? {
  claim identical(result?.rest_points, rest_points_with_margin(strand, stiffness, conditions))
  claim if result is some(hold) { identical(hold.stiffness, stiffness) }

  Hold { stiffness, rest_points: try rest_points_with_margin(strand, stiffness, conditions) }
}

// Rounds up to three significant digits, for a number that an artist can read and type.
fn round_up(number: F64) -> F64 {
  (all_digits, lowest_place) = number.decimal_digits() else return number
  var digits = all_digits, exponent = lowest_place
  while digits >= 1000 {
    digits = digits.ceil_div(10)
    exponent += 1
  }

  F64.from_decimal(digits, exponent)
}

// Both are in the form that the strand's stiffness is written in, and no joint is softer in `high`.
spec fn is_at_most(strand: Strand, low: PerJoint, high: PerJoint) -> Bool {
  has_form(strand, low)
    and has_form(strand, high)
    and every joint in 0..strand.joint_count() { low.at(joint) <= high.at(joint) }
}

spec fn is_between(strand: Strand, low: PerJoint, stiffness: PerJoint, high: PerJoint) -> Bool {
  is_at_most(strand, low, stiffness) and is_at_most(strand, stiffness, high)
}

pub proof fn is_same_unless_raised(strand: Strand, low: PerJoint, high: PerJoint) {
  require is_at_most(strand, low, high)

  claim identical(low, high)
    or any joint in 0..strand.joint_count() { high.at(joint) > low.at(joint) }

  prove low.at(0) <= high.at(0)
}

// It's within the search's range and has passed the test. Every step keeps such a hold, so the
// answer holds even if a firmer strand might not.
spec fn Search.allows(self, hold: Hold) -> Bool {
  is_between(@strand, @start, hold.stiffness, @ceiling)
    and identical(rest_points_with_margin(@strand, hold.stiffness, @conditions), hold.rest_points)
}

// Multiplies each joint that can bend by the level's factor, but no further than its ceiling.
fn Search.stiffness_at(self, level: F64, with_headroom: Bool = false) -> PerJoint {
  claim is_between(@strand, @start, result, @ceiling)

  stiffness_with(@strand, joint => {
    scaled = level * (@start.at(joint) / @start_level)
    wanted = if with_headroom { round_up(scaled * headroom) } else { scaled }
    wanted.clamp(@start.at(joint), @ceiling.at(joint))
  })
}

// Returns the lowest rung that holds, and the one below it. The last rung is the ceiling. They're
// tried from the bottom up, since a curl can hold and then fall again when it's stiffer.
fn Search.climb(self) -> Bracket? {
  claim if result is none {
    rest_points_with_margin(@strand, @ceiling, @conditions) is none
  }

  claim if result is none { stability.is_too_soft(@strand, @ceiling, @conditions) }
  claim if result is some(rungs) { @allows(rungs.hold) }

  var low = @start_level
  loop {
    // Among the tiniest floats, the product alone would be no higher.
    high = max(low * rung_ratio, low.nextafter(@ceiling_level))
    if high >= @ceiling_level { break }
    if hold_at(@strand, @stiffness_at(high), @conditions) is some(hold) {
      return Bracket { low, high, hold }
    }

    low = high
  }

  Bracket { low, high: @ceiling_level, hold: try hold_at(@strand, @ceiling, @conditions) }
}

// Halves the search's whole range, so that the answer doesn't depend on where the rungs fall. Only
// the levels between the two rungs need a trial.
fn Search.narrow(self, take rungs: Bracket) -> Bracket {
  proved require @allows(rungs.hold)

  claim @allows(result.hold)

  var low = @start_level, high = @ceiling_level, best = take rungs.hold
  while high > low * precision {
    middle = low.sqrt() * high.sqrt()
    if not (low < middle < high) { break }  // The tiniest floats are over 2% apart.
    if middle >= rungs.high {
      high = middle
    } else if middle <= rungs.low {
      low = middle
    } else if hold_at(@strand, @stiffness_at(middle), @conditions) is some(hold) {
      best = hold
      high = middle
    } else {
      low = middle
    }
  }

  Bracket { low, high, hold: best }
}

// A strand that would fall again with the headroom goes without it.
fn Search.add_headroom(self, take least: Bracket) -> Hold {
  proved require @allows(least.hold)

  claim @allows(result)

  padded = @stiffness_at(least.high, with_headroom: true)
  if padded == least.hold.stiffness { return least.hold }
  hold_at(@strand, padded, @conditions) else least.hold
}

// Multiplies the joints that can bend by the least factor that holds, each up to its own ceiling,
// and adds what headroom that allows. Returns none if no rung holds, and nor does the ceiling.
// - `start` is a stiffness that's known to be too soft.
pub fn stiffen(
  strand: Strand,
  start: PerJoint,
  ceiling: PerJoint,
  conditions: Conditions,
) -> Hold? {
  proved require is_at_most(strand, start, ceiling)

  claim if result is none { rest_points_with_margin(strand, ceiling, conditions) is none }
  claim if result is none { stability.is_too_soft(strand, ceiling, conditions) }
  claim if result is some(hold) {
    is_between(strand, start, hold.stiffness, ceiling)
      and identical(rest_points_with_margin(strand, hold.stiffness, conditions), hold.rest_points)
  }

  loaded = strand.loaded_joints(start, conditions.gravity)
  start_level = loaded.min() else return hold_at(strand, ceiling, conditions)
  var ceiling_level = start_level
  for i, stiffness in loaded {
    joint = strand.first_free_joint() + i
    ceiling_level = max(ceiling_level, ceiling.at(joint) / (stiffness / start_level))
  }

  search = Search { strand, start, ceiling, start_level, ceiling_level, conditions }
  rungs = try search.climb()
  least = search.narrow(rungs)
  search.add_headroom(least)
}
