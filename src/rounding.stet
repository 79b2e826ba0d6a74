// Fewer decimals in the rest points, for a smaller file. It's done once the strands are solved, so
// it can't change a status.
import parallel
import ./geometry { Point }
import ./groom { Groom, PerJoint, Strand }
import ./solver { CorrectedGroom, CorrectedStrand }
import ./stability { Conditions, Degrees, Tolerance, holds_its_shape }

pub type Decimals = Int where 0 <= it <= 15, "must be from 0 to 15"

// Rounds to the nearest, and an exact tie away from zero. It goes through text because `round_to`
// multiplies first, which can carry a number across a tie.
fn round_coordinate(coordinate: F64, decimals: Decimals) -> F64 {
  if not coordinate.is_finite() { return coordinate }
  rounded = coordinate.to_fixed(decimals).to_float() else panic("a finite number reads back")
  if rounded == 0.0 { 0.0 } else { rounded }  // This drops the sign of -0.0.
}

// Pinned points aren't rounded, since they have to be exactly where they were sculpted.
fn round_free_points(strand: Strand, points: [Point], decimals: Decimals) -> List<Point> {
  claim result.size == points.size
  claim if groom.keeps_pins(strand, points) { groom.keeps_pins(strand, result) }

  pinned_count = strand.pinned_count()
  List.filled_by(points.size, i => {
    if i < pinned_count { return points[i] }
    [x, y, z] = points[i]
    [round_coordinate(x, decimals), round_coordinate(y, decimals), round_coordinate(z, decimals)]
  })
}

spec fn is_same_but_for_points(exact: CorrectedStrand, written: CorrectedStrand) -> Bool {
  identical(written, CorrectedStrand { ..exact, rest_points: written.rest_points })
}

// The strand passes the stability test with these points, and with its mass spread along them.
spec fn holds_as_written(
  sculpted: Strand,
  rest_points: [Point],
  stiffness: PerJoint,
  conditions: Conditions,
) -> Bool {
  rest_points.size == sculpted.points.size
    and sculpted.weighed_along(rest_points) is some(simulated)
    and holds_its_shape(simulated, rest_points, stiffness, conditions)
}

// The harm. Rounding moves no pin, and spoils no strand: one whose points change isn't flagged, and
// holds with its new ones.
spec fn is_unharmed(
  sculpted: Strand,
  exact: CorrectedStrand,
  written: CorrectedStrand,
  conditions: Conditions,
) -> Bool {
  identical(written.rest_points, exact.rest_points)
    or (written.status is not :unstable
      and groom.keeps_pins(sculpted, written.rest_points)
      and holds_as_written(sculpted, written.rest_points, written.stiffness, conditions))
}

// A strand that isn't flagged goes unrounded only if it wouldn't hold otherwise.
spec fn is_rounded_if_it_holds(
  sculpted: Strand,
  exact: CorrectedStrand,
  written: CorrectedStrand,
  decimals: Decimals,
  conditions: Conditions,
) -> Bool {
  rounded = round_free_points(sculpted, exact.rest_points, decimals)
  exact.status is :unstable
    or not holds_as_written(sculpted, rounded, exact.stiffness, conditions)
    or identical(written.rest_points, rounded)
}

// A strand keeps all of its digits if it's flagged, or if it wouldn't hold without them.
fn round_strand(
  sculpted: Strand,
  exact: CorrectedStrand,
  decimals: Decimals,
  conditions: Conditions,
) -> CorrectedStrand {
  proved require groom.keeps_pins(sculpted, exact.rest_points)

  claim is_same_but_for_points(exact, result), is_unharmed(sculpted, exact, result, conditions)
  claim is_rounded_if_it_holds(sculpted, exact, result, decimals, conditions)

  if exact.status is :unstable { return exact }
  rest_points = round_free_points(sculpted, exact.rest_points, decimals)
  simulated = sculpted.weighed_along(rest_points) else return exact
  if not stability.holds_without_margin(simulated, rest_points, exact.stiffness, conditions) {
    return exact
  }

  CorrectedStrand { ..exact, rest_points }
}

pub spec fn differs_only_in_rest_points(exact: CorrectedGroom, written: CorrectedGroom) -> Bool {
  identical(written.gravity, exact.gravity)
    and written.strands.size == exact.strands.size
    and every i, strand in exact.strands { is_same_but_for_points(strand, written.strands[i]) }
}

pub fn round(
  sculpted: Groom,
  exact: CorrectedGroom,
  decimals: Decimals,
  nudge: Degrees,
  tolerance: Tolerance,
) -> CorrectedGroom {
  proved require exact.strands.size == sculpted.strands.size
  proved require every i, strand in sculpted.strands {
    groom.keeps_pins(strand, exact.strands[i].rest_points)
  }

  spec asked = Conditions { gravity: sculpted.gravity, nudge, tolerance }
  claim differs_only_in_rest_points(exact, result)
  claim every i, strand in sculpted.strands {
    is_unharmed(strand, exact.strands[i], result.strands[i], asked)
      and is_rounded_if_it_holds(strand, exact.strands[i], result.strands[i], decimals, asked)
  }

  conditions = Conditions { gravity: sculpted.gravity, nudge, tolerance }
  strands = parallel.filled_by(exact.strands.size, i => {
    round_strand(sculpted.strands[i], exact.strands[i], decimals, conditions)
  })

  CorrectedGroom { gravity: exact.gravity, strands }
}
