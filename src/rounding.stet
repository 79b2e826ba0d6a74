// Fewer decimals in the rest points, for a smaller file. It's done once the strands are solved, so
// it can't change a status.
import arrays
import parallel
import ./groom { Groom, Point, Strand }
import ./solver { CorrectedGroom, CorrectedStrand }
import ./stability { Conditions, Degrees, Tolerance }

pub type Decimals = Int where 0 <= it <= 15, "must be from 0 to 15"

// Rounds to the nearest, and an exact tie away from zero. It goes through text because `round_to`
// multiplies first, which can carry a number across a tie.
fn round_coordinate(coordinate: F64, decimals: Decimals) -> F64 {
  if not coordinate.is_finite() { return coordinate }
  rounded = coordinate.to_fixed(decimals).to_float() else panic("a finite number reads back")
  if rounded == 0.0 { 0.0 } else { rounded }  // This drops the sign of -0.0.
}

// Pinned points aren't rounded, since they have to be exactly where they were sculpted.
fn round_free_points(strand: Strand, points: [Point], decimals: Decimals) -> List<Point> {
  pinned_count = strand.pinned_count()
  List.filled_by(points.size, i => {
    if i < pinned_count { return points[i] }
    arrays.map(points[i], coordinate => round_coordinate(coordinate, decimals))
  })
}

// A strand keeps all of its digits if it's flagged, or if it wouldn't hold without them.
fn round_strand(
  sculpted: Strand,
  exact: CorrectedStrand,
  decimals: Decimals,
  conditions: Conditions,
) -> CorrectedStrand {
  require exact.rest_points.size == sculpted.points.size

  if exact.status is :unstable { return exact }
  rest_points = round_free_points(sculpted, exact.rest_points, decimals)
  simulated = sculpted.weighed_along(rest_points) else return exact
  if not stability.holds_with(simulated, rest_points, exact.stiffness, conditions) { return exact }
  CorrectedStrand { ..exact, rest_points }
}

pub fn round(
  sculpted: Groom,
  exact: CorrectedGroom,
  decimals: Decimals,
  nudge: Degrees,
  tolerance: Tolerance,
) -> CorrectedGroom {
  require exact.strands.size == sculpted.strands.size

  conditions = Conditions { gravity: sculpted.gravity, nudge, tolerance }
  strands = parallel.filled_by(exact.strands.size, i => {
    round_strand(sculpted.strands[i], exact.strands[i], decimals, conditions)
  })

  CorrectedGroom { gravity: exact.gravity, strands }
}
