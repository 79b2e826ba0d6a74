// The stability test: nudge the sculpted strand, let it go, and see whether it comes back.
import vectors { vec3 }
import ./groom { Point, Stiffness, Strand, Vector }
import ./pose { Pose }
import ./rest { RestShape }
import ./rod { Rod }
import ./settle

pub type Degrees = F64 where 0.0 < it < 180.0, "must be more than 0 and less than 180"
pub type Tolerance = F64 where it > 0.0, "must be more than 0"

pub data Conditions {
  gravity: Point,
  nudge: Degrees,        // how far a nudge turns the tip
  tolerance: Tolerance,  // how far a point may settle from its place, over the strand's length
}

// The corners of a tetrahedron. They push a strand to every side, and none lies along an axis of
// the scene, where it might leave an upright or a flat strand balanced by its symmetry.
const nudge_axes: [Vector; 4] = [
  vec3(1.0, 1.0, 1.0),
  vec3(1.0, -1.0, -1.0),
  vec3(-1.0, 1.0, -1.0),
  vec3(-1.0, -1.0, 1.0),
]

// Bends a pose about the axis, evenly from the root to the tip.
fn nudged(rod: Rod, start: Pose, axis: Vector, nudge: Degrees) -> Pose {
  turn_at_tip = axis * (nudge.to_radians() / axis.length())
  var turns = List<Vector>(), distance = 0.0
  for segment in rod.segments {
    distance += segment.span.length()
    turns.push(turn_at_tip * distance)
  }

  pose.turned(start, turns)
}

// The farthest that any point is from its sculpted place, over the strand's length.
fn drift(strand: Strand, points: [Point]) -> F64 {
  var farthest = 0.0
  for i, sculpted in strand.points {
    farthest = max(farthest, (groom.vector_of(points[i]) - groom.vector_of(sculpted)).length())
  }

  farthest / groom.length_of(strand.points)
}

fn is_stable(
  strand: Strand,
  shape: RestShape,
  stiffness: Stiffness,
  conditions: Conditions,
) -> Bool {
  // The rod is built from the rest points as they'll be written, so that their rounding is tested.
  rod = Rod(strand, shape.points, stiffness, conditions.gravity)
  nudge_axes.all(axis => {
    start = nudged(rod, shape.sculpted_pose, axis, conditions.nudge)
    settled = settle.settle(rod, start) else return false
    drift(strand, pose.points_of(rod, settled, shape.points[0])) <= conditions.tolerance
  })
}

// Returns the strand's rest points at this stiffness, if it has any and they pass the test.
pub fn stable_rest_points(
  strand: Strand,
  stiffness: Stiffness,
  conditions: Conditions,
) -> List<Point>? {
  claim if result is some(points) {
    points.size == strand.points.size and identical(points[0], strand.points[0])
  }

  shape = try rest.rest_shape(strand, stiffness, conditions.gravity)
  if is_stable(strand, shape, stiffness, conditions) { shape.points } else { none }
}
