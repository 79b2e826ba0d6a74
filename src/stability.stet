// The stability test: let the strand go from nudged poses and from its rest shape, and see whether
// it settles in the sculpted shape each time.
import vectors { vec3 }
import extra/space { Quat }
import ./groom { PerJoint, Point, Strand, Vector }
import ./pose { Pose }
import ./rest { RestShape }
import ./rod { Rod }
import ./settle { Damping }

pub type Degrees = F64 where 0.0 < it < 180.0, "must be more than 0 and less than 180"
pub type Tolerance = F64 where it > 0.0, "must be more than 0"

pub data Conditions {
  gravity: Point,
  nudge: Degrees,        // how far a nudge turns the tip
  tolerance: Tolerance,  // how far a point may settle from its place, over the strand's length
}

// The corners of a tetrahedron. They push a strand to every side, and none lies along an axis of
// the scene, where it might leave an upright or a flat strand balanced by its symmetry.
const nudge_axes: [Vector; 4] = [
  vec3(1.0, 1.0, 1.0),
  vec3(1.0, -1.0, -1.0),
  vec3(-1.0, 1.0, -1.0),
  vec3(-1.0, -1.0, 1.0),
]

// Every point is within the tolerance of its sculpted place, measured in strand lengths.
pub spec fn is_in_place(strand: Strand, points: [Point], tolerance: F64) -> Bool {
  points.size == strand.points.size and every i, sculpted in strand.points {
    groom.distance(points[i], sculpted) / groom.chain_length(strand.points) <= tolerance
  }
}

// Let go from `start`, the rod does come to rest, and is then in place.
spec fn comes_back(
  strand: Strand,
  rod: Rod,
  start: Pose,
  damping: Damping,
  tolerance: F64,
) -> Bool {
  settle.settle(rod, start, damping) is some(settled)
    and is_in_place(strand, pose.points_of(rod, settled, strand.pins()), tolerance)
}

spec fn comes_back_from_nudge(
  strand: Strand,
  rod: Rod,
  sculpted: Pose,
  axis: Vector,
  conditions: Conditions,
) -> Bool {
  comes_back(
    strand,
    rod,
    nudged(rod, sculpted, axis, conditions.nudge),
    :segments,
    conditions.tolerance,
  )
}

// What passing the test means. The rod with these rest points and this stiffness comes back from a
// nudge in each of four directions, and from its rest shape with each of three kinds of damping.
// - `rest_shape`, `Rod`, `nudged`, `settle` and `points_of` are the physics, which is only tested.
pub spec fn holds_its_shape(
  strand: Strand,
  rest_points: [Point],
  stiffness: PerJoint,
  conditions: Conditions,
) -> Bool {
  opaque

  shape = rest.rest_shape(strand, stiffness, conditions.gravity) else return false
  if rest_points.size != strand.points.size { return false }
  rod = Rod(strand, rest_points, stiffness, conditions.gravity)
  comes_back_from_nudge(strand, rod, shape.sculpted_pose, vec3(1.0, 1.0, 1.0), conditions)
    and comes_back_from_nudge(strand, rod, shape.sculpted_pose, vec3(1.0, -1.0, -1.0), conditions)
    and comes_back_from_nudge(strand, rod, shape.sculpted_pose, vec3(-1.0, 1.0, -1.0), conditions)
    and comes_back_from_nudge(strand, rod, shape.sculpted_pose, vec3(-1.0, -1.0, 1.0), conditions)
    and comes_back(strand, rod, released(rod), :segments, conditions.tolerance)
    and comes_back(strand, rod, released(rod), :joints, conditions.tolerance)
    and comes_back(strand, rod, released(rod), :air, conditions.tolerance)
}

// At this stiffness the strand has no rest shape, or has one that doesn't hold.
pub spec fn is_too_soft(strand: Strand, stiffness: PerJoint, conditions: Conditions) -> Bool {
  opaque

  shape = rest.rest_shape(strand, stiffness, conditions.gravity) else return true
  not holds_its_shape(strand, shape.points, stiffness, conditions)
}

// Bends a pose about the axis, evenly from the last pinned point to the tip.
fn nudged(rod: Rod, start: Pose, axis: Vector, nudge: Degrees) -> Pose {
  if rod.free_share == 0.0 { return start }
  turn_at_tip = axis * (nudge.to_radians() / axis.length())
  var turns = List<Vector>(), distance = 0.0
  for segment in rod.segments {
    distance += segment.span.length()
    turns.push(turn_at_tip * (distance / rod.free_share))
  }

  pose.turned(start, turns)
}

// The rest shape, as it's let go. Without a slight tilt, an upright strand would stay balanced on
// end, and never settle.
fn released(rod: Rod) -> Pose {
  nudged(rod, List.filled(rod.segments.size, Quat<F64>.identity()), nudge_axes[0], 0.01)
}

// The farthest that any point is from its sculpted place, over the strand's length.
fn drift(strand: Strand, points: [Point]) -> F64 {
  require points.size == strand.points.size

  claim every tolerance: Tolerance {
    (result <= tolerance) == is_in_place(strand, points, tolerance)
  }

  length = groom.length_of(strand.points)
  var farthest = 0.0
  for i, sculpted in strand.points {
    invariant every tolerance: Tolerance {
      (farthest <= tolerance) == every j in 0..i {
        groom.distance(points[j], strand.points[j]) / length <= tolerance
      }
    }

    offset = groom.vector_of(points[i]) - groom.vector_of(sculpted)
    farthest = max(farthest, offset.length() / length)
  }

  farthest
}

fn settles_in_place(
  strand: Strand,
  rod: Rod,
  start: Pose,
  damping: Damping,
  tolerance: Tolerance,
) -> Bool {
  claim result == comes_back(strand, rod, start, damping, tolerance)

  settled = settle.settle(rod, start, damping) else return false
  drift(strand, pose.points_of(rod, settled, strand.pins())) <= tolerance
}

fn survives_nudges(strand: Strand, rod: Rod, sculpted: Pose, conditions: Conditions) -> Bool {
  nudge_axes.all(axis => {
    start = nudged(rod, sculpted, axis, conditions.nudge)
    settles_in_place(strand, rod, start, :segments, conditions.tolerance)
  })
}

// A strand can survive every nudge, and yet fall another way when gravity is first switched on.
// Which way depends on how the simulator damps it.
fn falls_into_place(strand: Strand, rod: Rod, tolerance: Tolerance) -> Bool {
  Damping.all.all(damping => settles_in_place(strand, rod, released(rod), damping, tolerance))
}

// Returns the strand's rest points at this stiffness, if it has any and they pass the test.
pub fn stable_rest_points(
  strand: Strand,
  stiffness: PerJoint,
  conditions: Conditions,
) -> List<Point>? {
  claim if result is some(points) { groom.keeps_pins(strand, points) }
  claim if result is some(points) { holds_its_shape(strand, points, stiffness, conditions) }
  claim if result is none { is_too_soft(strand, stiffness, conditions) }

  shape = try rest.rest_shape(strand, stiffness, conditions.gravity)

  // The rod is built from the rest points as they'll be written, so that their rounding is tested.
  rod = Rod(strand, shape.points, stiffness, conditions.gravity)
  if not survives_nudges(strand, rod, shape.sculpted_pose, conditions) { return none }
  if not falls_into_place(strand, rod, conditions.tolerance) { return none }
  shape.points
}

// Runs the same test on other rest points, which are near the strand's exact ones.
pub fn holds_with(
  strand: Strand,
  rest_points: [Point],
  stiffness: PerJoint,
  conditions: Conditions,
) -> Bool {
  require rest_points.size == strand.points.size

  claim result == holds_its_shape(strand, rest_points, stiffness, conditions)

  shape = rest.rest_shape(strand, stiffness, conditions.gravity) else return false
  rod = Rod(strand, rest_points, stiffness, conditions.gravity)
  survives_nudges(strand, rod, shape.sculpted_pose, conditions)
    and falls_into_place(strand, rod, conditions.tolerance)
}
