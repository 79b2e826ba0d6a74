// The stability test: let the strand go from nudged poses and from its rest shape, and see whether
// it settles in the sculpted shape each time.
import vectors { vec3 }
import extra/space { Quat }
import ./geometry { Point, Vector }
import ./groom { PerJoint, Strand }
import ./pose { Pose }
import ./rest { RestShape }
import ./rod { Rod }
import ./settle
import ./stepping { Damping }

pub type Degrees = F64 where 0.0 < it < 180.0, "must be more than 0 and less than 180"
pub type Tolerance = F64 where it > 0.0, "must be more than 0"

pub data Conditions {
  gravity: Point,
  nudge: Degrees,        // how far a nudge turns the tip
  tolerance: Tolerance,  // how far a point may settle from its place, over the strand's length
}

// The corners of a tetrahedron. They push a strand to every side, and none lies along an axis of
// the scene, where it might leave an upright or a flat strand balanced by its symmetry.
const nudge_axes: [Vector; 4] = [
  vec3(1.0, 1.0, 1.0),
  vec3(1.0, -1.0, -1.0),
  vec3(-1.0, 1.0, -1.0),
  vec3(-1.0, -1.0, 1.0),
]

// A strand whose release is a close call has to hold when it's this much heavier too, and
// lighter, which is the same as softer and stiffer. That covers the steps' error, and the tilt that
// it's released with.
const margin = 1.001

// How one trial ends, or the worst of several.
type Outcome = in_place | close_call | away

// Every point is within the tolerance of its sculpted place, measured in strand lengths.
pub spec fn is_in_place(strand: Strand, points: [Point], tolerance: F64) -> Bool {
  points.size == strand.points.size and every i, sculpted in strand.points {
    geometry.distance(points[i], sculpted) / geometry.chain_length(strand.points) <= tolerance
  }
}

// Let go from `start`, the rod does come to rest, and is then in place.
spec fn comes_back(
  strand: Strand,
  rod: Rod,
  start: Pose,
  damping: Damping,
  tolerance: F64,
) -> Bool {
  settle.settle(rod, start, damping).end is some(settled)
    and is_in_place(strand, pose.points_of(rod, settled, strand.pins()), tolerance)
}

spec fn comes_back_from_nudge(
  strand: Strand,
  rod: Rod,
  sculpted: Pose,
  axis: Vector,
  conditions: Conditions,
) -> Bool {
  comes_back(
    strand,
    rod,
    nudged(rod, sculpted, axis, conditions.nudge),
    :segments,
    conditions.tolerance,
  )
}

// What passing the test means. The rod with these rest points and this stiffness doesn't topple. It
// comes back from a nudge in each of four directions, and from its rest shape with each damping.
// - `rest_shape`, `Rod`, `nudged`, `settle` and `points_of` are the physics, which is only tested.
pub spec fn holds_its_shape(
  strand: Strand,
  rest_points: [Point],
  stiffness: PerJoint,
  conditions: Conditions,
) -> Bool {
  opaque

  shape = rest.rest_shape(strand, stiffness, conditions.gravity) else return false
  if rest_points.size != strand.points.size { return false }
  rod = Rod(strand, rest_points, stiffness, conditions.gravity)
  not topples(strand, rod, shape.sculpted_pose, conditions)
    and comes_back_from_nudge(strand, rod, shape.sculpted_pose, vec3(1.0, 1.0, 1.0), conditions)
    and comes_back_from_nudge(strand, rod, shape.sculpted_pose, vec3(1.0, -1.0, -1.0), conditions)
    and comes_back_from_nudge(strand, rod, shape.sculpted_pose, vec3(-1.0, 1.0, -1.0), conditions)
    and comes_back_from_nudge(strand, rod, shape.sculpted_pose, vec3(-1.0, -1.0, 1.0), conditions)
    and comes_back(strand, rod, released(rod), :segments, conditions.tolerance)
    and comes_back(strand, rod, released(rod), :joints, conditions.tolerance)
    and comes_back(strand, rod, released(rod), :air, conditions.tolerance)
}

// The strand has no rest shape, or has one that doesn't hold.
spec fn falls(strand: Strand, stiffness: PerJoint, conditions: Conditions) -> Bool {
  opaque

  shape = rest.rest_shape(strand, stiffness, conditions.gravity) else return true
  not holds_its_shape(strand, shape.points, stiffness, conditions)
}

// The strand falls at this stiffness, or with 0.1% more or less weight.
pub spec fn is_too_soft(strand: Strand, stiffness: PerJoint, conditions: Conditions) -> Bool {
  opaque

  falls(strand, stiffness, conditions)
    or falls(strand, stiffness, conditions.with_gravity_times(1.001))
    or falls(strand, stiffness, conditions.with_gravity_times(1.0 / 1.001))
}

fn Conditions.with_gravity_times(self, factor: F64) -> Conditions {
  Conditions { ..self, gravity: geometry.point_of(geometry.vector_of(@gravity) * factor) }
}

// Bends a pose about the axis, evenly from the last pinned point to the tip.
fn nudged(rod: Rod, start: Pose, axis: Vector, nudge: Degrees) -> Pose {
  if rod.free_share == 0.0 { return start }
  turn_at_tip = axis * (nudge.to_radians() / axis.length())
  var turns = List<Vector>(), distance = 0.0
  for segment in rod.segments {
    distance += segment.span.length()
    turns.push(turn_at_tip * (distance / rod.free_share))
  }

  pose.turned(start, turns)
}

// The rest shape, as it's let go. Without a slight tilt, an upright strand would stay balanced on
// end, and never settle.
fn released(rod: Rod) -> Pose {
  nudged(rod, List.filled(rod.segments.size, Quat<F64>.identity()), nudge_axes[0], 0.01)
}

// The farthest that any point is from its sculpted place, over the strand's length.
fn drift(strand: Strand, points: [Point]) -> F64 {
  require points.size == strand.points.size

  claim every tolerance: Tolerance {
    (result <= tolerance) == is_in_place(strand, points, tolerance)
  }

  length = geometry.length_of(strand.points)
  var farthest = 0.0
  for i, sculpted in strand.points {
    invariant every tolerance: Tolerance {
      (farthest <= tolerance) == every j in 0..i {
        geometry.distance(points[j], strand.points[j]) / length <= tolerance
      }
    }

    offset = geometry.vector_of(points[i]) - geometry.vector_of(sculpted)
    farthest = max(farthest, offset.length() / length)
  }

  farthest
}

// Whether the sculpted shape is an unstable balance, which the strand leaves for good, by ten times
// the tolerance. Most soft strands fail this way, and it would be slow to follow each to its end.
// It's only tested that such a strand would fail a nudge too, and NOTES.md has an exception.
fn topples(strand: Strand, rod: Rod, sculpted: Pose, conditions: Conditions) -> Bool {
  start = nudged(rod, sculpted, nudge_axes[0], conditions.nudge)
  settle.slides_off(rod, sculpted, start, current => {
    drift(strand, pose.points_of(rod, current, strand.pins())) > 10.0 * conditions.tolerance
  })
}

fn let_go(
  strand: Strand,
  rod: Rod,
  start: Pose,
  damping: Damping,
  tolerance: Tolerance,
) -> Outcome {
  claim (result is not :away) == comes_back(strand, rod, start, damping, tolerance)

  fall = settle.settle(rod, start, damping)
  settled = fall.end else return :away
  if not (drift(strand, pose.points_of(rod, settled, strand.pins())) <= tolerance) { return :away }
  if fall.is_close_call { :close_call } else { :in_place }
}

// A close call is a plain pass here. It only means that a slightly different push might not come
// back, and the nudges are just a sample of pushes anyway.
fn survives_nudges(strand: Strand, rod: Rod, sculpted: Pose, conditions: Conditions) -> Bool {
  nudge_axes.all(axis => {
    start = nudged(rod, sculpted, axis, conditions.nudge)
    let_go(strand, rod, start, :segments, conditions.tolerance) is not :away
  })
}

// A strand can survive every nudge, and yet fall another way when gravity is first switched on.
// Which way depends on how the simulator damps it. Every shot begins with this fall, so a close
// call does count here.
fn after_release(strand: Strand, rod: Rod, tolerance: Tolerance) -> Outcome {
  var worst = Outcome.in_place
  for damping in Damping.all {
    match let_go(strand, rod, released(rod), damping, tolerance) {
      :in_place => {}
      :close_call => worst = :close_call
      :away => return :away
    }
  }

  worst
}

fn run_trials(
  strand: Strand,
  rest_points: [Point],
  stiffness: PerJoint,
  conditions: Conditions,
) -> Outcome {
  require rest_points.size == strand.points.size

  claim (result is not :away) == holds_its_shape(strand, rest_points, stiffness, conditions)

  shape = rest.rest_shape(strand, stiffness, conditions.gravity) else return :away

  // The rod is built from the rest points as they'll be written, so any error in them is tested.
  rod = Rod(strand, rest_points, stiffness, conditions.gravity)
  if topples(strand, rod, shape.sculpted_pose, conditions) { return :away }
  if not survives_nudges(strand, rod, shape.sculpted_pose, conditions) { return :away }
  after_release(strand, rod, conditions.tolerance)
}

// Whether these rest points pass every trial, however closely. They may be the strand's exact ones,
// or what --decimals makes of those.
pub fn holds_without_margin(
  strand: Strand,
  rest_points: [Point],
  stiffness: PerJoint,
  conditions: Conditions,
) -> Bool {
  require rest_points.size == strand.points.size

  claim result == holds_its_shape(strand, rest_points, stiffness, conditions)

  run_trials(strand, rest_points, stiffness, conditions) is not :away
}

// The same, for the exact rest points that the strand has in these conditions.
fn rest_shape_holds_without_margin(
  strand: Strand,
  stiffness: PerJoint,
  conditions: Conditions,
) -> Bool {
  claim result == not falls(strand, stiffness, conditions)

  shape = rest.rest_shape(strand, stiffness, conditions.gravity) else return false
  holds_without_margin(strand, shape.points, stiffness, conditions)
}

// The whole test. Returns the strand's exact rest points at this stiffness, if it has any and they
// pass every trial. After a close call, the strand also has to hold with 0.1% more and less weight.
pub fn rest_points_with_margin(
  strand: Strand,
  stiffness: PerJoint,
  conditions: Conditions,
) -> List<Point>? {
  claim if result is some(points) { groom.keeps_pins(strand, points) }
  claim if result is some(points) { holds_its_shape(strand, points, stiffness, conditions) }
  claim if result is none { is_too_soft(strand, stiffness, conditions) }

  shape = try rest.rest_shape(strand, stiffness, conditions.gravity)
  passes = match run_trials(strand, shape.points, stiffness, conditions) {
    :in_place => true
    :close_call => {
      heavier = conditions.with_gravity_times(margin)
      lighter = conditions.with_gravity_times(1.0 / margin)
      rest_shape_holds_without_margin(strand, stiffness, heavier)
        and rest_shape_holds_without_margin(strand, stiffness, lighter)
    }
    :away => false
  }

  if passes { shape.points } else { none }
}
