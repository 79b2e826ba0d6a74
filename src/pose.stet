// A rod in some pose: where its points are, what energy it has, and how that energy changes.
import extra/space { Mat3, Quat }
import ./geometry { Point, Vector }
import ./rod { Rod }
import ./tridiagonal { Matrix, Row, cross_product_matrix, identity_times }

// Each segment's rotation away from its direction in the rest shape.
pub type Pose = List<Quat<F64>>

// Returns the pose with each segment rotated further by its own axis times angle.
pub fn turned(pose: Pose, turns: [Vector]) -> Pose {
  require turns.size == pose.size

  List.filled_by(pose.size, i => Quat.from_rotation_vector(turns[i]).times(pose[i]))
}

// Returns where the strand's points are in the scene, starting with the pinned ones.
pub fn points_of(rod: Rod, pose: Pose, pins: [Point]) -> List<Point> {
  require pins.size > 0

  claim result.size == pins.size + rod.segments.size

  var points = copy pins, position = geometry.vector_of(pins[pins.size - 1])
  for i, segment in rod.segments {
    position += pose[i].rotate(segment.span) * rod.length
    points.push(geometry.point_of(position))
  }

  points
}

// How far the joint on the root side of each segment is bent, as an axis times an angle.
fn bends_of(pose: Pose) -> List<Vector> {
  var rotations = copy pose
  for i in 1..pose.size { rotations[i] = pose[i].times(pose[i - 1].inverse()) }
  rotations.map(rotation => rotation.to_rotation_vector())
}

// What's stored in the springs, plus what gravity could still release.
pub fn energy(rod: Rod, pose: Pose) -> F64 {
  bends = bends_of(pose)
  var total = 0.0
  for i, segment in rod.segments {
    total += segment.spring * bends[i].length_squared() / 2.0
    total -= segment.load.dot(pose[i].rotate(segment.span))
  }

  total
}

// Floating-point error can hide about this much change in energy, as when only a light tip moves.
pub fn energy_noise(rod: Rod) -> F64 {
  1e-12 * rod.segments.sum(segment => segment.greatest_torque())
}

fn outer_product(a: Vector, b: Vector) -> Matrix { Mat3 { x: a * b.x, y: a * b.y, z: a * b.z } }

// The second derivative of half a bend's squared angle. It's 1 around the bend's own axis, and
// falls across that axis, to 0 at half a turn.
fn bend_curvature(bend: Vector) -> Matrix {
  angle = bend.length()
  if angle < 1e-8 { return identity_times(1.0) }
  across = angle / 2.0 / (angle / 2.0).tan()
  identity_times(across) + outer_product(bend, bend) * ((1.0 - across) / (angle * angle))
}

// Returns Newton's equations for the turns that would bring the pose into balance. Their matrix is
// the energy's second derivative, and their right side is the torque left over on each segment.
pub fn balance_equations(rod: Rod, pose: Pose) -> List<Row> {
  bends = bends_of(pose)
  var rows = List<Row>()
  rows.reserve(bends.size)
  for i, segment in rod.segments {
    span = pose[i].rotate(segment.span)
    load = segment.load
    gravity_curvature =
      identity_times(span.dot(load)) - (outer_product(span, load) + outer_product(load, span)) / 2.0

    bend = bends[i]
    spring_torque = bend * segment.spring
    spring_curvature = bend_curvature(bend) * segment.spring
    rows.push(Row {
      own: gravity_curvature + spring_curvature,
      next: identity_times(0.0),
      right_side: span.cross(load) - spring_torque,
    })

    // The same spring pulls back on the segment before it.
    if i > 0 {
      edit previous = rows[i - 1]
      previous.own += spring_curvature
      previous.next = cross_product_matrix(spring_torque) / 2.0 - spring_curvature
      previous.right_side += spring_torque
    }
  }

  rows
}
