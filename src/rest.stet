// The inverse problem: which unloaded shape does gravity pull into the sculpted one?
//
// The sculpted shape fixes the torque at each joint, and so how far gravity has bent it. Undoing
// those bends gives the rest shape exactly, with no iteration.
import math { pi }
import vectors { Vec3 }
import extra/space { Quat }
import ./geometry { Point, Vector }
import ./groom { PerJoint, Strand }
import ./pose { Pose }
import ./rod { Rod }

pub data RestShape {
  points: List<Point>,
  sculpted_pose: Pose,  // the rotations that take it back to the sculpted shape
}

// Works backward from the tip, and returns how far gravity bends each joint, as an axis times an
// angle. Returns none if a joint would bend by half a turn, which is the most that it can resist.
fn bends_under_gravity(sculpted: Rod) -> List<Vector>? {
  var bends = List<Vector>(), torque: Vector = Vec3.zero()
  for _, segment in reverse sculpted.segments {
    torque += segment.span.cross(segment.load)
    bend = torque / segment.spring
    if not bend.is_finite() or bend.length() >= pi { return none }
    bends.push(bend)
  }

  bends.reverse()
  bends
}

// Returns none if the strand is too soft to have a rest shape. Otherwise the sculpted shape is in
// balance, but the balance needn't be stable.
pub fn rest_shape(strand: Strand, stiffness: PerJoint, gravity: Point) -> RestShape? {
  // The rest shape has as many points as the strand, and the very same pinned ones.
  claim if result is some(shape) { groom.keeps_pins(strand, shape.points) }

  bends = try bends_under_gravity(Rod(strand, strand.points, stiffness, gravity))
  free_points = strand.points[strand.first_free_joint()..]
  var points = copy strand.pins(), sculpted_pose: Pose = []
  var position = geometry.vector_of(free_points[0]), sag = Quat<F64>.identity()
  for i, segment in geometry.segments_of(free_points) {
    sag = Quat.from_rotation_vector(bends[i]).times(sag)
    position += sag.inverse().rotate(segment)
    points.push(geometry.point_of(position))
    sculpted_pose.push(sag)
  }

  RestShape { points, sculpted_pose }
}
