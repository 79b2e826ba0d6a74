// A slow and plain forward simulation, written from the physics in README.md. It shares no code
// with the solvers: it works in the scene's units, on points, and has no energy or Newton steps.
import vectors { Vec3, vec3 }
import extra/space { Quat }
import ./groom { Point }

// Returns where a strand with this rest shape hangs. Each round works out the torque at every joint
// from where the points are, and moves the joint's bend a little toward what that torque asks for.
pub fn hang(rest_points: [Point], masses: [F64], stiffness: F64, gravity: Point) -> List<Point> {
  rest = rest_points.map(point => vec3(point[0], point[1], point[2]))
  pull = vec3(gravity[0], gravity[1], gravity[2])
  var points = copy rest, bends = List.filled(rest.size - 1, Vec3<F64>.zero())

  // A strand that's close to toppling takes very many rounds.
  for _ in 0..2_000_000 {
    var is_still = true
    for joint in 0..bends.size {
      var torque = Vec3<F64>.zero()
      for i in joint + 1..points.size {
        torque += (points[i] - points[joint]).cross(pull * masses[i])
      }

      before = (rest[joint] - rest[max(joint - 1, 0)]).length()
      after = (rest[joint + 1] - rest[joint]).length()
      change = torque * ((before + after) / 2.0 / stiffness) - bends[joint]
      bends[joint] += change * 0.2
      if not (change.length() < 1e-13) { is_still = false }
    }

    if is_still { return points.map(point => [point.x, point.y, point.z]) }

    var rotation = Quat<F64>.identity()
    for joint, bend in bends {
      rotation = Quat.from_rotation_vector(bend).times(rotation)
      points[joint + 1] = points[joint] + rotation.rotate(rest[joint + 1] - rest[joint])
    }
  }

  panic("the model didn't come to rest")
}
