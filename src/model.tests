// A slow and plain forward simulation, written from the physics in README.md. It shares no code
// with the solvers: it works in the scene's units, on points, and has no energy or Newton steps.
import vectors { Vec3, vec3 }
import extra/space { Quat }
import ./groom { Point }

fn vectors_of(points: [Point]) -> List<Vec3<F64>> {
  points.map(point => vec3(point[0], point[1], point[2]))
}

// Returns the bend that gravity's torque asks of each joint, when the points are at `loaded`.
fn bends_asked(
  rest_points: [Point],
  loaded: [Point],
  masses: [F64],
  stiffness: F64,
  gravity: Point,
) -> List<Vec3<F64>> {
  (rest, points) = (vectors_of(rest_points), vectors_of(loaded))
  pull = vec3(gravity[0], gravity[1], gravity[2])
  List.filled_by(rest.size - 1, joint => {
    var torque = Vec3<F64>.zero()
    for i in joint + 1..points.size {
      torque += (points[i] - points[joint]).cross(pull * masses[i])
    }

    before = (rest[joint] - rest[max(joint - 1, 0)]).length()
    after = (rest[joint + 1] - rest[joint]).length()
    torque * ((before + after) / 2.0 / stiffness)
  })
}

fn bent(rest_points: [Point], bends: [Vec3<F64>]) -> List<Point> {
  rest = vectors_of(rest_points)
  var points = copy rest, rotation = Quat<F64>.identity()
  for joint, bend in bends {
    rotation = Quat.from_rotation_vector(bend).times(rotation)
    points[joint + 1] = points[joint] + rotation.rotate(rest[joint + 1] - rest[joint])
  }

  points.map(point => [point.x, point.y, point.z])
}

// Returns the rest shape, bent by the torques on the shape `loaded`. That's `loaded` again just if
// it's in balance.
pub fn bent_by_weight(
  rest_points: [Point],
  loaded: [Point],
  masses: [F64],
  stiffness: F64,
  gravity: Point,
) -> List<Point> {
  bent(rest_points, bends_asked(rest_points, loaded, masses, stiffness, gravity))
}

// Returns where a strand with this rest shape hangs. Each round works out the torque at every joint
// from where the points are, and moves the joint's bend a little toward what that torque asks for.
pub fn hang(rest_points: [Point], masses: [F64], stiffness: F64, gravity: Point) -> List<Point> {
  var points = copy rest_points, bends = List.filled(rest_points.size - 1, Vec3<F64>.zero())

  // A strand that's close to toppling takes very many rounds.
  for _ in 0..2_000_000 {
    var is_still = true
    for joint, asked in bends_asked(rest_points, points, masses, stiffness, gravity) {
      change = asked - bends[joint]
      bends[joint] += change * 0.2
      if not (change.length() < 1e-13) { is_still = false }
    }

    if is_still { return points }
    points = bent(rest_points, bends)
  }

  panic("the model didn't come to rest")
}
