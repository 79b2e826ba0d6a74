// A slow and plain forward simulation, written from the physics in README.md. It shares no code
// with the solvers: it works in the scene's units, on points, and has no energy or Newton steps.
import vectors { Vec3, vec3 }
import extra/space { Quat }
import ./geometry { Point }
import ./groom { PerJoint }

fn vectors_of(points: [Point]) -> List<Vec3<F64>> {
  points.map(point => vec3(point[0], point[1], point[2]))
}

fn stiffness_of(joint: Int, stiffness: PerJoint) -> F64 {
  match stiffness {
    :uniform(same) => same
    :listed(list) => list[joint]
  }
}

// Returns the bend that gravity's torque asks of each joint, when the points are at `loaded`. A
// joint between pinned points, or between them and the scalp, doesn't bend.
fn bends_asked(
  rest_points: [Point],
  loaded: [Point],
  masses: [F64],
  stiffness: PerJoint,
  gravity: Point,
  pinned: Int,
) -> List<Vec3<F64>> {
  (unloaded, points) = (vectors_of(rest_points), vectors_of(loaded))
  pull = vec3(gravity[0], gravity[1], gravity[2])
  List.filled_by(unloaded.size - 1, joint => {
    var torque = Vec3<F64>.zero()
    if joint + 1 < pinned { return torque }
    for i in joint + 1..points.size {
      torque += (points[i] - points[joint]).cross(pull * masses[i])
    }

    before = (unloaded[joint] - unloaded[max(joint - 1, 0)]).length()
    after = (unloaded[joint + 1] - unloaded[joint]).length()
    torque * ((before + after) / 2.0 / stiffness_of(joint, stiffness))
  })
}

fn bent(rest_points: [Point], bends: [Vec3<F64>]) -> List<Point> {
  unloaded = vectors_of(rest_points)
  var points = copy unloaded, rotation = Quat<F64>.identity()
  for joint, bend in bends {
    rotation = Quat.from_rotation_vector(bend).times(rotation)
    points[joint + 1] = points[joint] + rotation.rotate(unloaded[joint + 1] - unloaded[joint])
  }

  points.map(point => [point.x, point.y, point.z])
}

// Returns the rest shape, bent by the torques on the shape `loaded`. That's `loaded` again just if
// it's in balance.
pub fn bent_by_weight(
  rest_points: [Point],
  loaded: [Point],
  masses: [F64],
  stiffness: PerJoint,
  gravity: Point,
  pinned: Int = 1,
) -> List<Point> {
  bent(rest_points, bends_asked(rest_points, loaded, masses, stiffness, gravity, pinned))
}

// Returns where a strand with this rest shape hangs. Each round works out the torque at every joint
// from where the points are, and moves the joint's bend a little toward what that torque asks for.
// - A limp strand needs a lower `rate`, or it overshoots and swings for ever.
pub fn hang(
  rest_points: [Point],
  masses: [F64],
  stiffness: PerJoint,
  gravity: Point,
  pinned: Int = 1,
  rate: F64 = 0.2,
) -> List<Point> {
  var points = copy rest_points, bends = List.filled(rest_points.size - 1, Vec3<F64>.zero())

  // A strand that's close to toppling takes very many rounds.
  for _ in 0..2_000_000 {
    var is_still = true
    for joint, asked in bends_asked(rest_points, points, masses, stiffness, gravity, pinned) {
      change = asked - bends[joint]
      bends[joint] += change * rate
      if not (change.length() < 1e-13) { is_still = false }
    }

    if is_still { return points }
    points = bent(rest_points, bends)
  }

  panic("the model didn't come to rest")
}

// Gaussian elimination. Each row ends with its right side, and the system is positive definite.
fn solution_of(take system: List<List<F64>>) -> List<F64> {
  var rows = system
  size = rows.size
  for pivot in 0..size {
    for row in pivot + 1..size {
      factor = rows[row][pivot] / rows[pivot][pivot]
      for column in pivot..=size { rows[row][column] -= factor * rows[pivot][column] }
    }
  }

  var solution = List.filled(size, 0.0)
  for row in reverse 0..size {
    var remainder = rows[row][size]
    for column in row + 1..size { remainder -= rows[row][column] * solution[column] }
    solution[row] = remainder / rows[row][row]
  }

  solution
}

const axes: [Vec3<F64>; 3] = [vec3(1.0, 0.0, 0.0), vec3(0.0, 1.0, 0.0), vec3(0.0, 0.0, 1.0)]

// Returns how far each joint turns in a moment, toward the bends that it still `lacks`. Its spring
// gives way as it turns, and the air holds back all the points and the segments beyond it.
fn turns_in_air(
  loaded: [Point],
  lacks: [Vec3<F64>],
  stiffness: PerJoint,
  drag_per_length: F64,
  drag_per_segment: F64,
  friction: F64,
  pinned: Int,
) -> List<Vec3<F64>> {
  points = vectors_of(loaded)
  shares = List.filled_by(points.size, i => {
    (before, after) = (points[max(i - 1, 0)], points[min(i + 1, points.size - 1)])
    ((points[i] - before).length() + (after - points[i]).length()) / 2.0
  })

  // There's an unknown for each joint and axis. These say how it moves each point, which is not
  // at all if that would turn a pinned segment.
  size = lacks.size * 3
  moves = List.filled_by(size, unknown => {
    joint = unknown / 3
    axis = if joint + 1 < pinned { Vec3<F64>.zero() } else { axes[unknown % 3] }
    List.filled_by(points.size, i => axis.cross(points[max(i, joint)] - points[joint]))
  })

  turns = solution_of(List.filled_by(size, row => {
    spring = stiffness_of(row / 3, stiffness) / shares[row / 3]
    var equation = List.filled(size, 0.0)
    equation[row] = spring * (1.0 + friction)
    for column in 0..size {
      if row % 3 == column % 3 and min(row, column) / 3 + 1 >= pinned {
        equation[column] += drag_per_segment * F64(lacks.size - max(row, column) / 3)
      }

      for i, share in shares {
        equation[column] += drag_per_length * share * moves[row][i].dot(moves[column][i])
      }
    }

    equation.push(spring * lacks[row / 3].dot(axes[row % 3]))
    equation
  }))

  List.filled_by(lacks.size, i => vec3(turns[3 * i], turns[3 * i + 1], turns[3 * i + 2]))
}

// Returns where a strand with this rest shape hangs, if it sinks there through thick air.
// - `spin` is the share of the air's drag that also resists the free segments' turning.
// - `air` is the share of it that resists the points' moving.
// - `friction` resists each joint's bending, in proportion to its spring.
// - `longest_turn` shortens the rounds, so that no joint turns further than that in one.
pub fn sink(
  rest_points: [Point],
  masses: [F64],
  stiffness: PerJoint,
  gravity: Point,
  pinned: Int = 1,
  spin: F64 = 0.0,
  air: F64 = 1.0,
  friction: F64 = 0.0,
  longest_turn: F64 = F64.infinity(),
) -> List<Point> {
  // In free fall, the strand would move a hundredth of its length in a full round.
  length = geometry.length_of(rest_points)
  drag_per_length = masses.sum() * vectors_of([gravity])[0].length() / (0.01 * length * length)
  free_length = geometry.length_of(rest_points[pinned - 1..])
  drag_per_segment = spin * drag_per_length * free_length.powi(3) / F64(rest_points.size - pinned)

  var points = copy rest_points, bends = List.filled(rest_points.size - 1, Vec3<F64>.zero())
  var shortening = 1.0
  for _ in 0..200_000 {
    asked = bends_asked(rest_points, points, masses, stiffness, gravity, pinned)
    lacks = List.filled_by(bends.size, joint => asked[joint] - bends[joint])
    if lacks.all(lack => lack.length() < 1e-5) { return points }

    turns = turns_in_air(
      points,
      lacks,
      stiffness,
      shortening * air * drag_per_length,
      shortening * drag_per_segment,
      shortening * friction,
      pinned,
    )

    excess = (turns.map(turn => turn.length()).max() else 0.0) / longest_turn
    shortening = max(shortening * excess * 1.1, 1.0)
    if excess > 1.0 { continue }

    // A turn carries all the joints beyond it around too.
    var carried = Quat<F64>.identity()
    for joint, turn in turns {
      before = carried
      carried = Quat.from_rotation_vector(turn).times(carried)
      bend = carried.times(Quat.from_rotation_vector(bends[joint])).times(before.inverse())
      bends[joint] = bend.to_rotation_vector()
    }

    points = bent(rest_points, bends)
  }

  panic("the model didn't come to rest")
}
