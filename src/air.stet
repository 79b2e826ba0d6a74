// A rod's equations when the air drags on its points. Turning one segment moves every point beyond
// it, so these aren't tridiagonal, but they're still solved in time proportional to the points.
import vectors { Vec3 }
import ./geometry { Vector }
import ./tridiagonal { Matrix, Row, cross_product_matrix, identity_times, inverse_if_positive }

// How the rest of the rod resists a segment that turns by x while its far end moves by u. It takes
//   a torque of  turning x + coupling u - torque,
//   a force of   transpose(coupling) x + moving u - force.
type Tail {
  turning: Matrix = identity_times(0.0),
  coupling: Matrix = identity_times(0.0),
  moving: Matrix = identity_times(0.0),
  torque: Vector = Vec3.zero(),
  force: Vector = Vec3.zero(),
}

// If the segment before it turns by y, and moves its near end by w, a segment turns by
//   alone - per_turn y - per_move w.
type Response { alone: Vector, per_turn: Matrix, per_move: Matrix }

// Solves the system with `shift` added along its diagonal, and with `drag` for each unit of length
// on the points at the ends of `spans`. Returns none unless that system is positive definite.
pub simd fn solve(rows: [Row], shift: F64, spans: [Vector], drag: F64) -> List<Vector>? {
  require spans.size == rows.size

  var responses = List<Response>(), tail = Tail {}
  responses.reserve(rows.size)
  for i, row in reverse rows {
    next_length = if i + 1 < spans.size { spans[i + 1].length() } else { 0.0 }
    moving = tail.moving + identity_times(drag * (spans[i].length() + next_length) / 2.0)

    // `lever` takes a force at the far end to its torque, and its transpose takes x to u.
    lever = cross_product_matrix(spans[i])
    coupling = tail.coupling + lever.times(moving)
    pivot = row.own
      + identity_times(shift)
      + tail.turning
      + coupling.times(lever.transpose())
      + lever.times(tail.coupling.transpose())

    inverse = try inverse_if_positive(pivot)
    joint = if i > 0 { rows[i - 1].next } else { identity_times(0.0) }
    response = Response {
      alone: inverse.apply(row.right_side + tail.torque + lever.apply(tail.force)),
      per_turn: inverse.times(joint.transpose()),
      per_move: inverse.times(coupling),
    }

    tail = Tail {
      turning: joint.times(response.per_turn) * -1.0,
      coupling: joint.times(response.per_move) * -1.0,
      moving: moving - coupling.transpose().times(response.per_move),
      torque: -joint.apply(response.alone),
      force: tail.force - coupling.transpose().apply(response.alone),
    }

    responses.push(response)
  }

  responses.reverse()
  var turns = List<Vector>(), turn: Vector = Vec3.zero(), moved: Vector = Vec3.zero()
  for i, response in responses {
    turn = response.alone - response.per_turn.apply(turn) - response.per_move.apply(moved)
    moved += turn.cross(spans[i])
    turns.push(turn)
  }

  turns
}
