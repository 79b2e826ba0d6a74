// Symmetric linear systems of 3 by 3 blocks, in which each unknown is tied only to its neighbors.
// A strand's equations have this form, so they're solved in time proportional to its points.
import vectors { Vec3, vec3 }
import extra/space { Mat3 }
import ./geometry { Vector }

pub type Matrix = Mat3<F64>

// Stands for  transpose(previous.next) x[i - 1] + own x[i] + next x[i + 1] = right_side.
pub data Row { own: Matrix, next: Matrix, right_side: Vector }

pub fn identity_times(factor: F64) -> Matrix { Mat3<F64>.identity() * factor }

// The matrix that takes any v to a.cross(v).
pub fn cross_product_matrix(a: Vector) -> Matrix {
  Mat3 { x: vec3(0.0, a.z, -a.y), y: vec3(-a.z, 0.0, a.x), z: vec3(a.y, -a.x, 0.0) }
}

// Inverts a symmetric matrix. Returns none unless it's positive definite, by Sylvester's criterion,
// which one that holds a NaN isn't.
pub inline fn inverse_if_positive(matrix: Matrix) -> Matrix? {
  (x, y, z) = (matrix.y.cross(matrix.z), matrix.z.cross(matrix.x), matrix.x.cross(matrix.y))
  determinant = z.dot(matrix.z)
  if not (matrix.x.x > 0.0 and z.z > 0.0 and 0.0 < determinant < F64.infinity()) { return none }
  Mat3 { x, y, z }.transpose() * (1.0 / determinant)
}

// Solves the system with `shift` added along its diagonal. Returns none unless that system is
// positive definite, which is how a caller tells the bottom of a valley from a ridge.
pub simd fn solve(rows: [Row], shift: F64) -> List<Vector>? {
  claim if result is some(solution) { solution.size == rows.size }

  // Eliminating each row's predecessor leaves x[i] = solution[i] - factors[i] x[i + 1].
  var solution = List<Vector>(), factors = List<Matrix>()
  solution.reserve(rows.size)
  factors.reserve(rows.size)
  for i, row in rows {
    var pivot = row.own + identity_times(shift), right_side = row.right_side
    if i > 0 {
      previous = rows[i - 1].next.transpose()
      pivot -= previous.times(factors[i - 1])
      right_side -= previous.apply(solution[i - 1])
    }

    inverse = try inverse_if_positive(pivot)
    factors.push(inverse.times(row.next))
    solution.push(inverse.apply(right_side))
  }

  for i in reverse 1..rows.size { solution[i - 1] -= factors[i - 1].apply(solution[i]) }
  solution
}
