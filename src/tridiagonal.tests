import random
import vectors { vec3 }
import ./samples { ample_shift, random_rows }

test "the solution meets every equation" (seed: u16) {
  var rng = random.new(seed)
  rows = random_rows(edit rng)
  x = solve(rows, ample_shift) else panic("there's no solution")
  for i, row in rows {
    var left_side = row.own.apply(x[i]) + x[i] * ample_shift
    if i > 0 { left_side += rows[i - 1].next.transpose().apply(x[i - 1]) }
    if i + 1 < rows.size { left_side += row.next.apply(x[i + 1]) }
    expect (left_side - row.right_side).length() < 1e-13
  }
}

test "a block with any negative direction is refused" {
  scale = vec3(each(1.0, -1.0), each(1.0, -1.0), each(1.0, -1.0))
  row = Row { own: Mat3.from_scale(scale), next: identity_times(0.0), right_side: scale }
  expect (solve([row], 0.0) is not none) == (scale == vec3(1.0, 1.0, 1.0))
}

test "positive blocks are refused if they're tied too strongly, until the shift outweighs that" {
  // The system's eigenvalues are 1 + 2 and 1 - 2.
  row = Row { own: identity_times(1.0), next: identity_times(2.0), right_side: vec3(1.0, 0.0, 0.0) }
  expect solve([row, row], 0.99) is none
  expect solve([row, row], 1.01) is not none
}
