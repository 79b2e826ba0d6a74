import random
import ./samples { ample_shift, random_rows, random_vector }

test "each segment's torque is met by its springs and by the drag on all beyond it" (seed: u16) {
  var rng = random.new(seed)
  rows = random_rows(edit rng)
  spans = rows.map(_ => random_vector(edit rng))
  drag = 7.0
  x = solve(rows, ample_shift, spans, drag) else panic("there's no solution")
  for i, row in rows {
    var left_side = row.own.apply(x[i]) + x[i] * ample_shift
    if i > 0 { left_side += rows[i - 1].next.transpose().apply(x[i - 1]) }
    if i + 1 < rows.size { left_side += row.next.apply(x[i + 1]) }

    var moved: Vector = Vec3.zero()
    for j, span in spans {
      moved += x[j].cross(span)
      share = (span.length() + (spans.get(j + 1)?.length() else 0.0)) / 2.0
      if j >= i { left_side += spans[i].cross(moved * (drag * share)) }
    }

    expect (left_side - row.right_side).length() < 1e-11
  }
}
