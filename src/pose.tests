import random
import vectors { vec3 }
import ./samples { curly, down, random_vector, sideways, straight }

test "a level segment that's bent straight down has stored energy, and has fallen" {
  strand = straight(sideways, 1, 1.0)
  rod = Rod(strand, strand.points, :uniform(1.0), down)
  level: Pose = [Quat.identity()]
  quarter_turn = F64(90).to_radians()
  hanging = turned(level, [vec3(0.0, 0.0, -quarter_turn)])
  expect energy(rod, level) == 0.0
  expect energy(rod, hanging).is_near(quarter_turn * quarter_turn - 0.5, 1e-15)
}

test "the equations hold the energy's first and second derivatives" (seed: u16) {
  strand = curly(seed, 0.1)
  rod = Rod(strand, strand.points, strand.stiffness, down)
  var rng = random.stream(seed, 1)
  bends = rod.segments.map(_ => random_vector(edit rng).normalize_or_zero() * rng.float())
  pose = bends.map(bend => Quat.from_rotation_vector(bend))
  direction = rod.segments.map(_ => random_vector(edit rng))

  var slope = 0.0, curvature = 0.0
  rows = balance_equations(rod, pose)
  for i, row in rows {
    slope -= row.right_side.dot(direction[i])
    curvature += direction[i].dot(row.own.apply(direction[i]))
    if i + 1 < rows.size {
      curvature += 2.0 * direction[i].dot(row.next.apply(direction[i + 1]))
    }
  }

  step = 1e-4
  ahead = energy(rod, turned(pose, direction.map(turn => turn * step)))
  behind = energy(rod, turned(pose, direction.map(turn => turn * -step)))
  expect slope.is_near((ahead - behind) / (2.0 * step), 1e-4)
  expect curvature.is_near((ahead + behind - 2.0 * energy(rod, pose)) / (step * step), 1e-3)
}
