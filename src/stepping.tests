import random
import ./rest
import ./samples { curly, down, random_vector }

test "the shortest step that isn't trusted is refused uphill, and taken downhill" (seed: u16) {
  // This strand is firm, so its sculpted pose is the bottom of a valley.
  strand = curly(seed, 1.0)
  shape = rest.rest_shape(strand, strand.stiffness, down) else panic("it has no rest shape")
  rod = Rod(strand, shape.points, strand.stiffness, down)

  var rng = random.stream(seed, 4)
  away = rod.segments.map(_ => random_vector(edit rng).normalize_or_zero() * 1.1e-5)
  back = away.map(turn => -turn)
  expect step_downhill(rod, shape.sculpted_pose, away) is none
  expect step_downhill(rod, pose.turned(shape.sculpted_pose, away), back) is not none
}
