import vectors { vec3 }
import extra/space { Quat }
import ./geometry { Point }
import ./groom { Strand }
import ./model
import ./rest
import ./samples { are_near, bent_hair, curly, down, sideways, spike, straight, up }

// Takes the strand's points as its rest shape, tilts it about z, and lets it go.
fn let_go(strand: Strand, tilt: F64 = 0.0, damping: Damping = :segments) -> List<Point>? {
  rod = Rod(strand, strand.points, strand.stiffness, down)
  start = List.filled(rod.segments.size, Quat.from_rotation_vector(vec3(0.0, 0.0, tilt)))
  pose.points_of(rod, try settle(rod, start, damping).end, strand.pins())
}

fn tip_of(strand: Strand, tilt: F64 = 0.0) -> Point {
  let_go(strand, tilt)?.last() else panic("the strand didn't settle")
}

test "a strand settles where the plain model hangs it" (seed: u16) {
  strand = curly(seed, 0.5)
  expected = model.hang(strand.points, strand.mass_at_each_point(), strand.stiffness, down)
  expect let_go(strand, damping: each(Damping.all)) is some(points)
    and are_near(points, expected, 1e-9)
}

test "a stiff cantilever sags by w L^4 / 8 EI" {
  expect (tip_of(straight(sideways, 100, 1000.0))[1] * 8000.0).is_near(-1.0, 2e-4)
}

test "a limp strand ends up hanging straight down" {
  expect are_near([tip_of(straight(each(sideways, up), 20, 1e-7), tilt: 0.1)], [down], 1e-3)
}

test "an upright strand buckles at Greenhill's load, w L^3 / EI = 7.837" {
  expect are_near([tip_of(straight(up, 100, 1.0 / 7.83), tilt: 0.1)], [up], 1e-8)
  expect tip_of(straight(up, 100, 1.0 / 7.85), tilt: 0.1)[0] < -0.05
}

test "a strand that's balanced on end doesn't count as settled" {
  expect let_go(straight(up, 4, 0.01)) is none
}

test "a strand may creep for hundreds of steps, but not for over a thousand" {
  // One segment of stiffness k leans until 4 k angle = sin(angle), which here is at 0.0001.
  tip = tip_of(spike(0.25 * (1.0 - 0.0001 * 0.0001 / 6.0)), tilt: 0.1)
  expect tip[0].is_near(-0.0001, 3e-6)

  // At exactly its buckling load, it's still creeping upright after that many.
  expect let_go(spike(0.25), tilt: 0.1) is none
}

test "forces that overflow don't settle" {
  expect let_go(Strand { ..straight(sideways, 4, 1e-300), mass: 1e300 }) is none
}

test "only a strand in one upright plane is flat" {
  points: List<Point> = [[0.0, 0.0, 0.0], [0.6, 1.0, 0.8], [1.2, 0.0, each(1.6, 1.7)]]
  strand = Strand { name: "arch", points, mass: 1.0, stiffness: :uniform(1.0) }
  plane = Rod(strand, points, strand.stiffness, down).upright_plane()
  expect plane.map(normal => normal.x.is_near(0.8, 1e-9))
    == if points[2][2] == 1.6 { true } else { none }
}

test "rough steps are enough for limp, flat hair that rolls out of its plane" {
  strand = bent_hair(1.0, 16, 0.0008)
  shape = rest.rest_shape(strand, strand.stiffness, down) else panic("it has no rest shape")
  rod = Rod(strand, shape.points, strand.stiffness, down)
  start = List.filled(16, Quat.from_rotation_vector(vec3(1e-4, 0.0, 0.0)))
  expect not follow(rod, start, :segments, 1).is_doubtful
}
