import ./samples { are_near, curly, down, pinned, sideways, straight, up }

fn rest_of(strand: Strand, gravity: Point = down) -> List<Point> {
  rest_shape(strand, strand.stiffness, gravity)?.points else panic("the strand has no rest shape")
}

test "one level segment is raised by its torque over its spring" {
  // Half of the weight is at the tip, and the joint is half a segment long: 0.5 / (0.5 / 0.5).
  angle = 0.5
  expect are_near(
    rest_of(straight(sideways, 1, 0.5)),
    [[0.0, 0.0, 0.0], [angle.cos(), angle.sin(), 0.0]],
    1e-15,
  )
}

test "a stiff level strand is raised by a cantilever's sag, w L^4 / 8 EI" {
  tip = rest_of(straight(sideways, 100, 1000.0))[100]
  expect (tip[1] * 8000.0).is_near(1.0, 2e-4)
}

test "a strand that gravity doesn't bend is its own rest shape" (seed: u16) {
  vertical = straight(each(up, down), 5, 0.001)
  expect are_near(rest_of(vertical), vertical.points, 1e-15)

  weightless = curly(seed, 0.001)
  expect are_near(rest_of(weightless, gravity: [0.0, 0.0, 0.0]), weightless.points, 1e-14)
}

test "no segment changes its length" (seed: u16) {
  strand = curly(seed, 0.3)
  sculpted = geometry.segments_of(strand.points)
  for i, segment in geometry.segments_of(rest_of(strand)) {
    expect segment.length().is_near(sculpted[i].length(), 1e-14)
  }
}

test "a joint can't be bent by half a turn" {
  strand = straight(sideways, 1, 1.0)
  expect rest_shape(strand, :uniform(0.25 / 3.14), down) is not none
  expect rest_shape(strand, :uniform(0.25 / 3.15), down) is none
}

test "repeated points change nothing" {
  strand = straight(sideways, 2, 0.5)
  repeats = [0, 0, 0, 1, 1, 1, 2, 2]
  repeated = Strand { ..strand, points: repeats.map(i => strand.points[i]) }
  rest_points = rest_of(strand)
  expect are_near(rest_of(repeated), repeats.map(i => rest_points[i]), 1e-8)
}

test "the joint at the last pinned point has its usual spring" {
  // A quarter of the weight is half a unit from that joint, which is half a unit long.
  angle = 0.25 * 0.5 / (0.125 / 0.5)
  expect are_near(
    rest_of(pinned(2, straight(sideways, 2, 0.125))),
    [[0.0, 0.0, 0.0], [0.5, 0.0, 0.0], [0.5 + angle.cos() / 2.0, angle.sin() / 2.0, 0.0]],
    1e-15,
  )
}
