import random
import ./groom { Mass, Stiffness }
import ./model
import ./samples {
  are_near, bent_hair, curly, down, pinned, ringlet, sideways, spike, straight, uneven, up, usual,
}

fn holds(strand: Strand, conditions: Conditions = usual) -> Bool {
  rest_points_with_margin(strand, strand.stiffness, conditions) is not none
}

// Says whether the strand falls into place with drag on its segments, in its joints and from air.
fn falls_in_turn(strand: Strand) -> List<Bool> {
  shape = rest.rest_shape(strand, strand.stiffness, down) else panic("it has no rest shape")
  rod = Rod(strand, shape.points, strand.stiffness, down)
  Damping.all.map(damping => let_go(strand, rod, released(rod), damping, usual.tolerance) != :away)
}

// What the plain model is given for each of the test's three kinds of drag.
table ModelDrag | spin: F64 | air: F64 | friction: F64 {
  through_air   | 0.01      | 1.0      | 0.0
  on_segments   | 0.1       | 0.0      | 0.0
  in_joints     | 0.0       | 0.0      | 20.0
}

// Says whether the plain model, in fine rounds, lets the strand fall into place with every drag.
fn model_holds(strand: Strand) -> Bool {
  shape = rest.rest_shape(strand, strand.stiffness, down) else return false
  masses = strand.mass_at_each_point()
  ModelDrag.all.all(drag => {
    sunk = model.sink(
      shape.points,
      masses,
      strand.stiffness,
      down,
      spin: drag.spin,
      air: drag.air,
      friction: drag.friction,
      longest_turn: 0.001,
    )
    are_near(sunk, strand.points, 0.01)
  })
}

// Returns the stiffness at which a strand starts to pass, to within 0.01%.
fn least_that(passes: fn(Stiffness) -> Bool) -> Stiffness {
  var soft = 0.001, firm = 1.0
  expect passes(firm)
  while firm > soft * 1.0001 {
    middle = (soft * firm).sqrt()
    if passes(middle) { firm = middle } else { soft = middle }
  }

  firm
}

// A coil whose first joints have this stiffness. Any others stay soft.
fn coil_with(seed: u8, stiffness: Stiffness) -> Strand {
  firm_count = 2 + Int(seed) % 4
  joints: List<Stiffness> = List.filled_by(5, i => if i < firm_count { stiffness } else { 0.015 })
  Strand { ..samples.coil(seed, 1.0), stiffness: :listed(joints) }
}

const arch = Strand {
  name: "arch",
  points: [
    [0.01, 0.09, 0.01],
    [0.02, 0.11, 0.01],
    [0.04, 0.12, 0.03],
    [0.04, 0.1, 0.05],
    [0.03, 0.08, 0.05],
    [0.03, 0.06, 0.05],
    [0.03, 0.03, 0.05],
    [0.03, 0.01, 0.05],
  ],
  mass: 1.0644e-6 * 9.81,
  stiffness: :uniform(8e-9),
}

const air_curl = Strand {
  name: "curl",
  points: [
    [0.0, 0.0, 0.0],
    [0.037, -0.005, 0.0],
    [0.054, -0.028, 0.023],
    [0.041, -0.056, 0.042],
    [0.018, -0.085, 0.034],
    [0.016, -0.112, 0.009],
    [0.039, -0.138, -0.004],
    [0.059, -0.165, 0.012],
  ],
  mass: 1.7e-6 * 9.81,
  stiffness: :uniform(8e-9),
}

// Against the plain model and the textbooks.

test "the plain model hangs a stable rest shape in the sculpted shape" (seed: u16) {
  // At 0.3, a long strand that points upward can truly topple. At 1, none of these can.
  strand = curly(seed, each(0.3, 1.0))
  points = rest_points_with_margin(strand, strand.stiffness, usual) else {
    expect strand.stiffness == :uniform(0.3)
    return
  }

  hung = model.hang(points, strand.mass_at_each_point(), strand.stiffness, down)
  expect are_near(hung, strand.points, 1e-9)
}

test "the plain model hangs a pinned and uneven strand in the sculpted shape" (
  seed: u16,
  pins: u8,
) {
  loose = curly(seed, 1.0)
  count = 1 + Int(pins) % loose.points.size
  (strand, stiffness) = (pinned(count, loose), uneven(loose, 1.0, seed))
  points = rest_points_with_margin(strand, stiffness, usual) else panic("it's unstable")
  hung = model.hang(points, strand.mass_at_each_point(), stiffness, down, count)
  expect are_near(hung, strand.points, 1e-9)
}

test "an upright strand holds up to Greenhill's load, whichever way is up" {
  direction = each(up, sideways, [0.0, 0.0, 1.0], [0.6, 0.0, -0.8])
  conditions = Conditions {
    ..usual,
    gravity: geometry.point_of(geometry.vector_of(direction) * -1.0),
  }

  expect holds(straight(direction, 100, 1.0 / 7.83), conditions)
  expect not holds(straight(direction, 100, 1.0 / 7.85), conditions)
}

test "a column that's pinned to half its height holds eight times Greenhill's load" {
  // The first free joint takes in half of a pinned segment, so the free part is 0.5025 long.
  stiffness = F64(0.5025).powi(3) / 7.837
  expect holds(pinned(101, straight(up, 200, stiffness * 1.001)))
  expect not holds(pinned(101, straight(up, 200, stiffness * 0.999)))
}

// Nothing in its own plane would topple this one, so only a nudge out of that plane finds it.
test "a level strand that's too soft rolls over sideways, as Prandtl's beam does at 12.85" {
  expect holds(straight(sideways, 100, 1.0 / 12.8))
  expect not holds(straight(sideways, 100, 1.0 / 12.9))
}

test "a leaning segment topples if its spring is weaker than gravity's pull away" {
  // The spring is 0.3 / 0.73 = 0.41, and the pull is 0.5 * 1.32 = 0.66.
  expect not holds(straight([0.57, 1.32, -0.28], 1, 0.3))
}

test "a strand that's too soft to have a rest shape doesn't hold" {
  expect not holds(straight(sideways, 4, 1e-3))
}

test "a hanging strand holds, however limp it is" {
  expect holds(straight(down, 20, each(1.0, 1e-3, 1e-9)))
}

// Its rest shape loops upward, and takes many steps to fall.
test "a meter of limp hair that hangs from a bend holds" {
  expect holds(Strand { ..bent_hair(0.6, 50, 8e-9), mass: 6.5e-6 * 9.81 })
}

test "repeated points don't change the verdict" {
  load = each(4.0, 20.0)
  strand = straight(each(up, sideways), 2, 1.0 / load)
  repeated = Strand { ..strand, points: [0, 0, 0, 1, 1, 1, 2, 2].map(i => strand.points[i]) }
  expect holds(repeated) == (load == 4.0)
}

test "a scene's units don't change the verdict" (seed: u16) {
  meters = curly(seed, 0.08)
  points = meters.points.map(point => geometry.point_of(geometry.vector_of(point) * 100.0))
  centimeters = Strand { ..meters, points, mass: 1000.0, stiffness: :uniform(0.08 * 1e9) }
  expect holds(centimeters, Conditions { ..usual, gravity: [0.0, -100.0, 0.0] }) == holds(meters)
}

// Pins, and a stiffness for each joint.

test "a strand with nothing left to bend holds" {
  limp = straight(each(up, sideways), 2, 1e-9)
  strand =
    pinned(each(3, 4, 5), Strand { ..limp, points: [0, 1, 2, 2, 2].map(i => limp.points[i]) })
  expect rest_points_with_margin(strand, :uniform(1e-9), Conditions { ..usual, tolerance: 5e-324 })
    == strand.points
}

test "a column stands on its one soft joint, however much stiffer the others are" {
  // That joint's spring is three times its stiffness, and gravity's pull away is 2 / 9.
  column = straight(up, 3, 1.0)
  (firm, needed) = (each(1e3, 1e9, 1e20, 1e300), 2.0 / 27.0)
  expect rest_points_with_margin(column, :listed([firm, needed * 1.001, firm]), usual) is not none
  expect rest_points_with_margin(column, :listed([firm, needed * 0.999, firm]), usual) is none
}

test "a limp and weightless tip doesn't change what its root holds" {
  masses: List<Mass> = [0.0, 1.0, 0.0]
  strand = Strand { ..straight(sideways, 2, 1.0), mass: none, point_masses: masses }
  stiffness = PerJoint.listed([1.0, each(1.0, 1e-6, 1e-10)])
  points = rest_points_with_margin(strand, stiffness, usual) else panic("it's unstable")
  expect are_near(model.hang(points, masses, stiffness, down), strand.points, 1e-9)
}

test "the stiffness of a joint that can't bend changes nothing" (seed: u8) {
  strand = pinned(2, ringlet(seed, 1.0))
  stiffnesses: List<Stiffness> = [each(1e-300, 1e300)] + List.filled(6, 0.02)
  expect rest_points_with_margin(strand, :listed(stiffnesses), usual)
    == rest_points_with_margin(strand, :uniform(0.02), usual)
}

// The tolerance.

test "the tolerance says how far is away" {
  leaning = straight(up, 20, 1.0 / 7.9)  // Its tip settles about a sixth of its length away.
  expect not holds(leaning, Conditions { ..usual, tolerance: 0.1 })
  expect holds(leaning, Conditions { ..usual, tolerance: 0.3 })
}

test "the tolerance is in strand lengths, for a strand of any length" {
  length = each(1e-6, 0.05, 1.0, 300.0)
  leaning = straight([0.0, length, 0.0], 20, length * length / 7.9)
  expect not holds(leaning, Conditions { ..usual, tolerance: 0.1 })
  expect holds(leaning, Conditions { ..usual, tolerance: 0.3 })
}

test "the tolerance is a fraction of the whole strand, however much of it is pinned" {
  // The last tenth of it falls over, which moves the tip by almost two tenths.
  strand = pinned(10, straight(up, 10, 1e-6))
  expect not holds(strand, Conditions { ..usual, tolerance: 0.19 })
  expect holds(strand, Conditions { ..usual, tolerance: 0.21 })
}

test "a strand that never comes to rest doesn't hold, however wide the tolerance is" {
  // This nudge underflows to nothing, so it leaves the strand balanced on end.
  toppling = straight(up, 4, 0.01)
  expect not holds(toppling, Conditions { ..usual, nudge: 5e-324, tolerance: 10.0 })
  expect holds(toppling, Conditions { ..usual, tolerance: 10.0 })
}

test "one point that drifts is enough, even if the tip doesn't" {
  strand = straight([4.0, 0.0, 0.0], 2, 1.0)
  expect drift(strand, [[0.0, 0.0, 0.0], [2.0, 0.0, 1.0], [4.0, 0.0, 0.0]]) == 0.25
}

// The nudges, and the falls from the rest shape.

test "a nudge turns the tip by its angle, and the rest in proportion" {
  strand = straight(sideways, 2, 1.0)
  shape = rest.rest_shape(strand, :uniform(1.0), [0.0, 0.0, 0.0]) else panic("it has no rest shape")
  rod = Rod(strand, shape.points, :uniform(1.0), down)
  start = nudged(rod, shape.sculpted_pose, vec3(0.0, 0.0, 2.0), 90.0)
  side = F64(0.125).sqrt()
  expect are_near(
    pose.points_of(rod, start, strand.pins()),
    [[0.0, 0.0, 0.0], [side, side, 0.0], [side, side + 0.5, 0.0]],
    1e-15,
  )
}

test "a nudge bends only the free part, and still turns the tip by its angle" {
  strand = pinned(3, straight([2.0, 0.0, 0.0], 4, 1.0))
  rod = Rod(strand, strand.points, :uniform(1.0), down)
  start = nudged(rod, [Quat.identity(), Quat.identity()], vec3(0.0, 0.0, 2.0), 90.0)
  side = F64(0.125).sqrt()
  expect are_near(
    pose.points_of(rod, start, strand.pins()),
    strand.points[..3] + [[1.0 + side, side, 0.0], [1.0 + side, side + 0.5, 0.0]],
    1e-15,
  )
}

test "a strand is let go within a hundredth of a degree of its rest shape" (seed: u16) {
  strand = curly(seed, 1.0)
  rod = Rod(strand, strand.points, :uniform(1.0), down)
  expect drift(strand, pose.points_of(rod, released(rod), strand.pins())) < 0.000175
}

test "a strand that's let go upright is tilted enough to topple" {
  strand = spike(1.0)
  rod = Rod(strand, strand.points, :uniform(1.0), down)
  expect drift(strand, pose.points_of(rod, released(rod), strand.pins())) > 0.0001
}

test "a strand that survives nudges, but falls elsewhere from its rest shape, doesn't hold" {
  strand = each(arch, curly(33604, 0.3))
  shape = rest.rest_shape(strand, strand.stiffness, down) else panic("it has no rest shape")
  rod = Rod(strand, shape.points, strand.stiffness, down)
  hung = model.hang(shape.points, strand.mass_at_each_point(), strand.stiffness, down)
  expect survives_nudges(strand, rod, shape.sculpted_pose, usual) and drift(strand, hung) > 0.1
  expect not holds(strand)
}

test "a curl doesn't hold if it falls elsewhere only with drag in its joints" {
  points: List<Point> = [
    [0.0, 0.0, 0.0],
    [0.025, 0.016, 0.0],
    [0.043, 0.008, 0.021],
    [0.035, -0.009, 0.044],
    [0.012, -0.026, 0.046],
    [-0.003, -0.042, 0.026],
    [0.007, -0.057, 0.003],
    [0.031, -0.072, -0.002],
  ]

  strand = Strand { name: "curl", points, mass: 1.3e-6 * 9.81, stiffness: :uniform(8e-9) }
  expect falls_in_turn(strand) == [true, false, true] and not holds(strand)
}

test "a curl doesn't hold if it falls elsewhere only through air" {
  expect falls_in_turn(air_curl) == [true, true, false] and not holds(air_curl)
}

test "a curl falls the same ways at the end of a long pinned part" {
  // The repeated root gives the first free joint the length that it has at the scalp.
  lead: List<Point> = [[-each(0.1, 10.0), 0.0, 0.0], [0.0, 0.0, 0.0]]
  weightless: List<Mass> = [0.0, 0.0]
  strand = pinned(3, Strand {
    ..air_curl,
    points: lead + air_curl.points,
    mass: none,
    point_masses: weightless + air_curl.mass_at_each_point(),
  })

  expect falls_in_turn(strand) == [true, true, false]
}

// Toppling, which is a shortcut for a nudge that would fail.

// Returns whether the strand topples. If it does, it's expected to fail a nudge too.
fn check_toppling(strand: Strand, conditions: Conditions) -> Bool {
  shape = rest.rest_shape(strand, strand.stiffness, down) else return false
  rod = Rod(strand, shape.points, strand.stiffness, down)
  if not topples(strand, rod, shape.sculpted_pose, conditions) { return false }
  expect not survives_nudges(strand, rod, shape.sculpted_pose, conditions)
  true
}

test "a strand that topples would also fail a trial, with any nudge and tolerance" (seed: u8) {
  var rng = random.stream(seed, 5)
  (nudge, tolerance) = (1.0 + 178.0 * rng.float(), F64(10).pow(0.5 - 5.0 * rng.float()))
  conditions = each(usual, Conditions { ..usual, nudge, tolerance })
  for stiffness in [0.003, 0.01, 0.03, 0.1] {
    even = curly(seed, stiffness)
    _ = check_toppling(even, conditions)
    _ = check_toppling(Strand { ..even, stiffness: uneven(even, stiffness, seed) }, conditions)
    _ = check_toppling(pinned(1 + Int(seed) % 3, ringlet(seed, stiffness)), conditions)
  }
}

// A nudge can carry these far beyond the place where they end up.
test "so would one that's only just too soft, and leans only a little" {
  conditions = Conditions { ..usual, nudge: each(1.0, 5.0, 90.0), tolerance: each(0.001, 0.03) }
  toppled = List.filled_by(30, i => {
    shortfall = F64(0.5).powi(i + 1)
    check_toppling(spike(0.25 * (1.0 - shortfall)), conditions)
  })

  expect toppled.first() == true and toppled.last() == false
}

// This is the open question in NOTES.md. The kink falls over, which moves no point by the
// tolerance, while the light tail is still far away on its way back from the nudge.
test "the known exception: a tiny, heavy kink topples though it would pass every trial" {
  points: List<Point> = [[0.0, 0.0, 0.0], [0.0, 4e-4, 0.0], [0.0, -1.0, 0.0]]
  point_masses: List<Mass> = [0.0, 1.0, 1e-5]
  strand = Strand { name: "kink", points, point_masses, stiffness: :listed([7e-8, 1e-9]) }
  shape = rest.rest_shape(strand, strand.stiffness, down) else panic("it has no rest shape")
  rod = Rod(strand, shape.points, strand.stiffness, down)
  expect topples(strand, rod, shape.sculpted_pose, usual) and not holds(strand)
  expect survives_nudges(strand, rod, shape.sculpted_pose, usual)
  expect falls_in_turn(strand) == [true, true, true]
}

// Close calls, and the 0.1% margin.

test "a strand within 0.1% of toppling still hangs in the sculpted shape" {
  strand = curly(9474, 0.3)
  shape = rest.rest_shape(strand, strand.stiffness, down) else panic("it has no rest shape")
  expect holds_without_margin(strand, shape.points, strand.stiffness, usual)
  hung = model.hang(shape.points, strand.mass_at_each_point(), strand.stiffness, down)
  expect are_near(hung, strand.points, 1e-9)
  expect not rest_shape_holds_without_margin(strand, :uniform(0.2997), usual)
}

test "the line between passing and failing is where the plain model starts to fall" (seed: u8) {
  line = least_that(stiffness => holds(coil_with(seed, stiffness)))

  // The model's own rounds can move the line by up to 0.1%.
  expect model_holds(coil_with(seed, line * 1.001))

  // More weight is the same as less stiffness at every joint.
  expect not model_holds(Strand { ..coil_with(seed, line), mass: 1.005 })
}

test "a close call passes only with 0.1% to spare" {
  strand = coil_with(16, 0.1377)
  expect not rest_shape_holds_without_margin(
    strand,
    strand.stiffness,
    usual.with_gravity_times(1.0001),
  )
  expect rest_shape_holds_without_margin(strand, strand.stiffness, usual) and not holds(strand)
  expect holds(strand, usual.with_gravity_times(0.999))
}
