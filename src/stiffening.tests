import ./groom { Mass }
import ./samples { spike, spiral, straight, usual }
import ./stiffness_forms { own_stiffness, stiffness_limit }

fn stiffness_under(ceiling: Stiffness) -> F64? {
  stiffen(spike(0.01), :uniform(0.01), :uniform(ceiling), usual)?.stiffness.at(0)
}

test "a strand gets 10% to 14% more than it needs, however high the ceiling is" {
  ceiling = each(0.3, 1.0, 1e9, F64.max_value())
  expect stiffness_under(ceiling) is some(stiffness) and 0.275 <= stiffness <= 0.285
}

test "the ceiling comes before the headroom" { expect stiffness_under(0.26) == 0.26 }

test "a ceiling that's too low gives nothing" { expect stiffness_under(each(0.01, 0.249)) is none }

test "the search ends among the smallest floats" {
  lightest = Strand { ..spike(0.01), mass: 1e-322 }
  expect stiffen(lightest, :uniform(5e-324), :uniform(1.0), usual) is some(hold)
    and hold.stiffness.at(0) < 1e-320
}

// With joints of stiffness a and b, it stands if (2a + b - 2)(b - 1) is over b squared.
fn column(stiffness: PerJoint, limit: PerJoint) -> Strand {
  point_masses: List<Mass> = [0.0, 1.0, 1.0]
  points = straight([0.0, 2.0, 0.0], 2, 1.0).points
  Strand { name: "column", points, point_masses, stiffness, max_stiffness: limit }
}

fn stiffened(strand: Strand) -> List<Stiffness> {
  hold = stiffen(strand, own_stiffness(strand), stiffness_limit(strand), usual)
  strand.free_joints(hold?.stiffness else panic("it doesn't hold at its limits"))
}

test "joints with room are multiplied by one factor, and each is rounded" {
  // It needs a factor of 1.5, whichever joint is the softer.
  limit = PerJoint.uniform(each(9.0, F64.max_value()))
  (root, tip) = each((2.5 / 1.5, 1.0), (1.625 / 1.5, 5.0 / 1.5))
  joints = stiffened(column(:listed([root, tip]), limit))
  expect 1.65 <= joints[0] / root <= 1.7 and 1.65 <= joints[1] / tip <= 1.7
  expect (joints[0] / root).is_near(joints[1] / tip, 0.01)
  expect joints.all(joint => round_up(joint) == joint)
}

test "the others go on rising after one joint has stopped at its limit, which isn't rounded" {
  // With that tip, the root needs 2.5.
  [root, tip] = stiffened(
    column(:uniform(each(1.0, 1e-300)), :listed([each(9.0, 1e300), 1.500001]))
  ) else panic("it has two joints")
  expect 2.749 <= root <= 2.81 and tip == 1.500001
}

expect round_up(0.27501) == 0.276
expect round_up(1.23e-9) == 1.23e-9
expect round_up(99_901.0) == 100_000.0
expect round_up(F64.infinity()) == F64.infinity()

fn holds_times(factor: F64, strand: Strand) -> Bool {
  limit = stiffness_limit(strand)
  stiffness =
    stiffness_with(strand, joint => min(strand.stiffness.at(joint) * factor, limit.at(joint)))
  rest_points_with_margin(strand, stiffness, usual) is not none
}

test "no range of factors that hold is passed over, if its top is 1.25 times its bottom" (
  seed: u8,
) {
  strand = spiral(seed)
  if holds_times(1.0, strand) { return }
  hold = stiffen(strand, own_stiffness(strand), stiffness_limit(strand), usual)

  // These factors are about 2% apart, and go past every limit.
  factors = List.filled_by(120, i => F64(1.25).pow(F64(i) / 10.0))
  var run = 0
  for i, factor in factors {
    run = if holds_times(factor, strand) { run + 1 } else { 0 }
    if run <= 10 { continue }

    // This allows for the search's precision, the headroom and `round_up`.
    most = strand.stiffness.at(0) * factors[i - 10] * 1.02 * 1.1 * 1.01
    expect hold is some(found) and found.stiffness.at(0) <= most
    return
  }
}
