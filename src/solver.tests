import random
import ./groom { Stiffness }
import ./model
import ./samples {
  are_near, curly, down, pinned, random_vector, ringlet, sideways, straight, uneven, up, usual,
}

// Statuses.

test "a strand that holds is given its rest shape" {
  strand = Strand { ..straight(sideways, 4, 1.0), max_stiffness: :uniform(5.0) }
  corrected = correct_strand(strand, usual)
  expect corrected.status == :stable and corrected.stiffness == :uniform(1.0)
  expect corrected.rest_points[4][1] > 0.1
}

test "a strand that doesn't hold is flagged, and left as it was sculpted" {
  limit: PerJoint? = each(none, :uniform(0.06))
  strand = Strand { ..straight(each(up, sideways), 4, each(0.05, 1e-6)), max_stiffness: limit }
  corrected = correct_strand(strand, usual)
  expect corrected.needed_stiffness is some(:uniform(needed)) and needed > 0.06
  expect CorrectedStrand { ..corrected, needed_stiffness: none } == CorrectedStrand {
    name: strand.name,
    status: :unstable,
    mass: strand.mass,
    stiffness: strand.stiffness,
    rest_points: strand.points,
  }
}

test "each strand is solved by itself, in the groom's gravity" (seeds: [u16; 3]) {
  strands = seeds.map(seed => curly(seed, 0.1))
  expect correct(Groom { gravity: down, strands }, usual.nudge, usual.tolerance)
    == CorrectedGroom { gravity: down, strands: strands.map(s => correct_strand(s, usual)) }
}

test "a list of equal values gets what the one number does" (seed: u16) {
  strand = Strand { ..curly(seed, 0.02), max_stiffness: :uniform(0.1) }
  listed = Strand { ..strand, stiffness: :listed(List.filled(strand.joint_count(), 0.02)) }
  plain = correct_strand(strand, usual)
  expect correct_strand(listed, usual) == CorrectedStrand {
    ..plain,
    stiffness: :listed(strand.free_joints(plain.stiffness)),
    needed_stiffness: plain.needed_stiffness.map(s => PerJoint.listed(strand.free_joints(s))),
  }
}

// What's written, against the plain model and the textbooks.

test "the plain model holds a stiffened strand in its sculpted shape" {
  strand = Strand {
    ..straight(each(sideways, [0.6, 0.8, 0.0]), 6, 1e-3),
    max_stiffness: :uniform(1.0),
  }

  corrected = correct_strand(strand, usual)
  expect corrected.status == :stiffened
  hung = model.hang(corrected.rest_points, strand.mass_at_each_point(), corrected.stiffness, down)
  expect are_near(hung, strand.points, 1e-8)
}

// The model is given only what the output holds, as a simulator would be.
test "what's written balances in the sculpted shape, for any masses, size and gravity" (seed: u16) {
  var rng = random.stream(seed, 2)
  (size, is_soft) = (each(0.01, 30.0), each(true, false))
  gravity = random_vector(edit rng)
  points = curly(seed, 1.0).points.map(point => geometry.point_of(geometry.vector_of(point) * size))
  masses: List<Mass> = List.filled_by(points.size, _ => rng.float().powi(3))
  firm = 2.0 * gravity.length() * masses.sum() * size * size
  stiffness = if is_soft { firm * (0.0005 + 0.05 * rng.float()) } else { firm }
  strand = Strand {
    name: "beads",
    points,
    point_masses: masses,
    stiffness: :uniform(stiffness),
    max_stiffness: :uniform(firm),
  }

  written = correct(Groom { gravity: geometry.point_of(gravity), strands: [strand] }, 5.0, 0.001)
  corrected = written.strands[0]
  (rest_points, kept_masses) =
    (corrected.rest_points, corrected.point_masses else panic("no masses"))
  expect corrected.status != :unstable

  loaded =
    model.bent_by_weight(rest_points, points, kept_masses, corrected.stiffness, written.gravity)
  expect are_near(loaded, points, size * 1e-11)

  sculpted = geometry.segments_of(points)
  for i, segment in geometry.segments_of(rest_points) {
    expect segment.length().is_near(sculpted[i].length(), size * 1e-14)
  }

  // A soft strand can have several valleys, and which it falls into depends on the drag.
  if is_soft { return }
  hung = model.hang(rest_points, kept_masses, corrected.stiffness, written.gravity)
  expect corrected.status == :stable and are_near(hung, points, size * 1e-9)
}

test "a bead on a weightless strand is raised by its sag, P L^3 / 3 EI, and its masses are kept" {
  masses: List<Mass> = List.filled_by(101, i => if i == 100 { 1.0 } else { 0.0 })
  strand = Strand { ..straight(sideways, 100, 1000.0), mass: none, point_masses: masses }
  corrected = correct_strand(strand, usual)
  expect (corrected.rest_points[100][1] * 3000.0).is_near(1.0, 1e-4)
  expect corrected.mass is none and corrected.point_masses == strand.point_masses
}

test "a ringlet that's passed doesn't fall into another curl" {
  strand = Strand {
    name: "ringlet",
    points: [
      [0.0, 0.0, 0.0],
      [0.029, -0.021, 0.0],
      [0.044, -0.046, 0.02],
      [0.036, -0.073, 0.042],
      [0.012, -0.1, 0.046],
      [-0.004, -0.127, 0.028],
      [0.002, -0.153, 0.005],
      [0.025, -0.18, -0.003],
    ],
    mass: 1.6e-6 * 9.81,
    stiffness: :uniform(8e-9),
    max_stiffness: :uniform(8e-8),
  }

  corrected = correct_strand(strand, usual)
  hung = model.hang(corrected.rest_points, strand.mass_at_each_point(), corrected.stiffness, down)
  expect are_near(hung, strand.points, 1e-9)
  expect corrected.status == :stiffened
}

// Each is stiffened, so that its headroom keeps it clear of the line between two valleys.
test "a curl falls into its sculpted shape, whether its joints or the air slow it" (seed: u8) {
  strand = Strand { ..ringlet(seed, 1e-3), max_stiffness: :uniform(1.0) }
  corrected = correct_strand(strand, usual)
  expect corrected.status == :stiffened

  (rest_points, masses) = (corrected.rest_points, strand.mass_at_each_point())
  hung = model.hang(rest_points, masses, corrected.stiffness, down, rate: 0.01)
  sunk = model.sink(rest_points, masses, corrected.stiffness, down)
  expect are_near(hung, strand.points, 1e-9) and are_near(sunk, strand.points, 1e-3)
}

test "a pinned curl falls into its sculpted shape, with the pins that are written" (seed: u8) {
  count = 2 + Int(seed) % 5
  strand = pinned(count, Strand { ..ringlet(seed, 1e-5), max_stiffness: :uniform(1.0) })
  corrected = correct_strand(strand, usual)
  expect corrected.status == :stiffened and corrected.pinned_points == count
  expect corrected.rest_points[..count] == strand.points[..count]

  (rest_points, masses) = (corrected.rest_points, strand.mass_at_each_point())
  hung = model.hang(rest_points, masses, corrected.stiffness, down, count, rate: 0.01)
  sunk = model.sink(rest_points, masses, corrected.stiffness, down, count)
  expect are_near(hung, strand.points, 1e-9) and are_near(sunk, strand.points, 1e-3)
}

// The stiffness that a flagged strand needs.

test "the stiffness that an unstable strand is said to need is enough" (seed: u16) {
  strand = curly(seed, 1e-4)
  needed = correct_strand(strand, usual).needed_stiffness else panic("it isn't unstable")
  corrected = correct_strand(Strand { ..strand, max_stiffness: needed }, usual)
  expect corrected.status == :stiffened and corrected.stiffness.at(0) <= needed.at(0)
}

test "no stiffness is advised if none would do" {
  // This one's weight overflows.
  strand = Strand { ..straight(sideways, 2, 1.0), mass: 1e308 }
  corrected = correct_strand(strand, Conditions { ..usual, gravity: [0.0, -1e308, 0.0] })
  expect corrected.status == :unstable and corrected.needed_stiffness is none
}

fn check_advice_for_uneven_curl(seed: u8) {
  count = 1 + Int(seed) % 5
  soft = pinned(count, ringlet(seed, 1e-7))
  limit = uneven(soft, 1e-6, seed)
  strand = Strand { ..soft, max_stiffness: limit }
  flagged = correct_strand(strand, usual)
  expect flagged.stiffness == :listed(List.filled(7, 1e-7))

  needed = flagged.needed_stiffness else panic("it isn't unstable")
  for joint in 0..count - 1 { expect needed.at(joint) == 1e-7 }
  factor = needed.at(6) / limit.at(6)
  for joint in count - 1..7 {
    expect (needed.at(joint) / limit.at(joint) / factor).is_near(1.0, 0.0101)
  }

  corrected = correct_strand(Strand { ..strand, max_stiffness: needed }, usual)
  expect corrected.status == :stiffened

  // Its limits can leave it next to no headroom, so the air has to be just what README.md says.
  (rest_points, masses) = (corrected.rest_points, strand.mass_at_each_point())
  hung = model.hang(rest_points, masses, corrected.stiffness, down, count, rate: 0.01)
  sunk = model.sink(rest_points, masses, corrected.stiffness, down, count, spin: 0.01)
  expect are_near(hung, strand.points, 1e-9) and are_near(sunk, strand.points, 1e-3)
}

test "a flagged strand needs its limits times one factor, and holds when it's given those" (
  seed: u8,
) {
  check_advice_for_uneven_curl(seed)
}

test "a curl holds with its weakest joints at their limits, and under 2% to spare" {
  check_advice_for_uneven_curl(each(65, 150))
}

// Extreme numbers, and weightless joints.

type Magnitude = Int where -323 <= it <= 307

test "numbers of any size give finite points, and a stiffness within the limit" (
  seed: u16,
  size: Magnitude,
  mass: Magnitude,
  gravity: Magnitude,
  stiffness: Magnitude,
  limit: Magnitude,
) {
  power = F64.from_decimal(1, size)
  points =
    curly(seed, 1.0).points.map(point => geometry.point_of(geometry.vector_of(point) * power))
  length = geometry.length_of(points)
  if length == 0.0 or not length.is_finite() { return }  // The reader refuses these.
  strand = Strand {
    name: "odd",
    points,
    mass: F64.from_decimal(1, mass),
    stiffness: :uniform(F64.from_decimal(1, min(stiffness, limit))),
    max_stiffness: :uniform(F64.from_decimal(1, max(stiffness, limit))),
  }

  corrected = correct_strand(strand, Conditions {
    ..usual,
    gravity: [0.0, F64.from_decimal(-1, gravity), 0.0],
  })

  expect corrected.rest_points.all(point => geometry.vector_of(point).is_finite())
  expect strand.stiffness.at(0) <= corrected.stiffness.at(0) <= stiffness_limit(strand).at(0)
}

test "joints of any sizes give finite points, and stay within their own limits" (
  joints: [(Magnitude, Magnitude); 3],
  pins: u8,
) {
  low: List<Stiffness> = joints[..].map(((a, b)) => F64.from_decimal(1, min(a, b)))
  high: List<Stiffness> = joints[..].map(((a, b)) => F64.from_decimal(1, max(a, b)))
  strand = pinned(1 + Int(pins) % 4, Strand {
    ..straight([0.6, 0.8, 0.0], 3, 1.0),
    stiffness: :listed(low),
    max_stiffness: :listed(high),
  })

  corrected = correct_strand(strand, usual)
  expect corrected.rest_points.all(point => geometry.vector_of(point).is_finite())
  for joint in 0..3 {
    expect low[joint] <= corrected.stiffness.at(joint) <= high[joint]
  }

  // A stiffness of 1 is plenty for this strand.
  if high.all(limit => limit >= 1.0) { expect corrected.status != :unstable }
  expect (corrected.status == :unstable) == (corrected.needed_stiffness is not none)
}

test "joints with no weight beyond them change nothing for the rest of the strand" (
  seed: u8,
  loaded: u8,
  tips: [Magnitude; 7],
) {
  count = Int(loaded) % 7
  masses: List<Mass> = List.filled_by(8, i => if i <= count { 0.125 } else { 0.0 })
  even = pinned(1 + Int(seed) % 2, Strand {
    ..ringlet(seed, 0.005),
    mass: none,
    point_masses: masses,
    max_stiffness: :uniform(0.015),
  })

  own: List<Stiffness> =
    List.filled_by(7, i => if i < count { 0.005 } else { F64.from_decimal(1, tips[i]) })
  limits: List<Stiffness> = own.map(stiffness => max(stiffness, 0.015))
  tipped = Strand { ..even, stiffness: :listed(own), max_stiffness: :listed(limits) }

  (expected, corrected) = (correct_strand(even, usual), correct_strand(tipped, usual))
  expect corrected.status == expected.status and corrected.rest_points == expected.rest_points
  for joint in even.first_free_joint()..count {
    expect corrected.stiffness.at(joint) == expected.stiffness.at(joint)
    expect corrected.needed_stiffness?.at(joint) == expected.needed_stiffness?.at(joint)
  }
}

test "with no gravity, a strand is stable whatever its joints" (seed: u8, joints: [Magnitude; 7]) {
  own: List<Stiffness> = joints[..].map(joint => F64.from_decimal(1, joint))
  strand = Strand { ..ringlet(seed, 1.0), stiffness: :listed(own) }
  expect correct_strand(strand, Conditions { ..usual, gravity: [0.0, 0.0, 0.0] }).status == :stable
}

test "a limp tip is stable if its weight is as slight, or has no lever" (seed: u8) {
  firm = ringlet(seed, 1.0)
  limp = F64.from_decimal(1, -Int(seed) % 60)
  own = PerJoint.listed(List.filled_by(7, i => if i < 6 { 0.08 } else { limp }))
  masses: List<Mass> = List.filled_by(8, i => if i < 7 { 0.125 } else { limp })
  strand = each(
    Strand { ..firm, stiffness: own, mass: none, point_masses: masses },
    Strand {
      ..firm,
      stiffness: own,
      mass: none,
      point_masses: List.filled(8, 0.125),
      points: firm.points[..7] + [firm.points[6]],
    },
  )

  expect correct_strand(strand, usual).status == :stable
}
