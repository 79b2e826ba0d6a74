// Strands for the other tests. Each has a mass of 1, and most have a length of 1, so that under
// `down` a stiffness is the reciprocal of the textbooks' load, w L^3 / EI.
import math { tau }
import random
import vectors { vec3 }
import extra/space { Mat3 }
import ./geometry { Point, Vector }
import ./groom { PerJoint, Stiffness, Strand }
import ./stability { Conditions }
import ./tridiagonal { Row }

pub const down: Point = [0.0, -1.0, 0.0]
pub const up: Point = [0.0, 1.0, 0.0]
pub const sideways: Point = [1.0, 0.0, 0.0]

pub const usual = Conditions { gravity: down, nudge: 5.0, tolerance: 0.001 }

pub fn straight(direction: Point, segment_count: Size, stiffness: Stiffness) -> Strand {
  step = geometry.vector_of(direction) / F64(segment_count)
  points = List.filled_by(segment_count + 1, i => geometry.point_of(step * F64(i)))
  Strand { name: "straight", points, mass: 1.0, stiffness: :uniform(stiffness) }
}

// One upright segment, which stands if its stiffness is over a quarter.
pub fn spike(stiffness: Stiffness) -> Strand { straight(up, 1, stiffness) }

pub fn random_vector(edit rng: random.Rng) -> Vector {
  vec3(rng.normal(), rng.normal(), rng.normal())
}

fn random_matrix(edit rng: random.Rng) -> Mat3<F64> {
  Mat3 { x: random_vector(edit rng), y: random_vector(edit rng), z: random_vector(edit rng) }
}

// A symmetric system of up to five rows.
pub fn random_rows(edit rng: random.Rng) -> List<Row> {
  var rows = List<Row>()
  for _ in 0..rng.below(6) {
    half = random_matrix(edit rng)
    own = half + half.transpose()
    rows.push(Row { own, next: random_matrix(edit rng), right_side: random_vector(edit rng) })
  }

  rows
}

// Adding this along the diagonal makes any such system positive definite.
pub const ample_shift = 50.0

// A strand that wanders in three dimensions from a random root, with uneven segments.
pub fn curly(seed: u16, stiffness: Stiffness) -> Strand {
  var rng = random.new(seed)
  segment_count = rng.between(1, 8)
  var position = random_vector(edit rng), heading = random_vector(edit rng)
  var points: List<Point> = [geometry.point_of(position)]
  for _ in 0..segment_count {
    heading = (heading + random_vector(edit rng) * 0.6).normalize_or_zero()
    position += heading * ((0.5 + rng.float()) / F64(segment_count))
    points.push(geometry.point_of(position))
  }

  Strand { name: "curly {seed}", points, mass: 1.0, stiffness: :uniform(stiffness) }
}

// A hanging corkscrew of about one turn. Such a strand often has several shapes to settle in.
pub fn ringlet(seed: u8, stiffness: Stiffness) -> Strand {
  var rng = random.new(seed)
  (turns, pitch) = (0.9 + 0.6 * rng.float(), 0.4 + 0.9 * rng.float())
  segment_count = 7
  var position = vec3(0.0, 0.0, 0.0)
  var points: List<Point> = [geometry.point_of(position)]
  for i in 0..segment_count {
    angle = tau * turns * F64(i) / F64(segment_count)
    position += vec3(angle.cos(), -pitch, angle.sin()).normalize_or_zero() / F64(segment_count)
    points.push(geometry.point_of(position))
  }

  Strand { name: "ringlet {seed}", points, mass: 1.0, stiffness: :uniform(stiffness) }
}

// A hanging helix. From each point to the next, it turns by `turn` radians and drops by `drop`
// radii. Its radius is 1 / `shrink`.
fn helix(point_count: Size, turn: F64, drop: F64, shrink: F64) -> List<Point> {
  List.filled_by(point_count, i => {
    angle = turn * F64(i)
    geometry.point_of(vec3(angle.cos(), -drop * F64(i), angle.sin()) / shrink)
  })
}

// A hanging coil of a few points, with about a quarter of a turn from each to the next.
pub fn coil(seed: u8, stiffness: Stiffness) -> Strand {
  var rng = random.new(seed)
  points = helix(6, turn: 1.3 + 0.4 * rng.float(), drop: 0.3 + 0.6 * rng.float(), shrink: 7.5)
  Strand { name: "coil {seed}", points, mass: 1.0, stiffness: :uniform(stiffness) }
}

// A steeper coil, with room to stiffen only at the scalp. Many of these hold with a little more
// stiffness there, and fall again with a lot more.
pub fn spiral(seed: u8) -> Strand {
  var rng = random.new(seed)
  points = helix(8, turn: 1.33 + 0.08 * rng.float(), drop: 1.0 + 0.1 * rng.float(), shrink: 11.5)
  own = 0.0055 + 0.0005 * rng.float()
  limits: List<Stiffness> = [own * (1.5 + 8.0 * rng.float())] + List.filled(6, own)
  Strand {
    name: "spiral {seed}",
    points,
    mass: 1.0,
    stiffness: :uniform(own),
    max_stiffness: :listed(limits),
  }
}

// Flat hair that leaves the scalp at an angle to the vertical, in radians, and soon hangs straight.
pub fn bent_hair(root_angle: F64, segment_count: Size, stiffness: Stiffness) -> Strand {
  var points: List<Point> = [[0.0, 0.0, 0.0]], position = vec3(0.0, 0.0, 0.0)
  for i in 0..segment_count {
    angle = root_angle * (-0.5 - F64(i)).exp()
    position += vec3(angle.sin(), -angle.cos(), 0.0) / F64(segment_count)
    points.push(geometry.point_of(position))
  }

  Strand { name: "bent", points, mass: 1.0, stiffness: :uniform(stiffness) }
}

pub fn pinned(count: Int, take strand: Strand) -> Strand {
  Strand { ..strand, pinned_points: F64(count) }
}

// Gives each joint of the strand its own stiffness, from `least` to ten times that.
pub fn uneven(strand: Strand, least: Stiffness, seed: u16) -> PerJoint {
  var rng = random.stream(seed, 3)
  :listed(List.filled_by(strand.points.size - 1, _ => least * F64(10).pow(rng.float())))
}

pub fn are_near(a: [Point], b: [Point], tolerance: F64) -> Bool {
  a.size == b.size and every i in 0..a.size {
    (geometry.vector_of(a[i]) - geometry.vector_of(b[i])).length() <= tolerance
  }
}
