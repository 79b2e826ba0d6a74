// Strands for the other tests. Each has a mass of 1, and most have a length of 1, so that under
// `down` a stiffness is the reciprocal of the textbooks' load, w L^3 / EI.
import math { tau }
import random
import vectors { vec3 }
import extra/space { Mat3 }
import ./groom { PerJoint, Point, Stiffness, Strand, Vector }
import ./stability { Conditions }

pub const down: Point = [0.0, -1.0, 0.0]
pub const up: Point = [0.0, 1.0, 0.0]
pub const sideways: Point = [1.0, 0.0, 0.0]

pub const usual = Conditions { gravity: down, nudge: 5.0, tolerance: 0.001 }

pub fn straight(direction: Point, segment_count: Size, stiffness: Stiffness) -> Strand {
  step = groom.vector_of(direction) / F64(segment_count)
  points = List.filled_by(segment_count + 1, i => groom.point_of(step * F64(i)))
  Strand { name: "straight", points, mass: 1.0, stiffness: :uniform(stiffness) }
}

pub fn random_vector(edit rng: random.Rng) -> Vector {
  vec3(rng.normal(), rng.normal(), rng.normal())
}

pub fn random_matrix(edit rng: random.Rng) -> Mat3<F64> {
  Mat3 { x: random_vector(edit rng), y: random_vector(edit rng), z: random_vector(edit rng) }
}

// A strand that wanders in three dimensions from a random root, with uneven segments.
pub fn curly(seed: u16, stiffness: Stiffness) -> Strand {
  var rng = random.new(seed)
  segment_count = rng.between(1, 8)
  var position = random_vector(edit rng), heading = random_vector(edit rng)
  var points: List<Point> = [groom.point_of(position)]
  for _ in 0..segment_count {
    heading = (heading + random_vector(edit rng) * 0.6).normalize_or_zero()
    position += heading * ((0.5 + rng.float()) / F64(segment_count))
    points.push(groom.point_of(position))
  }

  Strand { name: "curly {seed}", points, mass: 1.0, stiffness: :uniform(stiffness) }
}

// A hanging corkscrew of about one turn. Such a strand often has several shapes to settle in.
pub fn ringlet(seed: u8, stiffness: Stiffness) -> Strand {
  var rng = random.new(seed)
  (turns, pitch) = (0.9 + 0.6 * rng.float(), 0.4 + 0.9 * rng.float())
  segment_count = 7
  var position = vec3(0.0, 0.0, 0.0)
  var points: List<Point> = [groom.point_of(position)]
  for i in 0..segment_count {
    angle = tau * turns * F64(i) / F64(segment_count)
    position += vec3(angle.cos(), -pitch, angle.sin()).normalize_or_zero() / F64(segment_count)
    points.push(groom.point_of(position))
  }

  Strand { name: "ringlet {seed}", points, mass: 1.0, stiffness: :uniform(stiffness) }
}

// A hanging coil of a few points, with about a quarter of a turn from each to the next.
pub fn coil(seed: u8, stiffness: Stiffness) -> Strand {
  var rng = random.new(seed)
  (turn, drop) = (1.3 + 0.4 * rng.float(), 0.3 + 0.6 * rng.float())
  points: List<Point> = List.filled_by(6, i => {
    angle = turn * F64(i)
    groom.point_of(vec3(angle.cos(), -drop * F64(i), angle.sin()) / 7.5)
  })

  Strand { name: "coil {seed}", points, mass: 1.0, stiffness: :uniform(stiffness) }
}

pub fn pinned(count: Int, take strand: Strand) -> Strand {
  Strand { ..strand, pinned_points: F64(count) }
}

// Gives each joint of the strand its own stiffness, from `least` to ten times that.
pub fn uneven(strand: Strand, least: Stiffness, seed: u16) -> PerJoint {
  var rng = random.stream(seed, 3)
  :listed(List.filled_by(strand.points.size - 1, _ => least * F64(10).pow(rng.float())))
}

pub fn are_near(a: [Point], b: [Point], tolerance: F64) -> Bool {
  a.size == b.size and every i in 0..a.size {
    (groom.vector_of(a[i]) - groom.vector_of(b[i])).length() <= tolerance
  }
}
