// The input: a groom, which is a set of sculpted guide strands and the gravity that they hang in.
// Every number's range is checked here, as the file is read.
import json { Json }
import ./geometry { Point, length_of, segments_of }

pub type Mass = F64 where it >= 0.0, "can't be negative"

pub type Stiffness = F64
  where it > 0.0, "must be more than 0", it <= F64.max_value(), "is out of range"

// One stiffness for every joint, or one for each, starting with the scalp's.
pub type PerJoint = uniform(Stiffness) | listed(List<Stiffness>)

pub PerJoint is Json { tag = :untagged }

pub fn PerJoint.at(self, joint: Size) -> Stiffness {
  match self {
    :uniform(stiffness) => stiffness
    :listed(stiffnesses) => stiffnesses[joint]
  }
}

pub fn PerJoint.fits(self, joint_count: Int) -> Bool {
  self is not :listed(stiffnesses) or stiffnesses.size == joint_count
}

// It's read as a float, since many programs write 2 as 2.0.
pub type WholeNumber = F64 where it == it.floor(), "must be a whole number"

pub data Strand {
  name: Text,
  points: List<Point>,  // from the root to the tip
  mass: Mass? = none,   // of the whole strand
  point_masses: List<Mass>? = none,
  pinned_points: WholeNumber? = none,
  stiffness: PerJoint,
  max_stiffness: PerJoint? = none,
}
  where points.size >= 2, "needs at least two points",
    length_of(points) > 0.0, "has all of its points in one place",
    length_of(points).is_finite(), "is too long to measure",
    (mass is none) != (point_masses is none), "needs either mass or point_masses, and not both",
    (point_masses?.size else points.size) == points.size, "needs as many point_masses as points",
    can_pin(pinned_points else 1.0, points), "needs pinned_points from 1 to its number of points",
    stiffness.fits(points.size - 1), "needs a stiffness for each point but the tip",
    (max_stiffness else stiffness).fits(points.size - 1),
    "needs a max_stiffness for each point but the tip",
    every joint in 0..points.size - 1 {
      stiffness.at(joint) <= (max_stiffness else stiffness).at(joint)
    }, "has a stiffness above its max_stiffness"

fn can_pin(count: F64, points: [Point]) -> Bool { 1.0 <= count <= F64(points.size) }

pub data Groom { gravity: Point, strands: List<Strand> }

// A groom as it's written, before its pins are handed to the strands that give none.
data GroomFile {
  gravity: Point = [0.0, -9.81, 0.0],
  pinned_points: WholeNumber? = none,
  strands: List<Strand>,
}

GroomFile is Json

// Unknown fields are refused, so that a misspelled max_stiffness or gravity isn't ignored.
pub fn parse(source: [u8]) -> Groom {
  file = json.decode_strict<GroomFile>(source, accepts_non_finite: false)
  var strands = take file.strands
  if file.pinned_points is some(count) { pin_by_default(edit strands, count) }
  Groom { gravity: file.gravity, strands }
}

pub data PinsDoNotFit { index: Size }

PinsDoNotFit is Shown {
  fn text(self) -> LogLine {
    "\"strands[{@index}]\": needs the groom's pinned_points to be from 1 to its number of points"
  }
}

fn pin_by_default(edit strands: [Strand], count: WholeNumber) {
  for i, edit strand in strands {
    if strand.pinned_points is not none { continue }
    if not can_pin(count, strand.points) { fail PinsDoNotFit { index: i } }
    strand.pinned_points = count
  }
}

// How many points, from the root, are held where they were sculpted.
pub fn Strand.pinned_count(self) -> Size {
  claim 1 <= result <= @points.size
  claim (@pinned_points else 1.0).to_int() == result

  (@pinned_points else 1.0).to_int(1, @points.size) else panic("a strand's pins are in range")
}

// There's a joint at every point but the tip.
pub fn Strand.joint_count(self) -> Size { @points.size - 1 }

// The first joint that can bend is at the last pinned point.
pub fn Strand.first_free_joint(self) -> Size { @pinned_count() - 1 }

// Returns the stiffness of each joint that can bend.
pub fn Strand.free_joints(self, stiffness: PerJoint) -> List<Stiffness> {
  first = @first_free_joint()
  List.filled_by(@joint_count() - first, i => stiffness.at(first + i))
}

// Returns the stiffness of each joint that can bend, up to the last that has any weight beyond it.
pub fn Strand.loaded_joints(self, stiffness: PerJoint, gravity: Point) -> List<Stiffness> {
  if gravity == [0.0, 0.0, 0.0] { return [] }
  last_weight = @mass_at_each_point().find_last_where(mass => mass > 0.0) else return []
  @free_joints(stiffness).first_items(max(last_weight - @first_free_joint(), 0))
}

pub fn Strand.pins(self) -> [Point] { @points[..@pinned_count()] }

// There are as many points as the strand has, and the root and each other pinned one are exactly
// where they were sculpted.
pub spec fn keeps_pins(strand: Strand, points: [Point]) -> Bool {
  points.size == strand.points.size
    and identical(points[0], strand.points[0])
    and every i in 0..strand.pinned_count() { identical(points[i], strand.points[i]) }
}

// A whole strand's mass is spread evenly along it, with half of each segment's share at either end.
pub fn Strand.mass_at_each_point(self) -> List<Mass> {
  claim if @point_masses is some(given) { identical(result, given) }

  if @point_masses is some(given) { return given }

  total = @mass else panic("a strand without point_masses has a mass")
  length = length_of(@points)
  var masses: List<Mass> = List.filled(@points.size, 0.0)
  for i, segment in segments_of(@points) {
    half = total * (segment.length() / length) / 2.0
    masses[i] += half
    masses[i + 1] += half
  }

  masses
}

// A simulator is given only the rest points, so it spreads a whole strand's mass along those.
// Returns the strand with the masses that it then has, or none if they have no length to measure.
pub fn Strand.weighed_along(self, rest_points: [Point]) -> Strand? {
  require rest_points.size == @points.size

  length = length_of(rest_points)
  if not (length > 0.0 and length.is_finite()) { return none }
  at_rest = Strand { ..self, points: rest_points }
  Strand { ..self, mass: none, point_masses: at_rest.mass_at_each_point() }
}
