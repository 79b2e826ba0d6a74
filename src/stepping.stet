// One step of a rod's fall against a heavy drag, and how far that step strays from the true path.
import ./air
import ./geometry { Vector }
import ./pose { Pose }
import ./rod { Rod }
import ./tridiagonal { Row, identity_times }

// What slows the rod down. A soft one can have several valleys, and this decides which it reaches.
pub type Damping =
  | segments  // Each segment resists being turned.
  | joints    // Each joint resists being bent, in proportion to its spring.
  | air       // Each point resists being moved, in proportion to its share of the length.

// These are the most that any segment turns in one step, in radians.
pub const longest_step = 0.25  // A longer one could jump into another valley.
const trusted_step = 1e-5      // Floating-point error can hide the energy that this releases.

// A buckled upright strand can swing around the vertical freely, and needs some drag to stop.
pub const least_drag = 1e-6
const drag_ratio = 4.0

// The air hardly slows a short kink, or a segment that spins about itself, so the segments get this
// share of its drag too. With much less, a long and limp strand runs out of steps.
const spin_drag = 0.01

pub data Step {
  next: Pose,
  drag: F64,
  angle: F64,           // the most that it turns any segment
  plain: List<Vector>,  // the turns of one plain step, which takes the equations to be linear
  error: List<Vector>,  // how far two plain steps of half its length end from that one
}

pub fn largest_angle(turns: [Vector]) -> F64 {
  claim every bound: F64 {
    if result <= bound {
      every turn in turns { turn.length() <= bound }
    }
  }

  var largest = 0.0
  for turn in turns { largest = max(largest, turn.length()) }
  largest
}

fn with_drag_in_joints(drag: F64, rod: Rod, equations: [Row]) -> List<Row> {
  var rows = copy equations
  for i, segment in rod.segments {
    friction = identity_times(drag * segment.spring)
    rows[i].own += friction
    if i > 0 {
      rows[i - 1].own += friction
      rows[i - 1].next -= friction
    }
  }

  rows
}

// Returns none if the drag is too weak to keep the rod from toppling.
pub fn turns_against(
  drag: F64,
  damping: Damping,
  rod: Rod,
  current: Pose,
  equations: [Row],
) -> List<Vector>? {
  per_segment = drag / F64(equations.size)
  turns = try match damping {
    :segments => tridiagonal.solve(equations, per_segment)
    :joints => tridiagonal.solve(with_drag_in_joints(drag, rod, equations), 0.0)
    :air => {
      spans = List.filled_by(current.size, i => current[i].rotate(rod.segments[i].span))

      // The air's torque goes with the cube of the free length, and the segments' mustn't drown it.
      air.solve(equations, per_segment * spin_drag * rod.free_share.powi(3), spans, drag)
    }
  }

  if turns.all(turn => turn.is_finite()) { turns } else { none }
}

// What gravity would release if the rod fell from level to hanging straight down.
spec fn energy_of_a_fall(rod: Rod) -> F64 {
  rod.segments.sum(segment => segment.span.length() * segment.load.length())
}

// Returns the pose after these turns, if they make a short step downhill.
fn step_downhill(rod: Rod, current: Pose, turns: [Vector]) -> Pose? {
  // A step turns no segment far, and it lowers the energy but for floating-point error.
  claim if result is some(next) {
    identical(next, pose.turned(current, turns)) and every turn in turns { turn.length() <= 0.25 }
  }

  claim if result is some(next) and any turn in turns { turn.length() > 1e-5 } {
    pose.energy(rod, next) < pose.energy(rod, current) + 1e-12 * energy_of_a_fall(rod)
  }

  angle = largest_angle(turns)
  if not (angle <= longest_step) { return none }
  next = pose.turned(current, turns)
  if angle <= trusted_step
      or pose.energy(rod, next) < pose.energy(rod, current) + pose.energy_noise(rod) {
    next
  } else {
    none
  }
}

// Takes one plain step, and then two of half the length. The gap between their ends is about the
// error that's left in the two, so adding it makes a much better step than either.
fn step_against(drag: F64, damping: Damping, rod: Rod, current: Pose, equations: [Row]) -> Step? {
  plain = try turns_against(drag, damping, rod, current, equations)
  if largest_angle(plain) > longest_step { return none }

  first = try turns_against(2.0 * drag, damping, rod, current, equations)
  middle = pose.turned(current, first)
  second = try turns_against(2.0 * drag, damping, rod, middle, pose.balance_equations(rod, middle))

  // Two turns in a row differ from their sum by half their cross product.
  error = List.filled_by(
    plain.size,
    i => first[i] + second[i] + second[i].cross(first[i]) / 2.0 - plain[i],
  )
  turns = List.filled_by(plain.size, i => plain[i] + error[i] * 2.0)
  Step {
    next: try step_downhill(rod, current, turns),
    drag,
    angle: largest_angle(turns),
    plain,
    error,
  }
}

// Raises `drag` until it allows a step, and then sets it to suit the next one. Returns none if the
// forces are too large to compute with.
pub fn step_with_drag(
  rod: Rod,
  current: Pose,
  equations: [Row],
  damping: Damping,
  largest_error: F64,
  edit drag: F64,
) -> Step? {
  claim if result is some(step) {
    every turn in step.error { turn.length() <= largest_error }
  }

  while drag.is_finite() {
    step = step_against(drag, damping, rod, current, equations) else {
      drag *= drag_ratio
      continue
    }

    // This aims a fifth short of what's allowed, since a step that's too long is wasted.
    error = largest_angle(step.error)
    excess = 1.2 * max((error / largest_error).sqrt(), step.angle / longest_step)
    drag = max(drag * max(excess, 1.0 / drag_ratio), least_drag)
    if error <= largest_error { return step }
  }

  none
}
