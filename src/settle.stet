// The forward problem: where does a rod come to rest, if it's let go in some pose?
//
// The rod moves downhill in energy, in short steps, against a heavy drag. Plain Newton steps would
// just as happily stop at an unstable balance, such as a hair standing on end.
import ./air
import ./groom { Vector }
import ./pose { Pose }
import ./rod { Rod }
import ./tridiagonal { Row, identity_times }

// What slows the rod down. A soft one can have several valleys, and this decides which it reaches.
pub type Damping =
  | segments  // Each segment resists being turned.
  | joints    // Each joint resists being bent, in proportion to its spring.
  | air       // Each point resists being moved, in proportion to its share of the length.

// These are the most that any segment turns in one step, in radians.
const longest_step = 0.25  // A longer one could jump into another valley.
const trusted_step = 1e-5  // Rounding can hide the energy that so short a step releases.
const settled_step = 1e-8

// A buckled upright strand can swing around the vertical freely, and needs some drag to stop.
const least_drag = 1e-6
const drag_ratio = 4.0

// The air hardly slows a short kink, or a segment that spins about itself, so the segments get this
// share of its drag too. With much less, a long and limp strand runs out of steps.
const spin_drag = 0.01

const most_steps = 1000

fn largest_angle(turns: [Vector]) -> F64 {
  claim every bound: F64 {
    if result <= bound {
      every turn in turns { turn.length() <= bound }
    }
  }

  var largest = 0.0
  for turn in turns { largest = max(largest, turn.length()) }
  largest
}

fn with_drag_in_joints(drag: F64, rest: Rod, equations: [Row]) -> List<Row> {
  var rows = copy equations
  for i, segment in rest.segments {
    friction = identity_times(drag * segment.spring)
    rows[i].own += friction
    if i > 0 {
      rows[i - 1].own += friction
      rows[i - 1].next -= friction
    }
  }

  rows
}

// Returns none if the drag is too weak to keep the rod from toppling.
fn turns_against(
  drag: F64,
  damping: Damping,
  rest: Rod,
  current: Pose,
  equations: [Row],
) -> List<Vector>? {
  per_segment = drag / F64(equations.size)
  turns = try match damping {
    :segments => tridiagonal.solve(equations, per_segment)
    :joints => tridiagonal.solve(with_drag_in_joints(drag, rest, equations), 0.0)
    :air => {
      spans = List.filled_by(current.size, i => current[i].rotate(rest.segments[i].span))

      // The air's torque goes with the cube of the free length, and the segments' mustn't drown it.
      air.solve(equations, per_segment * spin_drag * rest.free_share.powi(3), spans, drag)
    }
  }

  if turns.all(turn => turn.is_finite()) { turns } else { none }
}

// Returns the pose after these turns, if they make a short step downhill.
fn step_downhill(rest: Rod, current: Pose, turns: [Vector]) -> Pose? {
  // A step turns no segment far, and it lowers the energy unless it's too tiny to tell.
  claim if result is some(next) {
    identical(next, pose.turned(current, turns)) and every turn in turns { turn.length() <= 0.25 }
  }

  claim if result is some(next) and any turn in turns { turn.length() > 1e-5 } {
    pose.energy(rest, next) < pose.energy(rest, current)
  }

  angle = largest_angle(turns)
  if not (angle <= longest_step) { return none }
  next = pose.turned(current, turns)
  if angle <= trusted_step or pose.energy(rest, next) < pose.energy(rest, current) {
    next
  } else {
    none
  }
}

// Raises `drag` until it allows a step. Returns none if the forces are too large to compute with.
fn step_with_drag(
  rest: Rod,
  current: Pose,
  equations: [Row],
  damping: Damping,
  edit drag: F64,
) -> Pose? {
  while drag.is_finite() {
    if turns_against(drag, damping, rest, current, equations) is some(turns)
        and step_downhill(rest, current, turns) is some(next) {
      return next
    }

    drag *= drag_ratio
  }

  none
}

// Returns the stable balance that the rod reaches from `start`, or none if it doesn't reach one.
pub fn settle(rest: Rod, take start: Pose, damping: Damping) -> Pose? {
  var current = start, drag = 1.0
  for _ in 0..most_steps {
    equations = pose.balance_equations(rest, current)

    // Near the bottom of a valley, a step with next to no drag goes straight there.
    if turns_against(least_drag, :segments, rest, current, equations) is some(turns) {
      if largest_angle(turns) <= settled_step { return pose.turned(current, turns) }
      if step_downhill(rest, current, turns) is some(next) {
        current = next
        continue
      }
    }

    drag = max(drag / drag_ratio, least_drag)
    current = try step_with_drag(rest, current, equations, damping, edit drag)
  }

  none
}
