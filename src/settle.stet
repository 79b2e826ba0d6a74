// The forward problem: where does a rod come to rest, if it's let go in some pose?
//
// The rod moves downhill in energy, in short steps, as it would through a thick fluid. Plain
// Newton steps would just as happily stop at an unstable balance, such as a hair standing on end.
import ./groom { Vector }
import ./pose { Pose }
import ./rod { Rod }
import ./tridiagonal { Row }

// These are the most that any segment turns in one step, in radians.
const longest_step = 0.25  // A longer one could jump into another valley.
const trusted_step = 1e-5  // Rounding can hide the energy that so short a step releases.
const settled_step = 1e-8

// A buckled upright strand can swing around the vertical freely, and needs some drag to stop.
const least_drag = 1e-6
const drag_ratio = 4.0

const most_steps = 1000

fn largest_angle(turns: [Vector]) -> F64 {
  claim every bound: F64 {
    if result <= bound {
      every turn in turns { turn.length() <= bound }
    }
  }

  var largest = 0.0
  for turn in turns { largest = max(largest, turn.length()) }
  largest
}

// Returns none if the drag is too weak to keep the rod from toppling.
fn turns_against(drag: F64, equations: [Row]) -> List<Vector>? {
  turns = try tridiagonal.solve(equations, drag / F64(equations.size))
  if turns.all(turn => turn.is_finite()) { turns } else { none }
}

// Returns the pose after these turns, if they make a short step downhill.
fn step_downhill(rest: Rod, current: Pose, turns: [Vector]) -> Pose? {
  // A step turns no segment far, and it lowers the energy unless it's too tiny to tell.
  claim if result is some(next) {
    identical(next, pose.turned(current, turns)) and every turn in turns { turn.length() <= 0.25 }
  }

  claim if result is some(next) and any turn in turns { turn.length() > 1e-5 } {
    pose.energy(rest, next) < pose.energy(rest, current)
  }

  angle = largest_angle(turns)
  if not (angle <= longest_step) { return none }
  next = pose.turned(current, turns)
  if angle <= trusted_step or pose.energy(rest, next) < pose.energy(rest, current) {
    next
  } else {
    none
  }
}

// Raises `drag` until it allows a step. Returns none if the forces are too large to compute with.
fn step_with_drag(rest: Rod, current: Pose, equations: [Row], edit drag: F64) -> Pose? {
  while drag.is_finite() {
    if turns_against(drag, equations) is some(turns)
        and step_downhill(rest, current, turns) is some(next) {
      return next
    }

    drag *= drag_ratio
  }

  none
}

// Returns the stable balance that the rod reaches from `start`, or none if it doesn't reach one.
pub fn settle(rest: Rod, take start: Pose) -> Pose? {
  var current = start, drag = 1.0
  for _ in 0..most_steps {
    equations = pose.balance_equations(rest, current)

    // Near the bottom of a valley, a step with next to no drag goes straight there.
    if turns_against(least_drag, equations) is some(turns) {
      if largest_angle(turns) <= settled_step { return pose.turned(current, turns) }
      if step_downhill(rest, current, turns) is some(next) {
        current = next
        continue
      }
    }

    drag = max(drag / drag_ratio, least_drag)
    current = try step_with_drag(rest, current, equations, edit drag)
  }

  none
}
