// The forward problem: where does a rod come to rest, if it's let go in some pose?
//
// The rod moves downhill in energy, in short steps, against a heavy drag. Plain Newton steps would
// just as happily stop at an unstable balance, such as a hair standing on end.
//
// Every step strays a little from the true path, and near a ridge that can decide which valley the
// rod reaches. So the straying is tracked, and a fall that it casts doubt on is followed again in
// finer steps.
import vectors { Vec3 }
import extra/space { Quat }
import ./air
import ./groom { Vector }
import ./pose { Pose }
import ./rod { Rod }
import ./tridiagonal { Row, identity_times }

// What slows the rod down. A soft one can have several valleys, and this decides which it reaches.
pub type Damping =
  | segments  // Each segment resists being turned.
  | joints    // Each joint resists being bent, in proportion to its spring.
  | air       // Each point resists being moved, in proportion to its share of the length.

// These are the most that any segment turns in one step, in radians.
const longest_step = 0.25  // A longer one could jump into another valley.
const trusted_step = 1e-5  // Rounding can hide the energy that so short a step releases.
const settled_step = 1e-8

// The most that a rough step may stray, in radians. Steps that are n times finer stray n^2 less.
const largest_step_error = 0.01
const finest: u8 = 16

// A fall is doubtful once its straying would change a step on a ridge by this share. What's tracked
// is the straying of plain steps, which is several times that of the steps that are taken.
const doubtful_share = 0.4
const probing_turn = 1e-4
const rolled_out = 0.1  // how far a flat rod leans, in radians, once it has left its plane

// A buckled upright strand can swing around the vertical freely, and needs some drag to stop.
const least_drag = 1e-6
const drag_ratio = 4.0

// The air hardly slows a short kink, or a segment that spins about itself, so the segments get this
// share of its drag too. With much less, a long and limp strand runs out of steps.
const spin_drag = 0.01

const most_steps = 1000  // in a rough fall
const most_sliding_steps = 50

pub data Fall {
  end: Pose?,  // the stable balance that the rod reaches, if it reaches one
  // whether it came so near a ridge that it might have gone the other way
  is_doubtful: Bool = false,
}

data Step {
  next: Pose,
  drag: F64,
  angle: F64,           // the most that it turns any segment
  plain: List<Vector>,  // the turns of one plain step, which takes the equations to be linear
  error: List<Vector>,  // how far two plain steps of half its length end from that one
}

fn largest_angle(turns: [Vector]) -> F64 {
  claim every bound: F64 {
    if result <= bound {
      every turn in turns { turn.length() <= bound }
    }
  }

  var largest = 0.0
  for turn in turns { largest = max(largest, turn.length()) }
  largest
}

fn dot(a: [Vector], b: [Vector]) -> F64 {
  var total = 0.0
  for i, turn in a { total += turn.dot(b[i]) }
  total
}

fn with_drag_in_joints(drag: F64, rest: Rod, equations: [Row]) -> List<Row> {
  var rows = copy equations
  for i, segment in rest.segments {
    friction = identity_times(drag * segment.spring)
    rows[i].own += friction
    if i > 0 {
      rows[i - 1].own += friction
      rows[i - 1].next -= friction
    }
  }

  rows
}

// Returns none if the drag is too weak to keep the rod from toppling.
fn turns_against(
  drag: F64,
  damping: Damping,
  rest: Rod,
  current: Pose,
  equations: [Row],
) -> List<Vector>? {
  per_segment = drag / F64(equations.size)
  turns = try match damping {
    :segments => tridiagonal.solve(equations, per_segment)
    :joints => tridiagonal.solve(with_drag_in_joints(drag, rest, equations), 0.0)
    :air => {
      spans = List.filled_by(current.size, i => current[i].rotate(rest.segments[i].span))

      // The air's torque goes with the cube of the free length, and the segments' mustn't drown it.
      air.solve(equations, per_segment * spin_drag * rest.free_share.powi(3), spans, drag)
    }
  }

  if turns.all(turn => turn.is_finite()) { turns } else { none }
}

// Returns the pose after these turns, if they make a short step downhill.
fn step_downhill(rest: Rod, current: Pose, turns: [Vector]) -> Pose? {
  // A step turns no segment far, and it lowers the energy as far as rounding lets anyone tell.
  claim if result is some(next) {
    identical(next, pose.turned(current, turns)) and every turn in turns { turn.length() <= 0.25 }
  }

  claim if result is some(next) and any turn in turns { turn.length() > 1e-5 } {
    pose.energy(rest, next) < pose.energy(rest, current) + pose.energy_noise(rest)
  }

  angle = largest_angle(turns)
  if not (angle <= longest_step) { return none }
  next = pose.turned(current, turns)
  if angle <= trusted_step
      or pose.energy(rest, next) < pose.energy(rest, current) + pose.energy_noise(rest) {
    next
  } else {
    none
  }
}

// Takes one plain step, and then two of half the length. The gap between their ends is about the
// error that's left in the two, so adding it makes a much better step than either.
fn step_against(drag: F64, damping: Damping, rest: Rod, current: Pose, equations: [Row]) -> Step? {
  plain = try turns_against(drag, damping, rest, current, equations)
  if largest_angle(plain) > longest_step { return none }

  first = try turns_against(2.0 * drag, damping, rest, current, equations)
  middle = pose.turned(current, first)
  second =
    try turns_against(2.0 * drag, damping, rest, middle, pose.balance_equations(rest, middle))

  // Two turns in a row differ from their sum by half their cross product.
  error = List.filled_by(
    plain.size,
    i => first[i] + second[i] + second[i].cross(first[i]) / 2.0 - plain[i],
  )
  turns = List.filled_by(plain.size, i => plain[i] + error[i] * 2.0)
  Step {
    next: try step_downhill(rest, current, turns),
    drag,
    angle: largest_angle(turns),
    plain,
    error,
  }
}

// Raises `drag` until it allows a step, and then sets it to suit the next one. Returns none if the
// forces are too large to compute with.
fn step_with_drag(
  rest: Rod,
  current: Pose,
  equations: [Row],
  damping: Damping,
  largest_error: F64,
  edit drag: F64,
) -> Step? {
  claim if result is some(step) {
    every turn in step.error { turn.length() <= largest_error }
  }

  while drag.is_finite() {
    step = step_against(drag, damping, rest, current, equations) else {
      drag *= drag_ratio
      continue
    }

    // This aims a fifth short of what's allowed, since a step that's too long is wasted.
    error = largest_angle(step.error)
    excess = 1.2 * max((error / largest_error).sqrt(), step.angle / longest_step)
    drag = max(drag * max(excess, 1.0 / drag_ratio), least_drag)
    if error <= largest_error { return step }
  }

  none
}

// Whether the energy curves upward in every direction, in all poses within this angle. Turning a
// segment changes gravity's part of the curvature by at most the angle times its greatest torque.
fn is_in_valley(rest: Rod, equations: [Row], angle: F64) -> Bool {
  var rows = copy equations
  for i, segment in rest.segments {
    rows[i].own -= identity_times(angle * segment.greatest_torque())
  }

  tridiagonal.solve(rows, least_drag / F64(rows.size)) is not none
}

// Near the bottom of a valley, steps with next to no drag go straight there. They leave the true
// path, so this returns none if a ridge is as near as the bottom, or if they don't close in fast.
fn nearby_bottom(rest: Rod, start: Pose, equations: [Row]) -> Pose? {
  var turns = try turns_against(least_drag, :segments, rest, start, equations)
  var angle = largest_angle(turns)
  if angle > longest_step { return none }
  if angle > settled_step and not is_in_valley(rest, equations, angle) { return none }

  var current = pose.turned(start, turns)
  while angle > settled_step {
    turns =
      try turns_against(least_drag, :segments, rest, current, pose.balance_equations(rest, current))
    previous_angle = replace(edit angle, largest_angle(turns))
    if angle > previous_angle / 2.0 { return none }
    current = pose.turned(current, turns)
  }

  current
}

// Carries `strayed`, the turns from the rod's pose to its true one, through a step. Returns the
// angle by which they'd have changed that step, or 0 if they're dying away.
fn carry_straying(
  rest: Rod,
  current: Pose,
  damping: Damping,
  step: Step,
  edit strayed: [Vector],
) -> F64 {
  // Take the same plain step from a little way toward the true pose, and scale up the difference.
  scale = max(largest_angle(strayed) / probing_turn, 1.0)
  probe = pose.turned(current, strayed.map(turn => turn / scale))
  probed = turns_against(step.drag, damping, rest, probe, pose.balance_equations(rest, probe))
    else return F64.infinity()

  changes = List.filled_by(probed.size, i => (probed[i] - step.plain[i]) * scale)
  growth = dot(changes, strayed)

  // An error along the path only makes the rod early or late, so it's left out.
  along = dot(step.error, step.plain) / dot(step.plain, step.plain)
  for i, edit turn in strayed {
    turn = Quat.from_rotation_vector(step.plain[i]).rotate(turn) + changes[i]
    turn += step.error[i] - step.plain[i] * along
  }

  if growth < 0.0 { 0.0 } else { largest_angle(changes) }
}

// A flat rod often falls along a ridge until it rolls out of its plane. That ridge's sides mirror
// each other, so there's no need to be sure which one it takes.
fn ignore_sideways_straying(current: Pose, normal: Vector, edit strayed: [Vector]) {
  if current.any(rotation => (rotation.rotate(normal) - normal).length() > rolled_out) { return }
  for edit turn in strayed { turn = normal * turn.dot(normal) }
}

// Follows the rod from `start`, in steps that are `fineness` times shorter than rough ones. Unless
// they're the finest, it gives up as soon as the fall is doubtful.
fn follow(rest: Rod, start: Pose, damping: Damping, fineness: u8) -> Fall {
  largest_error = largest_step_error / (F64(fineness) * F64(fineness))
  plane = rest.upright_plane()
  var current = copy start, drag = 1.0, strayed = List.filled(start.size, Vec3<F64>.zero())
  for _ in 0..most_steps * Int(fineness) {
    equations = pose.balance_equations(rest, current)
    if nearby_bottom(rest, current, equations) is some(end) { return Fall { end } }
    step = step_with_drag(rest, current, equations, damping, largest_error, edit drag) else break
    if step.angle == 0.0 { break }  // It's balanced on a ridge.

    if fineness < finest {
      if plane is some(normal) { ignore_sideways_straying(current, normal, edit strayed) }
      change = carry_straying(rest, current, damping, step, edit strayed)
      if change > doubtful_share * step.angle and not is_in_valley(rest, equations, 0.0) {
        return Fall { end: none, is_doubtful: true }
      }
    }

    current = step.next
  }

  Fall { end: none }
}

// Follows the rod from `start`, as finely as its path needs. A fall that needs the finest steps
// counts as doubtful, since a slightly different start could change its end too.
pub fn settle(rest: Rod, start: Pose, damping: Damping) -> Fall {
  for fineness in [u8(1), 4] {
    fall = follow(rest, start, damping, fineness)
    if not fall.is_doubtful { return fall }
  }

  Fall { ..follow(rest, start, damping, finest), is_doubtful: true }
}

// Whether `balance` is on a ridge, and from `start` the rod soon gets below it, to a pose that
// `is_far`. It can't climb back from there.
pub fn slides_off(rest: Rod, balance: Pose, start: Pose, is_far: fn(Pose) -> Bool) -> Bool {
  if is_in_valley(rest, pose.balance_equations(rest, balance), 0.0) { return false }

  height = pose.energy(rest, balance) - pose.energy_noise(rest)
  var current = copy start, drag = 1.0
  for _ in 0..most_sliding_steps {
    equations = pose.balance_equations(rest, current)
    step =
      step_with_drag(rest, current, equations, :segments, largest_step_error, edit drag) else break
    current = step.next
    if pose.energy(rest, current) < height and is_far(current) { return true }
  }

  false
}
