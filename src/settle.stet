// The forward problem: where does a rod come to rest, if it's let go in some pose?
//
// The rod moves downhill in energy, in short steps, against a heavy drag. Plain Newton steps would
// just as happily stop at an unstable balance, such as a hair standing on end.
//
// Every step strays a little from the true path, and near a ridge that can decide which valley the
// rod reaches. So the straying is tracked, and a fall that it casts doubt on is followed again in
// finer steps.
import vectors { Vec3 }
import extra/space { Quat }
import ./geometry { Vector }
import ./pose { Pose }
import ./rod { Rod }
import ./stepping {
  Damping, Step, largest_angle, least_drag, longest_step, step_with_drag, turns_against,
}
import ./tridiagonal { Row, identity_times }

const settled_step = 1e-8

// The most that a rough step may stray, in radians. Steps that are n times finer stray n^2 less.
const largest_step_error = 0.01
const finest: u8 = 16

const probing_turn = 1e-4  // short enough that a step responds in proportion
const rolled_out = 0.1     // how far a flat rod leans, in radians, once it has left its plane

const most_steps = 1000  // in a rough fall
const most_sliding_steps = 50

pub data Fall {
  end: Pose?,           // the stable balance that the rod reaches, if it reaches one
  is_close_call: Bool,  // whether it came so near a ridge that it needed the finest steps
}

// One try at following a fall, in steps of one size.
data Attempt {
  end: Pose?,
  is_doubtful: Bool = false,  // whether it was given up, since it may have strayed over a ridge
}

// An attempt is doubtful once its straying would change a step on a ridge by this share. What's
// tracked is the straying of plain steps, which is usually several times that of the steps that are
// taken. Air is held to less, since with 0.4 it passed a few curls that were over 0.1% too soft.
fn doubtful_share(damping: Damping) -> F64 {
  if damping is :air { 0.1 } else { 0.4 }
}

fn dot(a: [Vector], b: [Vector]) -> F64 {
  var total = 0.0
  for i, turn in a { total += turn.dot(b[i]) }
  total
}

// Whether the energy curves upward in every direction, in all poses within this angle. Turning a
// segment changes gravity's part of the curvature by at most the angle times its greatest torque.
fn is_in_valley(rod: Rod, equations: [Row], angle: F64) -> Bool {
  var rows = copy equations
  for i, segment in rod.segments {
    rows[i].own -= identity_times(angle * segment.greatest_torque())
  }

  tridiagonal.solve(rows, least_drag / F64(rows.size)) is not none
}

// Near the bottom of a valley, steps with next to no drag go straight there. They leave the true
// path, so this returns none if a ridge is as near as the bottom, or if they don't close in fast.
fn nearby_bottom(rod: Rod, start: Pose, equations: [Row]) -> Pose? {
  var turns = try turns_against(least_drag, :segments, rod, start, equations)
  var angle = largest_angle(turns)
  if angle > longest_step { return none }
  if angle > settled_step and not is_in_valley(rod, equations, angle) { return none }

  var current = pose.turned(start, turns)
  while angle > settled_step {
    turns =
      try turns_against(least_drag, :segments, rod, current, pose.balance_equations(rod, current))
    previous_angle = replace(edit angle, largest_angle(turns))
    if angle > previous_angle / 2.0 { return none }
    current = pose.turned(current, turns)
  }

  current
}

// Carries `strayed`, the turns from the rod's pose to its true one, through a step. Returns the
// angle by which they'd have changed that step, or 0 if they're dying away.
fn carry_straying(
  rod: Rod,
  current: Pose,
  damping: Damping,
  step: Step,
  edit strayed: [Vector],
) -> F64 {
  // Take the same plain step from a little way toward the true pose, and scale up the difference.
  scale = max(largest_angle(strayed) / probing_turn, 1.0)
  probe = pose.turned(current, strayed.map(turn => turn / scale))
  probed = turns_against(step.drag, damping, rod, probe, pose.balance_equations(rod, probe))
    else return F64.infinity()

  changes = List.filled_by(probed.size, i => (probed[i] - step.plain[i]) * scale)
  growth = dot(changes, strayed)

  // An error along the path only makes the rod early or late, so it's left out.
  along = dot(step.error, step.plain) / dot(step.plain, step.plain)
  for i, edit turn in strayed {
    turn = Quat.from_rotation_vector(step.plain[i]).rotate(turn) + changes[i]
    turn += step.error[i] - step.plain[i] * along
  }

  if growth < 0.0 { 0.0 } else { largest_angle(changes) }
}

// A flat rod often falls along a ridge until it rolls out of its plane. That ridge's sides mirror
// each other, so there's no need to be sure which one it takes.
fn ignore_sideways_straying(current: Pose, normal: Vector, edit strayed: [Vector]) {
  if current.any(rotation => (rotation.rotate(normal) - normal).length() > rolled_out) { return }
  for edit turn in strayed { turn = normal * turn.dot(normal) }
}

// Follows the rod from `start`, in steps that are `fineness` times shorter than rough ones. Unless
// they're the finest, it gives up as soon as it's in doubt.
fn follow(rod: Rod, start: Pose, damping: Damping, fineness: u8) -> Attempt {
  largest_error = largest_step_error / (F64(fineness) * F64(fineness))
  plane = rod.upright_plane()
  var current = copy start, drag = 1.0, strayed = List.filled(start.size, Vec3<F64>.zero())
  for _ in 0..most_steps * Int(fineness) {
    equations = pose.balance_equations(rod, current)
    if nearby_bottom(rod, current, equations) is some(end) { return Attempt { end } }
    step = step_with_drag(rod, current, equations, damping, largest_error, edit drag) else break
    if step.angle == 0.0 { break }  // It's balanced on a ridge.

    if fineness < finest {
      if plane is some(normal) { ignore_sideways_straying(current, normal, edit strayed) }
      change = carry_straying(rod, current, damping, step, edit strayed)
      if change > doubtful_share(damping) * step.angle and not is_in_valley(rod, equations, 0.0) {
        return Attempt { end: none, is_doubtful: true }
      }
    }

    current = step.next
  }

  Attempt { end: none }
}

// Follows the rod from `start`, as finely as its path needs.
pub fn settle(rod: Rod, start: Pose, damping: Damping) -> Fall {
  for fineness in [u8(1), 4] {
    attempt = follow(rod, start, damping, fineness)
    if not attempt.is_doubtful { return Fall { end: attempt.end, is_close_call: false } }
  }

  Fall { end: follow(rod, start, damping, finest).end, is_close_call: true }
}

// Whether `balance` is on a ridge, and from `start` the rod soon gets below it, to a pose that
// `is_far`. It can't climb back from there.
pub fn slides_off(rod: Rod, balance: Pose, start: Pose, is_far: fn(Pose) -> Bool) -> Bool {
  if is_in_valley(rod, pose.balance_equations(rod, balance), 0.0) { return false }

  height = pose.energy(rod, balance) - pose.energy_noise(rod)
  var current = copy start, drag = 1.0
  for _ in 0..most_sliding_steps {
    equations = pose.balance_equations(rod, current)
    step =
      step_with_drag(rod, current, equations, :segments, largest_step_error, edit drag) else break
    current = step.next
    if pose.energy(rod, current) < height and is_far(current) { return true }
  }

  false
}
