// The physical model of a strand: rigid segments, joined by springs that resist bending and
// twisting alike. Only the strand's free part has segments here. The first spring joins that to the
// pinned part, or to the scalp.
//
// A rod is measured in units that make the whole strand's length 1, and the stiffness of its
// softest loaded joint too, so that the solvers' thresholds mean the same in every scene.
import ./geometry { Point, Vector }
import ./groom { PerJoint, Strand }

// A joint between repeated points would be infinitely stiff. It's given this length instead, which
// is as good as rigid and keeps the arithmetic accurate.
const shortest_joint = 1e-9

pub data Segment {
  span: Vector,  // from its end nearer the root to its far end
  spring: F64,   // torque per radian, at the joint on its root side
  load: Vector,  // the weight of all the points beyond that joint, which acts at its far end
}

// The torque of its load when the segment is level.
pub fn Segment.greatest_torque(self) -> F64 { @span.length() * @load.length() }

pub data Rod {
  length: F64,      // of the whole strand, in the scene's units
  free_share: F64,  // how much of that length is beyond the pins
  segments: List<Segment>,
}

// A joint can also be as good as rigid because it's far stiffer than the softest. That's once its
// load bends it by under a billionth of a radian, and more would only drown its neighbors' springs
// in floating-point error.
fn spring_of(stiffness: F64, joint_length: F64, load: Vector) -> F64 {
  rigid = max(load.length(), 1.0) / shortest_joint
  min(stiffness / max(joint_length, shortest_joint), rigid)
}

// Returns the rod that runs through `points`, with the strand's mass and its pins.
pub fn Rod.new(strand: Strand, points: [Point], stiffness: PerJoint, gravity: Point) -> Rod {
  require points.size == strand.points.size

  first = strand.first_free_joint()
  length = geometry.length_of(points)

  // A joint with no weight beyond it ends up unbent, however soft it is. So that it can't decide a
  // status, it's given the stiffness of the last loaded joint. If there's none, any will do.
  loaded = strand.loaded_joints(stiffness, gravity)
  stand_in = loaded.last() else 1.0
  softest = loaded.min() else stand_in

  spans = geometry.segments_of(points).map(segment => segment / length)
  masses = strand.mass_at_each_point()
  var segments = List<Segment>(), carried = 0.0
  for i in reverse first..spans.size {
    span = spans[i]
    carried += masses[i + 1]

    // A joint stands for the bending of half a segment on either side.
    previous_length = if i == 0 { 0.0 } else { spans[i - 1].length() }
    joint_length = (previous_length + span.length()) / 2.0
    load = geometry.vector_of(gravity) * (carried * length * length / softest)
    spring = spring_of((loaded.get(i - first) else stand_in) / softest, joint_length, load)
    segments.push(Segment { span, spring, load })
  }

  segments.reverse()
  Rod { length, free_share: geometry.length_of(points[first..]) / length, segments }
}

// If the rod lies in one upright plane, to about a degree, returns that plane's normal.
pub fn Rod.upright_plane(self) -> Vector? {
  torques = @segments.map(segment => segment.span.cross(segment.load))
  normal = try (try torques.max_by(torque => torque.length())).normalize()
  is_flat = @segments.all(segment => segment.span.dot(normal).abs() <= 0.02 * segment.span.length())
  if is_flat { normal } else { none }
}
