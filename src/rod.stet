// The physical model of a strand: rigid segments, joined by springs that resist bending and
// twisting alike. Only the strand's free part has segments here. The first spring joins that to the
// pinned part, or to the scalp.
//
// A rod is measured in units that make the whole strand's length and its stiffness 1, so that the
// solvers' thresholds mean the same in every scene.
import ./groom { Point, Stiffness, Strand, Vector }

// A joint between repeated points would be infinitely stiff. It's given this length instead, which
// is as good as rigid and keeps the arithmetic accurate.
const shortest_joint = 1e-9

pub data Segment {
  span: Vector,  // from its end nearer the root to its far end
  spring: F64,   // torque per radian, at the joint on its root side
  load: Vector,  // the weight of all the points beyond that joint, which acts at its far end
}

pub data Rod {
  length: F64,      // of the whole strand, in the scene's units
  free_share: F64,  // how much of that length is beyond the pins
  segments: List<Segment>,
}

// Returns the rod that runs through `points`, with the strand's mass and its pins.
pub fn Rod.new(strand: Strand, points: [Point], stiffness: Stiffness, gravity: Point) -> Rod {
  require points.size == strand.points.size

  first = strand.first_free_joint()
  length = groom.length_of(points)
  spans = groom.segments_of(points).map(segment => segment / length)
  masses = strand.mass_at_each_point()
  var segments = List<Segment>(), carried = 0.0
  for i in reverse first..spans.size {
    span = spans[i]
    carried += masses[i + 1]

    // A joint stands for the bending of half a segment on either side.
    previous_length = if i == 0 { 0.0 } else { spans[i - 1].length() }
    joint_length = (previous_length + span.length()) / 2.0
    segments.push(Segment {
      span,
      spring: 1.0 / max(joint_length, shortest_joint),
      load: groom.vector_of(gravity) * (carried * length * length / stiffness),
    })
  }

  segments.reverse()
  Rod { length, free_share: groom.length_of(points[first..]) / length, segments }
}
