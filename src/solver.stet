// The output: each strand's rest shape, and whether that holds the sculpted shape.
import json { Json }
import parallel
import ./geometry { Point }
import ./groom { Groom, Mass, PerJoint, Strand }
import ./stability {
  Conditions, Degrees, Tolerance, holds_its_shape, is_too_soft, rest_points_with_margin,
}
import ./stiffening { stiffen }
import ./stiffness_forms { has_form, highest_stiffness, own_stiffness, stiffness_limit }

pub type Status =
  | stable     // It holds at its own stiffness.
  | stiffened  // It holds at a higher one, within the artist's limit.
  | unstable   // No stiffening within that limit holds it, so it's left as it was sculpted.

// Its points have another name than a sculpted strand's, so that an output file is refused as an
// input, and isn't corrected twice.
pub data CorrectedStrand {
  name: Text,
  status: Status,
  mass: Mass? = none,
  point_masses: List<Mass>? = none,
  pinned_points: Int? = none,  // left out if only the root is pinned
  stiffness: PerJoint,
  needed_stiffness: PerJoint? = none,  // a limit at which an unstable strand would hold
  rest_points: List<Point>,
}

pub data CorrectedGroom { gravity: Point, strands: List<CorrectedStrand> }

pub CorrectedGroom is Json

// A strand keeps its name, its number of points, its pins and its masses.
spec fn is_same_strand(sculpted: Strand, corrected: CorrectedStrand) -> Bool {
  corrected.name == sculpted.name
    and groom.keeps_pins(sculpted, corrected.rest_points)
    and (corrected.pinned_points else 1) == sculpted.pinned_count()
    and corrected.pinned_points != 1
    and identical(corrected.mass, sculpted.mass)
    and identical(corrected.point_masses, sculpted.point_masses)
}

// No joint's stiffness is ever lowered, or raised beyond that joint's limit.
spec fn is_within_limit(sculpted: Strand, corrected: CorrectedStrand) -> Bool {
  limit = sculpted.max_stiffness else sculpted.stiffness
  has_form(sculpted, corrected.stiffness) and every joint in 0..sculpted.joint_count() {
    sculpted.stiffness.at(joint) <= corrected.stiffness.at(joint) <= limit.at(joint)
  }
}

// A strand that isn't flagged passed the stability test with just the points and the stiffness that
// it's given. One is stiffened only if it fails as it is, and flagged only if it fails at its
// limit.
spec fn has_true_status(
  sculpted: Strand,
  corrected: CorrectedStrand,
  conditions: Conditions,
) -> Bool {
  passes = identical(
    rest_points_with_margin(sculpted, corrected.stiffness, conditions),
    corrected.rest_points,
  )
  needs_stiffening = rest_points_with_margin(sculpted, own_stiffness(sculpted), conditions) is none
  is_raised = any joint in 0..sculpted.joint_count() {
    corrected.stiffness.at(joint) > sculpted.stiffness.at(joint)
  }

  match corrected.status {
    :stable => passes and not is_raised
    :stiffened => passes and needs_stiffening and is_raised
    :unstable => needs_stiffening
      and rest_points_with_margin(sculpted, stiffness_limit(sculpted), conditions) is none
      and not is_raised
      and identical(corrected.rest_points, sculpted.points)
  }
}

// The harm, stated without the test that the solver calls. A strand that settles away from the
// sculpted shape as it's written, or that never settles, is flagged.
spec fn is_flagged_unless_it_holds(
  sculpted: Strand,
  corrected: CorrectedStrand,
  conditions: Conditions,
) -> Bool {
  corrected.status is :unstable
    or holds_its_shape(sculpted, corrected.rest_points, corrected.stiffness, conditions)
}

// The opposite harm. No strand is stiffened or flagged that would hold as it is, and none is
// flagged that would hold at its limit.
spec fn is_no_false_alarm(
  sculpted: Strand,
  corrected: CorrectedStrand,
  conditions: Conditions,
) -> Bool {
  (corrected.status is :stable or is_too_soft(sculpted, own_stiffness(sculpted), conditions))
    and (corrected.status is not :unstable
      or is_too_soft(sculpted, stiffness_limit(sculpted), conditions))
}

// It can be given as the strand's max_stiffness, and lowers the limit of no joint that can bend.
spec fn is_higher_limit(strand: Strand, needed: PerJoint) -> Bool {
  limit = strand.max_stiffness else strand.stiffness
  (first, count) = (strand.first_free_joint(), strand.joint_count())
  has_form(strand, needed)
    and every joint in 0..count { needed.at(joint) >= strand.stiffness.at(joint) }
    and every joint in first..count { needed.at(joint) >= limit.at(joint) }
    and any joint in 0..count { needed.at(joint) > limit.at(joint) }
}

// Only a flagged strand is given a needed stiffness, and it does pass the test at that one. It goes
// without only if it fails at the highest stiffness that there is.
spec fn has_true_advice(
  sculpted: Strand,
  corrected: CorrectedStrand,
  conditions: Conditions,
) -> Bool {
  match corrected.needed_stiffness {
    some(needed) => corrected.status is :unstable
      and is_higher_limit(sculpted, needed)
      and rest_points_with_margin(sculpted, needed, conditions) is not none
    none => corrected.status is not :unstable
      or is_too_soft(sculpted, highest_stiffness(sculpted), conditions)
  }
}

fn correct_strand(strand: Strand, conditions: Conditions) -> CorrectedStrand {
  claim is_same_strand(strand, result), is_within_limit(strand, result)
  claim has_true_status(strand, result, conditions)
  claim is_flagged_unless_it_holds(strand, result, conditions)
  claim is_no_false_alarm(strand, result, conditions)
  claim has_true_advice(strand, result, conditions)

  own = own_stiffness(strand)
  flagged = CorrectedStrand {
    name: strand.name,
    status: :unstable,
    mass: strand.mass,
    point_masses: strand.point_masses,
    pinned_points: if strand.pinned_count() > 1 { strand.pinned_count() } else { none },
    stiffness: own,
    rest_points: strand.points,
  }

  if rest_points_with_margin(strand, own, conditions) is some(rest_points) {
    return CorrectedStrand { ..flagged, status: :stable, rest_points }
  }

  limit = stiffness_limit(strand)
  if stiffen(strand, own, limit, conditions) is some(hold) {
    return CorrectedStrand {
      ..flagged,
      status: :stiffened,
      stiffness: hold.stiffness,
      rest_points: hold.rest_points,
    }
  }

  // This is only advice for the artist, so it may look beyond the limit.
  needed_stiffness = stiffen(strand, limit, highest_stiffness(strand), conditions)?.stiffness
  proof if needed_stiffness is some(needed) {
    stiffening.is_same_unless_raised(strand, limit, needed)
  }

  CorrectedStrand { ..flagged, needed_stiffness }
}

pub fn correct(sculpted: Groom, nudge: Degrees, tolerance: Tolerance) -> CorrectedGroom {
  spec asked = Conditions { gravity: sculpted.gravity, nudge, tolerance }

  // The groom keeps its gravity.
  claim identical(result.gravity, sculpted.gravity)

  // Every strand keeps its place in the order, and each of the rules above holds for it.
  claim result.strands.size == sculpted.strands.size
  claim every i, strand in sculpted.strands {
    is_same_strand(strand, result.strands[i])
      and is_within_limit(strand, result.strands[i])
      and has_true_status(strand, result.strands[i], asked)
      and has_true_advice(strand, result.strands[i], asked)
  }

  // A strand that settles away from the sculpted shape is flagged, and there are no false alarms.
  claim every i, strand in sculpted.strands {
    is_flagged_unless_it_holds(strand, result.strands[i], asked)
      and is_no_false_alarm(strand, result.strands[i], asked)
  }

  conditions = Conditions { gravity: sculpted.gravity, nudge, tolerance }
  strands = parallel.map(sculpted.strands, strand => correct_strand(strand, conditions))
  CorrectedGroom { gravity: sculpted.gravity, strands }
}
