// A strand's stiffnesses in the form that the output writes them: one number, or a list.
import ./groom { PerJoint, Stiffness, Strand }

// A stiffness is written as one number, unless the strand gave a list for its stiffness or its
// limit. Then it's a list, in which a joint that can't bend keeps its own stiffness.
pub spec fn has_form(strand: Strand, written: PerJoint) -> Bool {
  gave_list = strand.stiffness is :listed(_) or strand.max_stiffness is some(:listed(_))
  :listed(list) = written else return not gave_list
  gave_list
    and list.size == strand.joint_count()
    and every joint in 0..strand.first_free_joint() { list[joint] == strand.stiffness.at(joint) }
}

// Returns the strand's stiffness, with `value` at each joint that can bend. It's a list if the
// strand gave any list, and otherwise one number, for which `value` has to be the same everywhere.
pub fn stiffness_with(strand: Strand, value: fn(Size) -> Stiffness) -> PerJoint {
  if strand.stiffness is :uniform(_) and strand.max_stiffness is not some(:listed(_)) {
    return :uniform(value(0))
  }

  first = strand.first_free_joint()
  :listed(List.filled_by(strand.joint_count(), i => if i < first {
    strand.stiffness.at(i)
  } else {
    value(i)
  }))
}

// The stiffness that the artist gave, in the form that it's written in.
pub fn own_stiffness(strand: Strand) -> PerJoint {
  claim has_form(strand, result)
  claim every joint in 0..strand.joint_count() { result.at(joint) == strand.stiffness.at(joint) }

  stiffness_with(strand, joint => strand.stiffness.at(joint))
}

// The most that the artist allows, at the joints that can bend. A strand that gives no limit
// mustn't be stiffened at all.
pub fn stiffness_limit(strand: Strand) -> PerJoint {
  claim has_form(strand, result)
  claim every joint in strand.first_free_joint()..strand.joint_count() {
    result.at(joint) == (strand.max_stiffness else strand.stiffness).at(joint)
  }

  limit = strand.max_stiffness else strand.stiffness
  stiffness_with(strand, joint => limit.at(joint))
}

// The most that any limit could allow.
pub fn highest_stiffness(strand: Strand) -> PerJoint {
  claim has_form(strand, result)
  claim every joint in strand.first_free_joint()..strand.joint_count() {
    result.at(joint) == F64.max_value()
  }

  stiffness_with(strand, _ => F64.max_value())
}
