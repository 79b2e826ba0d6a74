// The list that the artist reads: the strands that need stiffening, and a count of them all.
import unicode
import ./groom { Groom, PerJoint, Strand }
import ./solver { CorrectedGroom, CorrectedStrand, Status }
import ./stiffness_forms { stiffness_limit }

const headings: List<Text> = ["index", "strand", "status", "stiffness", "limit", "needs"]

// The positions of the strands that were stiffened or flagged, in order.
spec fn positions_to_list(strands: [CorrectedStrand]) -> [Int] {
  claim every position in result { 0 <= position < strands.size }

  last = strands.last() else return []
  earlier = positions_to_list(strands[..strands.size - 1])
  if last.status is :stiffened | :unstable { earlier + [strands.size - 1] } else { earlier }
}

// A row gives the strand's position, and the name and the status that the file has for it.
spec fn is_row_of(cells: [Text], position: Int, strand: CorrectedStrand) -> Bool {
  cells.size == 6
    and cells[0] == "{position}"
    and cells[1] == strand.name
    and cells[2] == strand.status.name
}

// The least and the greatest stiffness among the joints that can bend.
fn range_of(strand: Strand, stiffness: PerJoint) -> Text {
  joints = strand.free_joints(stiffness)
  (some(least), some(greatest)) = (joints.min(), joints.max()) else {
    panic("a strand with nothing to bend is stable, and isn't listed")
  }

  if least == greatest { "{least}" } else { "{least}..{greatest}" }
}

// The position tells apart strands that share a name.
fn row(position: Int, sculpted: Strand, corrected: CorrectedStrand) -> List<Text> {
  claim is_row_of(result, position, corrected)

  needed: PerJoint? = if corrected.status is :unstable {
    corrected.needed_stiffness
  } else {
    corrected.stiffness
  }

  [
    "{position}",
    corrected.name,
    corrected.status.name,
    range_of(sculpted, sculpted.stiffness),
    range_of(sculpted, stiffness_limit(sculpted)),
    needed.map(stiffness => range_of(sculpted, stiffness)) else "unknown",
  ]
}

fn rows(sculpted: [Strand], corrected: [CorrectedStrand]) -> List<List<Text>> {
  require sculpted.size == corrected.size

  // Each strand that needs stiffening has one row, in order, and no other strand has any.
  claim result.size == positions_to_list(corrected).size
  claim every at, position in positions_to_list(corrected) {
    is_row_of(result[at], position, corrected[position])
  }

  var listed = List<List<Text>>()
  for i, strand in corrected {
    invariant listed.size == positions_to_list(corrected[..i]).size
    invariant every at, position in positions_to_list(corrected[..i]) {
      is_row_of(listed[at], position, corrected[position])
    }

    if strand.status is not :stable { listed.push(row(i, sculpted[i], strand)) }
  }

  listed
}

fn summary(strands: [CorrectedStrand]) -> Text {
  spec stable = strands.count(strand => strand.status is :stable)
  spec stiffened = strands.count(strand => strand.status is :stiffened)
  spec unstable = strands.count(strand => strand.status is :unstable)
  spec total = strands.size.with_noun("strand", "strands")
  claim result == "{total}: {stable} stable, {stiffened} stiffened, {unstable} unstable\n"

  counts =
    Status.all.map(status => "{strands.count(strand => strand.status == status)} {status.name}")
  "{strands.size.with_noun("strand", "strands")}: {counts.join(", ")}\n"
}

pub fn list(sculpted: Groom, corrected: CorrectedGroom) -> Text {
  require sculpted.strands.size == corrected.strands.size

  // The list is all of those rows as a table, if there are any, and then the count.
  claim if positions_to_list(corrected.strands).size == 0 {
    result == summary(corrected.strands)
  } else {
    result
      == unicode.format_table([headings] + rows(sculpted.strands, corrected.strands), [:right])
        + summary(corrected.strands)
  }

  listed = rows(sculpted.strands, corrected.strands)
  if listed.is_empty() { return summary(corrected.strands) }
  unicode.format_table([headings] + listed, [:right]) + summary(corrected.strands)
}
