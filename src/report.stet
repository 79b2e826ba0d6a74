// The list that the artist reads: the strands that need stiffening, and a count of them all.
import unicode
import ./groom { Groom, Strand }
import ./solver { CorrectedGroom, CorrectedStrand, Status }

// The position tells apart strands that share a name.
fn row(position: Int, sculpted: Strand, corrected: CorrectedStrand) -> List<Text> {
  needed: F64? = if corrected.status is :unstable {
    corrected.needed_stiffness
  } else {
    corrected.stiffness
  }

  [
    "{position}",
    corrected.name,
    corrected.status.name,
    "{sculpted.stiffness}",
    "{sculpted.stiffness_limit()}",
    needed.map(stiffness => "{stiffness}") else "unknown",
  ]
}

fn summary(strands: [CorrectedStrand]) -> Text {
  counts =
    Status.all.map(status => "{strands.count(strand => strand.status == status)} {status.name}")
  "{strands.size.with_noun("strand", "strands")}: {counts.join(", ")}\n"
}

pub fn list(sculpted: Groom, corrected: CorrectedGroom) -> Text {
  require sculpted.strands.size == corrected.strands.size

  var rows: List<List<Text>> = [["index", "strand", "status", "stiffness", "limit", "needs"]]
  for i, strand in corrected.strands {
    if strand.status is not :stable { rows.push(row(i, sculpted.strands[i], strand)) }
  }

  listed = if rows.size > 1 { unicode.format_table(rows, [:right]) } else { "" }
  listed + summary(corrected.strands)
}
