import ./samples { curly, down, sideways, straight, up, usual }

test "a strand that holds is given its rest shape" {
  strand = straight(sideways, 4, 1.0)
  corrected = correct_strand(strand, usual)
  expect corrected.status == :stable and corrected.stiffness == 1.0
  expect corrected.rest_points[4][1] > 0.1
}

test "a strand that doesn't hold is flagged, and left as it was sculpted" {
  strand = straight(each(up, sideways), 4, each(0.05, 1e-6))
  expect correct_strand(strand, usual) == CorrectedStrand {
    name: strand.name,
    status: :unstable,
    mass: strand.mass,
    stiffness: strand.stiffness,
    rest_points: strand.points,
  }
}

test "each strand is solved by itself, in the groom's gravity" (seeds: [u16; 3]) {
  strands = seeds.map(seed => curly(seed, 0.1))
  expect correct(Groom { gravity: down, strands }, usual.nudge, usual.tolerance)
    == CorrectedGroom { gravity: down, strands: strands.map(s => correct_strand(s, usual)) }
}
