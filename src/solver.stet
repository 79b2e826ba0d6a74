// The output: each strand's rest shape, and whether that holds the sculpted shape.
import json { Json }
import parallel
import ./groom { Groom, Mass, Point, Stiffness, Strand }
import ./stability { Conditions, Degrees, Tolerance, stable_rest_points }

pub type Status = stable | unstable

// Its points have another name than a sculpted strand's, so that an output file is refused as an
// input, and isn't corrected twice.
pub data CorrectedStrand {
  name: Text,
  status: Status,
  mass: Mass,
  stiffness: Stiffness,
  rest_points: List<Point>,
}

pub data CorrectedGroom { gravity: Point, strands: List<CorrectedStrand> }

pub CorrectedGroom is Json

fn correct_strand(strand: Strand, conditions: Conditions) -> CorrectedStrand {
  flagged = CorrectedStrand {
    name: strand.name,
    status: :unstable,
    mass: strand.mass,
    stiffness: strand.stiffness,
    rest_points: strand.points,
  }

  if stable_rest_points(strand, strand.stiffness, conditions) is some(rest_points) {
    return CorrectedStrand { ..flagged, status: :stable, rest_points }
  }

  flagged
}

pub fn correct(sculpted: Groom, nudge: Degrees, tolerance: Tolerance) -> CorrectedGroom {
  // Every strand keeps its name, its place, its number of points and its root.
  claim result.strands.size == sculpted.strands.size
  claim every i, strand in sculpted.strands {
    result.strands[i].name == strand.name
      and result.strands[i].rest_points.size == strand.points.size
      and identical(result.strands[i].rest_points[0], strand.points[0])
  }

  conditions = Conditions { gravity: sculpted.gravity, nudge, tolerance }
  strands = parallel.map(sculpted.strands, strand => correct_strand(strand, conditions))
  CorrectedGroom { gravity: sculpted.gravity, strands }
}
