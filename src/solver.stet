// The output: each strand's rest shape, and whether that holds the sculpted shape.
import json { Json }
import parallel
import ./groom { Groom, Mass, Point, Stiffness, Strand }
import ./stability { Conditions, Degrees, Tolerance, stable_rest_points }
import ./stiffening { stiffen }

pub type Status =
  | stable     // It holds at its own stiffness.
  | stiffened  // It holds at a higher one, within the artist's limit.
  | unstable   // It doesn't hold even at that limit, and is left as it was sculpted.

// Its points have another name than a sculpted strand's, so that an output file is refused as an
// input, and isn't corrected twice.
pub data CorrectedStrand {
  name: Text,
  status: Status,
  mass: Mass? = none,
  point_masses: List<Mass>? = none,
  stiffness: Stiffness,
  needed_stiffness: Stiffness? = none,  // a limit at which an unstable strand would hold
  rest_points: List<Point>,
}

pub data CorrectedGroom { gravity: Point, strands: List<CorrectedStrand> }

pub CorrectedGroom is Json

fn correct_strand(strand: Strand, conditions: Conditions) -> CorrectedStrand {
  flagged = CorrectedStrand {
    name: strand.name,
    status: :unstable,
    mass: strand.mass,
    point_masses: strand.point_masses,
    stiffness: strand.stiffness,
    rest_points: strand.points,
  }

  if stable_rest_points(strand, strand.stiffness, conditions) is some(rest_points) {
    return CorrectedStrand { ..flagged, status: :stable, rest_points }
  }

  limit = strand.stiffness_limit()
  if stiffen(strand, strand.stiffness, limit, conditions) is some(hold) {
    return CorrectedStrand {
      ..flagged,
      status: :stiffened,
      stiffness: hold.stiffness,
      rest_points: hold.rest_points,
    }
  }

  // This is only advice for the artist, so it may look beyond the limit.
  needed_stiffness = stiffen(strand, limit, F64.max_value(), conditions)?.stiffness
  CorrectedStrand { ..flagged, needed_stiffness }
}

pub fn correct(sculpted: Groom, nudge: Degrees, tolerance: Tolerance) -> CorrectedGroom {
  // Every strand keeps its name, its place, its number of points and its root.
  claim result.strands.size == sculpted.strands.size
  claim every i, strand in sculpted.strands {
    result.strands[i].name == strand.name
      and result.strands[i].rest_points.size == strand.points.size
      and identical(result.strands[i].rest_points[0], strand.points[0])
  }

  conditions = Conditions { gravity: sculpted.gravity, nudge, tolerance }
  strands = parallel.map(sculpted.strands, strand => correct_strand(strand, conditions))
  CorrectedGroom { gravity: sculpted.gravity, strands }
}
