import json
import random
import ./model
import ./samples { are_near, curly, down, pinned, sideways, straight, up }

fn written(coordinate: F64, decimals: Decimals) -> Text {
  json.encode(round_coordinate(coordinate, decimals))
}

test "a rounded number has no trailing zeros" {
  expect written(1.5, 4) == "1.5"
  expect written(1.99996, 4) == "2"
  expect written(-0.0000404, 6) == "-0.00004"
}

test "an exact tie goes away from zero" {
  expect written(0.125, 2) == "0.13" and written(-0.125, 2) == "-0.13"
  expect written(2.5, 0) == "3" and written(-0.5, 0) == "-1"
}

test "a number that only looks like a tie goes to the nearest" {
  expect written(2.675, 2) == "2.67" and written(-2.675, 2) == "-2.67"
  expect written(0.49999999999999994, 0) == "0"
}

test "a zero has no sign" (decimals: Decimals) {
  expect written(each(-0.0, -4e-16, -5e-324, 4e-16), decimals) == "0"
}

test "a number that's too large to have decimals is left alone" (decimals: Decimals) {
  large = each(4503599627370497.0, -1e21, 1.2345e300, F64.max_value())
  expect round_coordinate(large, decimals) == large
}

type Numerator = Int where -(1 << 53) < it < 1 << 53
type Shift = Int where 0 <= it <= 70

// Rounds numerator / 2^shift in whole numbers, which are exact.
fn check_against_whole_numbers(numerator: Numerator, shift: Shift, decimals: Decimals) {
  denominator = i128(1) << shift
  scaled = i128(numerator.abs()) * i128(Int(10).pow(decimals))
  units = i128(numerator.sign()) * ((2 * scaled + denominator) / (2 * denominator))

  rounded = round_coordinate(F64(numerator).ldexp(-shift), decimals)
  expect rounded == "{units}e-{decimals}".to_float()
  expect rounded.decimal_digits() is some((_, lowest_place)) and lowest_place >= -decimals
}

test "a coordinate goes to the nearest unit in the last place" (seed: u16) {
  var rng = random.new(seed)
  for decimals in 0..=15 {
    numerator = rng.between(1 - (1 << 53), (1 << 53) - 1)
    check_against_whole_numbers(numerator, rng.between(0, 70), decimals)
  }
}

test "so does a tie, and the float on either side of it" (half_units: i16, decimals: Decimals) {
  tie = (2 * Int(half_units) + 1) * (1 << 35)
  check_against_whole_numbers(tie + each(-1, 0, 1), decimals + 36, decimals)
}

// Returns the strand as it's written without rounding, and with it.
fn solved(
  strand: Strand,
  decimals: Decimals,
  tolerance: Tolerance = 0.001,
) -> (CorrectedStrand, CorrectedStrand) {
  sculpted = Groom { gravity: down, strands: [strand] }
  exact = solver.correct(sculpted, 5.0, tolerance)
  (exact.strands[0], round(sculpted, exact, decimals, 5.0, tolerance).strands[0])
}

test "a firm strand's free points are rounded, and nothing else changes" (seed: u16) {
  firm = curly(seed, 2.0)
  count = 1 + Int(seed) % firm.points.size
  (exact, rounded) = solved(pinned(count, firm), 6)
  expect CorrectedStrand { ..rounded, rest_points: exact.rest_points } == exact
  expect rounded.rest_points[..count] == firm.points[..count]
  for i in count..firm.points.size {
    for axis in 0..3 {
      expect rounded.rest_points[i][axis] == exact.rest_points[i][axis].to_fixed(6).to_float()
    }
  }
}

test "a flagged strand is left as it was sculpted" (decimals: Decimals) {
  strand = straight(up, 3, 0.01)
  (exact, rounded) = solved(strand, decimals)
  expect rounded == exact and rounded.status == :unstable and rounded.rest_points == strand.points
}

test "a strand that rounding would put out of place keeps its digits" {
  (exact, rounded) = solved(straight(sideways, 3, 1.0), each(0, 1, 2))
  expect rounded == exact and rounded.status == :stable
}

test "so does one that's close to toppling, though no point would move by the tolerance" {
  leaning = [0.01, 1.0, 0.0]
  (exact, rounded) = solved(straight(leaning, 1, 0.2501), 4)
  expect rounded == exact and rounded.status == :stable

  (firm, firm_rounded) = solved(straight(leaning, 1, 0.3), 4)
  expect firm_rounded != firm
}

test "a strand isn't rounded to a single point, whatever the tolerance" {
  (exact, rounded) = solved(straight([0.3, 0.0, 0.0], 2, 1.0), 0, tolerance: 1e9)
  expect rounded == exact and rounded.status == :stable
}

// Like a simulator, this has only what's written, so it spreads the mass along the rest points.
fn hung(corrected: CorrectedStrand) -> List<Point> {
  rest_points = corrected.rest_points
  mass_per_length = (corrected.mass else panic("it has no mass")) / geometry.length_of(rest_points)
  masses = List.filled_by(rest_points.size, i => {
    mass_per_length * geometry.length_of(rest_points[max(i - 1, 0)..min(i + 2, rest_points.size)])
      / 2.0
  })

  model.hang(rest_points, masses, corrected.stiffness, down, corrected.pinned_points else 1)
}

test "what's written hangs within the tolerance, however few the decimals" (seed: u16) {
  strand = pinned(1 + Int(seed) % 2, curly(seed, 1.0))
  (decimals, tolerance) = each((0, 0.5), (1, 0.06), (2, 0.006), (2, 0.001), (3, 0.0006))
  (_, rounded) = solved(strand, decimals, tolerance)
  expect are_near(hung(rounded), strand.points, tolerance * geometry.length_of(strand.points))
}

test "rounding is tested with the mass spread along the rounded points" {
  points: List<Point> = [[0.0, 0.0, 0.0], [0.75, 0.0, 0.0], [1.0, 0.0, 0.0]]
  strand = Strand { name: "bar", points, mass: 1.0, stiffness: :uniform(0.5) }
  (exact, rounded) = solved(strand, 1, tolerance: 0.04)
  expect rounded == exact

  // It would have seemed to hold with the sculpted strand's masses.
  rest_points = round_free_points(strand, exact.rest_points, 1)
  seeming = model.hang(rest_points, strand.mass_at_each_point(), exact.stiffness, down)
  expect are_near(seeming, points, 0.04)
  expect not are_near(hung(CorrectedStrand { ..exact, rest_points }), points, 0.04)
}

type Magnitude = Int where -150 <= it <= 150

test "a strand of any size is written with finite points, each within half a unit" (
  seed: u16,
  size: Magnitude,
  decimals: Decimals,
) {
  (shape, power) = (curly(seed, 1.0), F64.from_decimal(1, size))
  points = shape.points.map(point => geometry.point_of(geometry.vector_of(point) * power))
  strand = Strand { ..shape, points, stiffness: :uniform(2.0 * power * power) }
  (exact, rounded) = solved(strand, decimals, each(0.001, 1e300))
  for i, point in rounded.rest_points {
    for axis, coordinate in point {
      // The float that's nearest to the decimal may be a last bit further away.
      bound = F64.from_decimal(5, -decimals - 1) + coordinate.abs() * F64.epsilon()
      expect coordinate.is_finite() and coordinate.is_near(exact.rest_points[i][axis], bound)
    }
  }
}
