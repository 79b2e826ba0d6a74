import json
import random

fn written(coordinate: F64, decimals: Decimals) -> Text {
  json.encode(round_coordinate(coordinate, decimals))
}

test "a rounded number has no trailing zeros" {
  expect written(1.5, 4) == "1.5"
  expect written(1.99996, 4) == "2"
  expect written(-0.0000404, 6) == "-0.00004"
}

test "an exact tie goes away from zero" {
  expect written(0.125, 2) == "0.13" and written(-0.125, 2) == "-0.13"
  expect written(2.5, 0) == "3" and written(-0.5, 0) == "-1"
}

test "a number that only looks like a tie goes to the nearest" {
  expect written(2.675, 2) == "2.67" and written(-2.675, 2) == "-2.67"
  expect written(0.49999999999999994, 0) == "0"
}

test "a zero has no sign" (decimals: Decimals) {
  expect written(each(-0.0, -4e-16, -5e-324, 4e-16), decimals) == "0"
}

test "a number that's too large to have decimals is left alone" (decimals: Decimals) {
  large = each(4503599627370497.0, -1e21, 1.2345e300, F64.max_value())
  expect round_coordinate(large, decimals) == large
}

type Numerator = Int where -(1 << 53) < it < 1 << 53
type Shift = Int where 0 <= it <= 70

// Rounds numerator / 2^shift in whole numbers, which are exact.
fn check_against_whole_numbers(numerator: Numerator, shift: Shift, decimals: Decimals) {
  denominator = i128(1) << shift
  scaled = i128(numerator.abs()) * i128(Int(10).pow(decimals))
  units = i128(numerator.sign()) * ((2 * scaled + denominator) / (2 * denominator))

  rounded = round_coordinate(F64(numerator).ldexp(-shift), decimals)
  expect rounded == "{units}e-{decimals}".to_float()
  expect rounded.decimal_digits() is some((_, lowest_place)) and lowest_place >= -decimals
}

test "a coordinate goes to the nearest unit in the last place" (seed: u16) {
  var rng = random.new(seed)
  for decimals in 0..=15 {
    numerator = rng.between(1 - (1 << 53), (1 << 53) - 1)
    check_against_whole_numbers(numerator, rng.between(0, 70), decimals)
  }
}

test "so does a tie, and the float on either side of it" (half_units: i16, decimals: Decimals) {
  tie = (2 * Int(half_units) + 1) * (1 << 35)
  check_against_whole_numbers(tie + each(-1, 0, 1), decimals + 36, decimals)
}
