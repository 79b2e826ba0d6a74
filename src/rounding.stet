// Fewer decimals in the rest points, for a smaller file.

pub type Decimals = Int where 0 <= it <= 15, "must be from 0 to 15"

// Rounds to the nearest, and an exact tie away from zero. It goes through text because `round_to`
// multiplies first, which can carry a number across a tie.
fn round_coordinate(coordinate: F64, decimals: Decimals) -> F64 {
  if not coordinate.is_finite() { return coordinate }
  rounded = coordinate.to_fixed(decimals).to_float() else panic("a finite number reads back")
  if rounded == 0.0 { 0.0 } else { rounded }  // This drops the sign of -0.0.
}
