import ./samples { straight, up, usual }

// This one stands if its stiffness is over a quarter.
const spike = straight(up, 1, 0.01)

fn stiffness_under(ceiling: Stiffness) -> F64? { stiffen(spike, 0.01, ceiling, usual)?.stiffness }

test "a strand gets 10% to 14% more than it needs, however high the ceiling is" {
  ceiling = each(0.3, 1.0, 1e9, F64.max_value())
  expect stiffness_under(ceiling) is some(stiffness) and 0.275 <= stiffness <= 0.285
}

test "the ceiling comes before the headroom" { expect stiffness_under(0.26) == 0.26 }

test "a ceiling that's too low gives nothing" { expect stiffness_under(each(0.01, 0.249)) is none }

test "the search ends among the smallest floats" {
  weightless = Strand { ..spike, mass: 0.0 }
  expect stiffen(weightless, 5e-324, 1.0, usual) is some(hold) and hold.stiffness < 1e-320
}

expect round_up(0.27501) == 0.276
expect round_up(1.23e-9) == 1.23e-9
expect round_up(99_901.0) == 100_000.0
expect round_up(F64.infinity()) == F64.infinity()
