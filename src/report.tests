import ./groom { Mass, Stiffness }
import ./samples { down, pinned, straight, up, usual }

// It stands if its stiffness is over a quarter.
fn spike(name: Str, stiffness: F64, limit: Stiffness? = none) -> Strand {
  Strand {
    ..straight(up, 1, stiffness),
    name,
    max_stiffness: limit.map(most => PerJoint.uniform(most)),
  }
}

fn list_of(strands: [Strand]) -> Text {
  sculpted = Groom { gravity: down, strands }
  list(sculpted, solver.correct(sculpted, usual.nudge, usual.tolerance))
}

test "just the strands that need stiffening are listed, in order" {
  strands = [
    spike("soft", 1e-9, limit: 0.2),
    spike("firm", 1.0),
    spike("soft", 0.125, limit: 0.26),
    Strand { ..straight([0.0, 100.0, 0.0], 1, 1.0), name: "heavy", mass: 1e308 },
  ]

  expect list_of(strands) == """
    index  strand  status     stiffness  limit  needs
        0  soft    unstable   1e-9       0.2    0.277
        2  soft    stiffened  0.125      0.26   0.26
        3  heavy   unstable   1          1      unknown
    4 strands: 1 stable, 1 stiffened, 2 unstable

    """
}

test "with nothing to list, there's only the count" {
  expect list_of([]) == "0 strands: 0 stable, 0 stiffened, 0 unstable\n"
  expect list_of([spike("firm", 1.0)]) == "1 strand: 1 stable, 0 stiffened, 0 unstable\n"
}

test "a name can't add a line or control the terminal" {
  listed = list_of([spike("a\nb\u{1b}[2J", 0.1)])
  expect listed.lines().size == 3 and not listed.contains("\u{1b}")
}

test "each column has the least and the greatest of the joints that can bend" {
  // In these proportions, its free joints need 4 and 2.
  masses: List<Mass> = [0.0, 0.0, 1.0, 1.0]
  strand = pinned(2, Strand {
    ..straight([0.0, 3.0, 0.0], 3, 1.0),
    mass: none,
    point_masses: masses,
    stiffness: :listed([7.0, 0.5, 0.25]),
    max_stiffness: :listed([9.0, 1.0, 0.5]),
  })

  expect list_of([strand]) == """
    index  strand    status    stiffness  limit   needs
        0  straight  unstable  0.25..0.5  0.5..1  2.21..4.41
    1 strand: 0 stable, 0 stiffened, 1 unstable

    """
}
