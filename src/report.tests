import ./groom { Mass }
import ./samples { down, pinned, spike, straight, usual }

fn list_of(strands: [Strand]) -> Text {
  sculpted = Groom { gravity: down, strands }
  list(sculpted, solver.correct(sculpted, usual.nudge, usual.tolerance))
}

test "just the strands that need stiffening are listed, in order" {
  strands = [
    Strand { ..spike(1e-9), name: "soft", max_stiffness: :uniform(0.2) },
    spike(1.0),
    Strand { ..spike(0.125), name: "soft", max_stiffness: :uniform(0.26) },
    Strand { ..straight([0.0, 100.0, 0.0], 1, 1.0), name: "heavy", mass: 1e308 },
  ]

  expect list_of(strands) == """
    index  strand  status     stiffness  limit  needs
        0  soft    unstable   1e-9       0.2    0.277
        2  soft    stiffened  0.125      0.26   0.26
        3  heavy   unstable   1          1      unknown
    4 strands: 1 stable, 1 stiffened, 2 unstable

    """
}

test "with nothing to list, there's only the count" {
  expect list_of([]) == "0 strands: 0 stable, 0 stiffened, 0 unstable\n"
  expect list_of([spike(1.0)]) == "1 strand: 1 stable, 0 stiffened, 0 unstable\n"
}

test "a name can't add a line or control the terminal" {
  listed = list_of([Strand { ..spike(0.1), name: "a\nb\u{1b}[2J" }])
  expect listed.lines().size == 3 and not listed.contains("\u{1b}")
}

test "each column has the least and the greatest of the joints that can bend" {
  // In these proportions, its free joints need 4 and 2.
  masses: List<Mass> = [0.0, 0.0, 1.0, 1.0]
  strand = pinned(2, Strand {
    ..straight([0.0, 3.0, 0.0], 3, 1.0),
    mass: none,
    point_masses: masses,
    stiffness: :listed([7.0, 0.5, 0.25]),
    max_stiffness: :listed([9.0, 1.0, 0.5]),
  })

  expect list_of([strand]) == """
    index  strand    status    stiffness  limit   needs
        0  straight  unstable  0.25..0.5  0.5..1  2.21..4.41
    1 strand: 0 stable, 0 stiffened, 1 unstable

    """
}
