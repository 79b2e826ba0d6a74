# hair-rest

Sculpted hair droops as soon as physics is switched on. `hair-rest` finds the unloaded shape that
gravity pulls into exactly the sculpted one. It nudges each strand to see whether it comes back,
stiffens those that don't, up to the artist's limit, and flags the ones that still won't hold.

## Running it

Build it with `stet build -o tmp/hair-rest`. Then:

    $ tmp/hair-rest examples/groom.json --out tmp/rest.json
    index  strand  status     stiffness  limit  needs
        1  quiff   stiffened  8e-9       4e-8   1.66e-8
        2  spike   unstable   8e-9       4e-8   8.95e-8
    3 strands: 1 stable, 1 stiffened, 1 unstable

| Argument | Meaning |
|-|-|
| `GROOM` | The sculpted strands, or `-` for standard input |
| `-o`, `--out FILE` | Where to write the corrected strands. After `-` or a pipe, it replaces only an earlier output |
| `--nudge DEGREES` | How far the stability test turns each tip. It's 5 by default |
| `--tolerance FRACTION` | How far a point may settle from its place, in strand lengths. It's 0.001 by default |

It exits with 0 if every strand holds, 1 if some are unstable (the file is still written), 2 for a
bad argument or input, and 3 if it can't write its output.

## The files

The input is JSON, like [examples/groom.json](examples/groom.json). It has a list of `strands`, and
may have a `gravity`, which is `[0, -9.81, 0]` by default. Any consistent units will do, but a scene
that isn't in meters, or whose y axis isn't up, has to give its gravity.

| A strand's field | Meaning |
|-|-|
| `name` | Any text |
| `points` | Two or more `[x, y, z]`, from the root to the tip |
| `mass` or `point_masses` | The whole strand's mass, spread evenly along it, or one for each point |
| `stiffness` | Its bending stiffness, EI. A human hair's is about 8e-9 N·m² |
| `max_stiffness` | The artist's limit. Without one, the strand is never stiffened |

The output has the gravity and the same strands. Each has its `name` and its mass as they were
given, the `rest_points` and the `stiffness` to simulate with, and a `status`:

- `stable`: it holds at its own stiffness.
- `stiffened`: it holds at the higher stiffness that it's been given.
- `unstable`: it doesn't hold even at its limit, so its points and its stiffness are left as they
  were sculpted. Its `needed_stiffness` is a limit at which it would hold.

## The physics

A strand is a chain of rigid segments with its mass at the points. At each joint, and at the scalp,
a spring resists bending and twisting alike, with a torque per radian of EI over the mean length of
the two segments that it joins (the scalp's counts as 0). The scalp holds the first segment's *rest*
direction, so gravity bends that segment too.

Summing torques backward from the tip gives each joint's bend under gravity, and undoing those bends
gives the rest shape. The stability test then bends the sculpted strand in four directions in turn,
and each time lets it sink slowly until it stops. It also lets it go from its rest shape three times,
since where a curl falls depends on what slows it: a drag on each segment's turning, friction in the
joints, or air. Each time, every point has to settle within the tolerance of its sculpted place.

On four cores, 5,000 strands of 32 points take about 10 seconds, and 100,000 about five minutes.
Time grows in step with the points, except that rounding slows a single strand of over 60,000.

## What's proved and what's tested

**Proved,** of every run that finishes, from the groom as it was read to the JSON and the list that
are handed over for writing:
- Every strand keeps its name, its place in the order, its number of points and its masses, and its
  root is exactly where it was. The groom keeps its gravity.
- Stiffness is never lowered, and never raised beyond the artist's limit. It's raised on just the
  strands that are marked `stiffened`.
- A strand is stiffened or flagged only if it fails the stability test as it is, and flagged only if
  it fails at its limit too. A flagged strand keeps its sculpted points and its stiffness.
- A `needed_stiffness` is above the strand's limit, and the strand passes the test at it.
- The list has one row for each stiffened or flagged strand, in order, with the index, the name and
  the status that the file has. Its counts are the file's too.
- Once the file and the list are written, the exit code is 1 if a strand in the file is flagged, and
  otherwise 0. A run that fails exits with 2 or 3.
- No file is written but `--out`, and that only after the check that it isn't the sculpted groom.

**Checked on every run:** a strand that settles away from the sculpted shape, or never settles, is
flagged. Every other strand is let go seven times, with the very rest points and stiffness that it's
given: after each of four nudges, and from its rest shape with each kind of drag. Each time it comes
to rest with every point within the tolerance, in strand lengths. It's proved that no strand gets
past without that, and that a strand fails the test only if one of those trials does or it has no
rest shape.

**Only tested:**
- The physics: the rest shape, the poses that a strand is let go from, and where it settles. The
  proofs above take these as given, though each step of settling is proved to be short, and to lower
  the energy unless it's tiny. The physics is compared with two plain simulations, and with the
  textbook answers for a cantilever's sag, a column that buckles under its own weight and a beam
  that rolls over sideways. It can't show that a strand would survive every larger push, the swing
  of a real fall, or a simulator with another kind of rod or drag (see NOTES.md).
- That segments keep their lengths, and that a stiffened strand gets little more than it needs.
- Reading the arguments and the groom, with their defaults, and which of 2 and 3 a failure exits
  with.
- The list's layout, and its three columns of stiffnesses.
- That the check recognizes the sculpted groom, that the JSON reaches the disk, and that a crash
  leaves the old output or the new one.
