# Reviews

The bugs that these two reviews found have since been fixed, and their questions settled.

## 2027-01-07, after `--decimals`

### Bug: a curl that only just passes can settle away, and isn't flagged
Run this with no options:

    {"strands": [{"name": "ringlet", "mass": 1.7e-6, "stiffness": 1.68e-8, "points": [
      [0.0326, 0, 0], [0.002, -0.0246, -0.0326], [-0.0324, -0.0492, -0.0039],
      [-0.0058, -0.0739, 0.0321], [0.0317, -0.0985, 0.0077], [0.0096, -0.1231, -0.0312]]}]}

- **The right answer** is `unstable`, and exit code 1, by SPEC.md and rules 4 and 5 of NOTES.md. Let
  go from its written rest points, in the very air that README.md gives, it settles into another
  curl. Point 3 ends at [-0.0313, -0.0985, -0.0575], which is 0.38 strand lengths from its place,
  and the tolerance is 0.001. A simulation written for this review finds that at three step sizes.
  So does the tests' `model.sink` with `spin: 0.01`, once its round is 50 times shorter (0.0002 of
  the length). With its usual round, it passes the strand too.
- **The program** says `stable`, and exits with 0. With a `stiffness` of 8e-9 and a `max_stiffness`
  of 1.68e-8, it says `stiffened`.
- **It's rare.** Of 1,887 strands chosen to pass only just, 13 settled away in the review's
  simulation: 7 in air, 3 with friction in the joints and 3 with drag on the segments. (It left
  about 280 others still creeping, and so unjudged.) Each of the 13 was wrong over at most about
  0.4% of stiffness. None was seen among 6,500 strands with their full headroom, or among 2,578
  ringlets at a human hair's stiffness and a limit of five times that.

### For the owner to decide
These are as README.md or NOTES.md says, but could hurt a user.
- **`--decimals` can round nothing, and not say so.** With `--decimals 3`, examples/groom.json keeps
  every digit. Pins never lose theirs. The ticket has neither exception. It's NOTES.md's open question.
- **`--out` replaces another sculpted groom without a word.** After `hair-rest a.json -o b.json`,
  the sculpted b.json is gone. Piped input is refused in the same case.
- **A `stable` strand may have nothing to spare,** and isn't listed. The ringlet above is flagged at
  1.677e-8. README.md's list of statuses warns only of `stiffened` ones.
- **A very long strand is slow to stiffen.** An upright column takes 1.3 s with 55,000 points, 26 s
  with 70,000 and 91 s with 200,000. README.md blames "rounding", which now reads as `--decimals`,
  but these runs didn't use that.

### Also tried, with no bug found
- The 16 given cases, and the edges of each option.
- `--decimals` 0 to 15 on 60,000 coordinates with many ties, against exact decimals.
- 2,200 curls and random chains, each at 80 or more stiffnesses. None held and then failed when
  stiffer. Four shapes at 32 to 2,048 points, whose needed stiffness converges.
- Repeated points, extreme masses and stiffnesses, pins, uneven limits and long hanging hair.
- Control characters in names, repeated keys, a byte order mark, a file cut short or given twice,
  and an output given as input.
- `--out` as the groom by a link or `..`, as a pipe or redirected standard output, on a full device
  and over a file size limit.

## 2027-01-07, a second look: limits and stiffnesses that differ along a strand
"Both models" below are a new simulation, written for this review, and the tests' plain one.

### Bug 1: a curl that's stiffened with its full headroom can settle away, and isn't flagged
    {"strands": [{"name": "coil", "mass": 1.31e-6, "stiffness": 8e-9,
      "max_stiffness": [4e-8, 4e-8, 8e-9, 8e-9, 8e-9], "points": [
      [0.0276, 0, 0], [-0.0003, -0.0091, 0.0276], [-0.0275, -0.0182, -0.0005],
      [0.0008, -0.0274, -0.0275], [0.0275, -0.0365, 0.001], [-0.0013, -0.0456, 0.0275]]}]}

- **The right answer** is a stiffness that holds, by rule 5 of NOTES.md. The limits have room for
  one: it holds with 3.7e-8 or 4e-8 at the first two joints.
- **The program** says `stiffened`, gives those joints 3.6e-8, and exits with 0. Let go in air from
  the written rest points, the strand settles 0.495 lengths away, with point 4 at
  [-0.0645, -0.0689, -0.0184]. Both models agree, once `model.sink` has the shorter round given above.
- **It's like the last review's bug, but wider than that one found.** With the tips given no room,
  this curl is passed from 3.26e-8, which is about 10% too soft, so the headroom doesn't save it.
  It was 1 of 12,026 unflagged ringlets with such limits. Of 394 copies with each coordinate moved by
  up to 0.5 mm, and twice the room at the root, 40 settled away too.

### Bug 2: a higher limit can get a strand flagged, though a slight stiffening would hold it
    {"strands": [{"name": "ringlet", "mass": 1.81e-6, "stiffness": 8e-9,
      "max_stiffness": [4e-8, 8e-9, 8e-9, 8e-9, 8e-9, 8e-9, 8e-9], "points": [
      [0.0242, 0, 0], [0.0048, -0.0256, 0.0237], [-0.0223, -0.0511, 0.0095],
      [-0.0137, -0.0767, -0.0199], [0.0168, -0.1023, -0.0174], [0.0204, -0.1278, 0.0129],
      [-0.0086, -0.1534, 0.0226], [-0.0239, -0.1789, -0.0039]]}]}

- **The right answer** is `stiffened`, with about 9.7e-9 at the scalp, and exit code 0. NOTES.md and
  the ticket for pins ask for the least factor that holds. The program gives just that when the
  first limit is *lowered* to 1.6e-8, and both models hang that output in the sculpted shape.
- **The program** says `unstable`, leaves the strand uncorrected, and exits with 1. It advises 4.5e-8
  at the scalp, and stiffer tips too.
- **The strand does fail at its limits,** so README.md's words for `unstable` are true of it. It
  holds at factors from about 1.1 to 2.1, and fails again above them. Of 20,000 ringlets with room
  only near the root, 14 were flagged though they hold below their limits.
- **Two more were stiffened well past the least factor:** by 1.49 where 1.07 holds, and by 2.35 where
  1.54 does. Neither fault was seen in 20,000 ringlets with the same room at every joint.

### Bug 3: an almost limp, weightless tip gets a sound strand flagged
    {"strands": [{"name": "wisp", "point_masses": [1.6e-7, 4.9e-7, 0], "stiffness": [8e-9, 1e-21],
      "points": [[0, 0, 0], [0.04, 0.03, 0], [0.08, 0.03, 0]]}]}

- **The right answer** is `stable`, and exit code 0. The last joint carries no weight, so it never
  bends. The program says so with 1e-20 there, and `model.hang` holds those rest points at 1e-21.
- **The program** says `unstable`, and exits with 1. Given a `max_stiffness` of 4e-8, it stiffens the
  root to 2.21e-8, against rule 6.
- **It takes a joint about 1e12 times softer than the rest.** A stiffness of 0 is refused, so a taper
  to nothing may well end in a number such as 1e-30. With that tip, 150 more of 300 short guides were
  flagged. Cones with weight at every point were fine, up to 10,000 points.

### For the owner to decide
- **A mistyped folder in `--out` is found only after solving.** With 100,000 guides, that was 96 s
  of work, and then exit code 3.
- **A groom that's renamed to `--out` during the run is overwritten,** since the check comes before
  the solving.

### Also tried, with no bug found
- 5,400 locks and ringlets, some flat or unevenly spaced, with nudges of 5, 45 and 120 degrees, and
  18,030 ringlets with even limits, against the review's simulation. None that passed settled away.
- Pins with `--decimals` 4, 5 and 6: 1,000 strands, simulated from the written points alone.
- One groom in cm, in mm, with z up, up to 1e9 m from the origin and with its points repeated, and
  with tolerances from 1e-12 to 0.1. No status changed.
- Nulls, strings and huge numbers in a strand's fields, and long or non-UTF-8 file names.
- Six runs at once with one `--out`, a groom replaced during a run, and closed standard streams.
- 100,000 guides of 32 points with `--decimals 6`, which took 109 s and under 450 MB.
