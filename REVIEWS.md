# Reviews

## 2027-01-07, after `--decimals`

### Bug: a curl that only just passes can settle away, and isn't flagged
Run this with no options:

    {"strands": [{"name": "ringlet", "mass": 1.7e-6, "stiffness": 1.68e-8, "points": [
      [0.0326, 0, 0], [0.002, -0.0246, -0.0326], [-0.0324, -0.0492, -0.0039],
      [-0.0058, -0.0739, 0.0321], [0.0317, -0.0985, 0.0077], [0.0096, -0.1231, -0.0312]]}]}

- **The right answer** is `unstable`, and exit code 1, by SPEC.md and rules 4 and 5 of NOTES.md. Let
  go from its written rest points, in the very air that README.md gives, it settles into another
  curl. Point 3 ends at [-0.0313, -0.0985, -0.0575], which is 0.38 strand lengths from its place,
  and the tolerance is 0.001. A simulation written for this review finds that at three step sizes.
  So does the tests' `model.sink` with `spin: 0.01`, once its round is 50 times shorter (0.0002 of
  the length). With its usual round, it passes the strand too.
- **The program** says `stable`, and exits with 0. With a `stiffness` of 8e-9 and a `max_stiffness`
  of 1.68e-8, it says `stiffened`.
- **It's rare.** Of 1,887 strands chosen to pass only just, 13 settled away in the review's
  simulation: 7 in air, 3 with friction in the joints and 3 with drag on the segments. (It left
  about 280 others still creeping, and so unjudged.) Each of the 13 was wrong over at most about
  0.4% of stiffness. None was seen among 6,500 strands with their full headroom, or among 2,578
  ringlets at a human hair's stiffness and a limit of five times that.

### For the owner to decide
These are as README.md or NOTES.md says, but could hurt a user.
- **`--decimals` can round nothing, and not say so.** With `--decimals 3`, examples/groom.json keeps
  every digit. Pins never lose theirs. The ticket has neither exception. It's NOTES.md's open question.
- **`--out` replaces another sculpted groom without a word.** After `hair-rest a.json -o b.json`,
  the sculpted b.json is gone. Piped input is refused in the same case.
- **A `stable` strand may have nothing to spare,** and isn't listed. The ringlet above is flagged at
  1.677e-8. README.md's list of statuses warns only of `stiffened` ones.
- **A very long strand is slow to stiffen.** An upright column takes 1.3 s with 55,000 points, 26 s
  with 70,000 and 91 s with 200,000. README.md blames "rounding", which now reads as `--decimals`,
  but these runs didn't use that.

### Also tried, with no bug found
- The 16 given cases, and the edges of each option.
- `--decimals` 0 to 15 on 60,000 coordinates with many ties, against exact decimals.
- 2,200 curls and random chains, each at 80 or more stiffnesses. None held and then failed when
  stiffer. Four shapes at 32 to 2,048 points, whose needed stiffness converges.
- Repeated points, extreme masses and stiffnesses, pins, uneven limits and long hanging hair.
- Control characters in names, repeated keys, a byte order mark, a file cut short or given twice,
  and an output given as input.
- `--out` as the groom by a link or `..`, as a pipe or redirected standard output, on a full device
  and over a file size limit.
