# Notes

## Open questions
- **Should a strand that topples still fail, if it would pass every trial?** It does today, against
  the intent of rule 6. The one known kind has a heavy kink that's shorter than the tolerance, and a
  tail 100,000 times lighter. Following every toppling strand to its end would mend that, but runs
  would take 1.5 to 2 times as long.

## Rules that must always hold
1. Every strand keeps its name, its place in the order and its number of points.
2. A strand's root never moves, and every pinned point is written exactly where it was sculpted.
3. No joint's stiffness is ever lowered, or raised beyond that joint's limit.
4. A strand that settles away from the sculpted shape is flagged as unstable. Every other strand
   settles into that shape with just the rest points, pins and stiffnesses that are written for it.
5. No segment changes its length, but for what `--decimals` does to its two ends.
6. A strand is stiffened only if it needs to be, and each one that needs it is listed. It's flagged
   only if no stiffening within its limits holds it, but for the two margins in README.md.
7. No run destroys a sculpted groom, and the output file is never left half written.
8. `--decimals N` moves no coordinate by more than half a unit in the Nth place. It changes nothing
   in the file but `rest_points`, and nothing in the list or the exit code. Without it, no point is
   rounded, and no time goes to rounding.
9. A joint with no weight beyond it never decides a status, however soft it is. It's stiffened along
   with the others, by the same factor.

## Other rules

### The input
- One bad strand refuses the whole file, and nothing is written.
- An unknown field is refused. An output file is therefore refused as an input, and can't be
  corrected twice.
- Strands may share a name. The list's index, which counts from 0, tells them apart.
- Points may be repeated, but a strand with all of its points in one place is refused.
- A joint that's already above its limit is refused, even if it can't bend. So is a list that
  doesn't have one value above 0 for each joint.
- A `pinned_points` has to be whole, as `2` and `2.0` are. The groom's has to be in range only for
  the strands that use it.

### The stability test
- A strand with nothing left to bend is stable. That includes one whose free points all lie on its
  last pinned point, unless its weight overflows.
- A strand fails if gravity would bend one of its joints by half a turn, or if it hasn't come to
  rest after 1,000 steps, or after n times as many that are n times finer.
- A strand whose sculpted shape is an unstable balance fails as soon as a nudge lets it slide below
  that shape's energy, and ten times the tolerance away.

### Stiffening
- The least factor that holds is found to within 2%. Once the headroom is added, each raised joint
  is rounded up to three digits, and its limit comes before both. A strand that would fall again
  with the headroom gets a factor that holds, unpadded and unrounded.
- A `needed_stiffness` is the limits of the joints that can bend, times one factor that's found the
  same way. If no stiffness at all would hold a strand, as when its weight overflows, it has none,
  and the list says `unknown`.

### The output
- An `--out` that's a folder, can't be read or can't be created exits with 3 before solving. One
  that's `/dev/stdout` or `/dev/stderr` may be redirected to any file but the groom. But if the
  groom came from standard input or a pipe, that file too has to be empty or an earlier output.
- The list goes to standard output, after the JSON if that goes there too.
- `--decimals` rounds a coordinate's exact binary value. So 0.125 is a tie, but 2.675, which is
  really a little less, is 2.67 to two places. N is written as an integer, so `4.0` is refused.
- A strand that `--decimals` would shrink to a single point isn't rounded, whatever the tolerance.
  What isn't rounded is written just as it is without that option, even a `-0.0`.
