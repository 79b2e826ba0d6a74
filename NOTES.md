# Notes

## Open questions
- **Which simulator will load the strands?** The spec names none, so the files are JSON, and the
  physics is the rod that README.md describes. A rest shape is exact only for that rod. A simulator
  that twists more easily than it bends will settle differently. One that pins the first segment
  misses by far more than the tolerance: typically 4% of a strand's length with 32 points, and 14%
  with 8. The command would need a pinned root of its own for such a simulator.
- **Should every strand need some headroom?** A curl can have more than one shape to settle in, and
  which it falls into depends on the simulator's damping. The stability test tries three kinds, but
  no real swing. In a separate simulator, a curl that only just passed sometimes needed 2% more
  stiffness. A stiffened strand has 10% more, unless its limit is in the way, but a `stable` one may
  have none. Asking it of all would stiffen or flag some strands that do hold.
- **Should the command stiffen a strand, or only list it?** It does both, since the spec has a limit
  on raising stiffness. A strand that gives no limit is never stiffened.
- **What should be written for a strand that is unstable even at its limit?** It's written as it was
  sculpted, with its own stiffness, and flagged. A rest shape that doesn't hold can flip the strand
  somewhere stranger than a plain droop.
- **Should the output be able to go down a pipe?** With `--out /dev/stdout`, the list follows the
  JSON on the same stream, so the whole isn't valid JSON. The list could go to standard error then.

## Rules that must always hold
1. Every strand keeps its name, its place in the order and its number of points.
2. A strand's root never moves.
3. Stiffness is never raised beyond the artist's limit, and is never lowered.
4. A strand that settles away from the sculpted shape is flagged as unstable.
5. Gravity pulls every other strand into the sculpted shape, and no segment changes its length.
6. A strand is stiffened only if it needs to be, and each one that needs it is listed.
7. The sculpted file is never overwritten, and the output file is never left half written.

## Other rules
- A stiffened strand gets the least stiffness that holds, found to within 2%, plus 10% of headroom,
  rounded up to three digits. The artist's limit comes before the headroom.
- A strand also fails the stability test if gravity would bend one of its joints by half a turn, or
  if it hasn't come to rest after 1,000 steps.
- If no stiffness at all would hold a strand, as when its weight overflows, it has no
  `needed_stiffness`, and the list says `unknown`.
- Strands may share a name. The list's index, which counts from 0, tells them apart.
- Points may be repeated, but a strand with all of its points in one place is refused.
- A stiffness that's already above its `max_stiffness` is refused, and so is an unknown field. An
  output file is therefore refused as an input, and can't be corrected twice.
- Standard input and pipes don't say which file their groom came from, so with those, `--out` has
  to be new, empty or an earlier output. With a groom that's named, it may be any other file.
- One bad strand refuses the whole file, and nothing is written.
