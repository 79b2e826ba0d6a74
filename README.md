# hair-rest

Sculpted hair droops as soon as physics is switched on. `hair-rest` is a command that corrects for
that. It reads a *groom*, which is a set of sculpted guide strands, and finds each strand's *rest
shape*: the unloaded shape that gravity pulls into exactly the sculpted one. Give a simulator the
rest shapes, and the hair hangs as the artist styled it.

A soft strand can still fall out of its style. So the command nudges each one to see whether it comes
back, stiffens those that don't, up to the artist's limit, and flags the ones that still won't hold.

## Correcting a groom

[examples/groom.json](examples/groom.json) has three strands, in meters and kilograms:

```json
{
  "gravity": [0, -9.81, 0],
  "strands": [
    {
      "name": "fringe",
      "points": [[0, 0.08, 0.05], [0, 0.09, 0.07], [0.005, 0.085, 0.09], [0.01, 0.065, 0.1]],
      "mass": 4.3e-7,
      "stiffness": 8e-9
    },
    {
      "name": "quiff",
      "points": [[0, 0.09, 0.03], [0, 0.13, 0.04], [0, 0.16, 0.07], [0.01, 0.17, 0.11]],
      "mass": 8.2e-7,
      "stiffness": 8e-9,
      "max_stiffness": 4e-8
    },
    {
      "name": "spike",
      "points": [[0, 0.1, 0], [0, 0.17, 0], [0, 0.24, 0], [0, 0.31, 0]],
      "point_masses": [2.3e-7, 4.6e-7, 4.6e-7, 2.3e-7],
      "stiffness": 8e-9,
      "max_stiffness": 4e-8
    }
  ]
}
```

From the top of this project, build the command and run it on that groom. `--decimals 6` is
optional, and keeps the numbers short.

```sh
stet build -o tmp/hair-rest
tmp/hair-rest examples/groom.json --out tmp/rest.json --decimals 6
```

It prints a list of the strands that were too soft, and exits with 1, since one of them still is:

```text
index  strand  status     stiffness  limit  needs
    1  quiff   stiffened  8e-9       4e-8   1.66e-8
    2  spike   unstable   8e-9       4e-8   8.95e-8
3 strands: 1 stable, 1 stiffened, 1 unstable
```

`stiffness` and `limit` are what the artist gave. **`needs` is a stiffness at which the strand
holds,** and is usually about 10% more than the least that would do.
- The fringe holds as it is, so it isn't listed.
- The quiff needs 1.66e-8. That's within its limit, so it has been given that.
- The spike needs 8.95e-8, which is over its limit, so it's left as it was sculpted. To have it
  corrected, raise its `max_stiffness` to that and run the command again.

If the joints that can bend differ, a column has the least and the greatest, as in `1.5..2.6`.

The command writes this to tmp/rest.json, all on one line. A simulator should use each strand's
`rest_points` and `stiffness`. The fringe's tip now rests 14 mm higher, so that it sags into place.

```json
{"gravity":[0,-9.81,0],"strands":[
  {"name":"fringe","status":"stable","mass":4.3e-7,"stiffness":8e-9,
   "rest_points":[[0,0.08,0.05],[-0.000232,0.093195,0.068051],
                  [0.004911,0.094691,0.088577],[0.011177,0.079285,0.104337]]},
  {"name":"quiff","status":"stiffened","mass":8.2e-7,"stiffness":1.66e-8,
   "rest_points":[[0,0.09,0.03],[-0.000687,0.131158,0.027648],
                  [-0.002597,0.173507,0.029356],[0.005564,0.211416,0.04657]]},
  {"name":"spike","status":"unstable","point_masses":[2.3e-7,4.6e-7,4.6e-7,2.3e-7],
   "stiffness":8e-9,"needed_stiffness":8.95e-8,
   "rest_points":[[0,0.1,0],[0,0.17,0],[0,0.24,0],[0,0.31,0]]}]}
```

It's proved that every strand keeps its name, its order, its number of points and its root, and that
no stiffness goes over its limit. The physics is only tested, and can still pass a strand that would
fall. [The last section](#whats-proved-and-whats-tested) has the details.

## Options and exit codes

| Argument | Meaning |
|-|-|
| `GROOM` | The sculpted strands, or `-` for standard input |
| `-o`, `--out FILE` | Where to write the corrected strands |
| `--nudge DEGREES` | How far the stability test turns each tip. It's 5 by default |
| `--tolerance FRACTION` | How far a point may settle from its place, in strand lengths. It's 0.001 by default |
| `--decimals N` | Rounds the rest points to N places, from 0 to 15, for a [smaller file](#smaller-files) |

The command exits with 0 if every strand holds, 1 if some are unstable (the file is still written),
2 for a bad argument or input, and 3 if it can't write its output.

The file that `--out` names has to be new, empty or an earlier output. One that holds anything else
exits with 2, and one whose folder is missing exits with 3, both before solving. What it holds is
checked again just before writing, so only a file that's put there during the write itself can be
lost.

## The files

The input is JSON, like [examples/groom.json](examples/groom.json). It has a list of `strands`, and
may have a `gravity`, which is `[0, -9.81, 0]` by default. Any consistent units will do, but a scene
that isn't in meters, or whose y axis isn't up, has to give its gravity. It may also have
`pinned_points`, for all strands that give none.

| A strand's field | Meaning |
|-|-|
| `name` | Any text |
| `points` | Two or more `[x, y, z]`, from the root to the tip |
| `mass` or `point_masses` | The whole strand's mass, spread evenly along it, or one for each point |
| `pinned_points` | How many points, from the root, are held where they were sculpted. It's 1 by default, and may be all of them |
| `stiffness` | Its bending stiffness, EI. A human hair's is about 8e-9 N·m² |
| `max_stiffness` | The artist's limit. Without one, the strand is never stiffened |

There's a joint at every point but the tip, and the first is the scalp's. `stiffness` and
`max_stiffness` may each be one number, for every joint, or a list with one for each. Stiffening
multiplies all the joints that can bend by one factor, and each stops at its own limit. So to keep
the tips soft, give them no room, as in `"stiffness": 1.5, "max_stiffness": [2.6, 1.5]`.

The output has the gravity and the same strands. Each has its `name` and its mass as they were
given, the `rest_points` and the `stiffness` to simulate with, its `pinned_points` if that's above
1, and a `status`:

- `stable`: it holds at its own stiffness. It's given no headroom and isn't listed, so **it may have
  next to nothing to spare.**
- `stiffened`: it holds at the higher stiffness that it's been given. That's usually 10% more than
  the least that holds, but **it may have little to spare** if its limits leave no room for that. A
  curl whose weak joints are at their limits can pass by under 2%, and fall elsewhere in a simulator
  whose air differs slightly.
- `unstable`: no stiffening within its limits holds it, so its points and its stiffness are left as
  they were sculpted. Its `needed_stiffness` is a `max_stiffness` at which it would hold.

Two margins can get a sound strand stiffened or flagged:
- A strand may count as falling if it would fall with every joint 0.1% softer or stiffer.
- Some curls hold, and then fall again when they're stiffer. Not every factor can be tried, so a
  range of factors that hold may be missed if its top is under 1.25 times its bottom.

`stiffness` and `needed_stiffness` are single numbers, unless the strand gave a list for its
stiffness or its limit. Then both are lists, in which a joint that can't bend keeps its own.

## Smaller files

`--decimals N` rounds the coordinates in `rest_points` to N places, in the scene's units: to the
nearest, and an exact tie away from zero. There are no trailing zeros, and a rounded zero has no
sign. Segments' lengths change a little. The rest of the file, the list and the exit code don't.

These keep all of their digits:
- The root and the other pinned points, which have to stay where they were sculpted.
- An unstable strand, which is written as it was sculpted.
- A strand that would fail the stability test once it's rounded. The list doesn't mention it.

So too few decimals save nothing. For 10,000 guides of 2 to 30 cm, in meters, a file of 23 MB became
14 MB with six decimals, 13 MB with five, 16 MB with four and 23 MB with three.

The rounded strands are tested again. That about doubles the time if they're all stable, and adds
about a sixth if half of them need stiffening, which takes far longer than one test.

## The physics

A strand is a chain of rigid segments with its mass at the points. At each joint, and at the scalp,
a spring resists bending and twisting alike, with a torque per radian of that joint's EI over the mean
length of the two segments that it joins (the scalp's counts as 0). The scalp holds the first
segment's *rest* direction, so gravity bends that segment too. Pinned points never move, and the
first joint that can bend is at the last of them, with its usual spring. A joint with no weight
beyond it never decides a status: it's simulated with the stiffness of the last joint that has some.

Summing torques backward from the tip gives each joint's bend under gravity, and undoing those bends
gives the rest shape. The stability test then bends the sculpted strand's free part in four directions
in turn, and each time lets it sink slowly until it stops. It also lets it go from its rest shape
three times, since where a curl falls depends on what slows it: a drag on each segment's turning,
friction in the joints, or air, which includes 1% of the first kind. Each time, every point has to
settle within the tolerance of its sculpted place. That's a fraction of the whole strand's length,
pinned or not. A fall is followed again in finer steps if their error could change where it ends.

To save time, a strand fails at once if it *topples*, which is to slide well away from a sculpted
shape that's an unstable balance.

## How long it takes

On four cores, 5,000 guides of 32 points take about 7 seconds if half of them need stiffening, and
100,000 a little over two minutes. 5,000 stable ones take under a second. Long, limp hair is slower,
at about 3 seconds for 300 guides of 0.3 to 1.5 m. Time grows in step with the points, though the
limits of floating-point arithmetic may slow a single strand of over 60,000. An upright column of
200,000 takes about 6 seconds.

## What's proved and what's tested

### Proved

The proofs run from the groom as it was read to the JSON and the list that are handed over for
writing.
- Every strand keeps its name, its place in the order, its number of points and its masses. The
  groom keeps its gravity.
- The root and every other pinned point are exactly where they were sculpted. `pinned_points` is
  written when it's above 1, and only then.
- No joint's stiffness is ever lowered, or raised beyond that joint's limit. A `stiffened` strand has
  at least one joint raised, and no other strand has any.
- A stiffness is written as a list when the strand gave a list for its stiffness or its limit, and
  only then. It has a value for each joint, and a joint that can't bend keeps its own.
- A strand is stiffened or flagged as `unstable` only if it fails the stability test at its own
  stiffness. It's flagged only if it also fails with every joint that can bend at its limit.
- A flagged strand keeps its sculpted points and its stiffness.
- A strand passes the test at its `needed_stiffness`. That's above the limit at some joint, and isn't
  below it at any joint that can bend.
- The list has one row for each stiffened or flagged strand, in order. Its indexes, names, statuses
  and counts match the file.
- Once the file and the list are written, the exit code is 1 if a strand is flagged, and otherwise 0.
  If the groom is refused or the output can't be written, it's 2 or 3.
- `--decimals` changes nothing in the file but `rest_points`, and nothing in the list.
- With `--decimals`, a strand that isn't flagged goes unrounded only if rounding would make it fail
  the stability test, or leave it with no length to measure.
- No file is written but `--out`. Once the JSON is ready, a file that's there is checked to be empty
  or an earlier output, unless `--out` names standard output or standard error.
- Nothing is solved until `--out` has been seen to exist, or a save to it has been tried.

### Checked on every run

A strand that settles away from the sculpted shape in the command's own simulation, or never settles
there, is flagged. The stability test lets a strand go seven times: after each of four nudges, and
from its rest shape with each of three drags. Two things are proved about those trials:
- A strand that isn't flagged came to rest within the tolerance all seven times, with the rest
  points, pins and stiffnesses that are written for it. That goes for rounded points too.
- A strand fails the test only if it fails one of those trials, has no rest shape, or is seen to
  topple from an unstable balance. That's either as it is, or with 0.1% more or less weight.

**That simulation isn't proved, and it can still pass a strand that would fall:**
- Its steps have some error. Of 2,186 ringlets that were each given the very least stiffness that
  passes, 16 fell in much finer steps. All of those held with 0.1% less weight.
- A flat strand can fall along a knife's edge, where the slightest sideways push decides when it
  rolls over, and so where it ends. The test tries only one, a tilt of a hundredth of a degree.
- A weightless tip that's much limper or firmer than the rest trails differently in air, which can
  tip a curl that has little to spare.
- It can't show that a strand would survive a larger push, the swing of a real fall, or a simulator
  with another kind of rod or drag.

### Only tested

The physics is only tested. That covers the rest shape, the poses that a strand is let go from, and
where it settles. The tests compare it with two plain simulations, and with the textbook answers for
a cantilever's sag, a column that buckles under its own weight and a beam that rolls over sideways.

These are also tested, and not proved:
- Each joint bends by its own stiffness, only the free part bends, and a strand with nothing left to
  bend is stable.
- A joint with no weight beyond it decides no status.
- A strand that topples would also fail one of the trials. **There's a known exception,** which is
  stiffened or flagged needlessly: a heavy kink that's shorter than the tolerance, on a strand that
  otherwise weighs next to nothing.
- A `mass` is spread evenly along a strand, or along its rounded points.
- Segments keep their lengths unless they're rounded.
- Stiffening and `needed_stiffness` use one factor, which is little more than the least that holds.
- A flagged strand also fails between its own stiffness and its limits.
- `--decimals` rounds as exact arithmetic does, so no coordinate moves by more than half a unit in
  the last place.
- The arguments and the groom are read correctly, with their defaults and the groom's
  `pinned_points`.
- A failure exits with the right one of 2 and 3.
- The list is laid out as shown, with the right values in its three columns of stiffnesses.
- The checks on `--out` recognize a sculpted groom and a missing folder. The JSON reaches the disk,
  and a crash leaves the old output or the new one.
