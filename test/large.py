#!/usr/bin/env python3
"""Runs the built program, $PROGRAM, on a whole head of hair and on one very long chain, and then
on both with pins and with a stiffness for each joint. The heads are rounded by --decimals too.

It checks the rules on the files themselves, with physics of its own. Arguments can set the number
of strands and the chain's number of points.
"""
import json
import math
import os
import random
import subprocess
import sys
import time
from decimal import ROUND_HALF_UP, Decimal

GRAVITY = [0, -9.81, 0]


def add(a, b, scale=1.0):
    return [x + y * scale for x, y in zip(a, b)]


def cross(a, b):
    return [a[1] * b[2] - a[2] * b[1], a[2] * b[0] - a[0] * b[2], a[0] * b[1] - a[1] * b[0]]


def rotate(vector, turn):
    """Rodrigues' formula, where turn is an axis times an angle."""
    angle = math.hypot(*turn)
    if angle == 0:
        return vector
    axis = [x / angle for x in turn]
    across = cross(axis, vector)
    return add(add(vector, across, math.sin(angle)), cross(axis, across), 1 - math.cos(angle))


def guide(name, point_count, rng):
    """A wavy strand of human hair that leaves a round scalp and curves over, in SI units."""
    around, height = rng.uniform(0, math.tau), rng.random()
    radius = math.sqrt(1 - height * height)
    normal = [radius * math.cos(around), height, radius * math.sin(around)]
    length, fall, waves = rng.uniform(0.02, 0.3), rng.uniform(0, 8), rng.uniform(0, 30)
    points = [[0.09 * x for x in normal]]
    for i in range(point_count - 1):
        along = i / (point_count - 1)
        wave = [math.cos(waves * along), 0, math.sin(waves * along)]
        heading = add(add(normal, [0, -1, 0], fall * along), wave, 0.4)
        points.append(add(points[-1], heading, length / (point_count - 1) / math.hypot(*heading)))
    return dict(name=name, points=points, mass=6.5e-6 * length, stiffness=8e-9, max_stiffness=4e-8)


def tapered(strand, rng):
    """The strand with pins, softer toward its tip, and with room to stiffen just its root third."""
    joint_count = len(strand["points"]) - 1
    stiffness = [8e-9 * (1 - 0.8 * i / joint_count) for i in range(joint_count)]
    limit = [own * 5 if i < joint_count / 3 else own for i, own in enumerate(stiffness)]
    return dict(strand, pinned_points=rng.randint(1, 4), stiffness=stiffness, max_stiffness=limit)


def at_each_joint(stiffness, strand):
    return stiffness if isinstance(stiffness, list) else [stiffness] * (len(strand["points"]) - 1)


def check_balance(strand, corrected):
    """Bending the rest shape by the sculpted shape's torques has to give the sculpted shape."""
    points, rest_points = strand["points"], corrected["rest_points"]
    lengths = [math.dist(a, b) for a, b in zip(points, points[1:])]
    shares = [(a + b) / 2 for a, b in zip([0] + lengths, lengths + [0])]
    mass_per_length = strand["mass"] / sum(lengths)
    stiffness = at_each_joint(corrected["stiffness"], strand)
    last_pin = corrected.get("pinned_points", 1) - 1
    axes, position = [[1, 0, 0], [0, 1, 0], [0, 0, 1]], rest_points[last_pin]
    for joint in range(last_pin, len(lengths)):
        lever = [0, 0, 0]
        for i in range(joint + 1, len(points)):
            lever = add(lever, add(points[i], points[joint], -1), shares[i] * mass_per_length)
        bend = [x * shares[joint] / stiffness[joint] for x in cross(lever, GRAVITY)]
        axes = [rotate(axis, bend) for axis in axes]
        for axis, amount in zip(axes, add(rest_points[joint + 1], rest_points[joint], -1)):
            position = add(position, axis, amount)
        assert math.dist(position, points[joint + 1]) < 1e-12, strand["name"]


def solve(strands, *options):
    with open("groom.json", "w") as file:
        file.write(json.dumps({"strands": strands}))
    start = time.monotonic()
    command = [os.environ["PROGRAM"], "groom.json", "-o", "rest.json", *options]
    run = subprocess.run(command, capture_output=True, text=True)
    assert run.stderr == "", run.stderr
    print(f"{time.monotonic() - start:.1f} s for {run.stdout.splitlines()[-1]}")
    with open("rest.json") as file:
        results = json.load(file)["strands"]

    assert [result["name"] for result in results] == [strand["name"] for strand in strands]
    for strand, result in zip(strands, results):
        assert len(result["rest_points"]) == len(strand["points"])
        pins = strand.get("pinned_points", 1)
        assert result.get("pinned_points") == (pins if pins > 1 else None)
        assert result["rest_points"][:pins] == strand["points"][:pins]
        own, written, limit = (
            at_each_joint(stiffness, strand)
            for stiffness in (strand["stiffness"], result["stiffness"], strand["max_stiffness"])
        )
        assert len(written) == len(own) and all(a <= b <= c for a, b, c in zip(own, written, limit))
        assert (written != own) == (result["status"] == "stiffened")

    listed = [line.split()[1] for line in run.stdout.splitlines()[1:-1]]
    assert listed == [result["name"] for result in results if result["status"] != "stable"]
    assert run.returncode == any(result["status"] == "unstable" for result in results)
    return results


def check_rounding(strands, results, decimals):
    """Each strand is rounded exactly, or not at all. Returns how many unflagged ones aren't."""
    unit, unrounded_count = Decimal(10) ** -decimals, 0
    for exact, written in zip(results, solve(strands, "--decimals", str(decimals))):
        pins, points = exact.get("pinned_points", 1), exact["rest_points"]
        rounded = points[:pins] + [
            [float(Decimal(x).quantize(unit, ROUND_HALF_UP)) for x in point] for point in points[pins:]
        ]
        if exact["status"] == "unstable":
            assert written == exact, exact["name"]
        elif written != dict(exact, rest_points=rounded):
            assert written == exact, exact["name"]
            unrounded_count += 1
    return unrounded_count


def check_bad_folder(strands):
    """An --out that has no folder is refused in a small part of the time that solving takes."""
    start = os.times().children_user
    solve(strands)
    solving_time = os.times().children_user - start
    for out, reason in ("nowhere/a", "no such file or folder"), ("groom.json/a", "it isn't a folder"):
        start = os.times().children_user
        command = [os.environ["PROGRAM"], "groom.json", "-o", out]
        run = subprocess.run(command, capture_output=True, text=True)
        assert (run.returncode, run.stdout, run.stderr) == (3, "", f'hair-rest: "{out}": {reason}\n')
        assert os.times().children_user - start < solving_time / 4, f"{out} was refused too late"


strand_count, chain_points = map(int, sys.argv[1:] or [5000, 20000])
rng = random.Random(1)
head = [guide(f"guide_{i}", 32, rng) for i in range(strand_count)]
check_bad_folder(head[:500])
for strands in head, [tapered(strand, rng) for strand in head[: strand_count // 5]]:
    results = solve(strands)
    assert {result["status"] for result in results} == {"stable", "stiffened", "unstable"}
    for strand, result in zip(strands[:500], results):
        if result["status"] != "unstable":
            check_balance(strand, result)

    # In meters, six decimals suit all of these strands, and one suits none.
    assert check_rounding(strands[:1000], results, 6) == 0
    holding_count = sum(result["status"] != "unstable" for result in results[:200])
    assert check_rounding(strands[:200], results, 1) == holding_count

# An upright column of unit weight and length stands at a stiffness of 1 / 7.837.
column = [[0, i / (chain_points - 1), 0] for i in range(chain_points)]
[result] = solve([dict(name="column", points=column, mass=1 / 9.81, stiffness=0.01, max_stiffness=1)])
assert 1.1 <= result["stiffness"] * 7.837 <= 1.14, result["stiffness"]

# Pinned to half its height, it needs an eighth of that, and its pinned joints need nothing.
pins = chain_points // 2
stiffness = [0.001] * (chain_points - 1)
pinned = dict(name="pinned", points=column, mass=1 / 9.81, pinned_points=pins)
[result] = solve([dict(pinned, stiffness=stiffness, max_stiffness=1)])
assert result["stiffness"][: pins - 1] == stiffness[: pins - 1]
assert all(1.1 <= joint * 8 * 7.837 <= 1.14 for joint in result["stiffness"][pins - 1 :])
