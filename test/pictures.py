#!/usr/bin/env python3
"""Reads the built program's pictures, and checks them against geometry and known statistics."""
import math
import os
import statistics
import subprocess
from xml.etree import ElementTree

SVG = "{http://www.w3.org/2000/svg}"
WIDTH, HEIGHT = 26, 15  # How far a slanted side of a tile goes across and down.


def draw(sides, seed):
    """Returns each tile as a list of corners."""
    command = [os.environ["PROGRAM"], *map(str, sides), "--seed", str(seed)]
    picture = ElementTree.fromstring(subprocess.check_output(command))
    return [
        [tuple(map(int, point.split(","))) for point in polygon.get("points").split()]
        for polygon in picture.iter(SVG + "polygon")
    ]


def check_cover(sides):
    """If the tiles all turn the same way and their sides cancel out, leaving only the walls, then
    each point of the room is under exactly one tile."""
    steps = [(WIDTH, HEIGHT), (0, 2 * HEIGHT), (-WIDTH, HEIGHT)]
    steps += [(-dx, -dy) for dx, dy in steps]
    unmatched = set()
    for tile in draw(sides, seed=1):
        (x0, y0), (x1, y1), (x2, y2), _ = tile
        assert (x1 - x0) * (y2 - y1) > (y1 - y0) * (x2 - x1), f"{tile} isn't clockwise"
        for start, end in zip(tile, tile[1:] + tile[:1]):
            assert (end[0] - start[0], end[1] - start[1]) in steps, f"{tile} isn't a lozenge"
            assert (start, end) not in unmatched, f"{tile} overlaps another tile"
            if (end, start) in unmatched:
                unmatched.remove((end, start))
            else:
                unmatched.add((start, end))

    a, b, c = sides
    walls, at = set(), (0, -2 * HEIGHT * c)
    for length, (dx, dy) in zip([a, c, b, a, c, b], steps):
        for _ in range(length):
            walls.add((at, (at[0] + dx, at[1] + dy)))
            at = (at[0] + dx, at[1] + dy)
    assert unmatched == walls, f"{sides} isn't covered exactly"


def cube_count(sides, seed):
    """Each cube lifts one top face by the length of a side. Only the top faces are that wide."""
    a, b, _ = sides
    tops = [tile for tile in draw(sides, seed) if max(tile)[0] - min(tile)[0] == 2 * WIDTH]
    when_empty = HEIGHT * a * b * (a + b) // 2
    return (when_empty - sum(min(tile)[1] for tile in tops)) / (2 * HEIGHT)


def check_cube_counts(sides, floors):
    """MacMahon's formula gives the exact mean and variance over all tilings. The limits are four
    standard errors."""
    a, b, c = sides
    mean, variance = a * b * c / 2, a * b * c * (a + b + c) / 12
    counts = [cube_count(sides, seed) for seed in range(floors)]
    mean_error = (statistics.mean(counts) - mean) / math.sqrt(variance / floors)
    variance_error = (statistics.variance(counts) / variance - 1) / math.sqrt(2 / (floors - 1))
    print(f"{sides}: mean is off by {mean_error:.2f} errors, variance by {variance_error:.2f}")
    assert abs(mean_error) < 4 and abs(variance_error) < 4


for room in [(1, 1, 1), (1, 1, 200), (90, 2, 1), (5, 30, 17), (48, 48, 48), (100, 90, 110)]:
    check_cover(room)

check_cube_counts((8, 12, 16), floors=1000)
check_cube_counts((64, 64, 20), floors=100)
