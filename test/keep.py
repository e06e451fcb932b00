#!/usr/bin/env python3
"""Runs --keep at real sizes, and checks its answers against the plan's geometry and a matching."""
import collections
import os
import pathlib
import random
import subprocess
from xml.etree import ElementTree

SVG = "{http://www.w3.org/2000/svg}"
WIDTH, HEIGHT = 26, 15  # How far a slanted side of a tile goes across and down.
LETTERS = {"#f0cf8e": "L", "#4fa3a5": "M", "#1f4a63": "D", "#9a9a9a": "X"}


def run(sides, *options, cores=None, seconds=5):
    command = [os.environ["PROGRAM"], *map(str, sides), *map(str, options)]
    env = os.environ | ({"STET_CORES": str(cores)} if cores else {})
    return subprocess.run(command, capture_output=True, text=True, timeout=seconds, env=env)


def cells_of(plan):
    """Returns each triangle's letter by its row and column."""
    rows = [line for line in plan.splitlines() if not line.startswith("#")]
    return {(r, c): mark for r, row in enumerate(rows) for c, mark in enumerate(row) if mark != " "}


def save(cells):
    rows = collections.defaultdict(str)
    for (row, column), mark in sorted(cells.items()):
        rows[row] = rows[row].ljust(column) + mark
    pathlib.Path("room.txt").write_text("\n".join(rows.values()))


def points_up(sides, cell):
    return (sum(cell) + sides[0]) % 2 == 1


def other_half(sides, cell, letter):
    step = 1 if points_up(sides, cell) else -1
    down, right = {"L": (step, 0), "M": (0, step), "D": (0, -step)}[letter]
    return (cell[0] + down, cell[1] + right)


def cells_of_picture(sides, picture):
    """Turns the picture a quarter turn clockwise, and finds the triangles under each shape."""
    a, b, _ = sides
    cells = {}
    for group in ElementTree.fromstring(picture).iter(SVG + "g"):
        for polygon in group.findall(SVG + "polygon"):
            points = [tuple(map(int, point.split(","))) for point in polygon.get("points").split()]
            for triangle in [points] if len(points) == 3 else [points[:3], points[2:] + points[:1]]:
                across, down = map(sum, zip(*triangle))
                cell = (across // (3 * WIDTH) + b, a + b - 1 - down // (3 * HEIGHT))
                assert cell not in cells, f"two shapes cover {cell}"
                cells[cell] = LETTERS[group.get("fill")]
    return cells


def check_floor(sides, marks, floor):
    assert floor.keys() == marks.keys()
    for cell, letter in floor.items():
        assert letter in ("LMD" if marks[cell] == "." else marks[cell]), f"{cell} is wrong"
        assert letter in "XO" or floor[other_half(sides, cell, letter)] == letter, f"{cell} is half"


def can_be_tiled(sides, marks, floor):
    """Starts from the tiles of some floor that still fit, and looks for augmenting paths."""
    bare = {cell for cell, mark in marks.items() if mark == "."}
    mate = {cell: other_half(sides, cell, floor[cell]) for cell in bare}
    mate = {cell: other for cell, other in mate.items() if other in bare}
    for start in [cell for cell in bare if cell not in mate and points_up(sides, cell)]:
        came_from, waiting, end = {}, collections.deque([start]), None
        while waiting and not end:
            cell = waiting.popleft()
            for other in (other_half(sides, cell, letter) for letter in "LMD"):
                if other in bare and other not in came_from:
                    came_from[other] = cell
                    if other in mate:
                        waiting.append(mate[other])
                    else:
                        end = other
        while end:
            cell = came_from[end]
            mate[end], mate[cell], end = cell, end, mate.get(cell)
    return len(mate) == len(bare)


def furnished(sides, floor, rng):
    """Grows crooked arms of fixture and of the floor's own tiles from the walls. Then it breaks a
    few tiles, so that the fixtures aren't whole lozenges and there may be no way to finish."""
    marks = dict.fromkeys(floor, ".")

    def beside(cell):
        return [other_half(sides, cell, letter) for letter in "LMD"]

    walls = [cell for cell in floor if not all(other in floor for other in beside(cell))]
    for _ in range(rng.randrange(1, 8)):
        cell, is_fixture = rng.choice(walls), rng.random() < 0.5
        for _ in range(rng.randrange(60 * min(sides))):
            for half in [cell, other_half(sides, cell, floor[cell])]:
                marks[half] = "X" if is_fixture else floor[cell]
            cell = rng.choice([other for other in beside(cell) if other in floor])

    edge = [c for c in floor if marks[c] == "." and any(marks.get(n) != "." for n in beside(c))]
    for up in [True, False] * rng.randrange(4):
        if choices := [cell for cell in edge if points_up(sides, cell) == up]:
            marks[rng.choice(choices)] = "X"
    return marks


def add_drain(sides, marks, cell, letter):
    marks[cell] = marks[other_half(sides, cell, letter)] = "O"


def drained(sides, floor, rng):
    """Furnishes the room, and puts a drain anywhere that's left."""
    marks = furnished(sides, floor, rng)
    bare = [cell for cell in marks if marks[cell] == "."]
    places = [(c, way) for c in bare for way in "LMD" if marks.get(other_half(sides, c, way)) == "."]
    if places:
        add_drain(sides, marks, *rng.choice(places))
    return marks


def usual_floor(sides):
    return cells_of(run(sides, "--seed", 1, "--plan", seconds=60).stdout)


def check_random_marks(sides, furnish, tries):
    floor, finished = usual_floor(sides), 0
    for seed in range(tries):
        marks = furnish(sides, floor, random.Random(seed))
        save(marks)
        plan = run(sides, "--seed", seed, "--keep", "room.txt", "--plan")
        if not can_be_tiled(sides, marks, floor):
            assert (plan.returncode, plan.stdout) == (1, "") and "cannot be tiled" in plan.stderr
            continue

        assert plan.returncode == 0, f"{sides}, seed {seed}: {plan.stderr}"
        check_floor(sides, marks, cells_of(plan.stdout))
        picture = run(sides, "--seed", seed, "--keep", "room.txt").stdout
        assert cells_of_picture(sides, picture) == cells_of(plan.stdout.replace("O", "X"))
        finished += 1
    print(f"{sides}: {finished} of {tries} could be finished")
    assert 0 < finished < tries


def check_large_room(sides, furnish):
    """These rooms are large enough to be split, and STET_CORES splits them on any machine."""
    floor = usual_floor(sides)
    save(dict.fromkeys(floor, "."))
    dotted = run(sides, "--seed", 1, "--keep", "room.txt", "--plan", seconds=60)
    assert cells_of(dotted.stdout) == floor

    rng = random.Random(1)
    while not can_be_tiled(sides, marks := furnish(sides, floor, rng), floor):
        pass
    save(marks)
    options = ["--seed", 7, "--keep", "room.txt", "--plan"]
    plans = {run(sides, *options, "--threads", n, cores=n, seconds=60).stdout for n in [1, 2, 3, 4]}
    assert len(plans) == 1
    check_floor(sides, marks, cells_of(*plans))

    assert run(sides, *options, "--out", "plan.txt", seconds=60).returncode == 0
    assert {pathlib.Path("plan.txt").read_text()} == plans


def check_drains(sides, marks, cells):
    for cell in cells:
        for letter in "LMD":
            room = dict(marks)
            add_drain(sides, room, cell, letter)
            save(room)
            plan = run(sides, "--seed", 1, "--keep", "room.txt", "--plan")
            assert plan.returncode == 0, f"{letter} at {cell}: {plan.stderr}"
            check_floor(sides, room, cells_of(plan.stdout))


def check_unlikely_drains():
    """A tile would almost never lie as most of these drains do, but they take no longer."""
    sides = (48, 48, 48)
    marks = dict.fromkeys(usual_floor(sides), ".")
    check_drains(sides, marks, [(3, 51), (47, 6), (92, 139)])

    # Fixtures along two walls leave just two paths of slanted tiles, which are far apart. Either of
    # them could go out of its way to the drain.
    for row in [0, 95]:
        marks.update({(row, column): "X" for column in range(50, 141, 2)})
    check_drains(sides, marks, [(47, 95), (47, 80)])


for furnish in [furnished, drained]:
    check_random_marks((5, 7, 6), furnish, tries=100)
    check_random_marks((70, 3, 9), furnish, tries=20)
    check_random_marks((48, 48, 48), furnish, tries=12)
    check_large_room((20, 170, 90), furnish)
check_large_room((120, 120, 120), furnished)
check_unlikely_drains()
