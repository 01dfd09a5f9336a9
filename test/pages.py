#!/usr/bin/env python3
"""Reads the built program's pages as a game would, and compares them with its single atlas.

It does so with and without --power-of-two.
"""
import math
import os
import random
import re
import subprocess

from saved import read_folder


def run(*options):
    command = [os.environ["PROGRAM"], "list", "out", *map(str, options)]
    return subprocess.run(command, capture_output=True, text=True)


def read_levels(padding):
    """Returns the pictures, and each level's page, padded square and padded pixels."""
    files, places = read_folder("out", padding)

    # Every run is into one folder, so this finds any page that's stale.
    assert set(os.listdir("out")) == {"atlas.txt", *files}

    pictures, levels = list(files.values()), {}
    for key, (x, y, size, page) in places.items():
        left, top, side = x - padding, y - padding, size + 2 * padding
        pixels = [row[3 * left:3 * (left + side)] for row in pictures[page][top:top + side]]
        levels[key] = (page, (left, top, side), pixels)
    return pictures, levels


def round_up(length):
    return next(2 ** power for power in range(64) if 2 ** power >= length)


def check_page(rows, squares, limit, is_rounded):
    width, height = len(rows[0]) // 3, len(rows)
    assert max(width, height) <= limit
    taken = {
        (left + x, top + y) for left, top, side in squares for x in range(side) for y in range(side)
    }
    assert len(taken) == sum(side * side for _, _, side in squares), "levels overlap"
    xs, ys = zip(*taken)
    needed = max(xs) + 1, max(ys) + 1
    assert (min(xs), min(ys)) == (0, 0)
    assert (width, height) == (tuple(map(round_up, needed)) if is_rounded else needed)
    for y, row in enumerate(rows):
        unused = (row[3 * x:3 * x + 3] for x in range(width) if (x, y) not in taken)
        assert not any(map(any, unused)), "an unused pixel isn't black"


def check(textures, padding, limit, is_rounded):
    with open("list", "w") as file:
        for seed, (name, (size, group)) in enumerate(textures.items()):
            ending = f"group={group}" if group else ""
            print(name, "moss", size, 1, f"navy white seed={seed}", ending, file=file)
    assert run("-p", padding).returncode == 0
    [whole], expected = before = read_levels(padding)

    options = ["-p", padding]
    if is_rounded:
        options.append("--power-of-two")
        assert run(*options).returncode == 0
        [whole], levels = before = read_levels(padding)
        assert levels == expected, "a level moved or changed"
        check_page(whole, [square for _, square, _ in levels.values()], math.inf, is_rounded)

    result = run(*options, "--max-size", limit)
    if result.returncode == 2:
        assert read_levels(padding) == before
        limit = int(re.search(r"--max-size (\d+)$", result.stderr)[1])
        result = run(*options, "--max-size", limit)
    assert result.returncode == 0, result.stderr

    pictures, levels = read_levels(padding)
    assert list(levels) == list(expected)
    page_of = {}
    for (name, level), (page, _, pixels) in levels.items():
        assert pixels == expected[name, level][2], f"{name} looks different on its page"
        assert page_of.setdefault(textures[name][1] or name, page) == page, f"{name} is split off"
    for number, rows in enumerate(pictures):
        squares = [square for page, square, _ in levels.values() if page == number]
        check_page(rows, squares, limit, is_rounded)
    if max(len(whole), len(whole[0]) // 3) <= limit:
        assert (pictures, levels) == before


rng = random.Random(1)
for _ in range(60):
    groups = rng.choice([[None], [None, None, "cave", "sky"], [f"group-{n}" for n in range(9)]])
    names = [f"tile-{n}" for n in range(rng.randint(1, 40))]
    textures = {name: (1 << rng.randint(0, 5), rng.choice(groups)) for name in names}
    padding, limit = rng.choice([0, 1, 2, 5]), rng.randint(1, 160)
    for is_rounded in (False, True):
        check(textures, padding, limit, is_rounded)
