#!/usr/bin/env python3
"""Reads what the built program saves as a game would, and checks it against the spec."""
import itertools
import os
import subprocess
import zlib

from saved import read_folder

KINDS = ["stone", "moss", "sand", "clouds"]


def build(textures, padding):
    """Returns the atlas's rows, and the place of each name and level."""
    with open("list", "w") as file:
        for name, (kind, size, period) in textures.items():
            print(name, kind, size, period, "#102030 #a09060 #f0fff0", file=file)
    subprocess.run([os.environ["PROGRAM"], "list", "out", "-p", str(padding)], check=True)

    pictures, places = read_folder("out", padding)
    return pictures["atlas.ppm"], places


def to_linear(byte):
    value = byte / 255
    return value / 12.92 if value <= 0.04045 else ((value + 0.055) / 1.055) ** 2.4


def to_srgb(light):
    return 255 * (light * 12.92 if light <= 0.0031308 else 1.055 * light ** (1 / 2.4) - 0.055)


def square(start, stop):
    return itertools.product(range(start, stop), repeat=2)


def check(textures, padding):
    rows, places = build(textures, padding)
    width, height = len(rows[0]) // 3, len(rows)

    def pixel(place, x, y):
        at = 3 * (place[0] + x)
        return rows[place[1] + y][at:at + 3]

    assert {key: place[2] for key, place in places.items()} == {
        (name, level): size >> level
        for name, (_, size, _) in textures.items()
        for level in range(size.bit_length())
    }

    taken = set()
    for key, place in places.items():
        left, top, size, _ = place
        for x, y in square(-padding, size + padding):
            assert 0 <= left + x < width and 0 <= top + y < height, f"{key} sticks out"
            assert (left + x, top + y) not in taken, f"{key} overlaps another"
            taken.add((left + x, top + y))
            assert pixel(place, x, y) == pixel(place, x % size, y % size), f"{key}: wrong padding"

    for y, x in itertools.product(range(height), range(width)):
        assert (x, y) in taken or pixel((0, 0), x, y) == bytes(3), "an unused pixel isn't black"

    # Both levels were rounded to bytes, each by up to half a step.
    box = {-1: 1 / 6, 0: 2 / 6, 1: 2 / 6, 2: 1 / 6}
    for (name, level), place in places.items():
        if level == 0:
            continue
        above = places[name, level - 1]
        for (x, y), channel in itertools.product(square(0, place[2]), range(3)):
            light = sum(
                box[i] * box[j]
                * to_linear(pixel(above, (2 * x + i) % above[2], (2 * y + j) % above[2])[channel])
                for i, j in square(-1, 3)
            )
            assert abs(to_srgb(light) - pixel(place, x, y)[channel]) <= 1, (name, level, x, y)

    # Where a tile is large enough to be smooth, the step across its edge is like any other.
    for key, place in places.items():
        size = place[2]
        if size < 64:
            continue
        for green in (lambda a, b: pixel(place, a, b)[1], lambda a, b: pixel(place, b, a)[1]):
            edge, *inside = [
                sum(abs(green(a, b) - green((a - 1) % size, b)) for b in range(size))
                for a in range(size)
            ]
            assert edge <= 1.25 * max(inside), f"{key} has a visible seam"


def checksum_of_look(kind):
    rows, places = build({"a": (kind, 1024, 6)}, 2)
    return zlib.crc32(b"".join(
        rows[y][3 * left:3 * (left + size)]
        for left, top, size, _ in places.values()
        for y in range(top, top + size)
    ))


# Games ship these pixels. They have finer detail than those that src/builder.tests holds, and come
# from the optimized program on all its threads. If a checksum changes, don't just update it.
looks = {kind: checksum_of_look(kind) for kind in KINDS}
assert looks == {"stone": 0x15240651, "moss": 0x6c9136c1, "sand": 0x7e8122e9, "clouds": 0x6fcd9057}

check({kind: (kind, 256, 3) for kind in KINDS}, 2)
mixed = {
    f"{kind}-{size}-{period}": (kind, size, period)
    for kind in KINDS
    for size, period in [(1, 1), (32, 5), (2, 2), (16, 1), (8, 7)]
}
for padding in (0, 1, 9):
    check(mixed, padding)
