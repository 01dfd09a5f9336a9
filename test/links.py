#!/usr/bin/env python3
"""Puts each kind of link in place of each file that a save replaces or removes.

This needs the built program, since the limits in package.stet can add to what it prints.
"""
import itertools
import os
import subprocess
import tempfile
from pathlib import Path

ATLAS, PAGES = [], ["--max-size", "5"]
NAMES = [(ATLAS, "atlas.ppm"), (PAGES, "atlas-0.ppm"), (PAGES, "atlas-1.ppm")]
NAMES += [(ATLAS, "atlas.txt"), (PAGES, "atlas.txt")]
TARGETS = ["mine", "list", "missing", ".", "onward", "{name}"]
TARGETS += ["older/atlas.ppm", "../older/atlas.ppm"]
TARGETS += ["../mine", "../list", "../missing", "..", "../out/mine", "{top}/mine", "/dev/null"]


def everything_in(top):
    paths = (Path(at, name) for at, folders, files in os.walk(top) for name in folders + files)
    return {
        path: os.readlink(path) if path.is_symlink() else path.is_dir() or path.read_bytes()
        for path in paths
    }


def check(top, earlier, name, target, later, list_file):
    def run(options, folder="out"):
        command = [os.environ["PROGRAM"], list_file, folder, *options]
        result = subprocess.run(command, cwd=top, capture_output=True, text=True)
        return result.returncode, result.stdout, result.stderr

    (top / "out").mkdir()
    for folder in (top, top / "out"):
        (folder / "list").write_text("a sand 1 1 red tan\nb sand 1 1 red blue\n")
        (folder / "mine").write_text("mine")
    (top / "out/onward").symlink_to("../mine")
    if "older" in target:
        assert run(ATLAS, os.path.normpath(f"out/{target}/.."))[0] == 0
    if earlier is not None:
        assert run(earlier)[0] == 0
        (top / "out" / name).unlink()

    (top / "out" / name).symlink_to(target.format(name=name, top=top))
    before = everything_in(top)
    result = run(later)
    message = f"atlas: \"out/{name}\": it's a symbolic link, which isn't followed\n"
    assert result == (3, "", message), (name, target, later, list_file, result)
    assert everything_in(top) == before


# The second save replaces the picture if it has the first one's options, and otherwise removes it.
saves = [(earlier, name, later) for earlier, name in NAMES for later in (ATLAS, PAGES)]

# The link may also be in a folder that was never saved into.
saves += [(None, name, later) for later, name in NAMES]

cases = itertools.product(saves, TARGETS, ["list", "out/list"])
for (earlier, name, later), target, list_file in cases:
    with tempfile.TemporaryDirectory(dir=".") as top:
        check(Path(top).resolve(), earlier, name, target, later, list_file)
