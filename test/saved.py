"""Reads a folder that the built program saved, as a game would. The scripts here import this."""


def read_picture(path, width, height):
    """Returns the bytes of each row."""
    with open(path, "rb") as file:
        *header, pixels = file.read().split(b"\n", 3)
    assert header == [b"P6", f"{width} {height}".encode(), b"255"]
    assert len(pixels) == 3 * int(width) * int(height)
    stride = 3 * int(width)
    return [pixels[at:at + stride] for at in range(0, len(pixels), stride)]


def read_folder(folder, padding):
    """Returns each picture by its file's name, and the x, y, size and page of each name and level.

    A single atlas counts as page 0.
    """
    with open(f"{folder}/atlas.txt") as file:
        header, *lines = [line.split() for line in file if not line.startswith("#")]
    if header[0] == "atlas":
        assert header[3:] == [str(padding)]
        sizes = {"atlas.ppm": header[1:3]}
        lines = [line + ["0"] for line in lines]
    else:
        count = int(header[1])
        assert header == ["pages", str(count), str(padding)]
        assert [line[:2] for line in lines[:count]] == [["page", str(n)] for n in range(count)]
        sizes = {f"atlas-{line[1]}.ppm": line[2:] for line in lines[:count]}
        lines = lines[count:]

    pictures = {name: read_picture(f"{folder}/{name}", *size) for name, size in sizes.items()}
    places = {
        (name, int(level)): (int(x), int(y), int(size), int(page))
        for _, name, level, x, y, size, page in lines
    }
    assert len(places) == len(lines), "a level has two lines"
    assert list(places) == sorted(places), "the index isn't in order"
    return pictures, places
