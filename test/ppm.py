"""Reads and writes the scripts' PPM files."""


def read(path, width, height):
    """Returns the samples of a PPM with one comment, as the program writes, and checks its size."""
    with open(path, "rb") as file:
        signature, _comment, size, most, samples = file.read().split(b"\n", 4)
    assert (signature, size, most) == (b"P6", b"%d %d" % (width, height), b"255"), (path, size)
    assert len(samples) == 3 * width * height
    return samples


def write(path, width, height, pieces):
    """Writes a PPM without the program's note, so that it counts as a camera's shot."""
    with open(path, "wb") as file:
        file.write(b"P6\n%d %d\n255\n" % (width, height))
        file.writelines(pieces)
