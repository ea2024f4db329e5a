#!/usr/bin/env python3
"""Has the built program, $PROGRAM, make pictures that are ready to list."""
import os
import subprocess
import sys

sys.dont_write_bytecode = True
import ppm

BUSY = os.path.join(os.path.dirname(os.path.abspath(__file__)), "busy")
SHOTS = [os.path.join(BUSY, name + ".jpg") for name in ("dark", "medium", "bright")]


def run(*args):
    """Returns the lines that the program prints."""
    command = [os.environ["PROGRAM"], *args]
    return subprocess.run(command, check=True, stdout=subprocess.PIPE, text=True).stdout.splitlines()


def samples_of(name, size=(1500, 1000)):
    """Reads a picture with the program, since copies of a shot blend to exactly that shot."""
    run(name, name, "--out", "read.ppm")
    return ppm.read("read.ppm", *size)


def average_loss(jpeg, png, size=(1500, 1000)):
    ours, exact = samples_of(jpeg, size), samples_of(png, size)
    return sum(abs(one - other) for one, other in zip(ours, exact)) / len(exact)


for name in ("busy.jpg", "busy.png"):
    assert run(*SHOTS, "--out", name, "--brighten", "170")[-1] == "level: 114 to 170"
assert os.path.getsize("busy.jpg") < 250_000
assert average_loss("busy.jpg", "busy.png") <= 2

# A blend of 24 megapixels, in which each of the busy room's pixels is 4 by 4, fits back to it.
run(*SHOTS, "--out", "dim.png")
dim = samples_of("dim.png")
rows = (
    4 * b"".join(4 * dim[at : at + 3] for at in range(start, start + 4500, 3))
    for start in range(0, len(dim), 4500)
)
ppm.write("large.ppm", 6000, 4000, rows)

LARGE = ["large.ppm", "large.ppm", "--brighten", "170"]
run(*LARGE, "--out", "fitted.png", "--fit", "1500x1500")
assert samples_of("fitted.png") == samples_of("busy.png")

for name in ("room.jpg", "room.png"):
    assert run(*LARGE, "--out", name, "--fit", "2048x2048")[-2] == "size: 2048x1365"
assert average_loss("room.jpg", "room.png", (2048, 1365)) <= 2
