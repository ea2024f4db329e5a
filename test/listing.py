#!/usr/bin/env python3
"""Has the built program, $PROGRAM, make pictures that are ready to list."""
import os
import subprocess

BUSY = os.path.join(os.path.dirname(os.path.abspath(__file__)), "busy")
SHOTS = [os.path.join(BUSY, name + ".jpg") for name in ("dark", "medium", "bright")]


def run(*args):
    """Returns the lines that the program prints."""
    command = [os.environ["PROGRAM"], *args]
    return subprocess.run(command, check=True, stdout=subprocess.PIPE, text=True).stdout.splitlines()


def samples_of(name):
    """Reads a picture with the program, since copies of a shot blend to exactly that shot."""
    run(name, name, "--out", "read.ppm")
    with open("read.ppm", "rb") as file:
        return file.read().split(b"\n", 4)[4]


def average_loss(jpeg, png):
    ours, exact = samples_of(jpeg), samples_of(png)
    assert len(ours) == len(exact)
    return sum(abs(one - other) for one, other in zip(ours, exact)) / len(exact)


for name in ("busy.jpg", "busy.png"):
    assert run(*SHOTS, "--out", name, "--brighten", "170")[-1] == "level: 114 to 170"
assert os.path.getsize("busy.jpg") < 250_000
assert average_loss("busy.jpg", "busy.png") <= 2

# A blend of 24 megapixels, in which each of the busy room's pixels is 4 by 4, fits back to it.
run(*SHOTS, "--out", "dim.png")
dim = samples_of("dim.png")
with open("large.ppm", "wb") as file:
    file.write(b"P6\n6000 4000\n255\n")
    for start in range(0, len(dim), 4500):
        file.write(4 * b"".join(4 * dim[at : at + 3] for at in range(start, start + 4500, 3)))

LARGE = ["large.ppm", "large.ppm", "--brighten", "170"]
run(*LARGE, "--out", "fitted.png", "--fit", "1500x1500")
assert samples_of("fitted.png") == samples_of("busy.png")

for name in ("room.jpg", "room.png"):
    assert run(*LARGE, "--out", name, "--fit", "2048x2048")[-2] == "size: 2048x1365"
assert average_loss("room.jpg", "room.png") <= 2
