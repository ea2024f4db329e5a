"""Runs the built program, $PROGRAM, on the owner's shots, which are in the folders here."""
import os
import subprocess

import ppm

HERE = os.path.dirname(os.path.abspath(__file__))
WIDTH, HEIGHT, SQUARE = 1500, 1000, 20


def blend(folder, shots=("dark", "medium", "bright"), prefer=None):
    """Returns the picture, the map and the lines of its key."""
    outputs = ["-o", os.path.abspath("out.ppm"), "-m", os.path.abspath("map.ppm")]
    command = [os.environ["PROGRAM"], *(f"{shot}.jpg" for shot in shots), *outputs]
    if prefer:
        command += ["--prefer", f"{prefer}.jpg"]
    run = subprocess.run(
        command, cwd=os.path.join(HERE, folder), check=True, stdout=subprocess.PIPE, text=True
    )
    picture, source_map = (ppm.read(name, WIDTH, HEIGHT) for name in ("out.ppm", "map.ppm"))
    return picture, source_map, run.stdout.splitlines()


def color(samples, x, y):
    at = 3 * (y * WIDTH + x)
    return tuple(samples[at : at + 3])


def average(samples, left, top):
    """Returns the average color of a square."""
    starts = [3 * (y * WIDTH + left) for y in range(top, top + SQUARE)]
    square = b"".join(samples[start : start + 3 * SQUARE] for start in starts)
    return [sum(square[channel::3]) / SQUARE**2 for channel in range(3)]


def expect_no_trace(still, picture, up_to=WIDTH, case=None):
    """Expects each square, left of this x, to be within 10 levels of the still room's."""
    traces = []
    for top in range(0, HEIGHT, SQUARE):
        for left in range(0, up_to, SQUARE):
            got, wanted = average(picture, left, top), average(still, left, top)
            if any(abs(a - b) > 10 for a, b in zip(got, wanted)):
                traces.append((left, top))
    assert not traces, (case, traces)
