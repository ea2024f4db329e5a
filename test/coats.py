#!/usr/bin/env python3
"""Checks the owner's room with someone close to the camera in one shot."""
import os
import random
import subprocess
import sys

sys.dont_write_bytecode = True
import ppm
from owners_rooms import HEIGHT, WIDTH, blend, expect_no_trace

# None of these looks like the view or the walls.
COATS = [(180, 150, 60), (50, 90, 160), (60, 120, 60), (150, 40, 40), (240, 90, 200), (5, 5, 5)]

# Copies of a shot blend to exactly that shot.
EMPTY_SHOTS = [blend("empty", [name, name])[0] for name in ("dark", "medium", "bright")]


def blend_with_coat(visited, coat, left, width, top=0):
    """Paints a coat over one of the empty room's shots, and returns the finished run."""
    for shot, samples in enumerate(EMPTY_SHOTS):
        painted = bytearray(samples)
        for y in range(top, HEIGHT) if shot == visited else ():
            painted[3 * (y * WIDTH + left) : 3 * (y * WIDTH + left + width)] = bytes(coat) * width
        ppm.write(f"{shot}.ppm", WIDTH, HEIGHT, [painted])
    command = [os.environ["PROGRAM"], "0.ppm", "1.ppm", "2.ppm", "-o", "coat.ppm"]
    return subprocess.run(command, capture_output=True, text=True)


def check_the_owners_coats_are_left_out(empty):
    """Each covers up to a third of the bright shot."""
    for coat in ("yellow", "blue"):
        cleared, _, key = blend("coats", ["../empty/dark", "../empty/medium", coat])
        expect_no_trace(empty, cleared, case=key)


def check_any_coat_is_left_out(empty):
    """Each covers up to a third of the medium or the bright shot."""
    rng = random.Random(0)
    for coat in 8 * COATS:
        top = rng.choice([0, 0, rng.randrange(600)])
        width = rng.choice([500, rng.randrange(150, 500)]) * HEIGHT // (HEIGHT - top)
        case = (rng.choice([1, 2]), coat, rng.randrange(WIDTH - width + 1), width, top)
        run = blend_with_coat(*case)
        assert run.returncode == 0, (case, run.stderr)
        expect_no_trace(empty, ppm.read("coat.ppm", WIDTH, HEIGHT), case=(case, run.stdout))
        os.remove("coat.ppm")


def check_a_coat_over_most_of_a_shot_is_refused():
    run = blend_with_coat(2, COATS[1], 300, 1000)
    assert run.returncode == 1 and "the shots don't match" in run.stderr, run
    assert not os.path.exists("coat.ppm")


empty, _, _ = blend("empty")
check_the_owners_coats_are_left_out(empty)
check_any_coat_is_left_out(empty)
check_a_coat_over_most_of_a_shot_is_refused()
