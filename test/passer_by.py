#!/usr/bin/env python3
"""Runs the built program, $PROGRAM, on the owner's shots of one room, in the folders here."""
import os
import random
import subprocess
import zlib

WIDTH, HEIGHT, SQUARE = 1500, 1000, 20


def load(path):
    with open(path, "rb") as file:
        samples = file.read().split(b"\n", 4)[4]
    assert len(samples) == 3 * WIDTH * HEIGHT
    return samples


def blend(name, shots=("dark", "medium", "bright"), prefer=None):
    """Returns the picture, the map and the lines of its key."""
    outputs = ["-o", os.path.abspath("out.ppm"), "-m", os.path.abspath("map.ppm")]
    command = [os.environ["PROGRAM"], *(f"{shot}.jpg" for shot in shots), *outputs]
    if prefer:
        command += ["--prefer", f"{prefer}.jpg"]
    folder = os.path.join(os.path.dirname(__file__), name)
    key = subprocess.run(command, cwd=folder, check=True, stdout=subprocess.PIPE, text=True).stdout
    return load("out.ppm"), load("map.ppm"), key.splitlines()


def color(samples, x, y):
    at = 3 * (y * WIDTH + x)
    return tuple(samples[at : at + 3])


def average(samples, left, top):
    starts = [3 * (y * WIDTH + left) for y in range(top, top + SQUARE)]
    square = b"".join(samples[start : start + 3 * SQUARE] for start in starts)
    return [sum(square[channel::3]) / SQUARE**2 for channel in range(3)]


def squares_unlike(still, picture, up_to=WIDTH):
    """Yields the squares, left of this x, that are over 10 levels from the still room's."""
    for top in range(0, HEIGHT, SQUARE):
        for left in range(0, up_to, SQUARE):
            got, wanted = average(picture, left, top), average(still, left, top)
            if any(abs(a - b) > 10 for a, b in zip(got, wanted)):
                yield left, top


def has_coat(picture, left):
    red, green, _ = average(picture, left, 520)
    return red > 2 * green


(empty, _, _), (busy, busy_map, key) = blend("empty"), blend("busy")

# The view's own colors burn no more of it out, and leave the room as the layers alone blend it.
assert sum(max(pixel) >= 250 for pixel in zip(empty[::3], empty[1::3], empty[2::3])) <= 26779
with open(os.path.join(os.path.dirname(__file__), "empty", "squares.ppm"), "rb") as file:
    squares = iter(file.read().split(b"\n", 4)[4])
for top in range(0, HEIGHT, SQUARE):
    for left in range(0, WIDTH, SQUARE):
        is_window = 700 <= left < 1180 and 300 <= top < 620
        is_sunlit = 760 <= left < 1240 and 780 <= top < 900
        apart = max(abs(level - next(squares)) for level in average(empty, left, top))
        assert apart <= 10 or is_window or is_sunlit, (left, top)

# How a moving object is re-exposed mustn't change a still room's picture, or the map.
assert zlib.crc32(empty) == 0x82DD9B6A
assert zlib.crc32(busy_map) == 0xFF4D92D5
assert key == [
    "#0000ff  15.3% dark.jpg",
    "#00ff00  41.7% medium.jpg",
    "#ff0000  43.0% bright.jpg",
    "moved: 148x392 at 376,392, taken from bright.jpg",
    "moved: 140x456 at 680,392, taken from dark.jpg",
    "moved: 148x452 at 976,396, taken from dark.jpg",
], key
traces = set(squares_unlike(empty, busy))
assert not traces, traces

# The medium shot burns out the two places at the window, so only the other one comes from it.
preferred, _, key = blend("busy", prefer="medium")
assert [line.split()[-1] for line in key[3:]] == ["medium.jpg"] + 2 * ["dark.jpg"], key
traces = set(squares_unlike(empty, preferred))
assert not traces, traces

# Someone walks from the window to the sofa, and is only seen at the window.
back, _, key = blend("back")
assert [has_coat(back, left) for left in (440, 740, 1040)] == [False, False, True]
assert key[3:] == [
    "moved: 148x392 at 376,392, taken from medium.jpg",
    "moved: 140x456 at 680,392, taken from dark.jpg",
    "moved: 148x456 at 976,392, taken from dark.jpg",
], key

# The bright shot has them by the sofa, so preferring it can't show them there as well.
assert blend("back", prefer="bright")[0] == back

# Nothing is left of them at the sofa, not even of their red coat in front of the red painting.
traces = set(squares_unlike(empty, back, up_to=680))
assert not traces, traces

# Someone hides the view in the only shot that shows it, and is kept, with the view around them.
window, _, key = blend("window")
sky, lawn = color(window, 968, 420), color(window, 929, 540)
assert sky[0] + 10 < sky[1] < sky[2], sky
assert lawn[0] < lawn[1], lawn
assert has_coat(window, 990)
assert key[3:] == ["moved: 144x456 at 928,392, taken from dark.jpg"], key

# The agent's head is much like the wall, and their trousers are much like the sofa.
alone, _, _ = blend("agent", ["../empty/dark", "medium", "bright"], prefer="../empty/dark")
traces = set(squares_unlike(empty, alone))
assert not traces, traces

# These two cameras fade bright colors toward white, which isn't movement.
faded, _, key = blend("fade", [1, 2, 3, 4, 5])
assert key[5:] == [], key
_, _, key = blend("soft")
assert key[3:] == [], key

walked, _, key = blend("fade", [1, 2, "walker", 4, 5])
assert len(key[5:]) == 1 and key[5].endswith("taken from 4.jpg"), key
traces = set(squares_unlike(faded, walked))
assert not traces, traces

# Someone close to the camera covers up to a third of the bright shot.
for coat in ("yellow", "blue"):
    cleared, _, key = blend("coats", ["../empty/dark", "../empty/medium", coat])
    assert not set(squares_unlike(empty, cleared)), key


def blend_with_coat(visited, coat, left, width, top=0):
    """Paints a coat over one of the empty room's shots, and returns the finished run."""
    for shot, samples in enumerate(EMPTY_SHOTS):
        painted = bytearray(samples)
        for y in range(top, HEIGHT) if shot == visited else ():
            painted[3 * (y * WIDTH + left) : 3 * (y * WIDTH + left + width)] = bytes(coat) * width
        with open(f"{shot}.ppm", "wb") as file:
            file.write(b"P6\n%d %d\n255\n" % (WIDTH, HEIGHT) + painted)
    command = [os.environ["PROGRAM"], "0.ppm", "1.ppm", "2.ppm", "-o", "coat.ppm"]
    return subprocess.run(command, capture_output=True, text=True)


# So may any coat, in either of the brighter shots. None of these looks like the view or the walls.
EMPTY_SHOTS = [blend("empty", [name, name])[0] for name in ("dark", "medium", "bright")]
COATS = [(180, 150, 60), (50, 90, 160), (60, 120, 60), (150, 40, 40), (240, 90, 200), (5, 5, 5)]
rng = random.Random(0)
for coat in 8 * COATS:
    top = rng.choice([0, 0, rng.randrange(600)])
    width = rng.choice([500, rng.randrange(150, 500)]) * HEIGHT // (HEIGHT - top)
    case = (rng.choice([1, 2]), coat, rng.randrange(WIDTH - width + 1), width, top)
    run = blend_with_coat(*case)
    assert run.returncode == 0 and not set(squares_unlike(empty, load("coat.ppm"))), (case, run.stdout)

# One that covers most of a shot is refused.
os.remove("coat.ppm")
run = blend_with_coat(2, COATS[1], 300, 1000)
assert run.returncode == 1 and "the shots don't match" in run.stderr, run
assert not os.path.exists("coat.ppm")
