"""Draws three shots of a made-up room, as dark.ppm, medium.ppm and bright.ppm.

    python3 room.py [--still]

Unless the room is still, a ball rolls across the floor, and a balloon drifts past the window.
"""
import math
import random
import sys

WIDTH, HEIGHT = 600, 400
EXPOSURES = {"dark": 0.07, "medium": 0.4, "bright": 2.2}

# Where things are in each shot, as the center's x and y and the radius.
BALL = [(250, 352, 20), (330, 356, 20), (410, 360, 20)]
BALLOON = [(365, 105, 13), (405, 98, 13), (475, 92, 13)]


def scaled(color, factor):
    return [sample * factor for sample in color]


def view(x, y):
    if math.hypot(x - 490, y - 165) < 30 + 4 * math.sin(x * 0.5) * math.sin(y * 0.45):
        return scaled((0.7, 1.7, 0.5), 1 + 0.5 * math.sin(x * 0.9 + y) * math.sin(y * 0.8))
    if 486 < x < 494 and 185 < y < 215:
        return (0.9, 0.6, 0.35)
    if y > 185 + 7 * math.sin(x / 37):
        return scaled((2.0, 3.3, 1.0), 1 + 0.15 * math.sin(y * 0.9 + x * 0.1))
    if y > 160 + 12 * math.sin(x / 29 + 1):
        return (1.9, 2.7, 3.0)
    cloud = math.sin(x / 27 + 2 * math.sin(y / 17)) * math.sin(y / 13 + x / 90)
    cloud = min(max(2 * cloud - 0.7, 0), 1)
    sky = (1.6 + y / 90, 3.4 + y / 90, 8.0)
    return [blue + (9.5 - blue) * cloud for blue in sky]


def paint(x, y):
    """Returns the color of whatever is indoors at this place."""
    if 322 <= x < 548 and 52 <= y < 240:
        return (0.85, 0.85, 0.82)
    if 40 <= x < 270 and 215 <= y < 315 and (y >= 255 or 58 <= x < 252):
        fold = 0.55 if (x - 58) % 65 < 2 or y in (268, 269) else 1
        return scaled((0.12, 0.22, 0.36), fold * (1.35 - (y - 215) / 160))
    if 95 <= x < 215 and 85 <= y < 170:
        if not (101 <= x < 209 and 91 <= y < 164):
            return (0.08, 0.05, 0.03)
        return (0.75, 0.25, 0.1) if math.hypot(x - 140, y - 125) < 22 else (0.8, 0.7, 0.4)
    if y >= 300:
        across = (x - 300) * 4 / (y - 190)
        board = 0.85 + 0.15 * math.sin(math.floor(across) * 7) + 0.05 * math.sin(across * 40)
        return scaled((0.45, 0.25, 0.12), board * (0.5 if across % 1 < 0.05 else 1))
    if y >= 288:
        return (0.85, 0.85, 0.82)
    return scaled((0.72, 0.66, 0.55), 1 + 0.04 * math.sin(x * 0.6))


def inside(circle, x, y):
    return circle and math.hypot(x - circle[0], y - circle[1]) < circle[2]


def light(x, y, ball, balloon):
    if 330 <= x < 540 and 60 <= y < 230 and not 432 <= x < 438 and not 135 <= y < 140:
        return (5.0, 0.7, 0.4) if inside(balloon, x, y) else view(x, y)
    daylight = 0.05 + 0.25 * math.exp(-((x - 435) ** 2 + (y - 260) ** 2) / 70000)
    if inside(ball, x, y):
        return scaled((0.1, 0.6, 0.55), daylight * (1 - (y - ball[1]) / 40))
    return scaled(paint(x, y), daylight)


def develop(amount, rng):
    """Does what a camera does: it adds noise, and applies a gamma and a little contrast."""
    noisy = amount + rng.gauss(0, 0.0002 + 0.004 * math.sqrt(amount))
    level = min(max(noisy, 0), 1) ** (1 / 2.2)
    return round(255 * (0.7 * level + 0.3 * level * level * (3 - 2 * level)))


def shoot(number, is_still):
    """Returns the rows of one shot."""
    rng = random.Random(number)
    exposure = list(EXPOSURES.values())[number]
    ball, balloon = (None, None) if is_still else (BALL[number], BALLOON[number])
    return [
        bytes(
            develop(sample * exposure, rng)
            for x in range(WIDTH)
            for sample in light(x, y, ball, balloon)
        )
        for y in range(HEIGHT)
    ]


def save(path, rows):
    with open(path, "wb") as file:
        file.write(b"P6\n%d %d\n255\n" % (len(rows[0]) // 3, len(rows)))
        file.writelines(rows)


if __name__ == "__main__":
    for number, name in enumerate(EXPOSURES):
        save(name + ".ppm", shoot(number, "--still" in sys.argv))
