#!/usr/bin/env python3
"""Runs the built program, $PROGRAM, on the sample room, at its own size and at 24 megapixels."""
import os
import re
import struct
import subprocess
import sys
import zlib

sys.dont_write_bytecode = True
import ppm
import room

NAMES = [name + ".ppm" for name in room.EXPOSURES]


def blend(extension):
    """Returns the places, each as its box and its source."""
    command = [os.environ["PROGRAM"], *NAMES, "-o", "out" + extension, "-m", "map" + extension]
    key = subprocess.run(command, check=True, stdout=subprocess.PIPE, text=True).stdout
    found = re.findall(r"moved: (\d+)x(\d+) at (\d+),(\d+), taken from (\S+)", key)
    return [(*map(int, box), source) for *box, source in found]


def load(path, scale):
    """Returns a function from a place in the room to its color in this picture."""
    width = room.WIDTH * scale
    samples = ppm.read(path, width, room.HEIGHT * scale)

    def color(x, y):
        at = 3 * scale * (y * width + x)
        return tuple(samples[at : at + 3])

    return color


def enlarged(rows, scale):
    for row in rows:
        wide = b"".join(row[at : at + 3] * scale for at in range(0, len(row), 3))
        yield from [wide] * scale


def check_room(scale):
    places = blend(".ppm")
    out, weights = load("out.ppm", scale), load("map.ppm", scale)

    def sources_at(x, y):
        return [
            source
            for width, height, left, top, source in places
            if left <= x * scale < left + width and top <= y * scale < top + height
        ]

    sky, grass, wall, sofa = out(450, 125), out(360, 210), out(270, 120), out(150, 240)
    assert sky[0] + 30 < sky[2] < 250, sky
    assert grass[2] + 30 < grass[1] < 240, grass
    assert min(wall) > 90, wall
    assert sofa[2] > 80 and sofa[2] > sofa[0] + 30, sofa

    # The ball is found in all three places, and each comes from the brightest shot without it.
    bright, medium = ("bright.ppm", (255, 0, 0)), ("medium.ppm", (0, 255, 0))
    for (x, y, _), (source, color) in zip(room.BALL, [bright, bright, medium]):
        assert sources_at(x, y) == [source], places
        assert weights(x, y) == color
        assert out(x, y)[1] < out(x, y)[0], out(x, y)

    # The balloon is only left where the dark shot has it.
    for number, (x, y, _) in enumerate(room.BALLOON):
        assert (out(x, y)[0] > out(x, y)[2] + 50) == (number == 0), out(x, y)
    assert sources_at(*room.BALLOON[1][:2]) == ["dark.ppm"], places

    # Where it's left, its red would burn out in the next shot, so the white there may be fading.
    assert not sources_at(*room.BALLOON[0][:2]), places
    assert not sources_at(150, 240) and not sources_at(490, 165), places

    # The map's three colors are the three weights, each rounded, apart from the white outlines.
    for y in range(0, room.HEIGHT, 3):
        for x in range(room.WIDTH):
            assert sum(weights(x, y)) in (254, 255, 256) or weights(x, y) == (255, 255, 255)


def check_png(path, width, height):
    """Checks a PNG's checksums and its size with Python's zlib."""
    with open(path, "rb") as file:
        data = file.read()
    chunks, at = {}, 8
    while at < len(data):
        end = at + 8 + int.from_bytes(data[at : at + 4], "big")
        assert zlib.crc32(data[at + 4 : end]) == int.from_bytes(data[end : end + 4], "big")
        chunks.setdefault(data[at + 4 : at + 8], []).append(data[at + 8 : end])
        at = end + 4
    assert chunks[b"IHDR"] == [struct.pack(">IIBBBBB", width, height, 8, 2, 0, 0, 0)]
    assert len(zlib.decompress(b"".join(chunks[b"IDAT"]))) == height * (1 + 3 * width)


shots = [room.shoot(number, is_still=False) for number in range(3)]
for scale in (1, 10):
    for name, rows in zip(NAMES, shots):
        room.save(name, list(enlarged(rows, scale)))
    check_room(scale)
    blend(".png")
    check_png("out.png", room.WIDTH * scale, room.HEIGHT * scale)

for number, name in enumerate(NAMES):
    room.save(name, room.shoot(number, is_still=True))
assert blend(".ppm") == []
