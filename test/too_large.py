#!/usr/bin/env python3
"""Checks that the built program, $PROGRAM, refuses a vast shot without taking in its pixels."""
import os
import resource
import struct
import subprocess
import zlib

SIDE = 60_000


def segment(marker, contents):
    return bytes([0xFF, marker]) + struct.pack(">H", len(contents) + 2) + contents


def chunk(named):
    return struct.pack(">I", len(named) - 4) + named + struct.pack(">I", zlib.crc32(named))


# The size may come a long way into a JPEG or a PPM.
FRAME = segment(0xC0, struct.pack(">BHHBBBB", 8, SIDE, SIDE, 1, 0, 0x11, 0))
HEADERS = [
    b"\x89PNG\r\n\x1a\n" + chunk(b"IHDR" + struct.pack(">IIBBBBB", SIDE, SIDE, 8, 2, 0, 0, 0)),
    b"\xff\xd8" + FRAME,
    b"\xff\xd8" + 20 * segment(0xE2, bytes(60_000)) + FRAME,
    b"P6\n%d %d\n255\n" % (SIDE, SIDE),
    b"P6\n#%s\n%d %d\n255\n" % (b"x" * 1_000_000, SIDE, SIDE),
]


def blend(shot, stdin=None):
    command = [os.environ["PROGRAM"], "small.ppm", shot, "-o", "out.ppm", "-m", "map.ppm"]
    run = subprocess.run(command, stdin=stdin, capture_output=True, text=True)
    return run.returncode, run.stderr


def blend_from_pipe(shot):
    with subprocess.Popen(["cat", shot], stdout=subprocess.PIPE) as cat:
        return blend("/dev/stdin", cat.stdout)


with open("small.ppm", "wb") as file:
    file.write(b"P6\n1000 1000\n255\n" + bytes(range(250)) * 12_000)

refusal = f"the picture is too large: {SIDE}x{SIDE} is over 250,000,000 pixels\n"
for header in HEADERS:
    # A gigabyte of zeros follows, which takes no room on the disk.
    with open("vast", "wb") as file:
        file.write(header)
        file.truncate(1 << 30)
    outcomes = [blend("vast"), blend_from_pipe("vast")]
    megabytes = resource.getrusage(resource.RUSAGE_CHILDREN).ru_maxrss >> 10
    assert megabytes < 200, f"it took {megabytes} MB"
    assert outcomes == [(1, f"roomblend: {name}: {refusal}") for name in ("vast", "/dev/stdin")]
    assert not os.path.exists("out.ppm") and not os.path.exists("map.ppm")
os.remove("vast")

# Looking at the start of a pipe loses none of it.
assert blend_from_pipe("small.ppm") == (0, "")
with open("out.ppm", "rb") as out, open("small.ppm", "rb") as shot:
    assert out.read() == b"P6\n# Made by roomblend\n" + shot.read()[3:]
