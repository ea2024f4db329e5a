#!/usr/bin/env python3
"""Checks who is left out of the owner's room, and who is kept."""
import sys
import zlib

sys.dont_write_bytecode = True
from owners_rooms import average, blend, color, expect_no_trace

# These are the CRC-32s of the samples as the program makes them today. They show up any change to
# how places are painted that reaches a still room's picture, or the map. If a change is meant to
# alter one of those, look at the new picture, and then put its checksum here.
EMPTY_ROOM_PICTURE = 0x82DD9B6A
BUSY_ROOM_MAP = 0xFF4D92D5


def expect_checksum(samples, expected):
    assert zlib.crc32(samples) == expected, f"the checksum is now 0x{zlib.crc32(samples):08X}"


def has_coat(picture, left):
    red, green, _ = average(picture, left, 520)
    return red > 2 * green


def check_passers_by_are_left_out(empty):
    busy, busy_map, key = blend("busy")
    expect_checksum(busy_map, BUSY_ROOM_MAP)
    assert key == [
        "#0000ff  15.3% dark.jpg",
        "#00ff00  41.7% medium.jpg",
        "#ff0000  43.0% bright.jpg",
        "moved: 148x392 at 376,392, taken from bright.jpg",
        "moved: 140x456 at 680,392, taken from dark.jpg",
        "moved: 148x452 at 976,396, taken from dark.jpg",
    ], key
    expect_no_trace(empty, busy)


def check_a_walker_is_seen_once(empty):
    """Someone walks from the window to the sofa, and is only seen at the window."""
    back, _, key = blend("back")
    assert [has_coat(back, left) for left in (440, 740, 1040)] == [False, False, True]
    assert key[3:] == [
        "moved: 148x392 at 376,392, taken from medium.jpg",
        "moved: 140x456 at 680,392, taken from dark.jpg",
        "moved: 148x456 at 976,392, taken from dark.jpg",
    ], key

    # Nothing is left of them at the sofa, not even of their red coat in front of the red painting.
    expect_no_trace(empty, back, up_to=680)


def check_someone_who_hides_the_view_is_kept():
    """They're in the only shot that shows the view, which is still seen around them."""
    window, _, key = blend("window")
    sky, lawn = color(window, 968, 420), color(window, 929, 540)
    assert sky[0] + 10 < sky[1] < sky[2], sky
    assert lawn[0] < lawn[1], lawn
    assert has_coat(window, 990)
    assert key[3:] == ["moved: 144x456 at 928,392, taken from dark.jpg"], key


empty, _, _ = blend("empty")
expect_checksum(empty, EMPTY_ROOM_PICTURE)
check_passers_by_are_left_out(empty)
check_a_walker_is_seen_once(empty)
check_someone_who_hides_the_view_is_kept()
