#!/usr/bin/env python3
"""Checks the owner's shots from two cameras that fade bright colors toward white."""
import sys

sys.dont_write_bytecode = True
from owners_rooms import blend, expect_no_trace


def check_fading_is_not_movement():
    _, _, key = blend("fade", [1, 2, 3, 4, 5])
    assert key[5:] == [], key
    _, _, key = blend("soft")
    assert key[3:] == [], key


def check_a_walker_is_still_left_out():
    still, _, _ = blend("fade", [1, 2, 3, 4, 5])
    walked, _, key = blend("fade", [1, 2, "walker", 4, 5])
    assert len(key[5:]) == 1 and key[5].endswith("taken from 4.jpg"), key
    expect_no_trace(still, walked)


check_fading_is_not_movement()
check_a_walker_is_still_left_out()
