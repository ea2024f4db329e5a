#!/usr/bin/env python3
"""Checks that giving the view its own colors does the owner's empty room no harm."""
import os
import sys

sys.dont_write_bytecode = True
import ppm
from owners_rooms import HEIGHT, HERE, SQUARE, WIDTH, average, blend

# This many pixels burnt out when the layers alone decided the view's colors.
MOST_BURNT = 26_779


def check_no_more_burns_out(empty):
    burnt = sum(max(pixel) >= 250 for pixel in zip(empty[::3], empty[1::3], empty[2::3]))
    assert burnt <= MOST_BURNT, burnt


def check_the_room_keeps_its_colors(empty):
    """squares.ppm has the average of each square, as the layers alone blend it."""
    path = os.path.join(HERE, "empty", "squares.ppm")
    squares = iter(ppm.read(path, WIDTH // SQUARE, HEIGHT // SQUARE))
    for top in range(0, HEIGHT, SQUARE):
        for left in range(0, WIDTH, SQUARE):
            is_window = 700 <= left < 1180 and 300 <= top < 620
            is_sunlit = 760 <= left < 1240 and 780 <= top < 900
            apart = max(abs(level - next(squares)) for level in average(empty, left, top))
            assert apart <= 10 or is_window or is_sunlit, (left, top)


empty, _, _ = blend("empty")
check_no_more_burns_out(empty)
check_the_room_keeps_its_colors(empty)
