#!/usr/bin/env python3
"""Checks --prefer on the owner's room."""
import sys

sys.dont_write_bytecode = True
from owners_rooms import blend, expect_no_trace


def check_the_view_is_not_burnt_out(empty):
    """The medium shot burns out the two places at the window, so only the other comes from it."""
    preferred, _, key = blend("busy", prefer="medium")
    assert [line.split()[-1] for line in key[3:]] == ["medium.jpg"] + 2 * ["dark.jpg"], key
    expect_no_trace(empty, preferred)


def check_a_walker_is_not_shown_again():
    """They're kept at the window, so the bright shot can't show them by the sofa as well."""
    assert blend("back", prefer="bright")[0] == blend("back")[0]


def check_an_agent_is_left_out_whole(empty):
    """Their head is much like the wall, and their trousers are much like the sofa."""
    alone, _, _ = blend("agent", ["../empty/dark", "medium", "bright"], prefer="../empty/dark")
    expect_no_trace(empty, alone)


empty, _, _ = blend("empty")
check_the_view_is_not_burnt_out(empty)
check_a_walker_is_not_shown_again()
check_an_agent_is_left_out_whole(empty)
