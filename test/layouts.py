#!/usr/bin/env python3
"""Plays Monday on other keyboard layouts. A page test can't say where a key is."""
import sys
import tempfile

sys.dont_write_bytecode = True
from chromium import open_game

PAUSED = "Sit. Stay."

with tempfile.TemporaryDirectory(ignore_cleanup_errors=True) as profile, open_game(profile) as tab:
    tab.click("Open up on Monday")
    tab.expect("Biscuit is muddy.")

    # Russian.
    tab.press("т", "KeyN")
    tab.press("ArrowDown", "ArrowDown")
    tab.expect("Put Biscuit in a tub.")
    tab.press("в", "KeyD")
    tab.expect("Biscuit is muddy.")
    tab.press("т", "KeyN")
    tab.press("ы", "KeyS")
    tab.press("а", "KeyF")
    for _ in range(5):
        tab.press("а", "KeyF", autoRepeat=True)
    assert "Biscuit is clean. Out of the tub" in tab.screen(), tab.screen()
    for letter in "зЗ":
        tab.press(letter, "KeyP")
        tab.expect(PAUSED)
        tab.click("Carry on")
        assert PAUSED not in tab.screen()

    # Dvorak.
    tab.press("l", "KeyP")
    assert PAUSED not in tab.screen()
    tab.press("p", "KeyR")
    assert PAUSED in tab.screen()
