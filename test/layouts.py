#!/usr/bin/env python3
"""Plays Monday on other keyboard layouts. A page test can't say where a key is."""
import sys
import tempfile

sys.dont_write_bytecode = True
from chromium import open_game

PAUSED = "Sit. Stay."
ALT, CTRL, META, SHIFT = 1, 2, 4, 8

# What each layout types in the places of N, S, D, F and P. In Hindi and Thai, some are vowel signs.
ALPHABETS = {
    "Russian": "т ы в а з",
    "Russian, with Caps Lock": "Т Ы В А З",
    "Ukrainian": "т і в а з",
    "Greek": "ν σ δ φ π",
    "Hebrew": "מ ד ג כ פ",
    "Arabic": "ى س ي ب ح",
    "Georgian": "ნ ს დ ფ პ",
    "Korean": "ㅜ ㄴ ㅇ ㄹ ㅔ",
    "Hindi": "ल े ् ि ज",
    "Thai": "ื ห ก ด ย",
}


def play(tab, keys):
    """`keys` has what's typed and where, for each of N, S, D, F and P."""
    choose, send, put_down, skip, pause = keys
    tab.expect("Biscuit is muddy.")
    tab.press(*choose)
    tab.press("ArrowDown", "ArrowDown")
    assert "Put Biscuit in a tub." in tab.screen(), keys
    tab.press(*put_down)
    assert "Biscuit is muddy." in tab.screen(), keys
    tab.press(*send)
    tab.press(*skip)
    for _ in range(5):
        tab.press(*skip, autoRepeat=True)
    assert "Biscuit is clean. Out of the tub" in tab.screen(), keys
    for held in [ALT, CTRL, META, SHIFT]:
        tab.press(*pause, modifiers=held)
        assert PAUSED not in tab.screen(), (keys, held)
    tab.press(*pause)
    assert PAUSED in tab.screen(), keys
    tab.click("Start over")


with tempfile.TemporaryDirectory(ignore_cleanup_errors=True) as profile, open_game(profile) as tab:
    tab.click("Open up on Monday")

    # Dvorak's letters are Latin, so they count wherever they are.
    play(tab, [("n", "KeyL"), ("s", "Semicolon"), ("d", "KeyH"), ("f", "KeyY"), ("p", "KeyR")])
    for typed in ["l", "L", "ş", "é", "ß", "ə", "ư", "ẞ", "\u0301", ";", "«", "№", "؛", "๑", "Dead"]:
        tab.press(typed, "KeyP")
        assert PAUSED not in tab.screen(), typed

    tab.press("з", "BracketLeft")
    assert PAUSED not in tab.screen()
    tab.press("P", "KeyR")
    tab.click("Start over")

    for letters in ALPHABETS.values():
        play(tab, list(zip(letters.split(), ["KeyN", "KeyS", "KeyD", "KeyF", "KeyP"])))
