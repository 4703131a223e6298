#!/usr/bin/env python3
"""Presses a key after the window has shrunk, and before the next frame. A page test can't."""
import sys
import tempfile

sys.dont_write_bytecode = True
from chromium import open_game

# Frames wait from `hold_frames` until `release_frames`.
HELD_FRAMES = """
  const request = requestAnimationFrame.bind(window)
  let held
  window.hold_frames = () => { held = new Promise(resolve => window.release_frames = resolve) }
  window.requestAnimationFrame = draw =>
    request(time => held ? held.then(() => draw(time)) : draw(time))
"""

with tempfile.TemporaryDirectory(ignore_cleanup_errors=True) as profile:
    with open_game(profile, HELD_FRAMES) as tab:
        tab.click("Open up on Monday")
        tab.expect("Biscuit is muddy.")
        tab.press("n", "KeyN")
        tab.run("hold_frames()")
        tab.call("Emulation.setDeviceMetricsOverride",
                 width=300, height=200, deviceScaleFactor=1, mobile=False)
        while tab.run("innerWidth") != 300:
            pass
        tab.press("s", "KeyS")
        tab.run("release_frames()")
        tab.expect("This window is too small to play in.")
        tab.call("Emulation.clearDeviceMetricsOverride")
        tab.expect("Biscuit is muddy. Drag Biscuit to a tub.")
