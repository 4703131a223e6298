#!/usr/bin/env python3
"""Kills a real browser, and starts it with files that are slow to open or that won't open."""
import sys
import tempfile
import time

sys.dont_write_bytecode = True
from chromium import open_game

# The page's files stay shut until `open_files` is called.
SLOW_FILES = """
  const open = indexedDB.open.bind(indexedDB)
  const allowed = new Promise(resolve => window.open_files = resolve)
  indexedDB.open = (...name) => {
    const request = open(...name)
    request.addEventListener("success", event => {
      event.stopImmediatePropagation()
      allowed.then(() => request.dispatchEvent(new Event("success")))
    }, { once: true })
    return request
  }
"""
NO_FILES = "indexedDB.open = () => { throw new DOMException('refused', 'SecurityError') }"

# This is the most that a kill can take.
LOST_STORAGE = ";localStorage.clear()"


def ask_for_lease(tab, number):
    tab.type(number)
    tab.click("Take a new lease")


with tempfile.TemporaryDirectory(ignore_cleanup_errors=True) as profile:
    with open_game(profile) as tab:
        ask_for_lease(tab, "512")
        tab.click("Buy potted hedge")
        tab.expect("own 1 of 2")
        time.sleep(2)

    with open_game(profile) as tab:
        tab.expect("Carry on lease 512: day 1, $10.00")

    # A lease that has yet to come back is asked about all the same.
    with open_game(profile, SLOW_FILES + LOST_STORAGE) as tab:
        ask_for_lease(tab, "9")
        time.sleep(1)
        assert "Lease 9" not in tab.screen()
        tab.run("open_files()")
        tab.expect("Give up lease 512?")
        tab.expect("It's on day 1, with $10.00 in the till.")

    # The game plays on without its backup, which doesn't then come back over the newer lease.
    with open_game(profile, NO_FILES + LOST_STORAGE) as tab:
        ask_for_lease(tab, "9")
        tab.expect("Lease 9, day 1")
        newer = tab.run("JSON.stringify(localStorage)")

    with open_game(profile, f"Object.assign(localStorage, {newer})") as tab:
        tab.expect("Carry on lease 9: day 1, $30.00")
