# Reviews

## 2027-01-08, of c6c5e93

One small bug, which takes two tabs. None was found in shakes, drops, chains, bills or skipping.

### Bug: "Replace it" can destroy a lease that the question didn't name

1. In one tab, take lease 7 and go back to the menu. Type 9 and press "Take a new lease". Leave the question open: "Give up lease 7? It's on day 1, with $30.00 in the till."
2. In a second tab, take lease 512 in its place, and play day 1. The till has $85.80.
3. Go back to the first tab, which still asks about lease 7, and press "Replace it".

**The right answer:** lease 512 is kept until the player has been asked about it. README.md says that the browser "asks before replacing" the lease that it keeps, and the player only agreed to give up an unplayed lease 7.

**What it did:** lease 512 was replaced by lease 9, with no way to get it back.

### For the owner to decide

- **A browser that's killed can lose a day that has counted.** Day 1 of lease 512 ended with "Rent, paid" and a till of $85.00. Chromium was killed two seconds later, and on its next start the menu offered day 1, with $30.00. README.md says that a day counts the moment that it's over, and doesn't mention crashes.
- **Two tabs that save at once lose one change,** as README.md says. With $400.00, a tub and a towel were bought in the same millisecond. In ten tries of ten, both tabs said that their piece was in the yard, but only the towel was kept, and only it was paid for. It took a script to do this.

### What was tried

- **The rules.** Days 2, 3, 4, 9, 15 and 16 of all 9,999 leases, for their dogs and times. 600 leases with all nine pieces moved about, to day 24. 240 days of neglect or random play, with skips: the accounts added up, each replay had the day's own shakes, and each day ended within twelve seconds of closing. All 9,192 prices of undisturbed bathing dogs matched their charges. Twenty dogs strewn over 200 of day 15's yards never had to stand on a sheet.
- **The built page, in Chromium.** Some 55,000 random keys, drags, resizes and pauses, with 16 bills checked against the till and "Dog by dog", and their replays wound to and fro. A neglected day 15 kept above 50 frames a second, and replayed its chain of 460 shakes.
- **Doing things twice.** Double clicks and taps between screens, on phones and desktops, and a triple click on "Skip ahead".
- **Odd input.** F with Caps Lock, Shift, Ctrl and Alt, a drag that ends off the canvas, and odd lease numbers.
- **Saved work.** Leases that were cut short, didn't add up, had too much gear or were on day 400. Full storage, and going Back to a page after another tab had saved.
- **What's called proved.** In a scratch copy, these eight slips together left all 197 claims proved, so README.md now calls each of those jobs only tested:
  - A chain's cost swaps the prices of mud and water.
  - A replay leaves out the player's moves.
  - Only half of a day's total goes into the till.
  - No day after the fourth counts.
  - A dog stays where it's let go, even on a hedge.
  - The gate takes dogs in the yard's corner, and not at the gate.
  - All of the grass counts as a puddle.
  - A wind-up is two ticks shorter.
