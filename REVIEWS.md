# Reviews

## 2027-01-08, of c6c5e93

One small bug, which takes two tabs. None was found in shakes, drops, chains, bills or skipping.

### Bug: "Replace it" can destroy a lease that the question didn't name

1. In one tab, take lease 7 and go back to the menu. Type 9 and press "Take a new lease". Leave the question open: "Give up lease 7? It's on day 1, with $30.00 in the till."
2. In a second tab, take lease 512 in its place, and play day 1. The till has $85.80.
3. Go back to the first tab, which still asks about lease 7, and press "Replace it".

**The right answer:** lease 512 is kept until the player has been asked about it. README.md says that the browser "asks before replacing" the lease that it keeps, and the player only agreed to give up an unplayed lease 7.

**What it did:** lease 512 was replaced by lease 9, with no way to get it back.

### For the owner to decide

- **A browser that's killed can lose a day that has counted.** Day 1 of lease 512 ended with "Rent, paid" and a till of $85.00. Chromium was killed two seconds later, and on its next start the menu offered day 1, with $30.00. README.md says that a day counts the moment that it's over, and doesn't mention crashes.
- **Two tabs that save at once lose one change,** as README.md says. With $400.00, a tub and a towel were bought in the same millisecond. In ten tries of ten, both tabs said that their piece was in the yard, but only the towel was kept, and only it was paid for. It took a script to do this.

### What was tried

- **The rules.** Days 2, 3, 4, 9, 15 and 16 of all 9,999 leases, for their dogs and times. 600 leases with all nine pieces moved about, to day 24. 240 days of neglect or random play, with skips: the accounts added up, each replay had the day's own shakes, and each day ended within twelve seconds of closing. All 9,192 prices of undisturbed bathing dogs matched their charges. Twenty dogs strewn over 200 of day 15's yards never had to stand on a sheet.
- **The built page, in Chromium.** Some 55,000 random keys, drags, resizes and pauses, with 16 bills checked against the till and "Dog by dog", and their replays wound to and fro. A neglected day 15 kept above 50 frames a second, and replayed its chain of 460 shakes.
- **Doing things twice.** Double clicks and taps between screens, on phones and desktops, and a triple click on "Skip ahead".
- **Odd input.** F with Caps Lock, Shift, Ctrl and Alt, a drag that ends off the canvas, and odd lease numbers.
- **Saved work.** Leases that were cut short, didn't add up, had too much gear or were on day 400. Full storage, and going Back to a page after another tab had saved.
- **What's called proved.** In a scratch copy, these eight slips together left all 197 claims proved, so README.md now calls each of those jobs only tested:
  - A chain's cost swaps the prices of mud and water.
  - A replay leaves out the player's moves.
  - Only half of a day's total goes into the till.
  - No day after the fourth counts.
  - A dog stays where it's let go, even on a hedge.
  - The gate takes dogs in the yard's corner, and not at the gate.
  - All of the grass counts as a puddle.
  - A wind-up is two ticks shorter.

## 2027-01-08, of 95b5a8d

A second review, of what the first one didn't try. It found no new bug. The code hasn't changed, so the bug above is still open.

### For the owner to decide

- **"Start over" can be offered for a day that has already ended the lease.** Open day 3 of lease 7 with $20.00, touch nothing, and press P in the 0.8 seconds between the day's end and its bill. The pause offers "Start over", which leads to the menu, with the lease gone and no word of why. The day counted as README.md says, but its bill and replay are never shown.
- **Dogs can be moved while a small window stops the clock.** On Monday at 1:29, in a window of 300×200, N and S put Biscuit in a tub, and the clock still said 1:29. A pause allows no such free moves.
- **Saved bests that can't be read vanish without a notice,** though a lease gets one. With their text cut short, or one total out of range, the menu showed no best for any day. It took editing the storage to do this.
- **The letter keys don't work on a Russian layout.** The keys in the places of F and P did nothing.

### What was tried

- **The spec's three rules, against a separate model.** 60 lease days with all nine pieces and random moves. Each of 95,347 landings was on the first thing in the drop's path, each of 3,988 shakes came after 90 ticks past the limit, and each of 2,568 credits went to the drop that passed it.
- **The other lease days.** Days 5 to 8, 10 to 14, 17 and 40 of all 9,999 leases, for their parties, times and sheets.
- **Frame rates.** The five weekdays were left alone in the built page, each at its own rate, from 4 to 144 frames a second. Each had the same total, and as long a worst chain, as in the rules alone.
- **Browser settings.** Dark mode, and blocked storage, which gets a notice and plays on. Every screen in ten windows by touch, with text at 16 and 24 pixels. At 24, play scrolls sideways by 11 pixels in 320×560, and 568×320 is too small to play in or to reach the replay's controls.
- **Other input.** A pen, both mouse buttons in one drag, turning a phone during a drag, and sorting "Dog by dog" by each column. A held Enter neither replaced a lease nor clicked through a bill.
- **The slowest bill.** After a minute of dragging the umbrella through day 15's twenty dogs, the page froze for about three seconds before the bill.

Only Chromium was tried, and nobody listened to the sound.
