# Wet Dogs, Clean Sheets

A dog wash and a laundry have unwisely rented the same yard. Wash five days' worth of dogs, or take the long lease, and keep their shakes off the sheets and off each other. It's a game on a 2D canvas, written in Stet. Stet's pages are experimental, and this one has only been tried in Chromium.

    stet run        # serves the page, and needs Node 22.15 or later
    stet prove
    stet test       # needs Chromium, and with --scripts Python too

## How to play

- Drag each dog to a **tub** until it's clean, to a **towel** until it's dry, and then to the **gate**. Its bubble shows what's next, and its coin shows how long the tip will last.
- A dog's gauge shows its wetness and its limit, from a pug's 12 drops to a sheepdog's 64. Tubs, puddles and splashes add to it, and every new dog heads for a puddle.
- A move doesn't restart the wait for a dog's next drop, or lifting a dog would wash it without water. So time in a puddle counts in a tub, and a full dog can pass its limit as soon as it's put in.
- Past its limit, a dog winds up for a second and a half. No towel can stop it now, but you can carry it somewhere better before it wriggles free. A shake leaves a coat a quarter full, so a safe one saves time on the towel.
- A drop's path begins just outside its dog, or its dog's tub. So a held dog can catch a whole shake on the grass, but not one from a tub. Where a drop meets two dogs at one point, it wets the one that's drawn on top: the held dog, or else the one that came in later.
- Hold or point at a dog to see where its spray would land. Its tag has the price, on a dark plate. Red lines end on sheets, and gold ones would set off the dog with a gold ring. A dry dog makes a good shield, and from Tuesday there's an umbrella to drag.
- For a dog in a tub or a puddle, or held where it would be put down in one, those show the shake that it will make if it's left there. It's as wet and as muddy as it will be when its wind-up ends, and its neighbors soak or dry meanwhile. That assumes that nothing moves, that no other dog splashes, and that the yard stays open. Anywhere else, they show a shake with every dog as it is now.
- Whenever the advice names a dog, that name shows by the dog, unless it already has its tag. A name or a tag keeps clear of gauges, and of rings and other dogs if it can. In a crowd it goes on the dog itself, or points at it.
- A splashed dog's shake shows its place in the chain, as in "Chain ×6". Those words move to the nearest room that's clear of rings, gauges and other words, if there is any.
- A dog pays $6 to $16 at the gate, and $2 more within 25 seconds. A spotless sheet earns $2. Each drop on a sheet costs 20¢, or 40¢ from a muddy dog.
- A day ends when every dog is home, or at closing time once the last chain has played out. You get the bill, and a replay of the worst chain at a third of the speed. The worst is the costliest, and then the longest. Any chain of two or more is replayed ahead of any lone shake, since chains are what the game is about.

By keyboard, N chooses a dog or the umbrella, S sends a dog on, the arrows carry either, D puts it down, F skips ahead, and P pauses and lists the keys. A key that types a letter of another alphabet, such as Russian, acts as the key in its place on a US keyboard. One that types a Latin letter goes by that letter, wherever it is. The umbrella hops over what's in its way. Leaving the window pauses too. A pause puts down whatever you hold. Once the day is over, even by that, any way of pausing brings the bill at once instead. A last chain that's still playing out can be paused. On an upright phone the yard runs from top to bottom. The browser keeps each day's best total, from the moment that the day is over.

During play the clock stops whenever the yard's longer side is under 200 CSS pixels, and the advice says so. Whatever you hold is put down, as in a pause, the rest of that drag moves nothing, and no dog or umbrella can be picked up. You can still pause, or lay out a morning. The day goes on by itself once there's room, with no time lost. If it's over, its bill waits for room or for a pause.

## Skipping ahead

"Skip ahead", beside Pause, or the key F jumps the day ahead at once, on a weekday or in a lease. Skipped time is time that you waited, so the bill and the replay are the same.

- **Where it stops.** At the first of these: the next dog comes in, a dog becomes clean in its tub or dry on its towel, a dog passes its limit, or it's closing time. A dog that's still muddy becomes dry on a towel too.
- **A wind-up is never skipped,** since a dog always winds up visibly first. That's why a skip stops as a dog passes its limit, and you then have the whole second and a half to carry it off. Drops that are already in the air can be skipped, and land where they would have.
- **When it does nothing,** the button is dimmed. That's when no dog is still to come and none is getting clean or dry, while a dog winds up, while you hold a dog or the umbrella, while the game is paused or the window is too small, and once the yard has closed. Holding a key down is one press.

## The long lease

A lease brings fresh days, in a yard that you lay out, until you can't pay the rent. Its number, from 1 to 9999, is drawn unless you type one, and always brings the same dogs and sheets.

- **The days.** Day 1 has 6 dogs, 90 seconds and Monday's sheets. Each day adds a dog and 4 seconds, up to 20 dogs. They come in parties of up to five, from opening until half time, and from day 3 at least one party is brimming and at least one isn't. From day 2 the sheets hang in drawn places, with one more on days 3, 5, 7 and 9. From day 4 there are Friday's two puddles.
- **The morning.** No time passes until you press "Open up". You start with $30, two tubs and a towel. The shop sells tubs at $60 and towels at $50, up to three of each, one umbrella at $30, and two potted hedges at $20. A hedge stops drops at no charge, and no dog or umbrella is put down on it, even in a full yard.
- **Laying out.** Drag gear, or use N, the arrows and D. It goes to the nearest ground that's clear of the fence, sheets, puddles, the paving at the entrance and the gate, and other gear. A towel needs a square, so that its corners are clear too. Holding or pointing at a tub shows the tag and lines of a dry, muddy sheepdog that's left in it. Once you open up, only the umbrella moves, and it's back the next morning. A dog that's let go between a tub and a towel goes to the nearer.
- **Making room.** Gear that a sheet or a puddle displaces steps aside for that day only, and then goes back to where you last put it. If the gaps are all too small for a piece, others move for it.
- **The evening.** The day's total goes into the till, even if it's negative. The rent is $15 times the day's number. If the till doesn't cover it, nothing is paid and the lease is up. Your record is the most days that you've paid for, even in a lease that's still running or was replaced.
- **Replacing it.** The browser keeps one lease, and asks before replacing it. "Replace it" gives up only the lease that the question described, on that day and with that till. If another is kept by then, even of the same number, or the day or the till has changed, nothing is replaced and you're asked about what's kept now. Gear that was only moved brings no second question, and if no lease is running you just get the new one.
- **Coming back.** Leaving a day unfinished returns you to its morning. A day counts the moment that it's over, unless another tab has counted it or replaced the lease, even with one of the same number. A morning follows what other tabs do. A lease that can't be read is dropped with a notice, and the record stays.

## If the browser is killed

The lease, the record and the weekdays' bests come back as they were two seconds before, or newer. A browser writes its local storage to disk up to a minute late, so after each save the game also writes a backup, as a file in the browser (IndexedDB). On the next start, the later of the two leases is kept, and the higher of each best and of the record. The lease appears once the backup has been read, and "Take a new lease" waits for that too. Bests that can't be read get no notice, and only those in the backup come back. What earlier versions saved carries over.

These limits remain:
- A backup takes a moment. If the tab closes or freezes in that moment, the save is in local storage alone until the game next runs.
- So is a save by a tab that's still running an earlier version, unless this version is open too.
- If the browser refuses the game its files, or the device is full, the game plays on with no backup, and a kill can lose a minute. A lease that you then change or take is the newer, and the backup's doesn't come back.
- The wait for the backup has no time limit, since giving up could lose a lease. If another tab is frozen just as it opens the file, the lease may not appear until that tab wakes or closes. Weekdays can be played meanwhile.
- The choice of sound has no backup, and clearing the site's data erases everything.

## The rules that it keeps

Each rule says which part of it is proved, and which is only tested. The proofs of the first three hold for any yard, and tests also check those three on each tick of random play. A tick is a sixtieth of a second.

These gaps are shared by several rules, and are only tested:
- That the game doesn't panic. A proof says nothing about a step that does.
- What reaches the screen. The proofs say what the page is asked to draw, and not which pixels it paints.
- Where a dog ends up when it's put down, and whether that counts as a tub, a towel, a puddle or the gate.
- That a wind-up is a second and a half long, and each breed's size, limit and fee. The proofs use whatever figures the game has.

**A dog shakes only when its wetness passes its shown limit, and always winds up visibly first.**

Proved:
- A dog is winding up exactly while it's past its limit, and only shakes after a whole wind-up. Picking it up, carrying it and putting it down never change its wetness or its wind-up.
- In play and in the replay, each dog in the yard gets a gauge with its true wetness and limit. It gets a red ring just when it's past that limit. A dog that has gone home stays dry, so none shakes out of sight.
- However the dogs overlap, each gauge gets a space of its own, straight above or below its dog's middle, and nothing is drawn after the gauges. No ring's white is drawn over another's red.
- A frame counts for a tenth of a second at most, however long the page stalled, so a wind-up lasts for more than a dozen frames.
- No dog shakes during a skip. A skip stops as soon as a dog passes its limit, and does nothing while one is past it.
- The day's clock only runs, or skips, if the yard was at least 200 pixels long when it was last measured.

Only tested: that the page measures the yard, keeps to that pace and draws each frame, that it loses no time while the yard is too small, that a gauge is drawn in its space, near its dog and within the picture, that the ring shows at its dog, and how the bar and the ring fill. Gauges, the replay's arrows and badges, and a tag in a crowd can cover part of a ring.

**Each thrown drop lands on the first thing in its path.**

Proved:
- A drop starts just outside its dog, or its dog's tub: by three units at most, in a yard that's 960 wide.
- From there it passes through no dog, sheet, tub, hedge, umbrella or fence, as they stand at each tick. It lands on the first that it meets, or else on the ground at the end of its course.
- Where a drop meets a dog and something else at one point, it wets the dog. Of two dogs, it wets the one in your hand, or else the one that came in later.
- Every drop that's thrown is either in the air or has landed, once. You can't move or remove one.

Only tested: that a course points straight out from the dog, how long it is, that drops and stains are drawn on it, and that the held dog is drawn on top. To the rules a dog is a disc, towels and puddles are part of the ground, and a drop that reaches a dog's tub has reached the dog. If it meets two things at the same point, and neither is a dog, the proof allows either.

**Every shake in a chain is credited to the splash that triggered it.**

Proved:
- When a shake is credited to a splash, that drop really landed on that dog, at that spot, as its wind-up began.
- It's the very drop that took the dog past its limit, even if several land at once. A tub or a puddle is only blamed if the dog was in one.
- A shake joins the chain of the earlier one that splashed it, and any other shake begins a chain. A chain lists just its own shakes, in order.
- Each shake in the replay has the name of the dog that shook. Its arrow runs from the shake that's credited to the spot where the drop struck.

Only tested: that the replay shows the day as it happened, its words, and that its arrows are drawn.

**Every day ends.**

Proved: after closing time you can move nothing, and the last chain comes to an end, however many dogs there are and however tightly they're packed.

Only tested: that it ends soon, which for a heap of twenty dogs means within a minute, and that the page then shows the bill.

**No pause is ever offered for a day that's over.**

Only tested, after every event of every page test. Each way of pausing is tried during a last chain and just after it.

**You can't move anything while a small window stops the clock.**

Proved: during play, nothing is picked up or carried unless the yard was at least 200 pixels long when it was last measured.

Only tested: that it's measured before each such move, and that what you hold is put down where it was.

**A day that you skip through is the day that you'd have waited through.**

Proved:
- A skip leaves the yard exactly as waiting for that long would.
- It never goes past closing time, or the tick in which the next dog comes in.
- A skip that's allowed always moves the clock, and any other changes nothing. None happens outside play.

Only tested: when a skip is allowed, that it stops as a dog becomes clean or dry, and that it stops no sooner than it has to. Those are compared with a player who waits, in random play. Page tests cover the button and its dimming, the key, that the page's bill and replay come out the same, and that a day which is skipped to its end counts at once.

**A bathing dog's tag is what its next shake costs, if nothing disturbs it.**

Proved: if the forecast says that a shake will cost something, the tag shows that price.

Only tested: the forecast itself. Its price, lines and gold rings are compared with the shake that then comes, for dogs of any breed, wetness and mud, and for a neighbor that soaks or dries.

**The till is always $30, plus the counted days' totals, less rent paid and gear bought, each exactly once.**

Proved:
- The till always agrees with the totals, rent and gear that the lease has recorded. No lease has more gear than can be owned. A saved lease is checked for both whenever it's read.
- A purchase is refused just when you own the most, or can't afford it. Otherwise it adds one piece, and takes its price.
- Counting a day moves the lease past it. Its rent is paid just when the till covers it, and otherwise the lease is up.

Only tested: that a day counts the moment that it's over, for the total on its bill, and only if its own lease is still on that day. So are the shop's prices and limits, what the page saves and shows, the record, and two tabs. A browser has no lock on its storage, so if two tabs save within a few milliseconds, one's whole change can be lost.

**A running lease is only given up when you've agreed to a question that gave its true day and till.**

Proved:
- A new lease takes a running one's place just when the lease, the day and the till that were agreed to are the kept one's. Otherwise nothing changes, and the kept one's own number, day and till are what's asked about next.
- The page only passes on an agreement after a yes to the question about it, and makes a new lease nowhere else.

Only tested: the question's words and buttons, and that the page applies that rule to your answer and the browser's newest save, even in a tab that has missed it.

**A killed browser loses no save that's two seconds old, and an older save never comes back over a newer one.**

Only tested. Page tests put local storage back to earlier states after each kind of save. test/killed.py kills a real Chromium, and starts it with files that are slow or refused. The limits are given above. Nobody has cut the power.

**Gear never overlaps anything when you open up.**

Proved: in every morning's layout, no point of any piece is beyond the fence, or on a sheet, a puddle, the paving, the gate or another piece. A day that's made from a layout has its gear just there, and you can't then move a tub, a towel or a hedge. The search for free ground for a dog or the umbrella never picks a hedge.

Only tested: that the page opens up with the morning's layout, that a dog or the umbrella goes to the ground that was found, that gear goes to the nearest clear ground and only moves when it must, and that there's always room. For that, each draw of the sheets is checked, and made again until it leaves room for nine pieces. To the rules a sheet has no posts, a towel no tassels and a puddle no muddy rim, so gear can cover those.

**A lease's number always brings the same days.**

Proved: a morning's dogs, sheets and puddles depend only on the lease's number and the day's, and the day has the right length and the right number of sheets.

Only tested: the number of dogs, their parties and times, the puddles, and that sheets keep off things.

**The gate, the bill and the rest.**

Proved:
- A dog that's put down at the gate goes home just when it's clean and dry.
- The bill has the fees of just the dogs that went home. It charges for just the drops that hit sheets: 20¢ each, or 40¢ if the dog still needed a tub when it shook.
- A day with a shake has a worst chain. If any dog set off another, it's the chain of two or more with the highest cost. Adding up a chain's cost is only tested.
- A dog that's named in the yard gets a tag that begins with its name, and no second one if you're pointing at it. That it's the advice's dog is only tested.

Only tested: tips, spotless sheets and the total, the choice among lone shakes or equal costs, other forecasts, where words go, the controls, the page's layout and the saved bests. So is when each sound plays, and nobody has listened to them.

## The code

In site/src, rules/ has the game, with no vars or views. Begin with coat.stet, spray.stet and ledger.stet, which each keep one rule. rules/specs/ says what the rules mean for a whole yard, for the claims in yard.stet and shift.stet, and explains why a day ends. skip.stet skips a wait. For the long lease, lease.stet has the money, lease_days.stet draws the days, and layout.stet keeps the gear clear. picture/ draws the game, saved.stet and backup.stet keep what's saved, and the other files are the page's state and views.

test/ has scripts that drive a real Chromium, for what a page test can't do: a kill, other keyboard layouts, and a key between two frames.

The page uses Stet's look, icons, dialog, shortcuts and data_table. It leaves out toasts and tooltips, which would cover the yard or need an element for each dog, and has one line of advice below the canvas. The shop answers in a line of its own for the same reason. A morning's parties are a plain list, with nothing to sort, so they don't use data_table. The backup doesn't use storage's `:unsent` area, which never says when it has finished putting things back, so a new lease could replace one that hadn't yet appeared.
