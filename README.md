# Wet Dogs, Clean Sheets

This is a game for the browser, written in Stet. A dog wash and a laundry have unwisely rented the same yard, and you wash the dogs. A dog that gets too wet shakes, which stains the sheets and can splash the next dog into shaking too. You can play five weekdays, or take the long lease, which goes on until you can't pay the rent.

## Starting it

You need Stet, and Node 22.15 or later. Run this in the project's folder, and open the address that it prints.

    stet run

Stet's pages are experimental, and this one has only been tried in Chromium.

## Your first day

Press "Open up on Monday". You have 90 seconds to wash six dogs, and a line of advice under the yard says what to do next.

1. Drag a muddy dog to a **tub**, and leave it there until it's clean.
2. Drag it to a **towel**, and leave it there until it's dry.
3. Drag it to the **gate**, where it pays and goes home.

Watch each dog's gauge. Once it's past its limit, the dog winds up and shakes, and you pay for every drop that lands on a sheet. So take dogs out of the puddle and the tub in good time, and park the waiting ones where their spray will do no harm.

The day ends when every dog is home, or at closing time once the last chain of shakes has played out. You then get the bill, and a slow replay of the worst chain.

You can also play by the keys. As soon as Monday opens, leave the mouse alone and try this.

1. Press N to choose Biscuit the corgi, and S to send him to a tub.
2. When the advice says "Biscuit is clean", press S to send him to the towel.
3. When it says "Biscuit is clean and dry", press S to send him home.

He pays $9, and a $2 tip for speed, so the takings show $11.00. Next time, press F to skip each wait.

## What's proved, in brief

The game's three main rules are proved for any yard, and tests also check them on each tick of random play. A dog only shakes after it has passed its limit and wound up. Each drop lands on the first thing in its path. Each shake in a chain is credited to the splash that triggered it.

It's also proved that every day ends, that skipping is the same as waiting, that a lease's till agrees with what it has recorded, and that a morning's gear overlaps nothing.

The pictures, the sounds, the controls, the forecasts, the bill's total and saving are only tested. So is that the game never panics.

    stet prove
    stet test       # needs Chromium, and with --scripts Python too

That's all that you need to play. The exact rules follow, and [a guide to the code](#the-code) comes last.

## The exact rules

Each rule is given once. It's proved if it's listed under "Proved", and otherwise it's only tested. A tick is a sixtieth of a second.

No proof covers these:
- A step that panics.
- What reaches the screen. The proofs say what the page is asked to draw, and not which pixels it paints.
- Where a dog ends up when it's put down, and whether that counts as a tub, a towel, a puddle or the gate.
- The length of a wind-up, and each breed's size, limit and fee. The proofs use whatever figures the game has.
- The page's layout, and when each sound plays. Nobody has listened to them.

### Wetness and shakes

- A dog's bubble shows what it needs next, and its coin shows how long its tip will last.
- Limits run from a pug's 12 drops to a sheepdog's 64. Tubs, puddles and splashes add to a dog's wetness, and every new dog heads for a puddle.
- A wind-up lasts a second and a half. No towel can stop it, but you can carry the dog somewhere better before it wriggles free. A shake leaves a coat a quarter full, so a safe one saves time on the towel.
- A move doesn't restart the wait for a dog's next drop, or lifting a dog would wash it without water. So time in a puddle counts in a tub, and a full dog can pass its limit as soon as it's put in.
- A dog that's let go between a tub and a towel goes to the nearer.

Proved:
- A dog is winding up exactly while it's past its limit, and only shakes after a whole wind-up. Picking it up, carrying it and putting it down never change its wetness or its wind-up.
- In play and in the replay, each dog in the yard gets a gauge with its true wetness and limit. It gets a red ring just when it's past that limit. A dog that has gone home stays dry, so none shakes out of sight.
- However the dogs overlap, each gauge gets a space of its own, straight above or below its dog's middle, and nothing is drawn after the gauges. No ring's white is drawn over another's red.
- A frame counts for a tenth of a second at most, however long the page stalled, so a wind-up lasts for more than a dozen frames.

Only tested: that the page keeps to that pace and draws each frame, that a gauge is drawn in its space, near its dog and within the picture, that the ring shows at its dog, and how the bar and the ring fill. Gauges, the replay's arrows and badges, and a tag in a crowd can cover part of a ring.

### Drops

A dry dog makes a good shield, and from Tuesday there's an umbrella to drag. To the rules a dog is a disc, towels and puddles are part of the ground, and a drop that reaches a dog's tub has reached the dog.

Proved:
- A drop starts just outside its dog, or its dog's tub: by three units at most, in a yard that's 960 wide.
- From there it passes through no dog, sheet, tub, hedge, umbrella or fence, as they stand at each tick. It lands on the first that it meets, or else on the ground at the end of its course.
- Where a drop meets a dog and something else at one point, it wets the dog. Of two dogs, it wets the one in your hand, or else the one that came in later. If neither thing is a dog, the proof allows either.
- Every drop that's thrown is either in the air or has landed, once. You can't move or remove one.

Only tested: that a course points straight out from the dog, how long it is, that drops and stains are drawn on it, and that the dog which takes a drop is the one that's drawn on top. A held dog can catch a whole shake on the grass, but not one from a tub.

### Forecasts and names

- Hold or point at a dog to see where its spray would land. Its tag has the price, on a dark plate. Red lines end on sheets, and gold ones would set off the dog with a gold ring.
- For a dog in a tub or a puddle, or held where it would be put down in one, those show the shake that it will make if it's left there. It's as wet and as muddy as it will be when its wind-up ends, and its neighbors soak or dry meanwhile. That assumes that nothing moves, that no other dog splashes, and that the yard stays open. Anywhere else, they show a shake with every dog as it is now.
- Whenever the advice names a dog, that dog is named in the yard too. A name or a tag keeps clear of gauges, and of rings and other dogs if it can. In a crowd it goes on the dog itself, or points at it.

Proved:
- If the forecast says that a shake will cost something, the tag shows that price.
- A dog that's named in the yard gets a tag that begins with its name, and no second one if you're pointing at it.

Only tested: the forecast itself. A bathing dog's price, lines and gold rings are compared with the shake that then comes, for dogs of any breed, wetness and mud, and for a neighbor that soaks or dries.

### Chains and the replay

- A splashed dog's shake shows its place in the chain, as in "Chain ×6". Those words move to the nearest room that's clear of rings, gauges and other words, if there is any.
- The replay shows the worst chain as it happened, at a third of the speed. Of chains that cost the same, the longer is the worse. If no dog set off another, it shows the costliest lone shake.

Proved:
- When a shake is credited to a splash, that drop really landed on that dog, at that spot, as its wind-up began.
- It's the very drop that took the dog past its limit, even if several land at once. A tub or a puddle is only blamed if the dog was in one.
- A shake joins the chain of the earlier one that splashed it, and any other shake begins a chain. A chain lists just its own shakes, in order.
- A day with a shake has a worst chain. If any dog set off another, it's the chain of two or more with the highest cost, even if a lone shake cost more.
- Each shake in the replay has the name of the dog that shook. Its arrow runs from the shake that's credited to the spot where the drop struck.

Only tested: adding up a chain's cost, the replay's words, and that its arrows are drawn.

### The end of a day, and its bill

- A dog's fee is $6 to $16, and it tips $2 if it's home within 25 seconds. A spotless sheet earns $2.
- A day counts the moment that it's over, for the total on its bill. The browser keeps each weekday's best total.

Proved:
- A dog that's put down at the gate goes home just when it's clean and dry.
- After closing time you can move nothing, and the last chain comes to an end, however many dogs there are and however tightly they're packed.
- The bill has the fees of just the dogs that went home. It charges for just the drops that hit sheets: 20¢ each, or 40¢ if the dog still needed a tub when it shook.

Only tested: that the last chain ends soon, which for a heap of twenty dogs means within a minute, and that the page then shows the bill.

### The keys

N chooses a dog or the umbrella, S sends a dog on, the arrows carry either, D puts it down, F skips ahead, and P pauses and lists the keys. The umbrella hops over what's in its way.

A key that types a letter of another alphabet, such as Russian, acts as the key in its place on a US keyboard. One that types a Latin letter goes by that letter, wherever it is.

### Pausing

The Pause button and leaving the window both pause, as P does. A pause puts down whatever you hold. A last chain that's still playing out can be paused, but no pause is ever offered for a day that's over, even if putting a dog down has just ended it. The bill comes at once instead. That's tested after every event of every page test.

### The window's size

On an upright phone the yard runs from top to bottom.

The window is too small while the yard's longer side is under 200 CSS pixels, and during play the advice then says so. Whatever you hold is put down where it is, and the rest of that drag moves nothing. You can still pause, or lay out a morning. The day goes on by itself once there's room, with no time lost. If it's over, its bill waits for room or for a pause.

Proved: during play, the clock doesn't run or skip, and no dog or umbrella is picked up or carried, if the window was too small when the yard was last measured.

Only tested: that the yard is measured in each frame, and before each such move.

### Skipping ahead

"Skip ahead", beside Pause, jumps the day ahead at once, on a weekday or in a lease. Holding a key down is one press.

- **Where it stops.** At the first of these: the next dog comes in, a dog becomes clean in its tub or dry on its towel, a dog passes its limit, or it's closing time. A dog that's still muddy becomes dry on a towel too. Drops that are already in the air can be skipped, and land where they would have.
- **When it does nothing,** the button is dimmed. That's when no dog is still to come and none is getting clean or dry, while a dog winds up, while you hold a dog or the umbrella, whenever the clock is stopped, and once the yard has closed.

Proved:
- A skip leaves the yard exactly as waiting for that long would.
- It never goes past closing time, or the tick in which the next dog comes in.
- A wind-up is never skipped. No dog shakes during a skip, and any that it leaves winding up has only just begun, so you have time to carry it off.
- A skip that's allowed always moves the clock, and any other changes nothing. None happens outside play.

Only tested: when a skip is allowed, that it stops as a dog becomes clean or dry, and that it stops no sooner than it has to. Those are compared with a player who waits, in random play. So are the page's bill and replay.

### A lease's days

A lease's number, from 1 to 9999, is drawn unless you type one.

Day 1 has 6 dogs, 90 seconds and Monday's sheets. Each day adds a dog and 4 seconds, up to 20 dogs. They come in parties of up to five, from opening until half time, and from day 3 at least one party is brimming and at least one isn't. From day 2 the sheets hang in drawn places, with one more on days 3, 5, 7 and 9. From day 4 there are Friday's two puddles.

Proved: a morning's dogs, sheets and puddles depend only on the lease's number and the day's, and the day has the right length and the right number of sheets.

Only tested: the dogs, the puddles, and that sheets keep off things.

### A lease's mornings

- **The shop.** No time passes until you press "Open up". You start with two tubs and a towel. The shop sells tubs at $60 and towels at $50, up to three of each, one umbrella at $30, and two potted hedges at $20. A hedge stops drops at no charge, and no dog or umbrella is put down on it, even in a full yard.
- **Laying out.** Drag gear, or use N, the arrows and D. It goes to the nearest clear ground. A towel needs a square, so that its corners are clear too. Holding or pointing at a tub shows the tag and lines of a dry, muddy sheepdog that's left in it. An umbrella that you move during the day is back the next morning.
- **Making room.** Gear that a sheet or a puddle displaces steps aside for that day only, and then goes back to where you last put it. If the gaps are all too small for a piece, others move for it.

Proved:
- In every morning's layout, no point of any piece is beyond the fence, or on a sheet, a puddle, the paving at the entrance and the gate, the gate itself or another piece.
- A day that's made from a layout has its gear just there, and you can't then move a tub, a towel or a hedge.
- The search for free ground for a dog or the umbrella never picks a hedge.

Only tested: that the page opens up with the morning's layout, that a dog or the umbrella goes to the ground that was found, that gear only moves when it must, and that there's always room. For that, each draw of the sheets is checked, and made again until it leaves room for nine pieces. To the rules a sheet has no posts, a towel no tassels and a puddle no muddy rim, so gear can cover those.

### A lease's money

- **The evening.** The day's total goes into the till, even if it's negative. Your record is the most days that you've paid for, even in a lease that's still running or was replaced.
- **Coming back.** Leaving a day unfinished returns you to its morning. A day doesn't count if another tab has counted it or replaced the lease, even with one of the same number. A morning follows what other tabs do.

Proved:
- The till is always $30, plus the totals that the lease has recorded, less rent paid and gear bought, each exactly once. No lease has more gear than can be owned. A saved lease is checked for both whenever it's read.
- A purchase is refused just when you own the most, or can't afford it. Otherwise it adds one piece, and takes its price.
- Counting a day moves the lease past it. Its rent, which is $15 times the day's number, is paid just when the till covers it. Otherwise nothing is paid, and the lease is up.

Only tested: that the page counts the right total at the right time, and what it saves and shows.

### Replacing a lease

The browser keeps one lease, and asks before replacing it. Gear that was only moved brings no second question, and if no lease is running you just get the new one.

Proved:
- A new lease takes a running one's place just when the lease, the day and the till that were agreed to are the kept one's. Another lease of the same number won't do. Otherwise nothing changes, and the kept one's own number, day and till are what's asked about next.
- The page only passes on an agreement after a yes to the question about it, and makes a new lease nowhere else.

Only tested: the question's words and buttons, and that the page applies that rule to your answer and the browser's newest save, even in a tab that has missed it.

### Saves, and a browser that's killed

What earlier versions saved carries over. A lease that can't be read is dropped with a notice, and the record stays. Bests that can't be read get no notice, and only those in the backup come back.

After a kill, the lease, the record and the weekdays' bests come back as they were two seconds before, or newer, and an older save never comes back over a newer one. A browser writes its local storage to disk up to a minute late, so after each save the game also writes a backup, as a file in the browser (IndexedDB). On the next start, the later of the two leases is kept, and the higher of each best and of the record. The lease appears once the backup has been read, and "Take a new lease" waits for that too.

These limits remain:
- A browser has no lock on its storage, so if two tabs save within a few milliseconds, one's whole change can be lost.
- A backup takes a moment. If the tab closes or freezes in that moment, the save is in local storage alone until the game next runs.
- So is a save by a tab that's still running an earlier version, unless this version is open too.
- If the browser refuses the game its files, or the device is full, the game plays on with no backup, and a kill can lose a minute. A lease that you then change or take is the newer, and the backup's doesn't come back.
- The wait for the backup has no time limit, since giving up could lose a lease. If another tab is frozen just as it opens the file, the lease may not appear until that tab wakes or closes. Weekdays can be played meanwhile.
- The choice of sound has no backup, and clearing the site's data erases everything.

None of this is proved. Page tests put local storage back to earlier states after each kind of save. test/killed.py kills a real Chromium, and starts it with files that are slow or refused. Nobody has cut the power.

## The code

In site/src, **rules/** has the game, with no vars or views. Begin with coat.stet, spray.stet and ledger.stet, which each keep one of the three main rules. yard.stet lets time pass, shift.stet adds the player's moves, skip.stet skips a wait, and replay.stet plays a day again. For the long lease, lease.stet has the money, lease_days.stet draws the days, and layout.stet keeps the gear clear. rules/specs/ says what the rules mean for a whole yard, for the claims in yard.stet and shift.stet, and explains why a day ends.

**The page's state** is in these files. picture/ draws the game, and the other .stet files are views. The claims in app.stet say which code may pass time, make a move or replace a lease.

| File | What it has |
|-|-|
| game.stet | The screens, and the ways between them |
| today.stet, counting.stet | The day in play, and counting it once it's over |
| morning.stet | A lease's morning |
| hand.stet, keys.stet | The pointer and the keys. rules/movables.stet lets the hand treat a morning and a day alike |
| clock.stet, window_size.stet | Turning frames into ticks, and whether there's room to play |
| accident.stet, playback.stet, sound.stet | The menu's accident, the running replay, and the sounds |
| saved.stet, backup.stet | What's saved, and recovering it after a crash |

**Tests** of the rules are beside them. The page tests have a file for each subject, such as dragging.tests and small_window.tests, and steps/ has the steps that they share. The project's test/ has scripts that drive a real Chromium, for what a page test can't do: a kill, other keyboard layouts, and a key between two frames.

The spec functions, the referee in week.tests, `wait_instead` and `expect_clear_gear` look like the code that they check. Keep them apart from it, or one slip would change both.

The page uses Stet's look, icons, dialog, shortcuts and data_table. It leaves out toasts and tooltips, which would cover the yard or need an element for each dog, and has one line of advice below the canvas. The shop answers in a line of its own for the same reason. A morning's parties are a plain list, with nothing to sort, so they don't use data_table. The backup doesn't use storage's `:unsent` area, which never says when it has finished putting things back, so a new lease could replace one that hadn't yet appeared.
