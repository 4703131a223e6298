# Wet Dogs, Clean Sheets

A dog wash and a laundry have unwisely rented the same yard. Wash five days' worth of dogs, and keep their shakes off the sheets and off each other. It's a game on a 2D canvas, written in Stet. Stet's pages are experimental, and this one has only been tried in Chromium.

    stet run        # serves the page, and needs Node 22.15 or later
    stet prove
    stet test       # needs Chromium

## How to play

- Drag each dog to a **tub** until it's clean, to a **towel** until it's dry, and then to the **gate**. Its bubble shows what's next, and its coin shows how long the tip will last.
- A dog's gauge shows its wetness and its limit, from a pug's 12 drops to a sheepdog's 64. Tubs, puddles and splashes add to it, and every new dog heads for a puddle.
- Past its limit, a dog winds up for a second and a half. No towel can stop it now, but you can carry it somewhere better before it wriggles free. A shake leaves a coat a quarter full, so a safe one saves time on the towel.
- Hold or point at a dog to see where its spray would land. Red lines end on sheets, and gold ones would set off another dog. A dry dog makes a good shield, and from Tuesday there's an umbrella to drag.
- A dog pays $6 to $16 at the gate, and $2 more within 25 seconds. A spotless sheet earns $2. Each drop on a sheet costs 20¢, or 40¢ from a muddy dog.
- A day ends when every dog is home, or at closing time once the last chain has played out. You get the bill, and a replay of the worst chain at a third of the speed. The worst is the costliest, and then the longest. A lone shake only counts if no dog set off another.

By keyboard, N chooses a dog, S sends it on, the arrows carry it, D puts it down and P pauses. Leaving the window pauses too. On an upright phone the yard runs from top to bottom. The browser keeps each day's best total.

## The rules that it keeps

**A dog shakes only when its wetness passes its shown limit, and always winds up visibly first.**
Proved: a coat is winding up exactly while it's past its limit. Every recorded shake was past the limit, and came at least 90 ticks after its wind-up began. Picking a dog up, carrying it and putting it down never change a coat.
Only tested: that the gauge's bar and the wind-up's ring are drawn, and for how long. The figures on the gauge were only checked by eye.

**Each thrown drop lands on the first thing in its path.**
Proved: a drop's course has no gaps, and the drop passes through none of the things that it's given. It lands on a thing that's where it stopped, or else on the ground at the end of its course.
Only tested: that each shape has the right points, that every dog, sheet, tub, umbrella and fence is among those things, and that every drop lands just once. Towels and puddles are part of the ground, and a drop that reaches a dog's tub has reached the dog.

**Every shake in a chain is credited to the splash that triggered it.**
Proved, a step at a time: the drop that takes a dog past its limit is named as the cause, and no later drop replaces it. A shake is recorded with that cause, and its own drops bear its number. It joins the chain of the earlier shake that splashed it, and any other shake begins a chain.
Only tested: that a whole day puts those steps together. A referee checks all three rules on each tick of random play.

It's also proved that putting a dog down at the gate sends it home just when it's clean and dry, and that the bill counts just the dogs that went home and the drops that hit sheets. The amounts, the choice of the worst chain, the replay, the forecast, the controls and the saved totals are only tested. So is when each sound plays, and nobody has listened to them.

## The code

In site/src, rules/ has the game, with no vars or views. Begin with coat.stet, spray.stet and ledger.stet, which each keep one rule. picture/ draws it, and the other files are the page's state and views.

The page uses Stet's look, icons, dialog, shortcuts and data_table. It leaves out toasts and tooltips, which would cover the yard or need an element for each dog, and has one line of advice below the canvas.
