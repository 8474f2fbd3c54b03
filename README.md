# Mosaic in the Fast Lane

A terminal game. You have four minutes to fill nine potholes with mosaics while the road stays open. Carry tiles from the curb, dart between the cars, and use three cones to steer their wheels away from work that's still wet. The shift ends with a view of the pictures that survived.

    stet build
    tmp/main                # a random street
    tmp/main --street 7     # the same street each time

It needs a terminal of at least 80 by 24. It looks best in 256 colors, and is playable with 16 or none.

| Key | What it does |
|-|-|
| arrows or `w` `a` `s` `d` | Move. You're the `@`, and the digit is the tiles that you carry. The curb refills you to eight. |
| space | Lay a tile in the hole underfoot. |
| `c` | Put down a cone, or pick up one that you're on or beside. |
| `p`, `q` or Esc | Pause and show the instructions. From there Enter or `p` goes on, `e` ends the shift and `q` quits. |
| `r`, `n` or `q` | Once the closing view has shown for a second: play this street again, play the next, or quit. |

- Letters work in either case, so Caps Lock makes no difference.
- A tile sets in 100 to 160 ticks, depending on its hole, and there are 20 ticks in a second. The line under the street states the ticks, and a wet tile shows its seconds, as in `~5`.
- Wheels run on the two dark tracks of each lane, which are marked `› › ›`. A narrow picture fits between them, until someone changes lanes over it.
- A cone keeps cars off the dotted stretch behind it, and sends them over something else. Drivers take turns, so one who has stood at a cone for two seconds is let in. One lane always has to stay free of cones.
- Don't put one cone's dots beside a driver who's at another. They'll be stuck until you move one, and the line under the street says so.
- A permanent tile scores 10 in the nearest lane, 20 in the middle and 30 in the fast lane. A whole picture counts double, and mending the whole street adds 20 for each second to spare.

## What's proved
These hold for every tick and every action of a shift, before and after packing up.

**Tiles**
- In each tick, a wet tile is ruined if a wheel is on its cell, and otherwise gets one tick nearer to setting. No other tile changes. Moving, laying tiles, using cones and packing up can't harm or hurry one.
- A tile is permanent after exactly its stated number of undisturbed ticks, and stays so.

**You**
- Laying a tile uses one that you carry, and you lose tiles in no other way. You gain them only at the curb, and coming back to it always gives you eight.
- While you're at work and not dazed, you take a step unless a car or the street's edge blocks it, lay a tile if you have one and the cell needs one, and lift a cone that's in reach, or else put one down if the rules allow.
- During work, a dive dazes you for 60 ticks, and nothing else does.

**Cars**
- A car moves at most one cell along and one across between two looks at the tiles, so a wheel can't jump over one. Nothing that you do moves a car.
- A car comes in out of sight, stays on the road, and is never lost until it has driven off the far end.
- A car that keeps to its lane has wheels only on that lane's two outer rows.
- A driver begins a change of lane only where the new lane is free of cars from three cells behind to two ahead, and no cone or dotted stretch is alongside. No two cars ever overlap.
- Whenever a driver is due to move, they move on or brake. One who's within seven cells of a cone in their lane, and isn't merging, brakes. In both cases braking means brake lights, and a speed below the slowest lane's.
- You're never left under a car, and no car reaches the curb. You move one cell at most for each action, and otherwise only to the curb, when a car reaches you, you pack up or time is up.

**Cones**
- No car is ever on a cone, and no driver enters a cone's dotted stretch, unless they had begun to merge there before it was put down.
- At most three cones are out, and some lane has none.
- The game finds a driver stuck just when they're at a cone, and each lane next to theirs has a cone or its dots where they'd merge. That the screen says so is only tested.
- A cone goes down only underfoot, and the one that comes up is one that you're on or beside. The others stay where they are until you pack up or time is up.

**The end**
- No tile is laid after the four minutes (4,800 ticks) are up. Work stops sooner only if you pack up or every tile is permanent.
- A shift is over on the first tick that finds work stopped and no tile wet, which is by tick 4,960.

### Where the proofs stop
- These are proved of one driver's turn, given the other cars. A driver is *waiting* once they've stood for 40 ticks, are at a cone, and have a way around it.
  - They stop only for a car within two cells or a cone within five, in a lane that they're using, or to let in a waiting driver. That's just behind the gap, or in the open lane 16 cells before a cone whose lane the waiting driver has to cross.
  - They merge around a cone if the next lane has a real gap that isn't being made for someone else, and it or the lane beyond has no cone in sight and no dots alongside.
  - If they're in the lane that the longest-waiting driver needs, and behind the gap, they stay out of it and brake when near, unless they've stood as long themselves. Only a waiting driver merges into a gap that's being made, and they take their own as soon as it's real.
- That the traffic as a whole keeps flowing, and that no car stands for more than 20 seconds, are only tested. So are the order among several waiting drivers, and when the open lane holds back.
- That new cars keep coming, and that each key asks for the right action, are only tested.
- Most of a shift's claims are on `act`, `pack_up` and `tick`, which are the only ways to change one. A new method would need its own.
- Which cells a car covers, and which four are its wheels, are definitions that the claims share with the code. They're only tested.
- The claims are about ticks. That 20 pass in a second is only tested.
- Nothing is proved about the screen, or that the program never panics. Ranges, such as a cell being on the street, are checked at run time wherever the compiler couldn't prove them.

## What's only tested
- The screen, which src/sight.tests reads back cell by cell, in color. During work it has to show each car, tire, brake light, cone, dotted stretch and tile where it is. The closing view has to show just the surviving tiles, in their places and colors.
- Whole shifts, which a bot plays in src/play.tests, and can win. A referee keeps its own account of every tile, and holds the closing view and the score to it. A warden (src/traffic_warden.tests) checks every car's move and every cone, and times every stop.
- The 20 seconds, at rush hour with cones anywhere (src/flow.tests). New cones that keep going down in a standing queue can make a stop a little longer, as NOTES.md says.
- That the traffic with no cone out hasn't changed, on three streets.
- The layout of the potholes, the cars' speeds, rush hour, the keys, the messages, the closing view's first second, and the tracks in 16 colors and in none.
