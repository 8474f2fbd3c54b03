# Mosaic in the Fast Lane

A terminal game. You have four minutes to fill nine potholes with mosaics while the road stays open. Carry tiles from the curb, dart between the cars, and use three cones to steer their wheels away from work that's still wet. The shift ends with a view of the pictures that survived.

    stet build
    tmp/main                # a random street
    tmp/main --street 7     # the same street each time

It needs a terminal of at least 80 by 24, and looks best in 256 colors.

| Key | What it does |
|-|-|
| arrows or `w` `a` `s` `d` | Move. You're the `@`, and the digit is the tiles that you carry. The curb refills you to eight. |
| space | Lay a tile in the hole underfoot. |
| `c` | Put down a cone, or pick up one that you're on or beside. |
| `p`, `q` or Esc | Pause and show the instructions. From there Enter goes on, `e` ends the shift and `q` quits. |

- A tile sets in 100 to 160 ticks, depending on its hole, and there are 20 ticks in a second. The line under the street states the ticks, and a wet tile shows its seconds, as in `~5`.
- Wheels run on the two dark tracks of each lane. A narrow picture fits between them, until someone changes lanes over it.
- A cone keeps cars off the dotted stretch behind it, and sends them over something else. One lane always has to stay free of cones.
- A permanent tile scores 10 in the nearest lane, 20 in the middle and 30 in the fast lane. A whole picture counts double, and mending the whole street adds 20 for each second to spare.

## What's proved
- In each tick, a wet tile is ruined if a wheel is on its cell, and otherwise gets one tick nearer to setting. No other tile changes. Moving, laying tiles, using cones and packing up can't harm or hurry one.
- A tile is permanent after exactly its stated number of undisturbed ticks, and stays so.
- A car that keeps to its lane has wheels only on that lane's two outer rows, and a driver's move never skips a cell.
- A driver begins a change of lane only where the new lane is free of cars from three cells behind to two ahead, and no cone or dotted stretch is alongside. No two cars ever overlap.
- No car is ever on a cone, and no driver moves into a cone's dotted stretch from outside it.
- At most three cones are out, and some lane has none.
- Laying a tile uses one that you carry, and you gain tiles only at the curb.
- No tile is laid after the four minutes (4,800 ticks) are up, and no tile is wet when the shift is over.

## What's only tested
- That drivers do take a gap, pull away again and keep the street moving, and that a tile or a cone is accepted where it should be.
- Which four cells of a car are its wheels, and that the tires are drawn there.
- The layout of the potholes, dodging cars, the score, the keys and all that's on the screen, including the final view.
- That a shift reaches its end, and can be won. In src/play.tests a bot plays whole shifts, while a referee keeps its own account of every tile.

Ranges, such as a cell being on the street, are checked at run time wherever the compiler couldn't prove them.
