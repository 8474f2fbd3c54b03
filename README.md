# Mosaic in the Fast Lane

This is a terminal game. You have four minutes to fill nine potholes with mosaics while the road stays open. You carry tiles from the curb, dart between the cars, and use three cones to steer their wheels away from work that's still wet. The shift ends with a view of the pictures that survived. Five shifts make a week, which gets harder by the day.

## Your first day
Build the game and start it, in a terminal of at least 80 by 24:

    stet build
    tmp/main

It opens on Monday's instructions. To lay your first tile:

1. Press Enter. You're the `@8` on the curb, and the 8 is the tiles that you carry.
2. Press `d` seven times, which takes you below the first pothole.
3. Wait for a car to pass in the nearest lane. Then press `w` three times to step into the hole, and space to lay a tile.
4. Press `s` three times to get back to the curb, which refills you to eight. Your tile shows `~7`, and counts down the seconds until it's permanent.

Monday's goal is four whole pictures, and this is how you get them:

- A wheel ruins a wet tile. Wheels run on each lane's two dark tracks, marked `› › ›`, so a narrow picture fits between them until someone changes lanes over it.
- A tile sets in 100 to 160 ticks, depending on its hole, and there are 20 ticks in a second. The line under the street states the ticks of the hole underfoot.
- A wide picture needs a cone just to its left. That keeps cars off the dotted stretch behind it, and sends them over something else. One lane has to stay free of cones, and closing the other two can fill it with cars.
- Drivers take turns at a cone, so one who has stood there for two seconds is let in. If another cone's dots block their only way around, they're stuck until you move one. The line under the street says so, and also tells you to leave your cones be if drivers are queuing.
- A car that reaches you sends you diving for the curb, where you're dazed for three seconds. The last minute is rush hour.
- A permanent tile scores 10 in the nearest lane, 20 in the middle and 30 in the fast lane. A whole picture counts double, and mending the whole street adds 20 for each second to spare.

## The keys
Letters work in either case, and Ctrl-C quits at once.

| Key | What it does |
|-|-|
| arrows or `w` `a` `s` `d` | Move. |
| space | Lay a tile in the hole underfoot. |
| `c` | Put down a cone, or pick up one that you're on or beside. |
| `b` | Bring the cone that has been out longest to where you stand, from any distance. It then counts as the newest. |
| `p`, `q` or Esc | Pause. From there Enter or `p` goes on, `e` asks whether to end the shift, and `q` whether to quit. Before the shift has begun, `q` just quits. |
| `r`, `n` or `q` | On the closing view, play again, go on, or quit. |
| left and right, or `a` `d` | Leaf through the week's show. There `n` asks whether to begin the next week, and `q` quits. |
| `y` or Esc | Answer the question on the bottom line, to do it or to stay. Other keys do nothing there. |

## The week
Week 1 is streets 1 to 5, week 2 is streets 6 to 10, and so on.

| Day | Goal, in whole pictures | What it brings |
|-|-|-|
| Monday | 4 | Nothing new |
| Tuesday | 5 | Rain, which doubles every setting time |
| Wednesday | 6 | Trucks, which are hatched `╬╬`. Their rear wheels fill the lane, so narrow pictures need cones too |
| Thursday | 6 | Rush hour from the first second |
| Friday | 7 | All three |

A try passes if its closing view has the day's goal, and then you can go on. You may try a day as often as you like. The highest score that passed is kept, and is saved as its closing view appears. After Friday comes a show of the five kept views, with the week's total and the best of any week.

The game starts where you left off, from `~/.mosaic.save`. If a save fails, the screen says "Not saved." and why, and quitting with `q` tries once more. There are two other ways to start:

    tmp/main --save my.save   # the week, saved in that file
    tmp/main --street 7       # single shifts from that street on, with no save

NOTES.md has the finer rules.

## Two limits
- The game waits while the terminal is too small, but play goes on as soon as it's large enough again.
- It looks best in 256 colors, and is playable with 16 or none. But in 16 colors the artist looks the same on a cone as off it.

## What's proved
`stet prove` shows that these hold for every tick and every action, in rain and with trucks too.

- **Tiles.** A wet tile is ruined just when a wheel is on its cell. Otherwise it's permanent after exactly its stated ticks, and stays so. Nothing else harms it, and nothing hurries it.
- **You.** You gain tiles only at the curb, and lose one only by laying it. Unless you're dazed or packed up, each step, tile and cone that the rules allow is carried out. You're never left under a car, and no car reaches the curb.
- **Cars.** A driver changes lanes only into a real gap, and brakes for a cone when they aren't merging. No two cars overlap, and no wheel jumps over a tile.
- **Taking turns.** A driver stops only for a car or a cone just ahead, or to let in one who's waiting. One who's behind the gap of the driver whose turn is first keeps out of it, unless they've stood as long themselves. The waiting driver takes the gap as soon as it's real. This is proved of one driver at a time.
- **Cones.** At most three are out, and some lane has none. No car is ever on a cone, or enters its dots unless it was already merging there. `b` moves the oldest cone just when the rules allow, and moves nothing else.
- **The end.** Work stops after four minutes, or sooner only if you end the shift or mend the whole street. The shift is then over as soon as no tile is wet.
- **The week.** A day opens only once those before it have been passed. A try is kept just when it has the goal and beats any kept one. While the game runs, no kept day is lost or lowered until you've been asked about the next week.
- **The save.** A week's bytes read back as the same week. Merging it with another game's save of that week loses no day and lowers no score. If the game ends with something unsaved, it prints an error and exits with status 1, unless Ctrl-C, a signal or the end of the input stopped it.

## What's only tested
`stet test --scripts` checks the rest by example. Nothing proves that the program never panics.

- **The flow of traffic.** Unless your cones leave a driver no way around, no car stands for more than 20 seconds while you leave them alone (rule 8 in NOTES.md). The game rehearses the traffic to keep that limit, and tests try it on random cones and the hardest games that a search found. The cars' speeds and arrivals, and the order among several waiting drivers, are only tested too.
- **What the proofs build on.** The claims share some definitions with the code, such as which cells a car covers and where its wheels are. Tests check those, the layout of the potholes, the score, the count of whole pictures and what each day brings.
- **Whole shifts.** A bot plays them and passes all of week 1, while a referee and a warden keep their own accounts of every tile and car.
- **The screen and the keys.** Tests read the street back cell by cell, in color. They cover the messages, what each key does, that 20 ticks pass in a second, that a closing view stays for a second, and that no one key throws your work away, but for Ctrl-C and `q` in a terminal that's too small.
- **The save's file.** Tests check when it's written, that `q` tries again, and that an earlier version's save still opens. They also damage it, kill the game, cut the power and run several games at once.
