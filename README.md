# Mosaic in the Fast Lane

A terminal game. You have four minutes to fill nine potholes with mosaics while the road stays open. Carry tiles from the curb, dart between the cars, and use three cones to steer their wheels away from work that's still wet. The shift ends with a view of the pictures that survived. Five shifts make a week, which gets harder by the day, and the game remembers it.

    stet build
    tmp/main                # the week, which is saved in ~/.mosaic.save
    tmp/main --save FILE    # the week, saved in that file
    tmp/main --street 7     # single shifts from that street on, with no save

It needs a terminal of at least 80 by 24. It looks best in 256 colors, and is playable with 16 or none.

| Key | What it does |
|-|-|
| arrows or `w` `a` `s` `d` | Move. You're the `@`, and the digit is the tiles that you carry. The curb refills you to eight. |
| space | Lay a tile in the hole underfoot. |
| `c` | Put down a cone, or pick up one that you're on or beside. |
| `b` | Bring the cone that has been out longest to where you stand, from any distance. It then counts as the newest. |
| `p`, `q` or Esc | Pause and show the instructions. From there Enter or `p` goes on, `e` asks whether to end the shift, and `q` whether to quit. Before the shift has begun, `q` just quits. |
| `r`, `n` or `q` | Once the closing view has shown for a second: play it again, go on, or quit. In a week, `n` needs the day to have been passed. |
| left and right, or `a` `d` | Leaf through the week's show. After its first second, `n` asks whether to begin the next week, and `q` quits. |
| `y` or Esc | Answer the question on the bottom line: do it, or stay. Other keys do nothing there. |

- Letters work in either case, so Caps Lock makes no difference.
- A tile sets in 100 to 160 ticks, depending on its hole, or twice that in rain, and there are 20 ticks in a second. The line under the street states the ticks, and a wet tile shows its seconds, as in `~5` or `12`.
- Wheels run on the two dark tracks of each lane, which are marked `› › ›`. A narrow picture fits between them, until someone changes lanes over it.
- A cone keeps cars off the dotted stretch behind it, and sends them over something else. Drivers take turns, so one who has stood at a cone for two seconds is let in. One lane always has to stay free of cones.
- Unless your cones leave a driver no way around, no car stands for more than 20 seconds during which no cone was put down, lifted or brought. Moving a cone can spoil a gap, and starts that time again. Once a car in sight has stood for more than 20 seconds in all, the line under the street tells you to leave your cones be.
- Don't put one cone's dots beside a driver who's at another. They'll be stuck until you move one, and the line under the street says so.
- A permanent tile scores 10 in the nearest lane, 20 in the middle and 30 in the fast lane. A whole picture counts double, and mending the whole street adds 20 for each second to spare.

## The week
Week 1 is streets 1 to 5, week 2 is streets 6 to 10, and so on.

| Day | Goal, in whole pictures | What it brings |
|-|-|-|
| Monday | 4 | Nothing new |
| Tuesday | 5 | Rain, which doubles every setting time |
| Wednesday | 6 | Trucks, which are hatched `╬╬`. Their rear wheels fill the lane, so narrow pictures need cones too |
| Thursday | 6 | Rush hour from the first second |
| Friday | 7 | All three |

A try passes if its closing view has the day's goal. Try a day as often as you like: the highest score that passed is kept, and is saved as its closing view appears. After Friday comes a show of the five kept views, with the week's total and the best of any week. The game starts where you left off. If a save fails, the screen says "Not saved." and why, and `q` tries once more. NOTES.md says more about what happens when a save is damaged or can't be written.

## What's proved
The rules of a shift hold for every tick and every action, before and after packing up, in rain and with trucks too.

**Tiles**
- In each tick, a wet tile is ruined if a wheel is on its cell, and otherwise gets one tick nearer to setting. No other tile changes. Moving, laying tiles, using cones and packing up can't harm or hurry one.
- A tile is permanent after exactly its stated number of undisturbed ticks, and stays so. That number is its picture's, or twice that in rain.

**You**
- Laying a tile uses one that you carry, and you lose tiles in no other way. You gain them only at the curb, and coming back to it always gives you eight.
- While you're at work and not dazed, you take a step unless a car or the street's edge blocks it, lay a tile if you have one and the cell needs one, and lift a cone that's in reach, or else put one down if the rules allow.
- During work, a dive dazes you for 60 ticks, and nothing else does.

**Cars**
- A car moves at most one cell along and one across between two looks at the tiles, so a wheel can't jump over one. Nothing that you do moves a car.
- A car comes in out of sight, stays on the road, and is never lost until it has driven off the far end.
- A car that keeps to its lane has wheels only on that lane's two outer rows. So has a truck, but for its rear axle, which has a wheel on every row that it covers.
- A driver begins a change of lane only where the new lane is free of cars from three cells behind to two ahead, and no cone or dotted stretch is alongside. No two cars ever overlap.
- Whenever a driver is due to move, they move on or brake. They always brake if a cone is within seven cells ahead in their lane and they aren't merging. Braking means brake lights, and a speed below the slowest lane's.
- You're never left under a car, and no car reaches the curb. You move one cell at most for each action, and otherwise only to the curb, when a car reaches you, you pack up or time is up.

**Cones**
- No car is ever on a cone, and no driver enters a cone's dotted stretch, unless they had begun to merge there before it was put down.
- At most three cones are out, and some lane has none.
- The game finds a driver stuck just when they're at a cone, and each lane next to theirs has a cone or its dots where they'd merge. That the screen says so is only tested.
- A cone goes down only underfoot, and the one that comes up is one that you're on or beside. The others stay where they are until you bring them, pack up or time is up.
- `b` brings the oldest cone underfoot, and makes it the newest, if all of these hold. Otherwise the cones keep their places and their order. Which message you get is only tested.
  - You're at work, and not dazed.
  - You're inside a lane, and not on or beside a cone.
  - No car is using that part of the lane.
  - Some lane will still have no cone.
- `b` never changes how many cones are out, and moves none but the oldest. It changes nothing about you, any car or any tile.

**The end**
- No tile is laid after the four minutes (4,800 ticks) are up. Work stops sooner only if you pack up or every tile is permanent.
- A shift is over on the first tick that finds work stopped and no tile wet, which is by tick 4,960, or 5,120 in rain.

**The week**
- A try is kept just when it has the day's goal, and is the first to pass or scores higher than the kept one. No other day changes. Counting its whole pictures and its score is only tested.
- A day is open only if each day before it has a kept try that met its goal, and the show only if all five have. That a day has its own street, and the rain, trucks or rush hour that the table above gives it, is only tested.
- While the game runs, no kept day is lost, nor its score lowered, until you leave the show for the next week, and you can't do that before you've been asked. That only `y` answers is only tested. The new week remembers the best total.

**The save**

These are proved of a save's contents. Everything about the file is only tested: writing it at the right moments, loading it, noticing damage, and leaving it whole when the game is killed.
- A saved week reads back as the same week.
- Merging the game's week with a save of the same week loses no day from either, and lowers no score. If the weeks differ, the later is kept, with the best total of both.
- Nothing is merged with contents that can't be read as a save.

**Quitting**
- The game counts a kept try or a new week as saved only once a save has worked. If it ends with one unsaved, then it prints an error and exits with status 1, unless Ctrl-C, a signal or the end of the input stopped it. That `q` first tries the save again, and what the error says, are only tested.

### Where the proofs stop
- These rules are proved for one driver at a time, and not for the traffic as a whole. A driver is *waiting* once they've stood for 40 ticks, are at a cone, and have a way around it.
  - They stop only for a car within two cells or a cone within five, in a lane that they're using, or to let in a waiting driver. That's just behind the gap, or in the open lane 16 cells before a cone whose lane the waiting driver has to cross.
  - They merge around a cone if the next lane has a real gap that isn't being made for someone else, and it or the lane beyond has no cone in sight and no dots alongside.
  - The first turn goes to the longest-waiting driver, unless one has been given priority to keep a stop within 20 seconds. If they're in the lane that this driver needs, and behind the gap, they stay out of it and brake when near, unless they've stood as long themselves and the driver has no priority. Only a waiting driver merges into a gap that's being made, and they take their own as soon as it's real.
- That the traffic keeps flowing is only tested. So are the order among several waiting drivers, and when the open lane holds back.
- The limit of 20 seconds (rule 8 in NOTES.md) is only tested. The game rehearses the next 15 seconds of traffic, and gives a driver priority if a stop would be too long. Nothing proves that this is always enough.
- That new cars keep coming, and that each key asks for the right action, and not during a pause, are only tested.
- Most of a shift's claims are on `act`, `pack_up` and `tick`, which are the only ways to change one. A new method would need its own.
- Which cells a car covers, and which are its wheels (but for a truck's rear axle), are definitions that the claims share with the code. They're only tested.
- The claims are about ticks. That 20 pass in a second is only tested.
- Nothing is proved about the screen, or that the program never panics. Ranges, such as a cell being on the street, are checked at run time wherever the compiler couldn't prove them.

## What's only tested
- The screen, which src/sight.tests reads back cell by cell, in color. During work it has to show each car, tire, brake light, cone, dotted stretch and tile where it is. The closing view has to show just the surviving tiles, in their places and colors.
- Whole shifts, which a bot plays in src/play.tests, and can win. A referee keeps its own account of every tile, and holds the closing view and the score to it. A warden (src/traffic_warden.tests) checks every car's move and every cone, and times every stop.
- The 20 seconds, at rush hour with cones anywhere, and as they're brought from lane to lane (src/flow.tests). That includes queues that a third cone splits, and the hardest games that a search found. Drivers take just their usual turns where those keep the limit.
- That the traffic with no cone out hasn't changed, on three streets.
- What each day brings, that trucks drive just as the taxis and vans would have, and that a bot at eight keys a second passes all of week 1.
- The save (src/save_file.tests): cut short or changed at every byte, through kills, power cuts and disk faults, and with several games at once. A file that an earlier version wrote, src/two_days.save, still opens. src/restart.tests plays Monday through the real main and kills it, and test/run.stet has the built program begin a new week.
- That `q` on every screen either saves your work, or names the file and the reason.
- The three questions, and that no one key, however often it's repeated, throws away a shift or the week's pictures. Ctrl-C, and `q` in a terminal that's too small, do quit at once.
- That a closing view and the show stay for a second under a held letter, with saves of up to four seconds that work or fail.
- The days' instructions, the show, "Not saved.", the words about queuing, and that `--street` leaves the save alone.
- The layout of the potholes, the cars' speeds, rush hour, the keys, the messages, and the tracks in 16 colors and in none.
