# Notes

## Open questions
None.

## Rules that must always hold
1. My work is damaged only where a wheel touches it, in rain and under trucks too, and a wheel always ruins a wet tile. A car that straddles a narrow patch does it no harm, and nor do my footsteps or my cones.
2. My tile is permanent after exactly its stated number of undisturbed ticks, in rain too. Nothing hurries it, and nothing harms it after that.
3. A driver changes lanes only into a real gap, even when somebody lets them in, so cars never run into each other.
4. A driver who can't merge brakes. Nobody drives through my cone, or starts to cut in just behind it.
5. I have three cones, and the road stays open: a cone is refused in the last lane that has none, unless `b` brings it and so leaves its old lane with none. `b` never changes how many cones are out, and moves only the oldest: not another cone, a car or me.
6. Every tile that I lay was carried from the curb, and I lose one only by laying it.
7. The shift ends, and shows the pictures that really survived. However it ends, that view stays on the screen for a second, whichever letters I press, however slow the save.
8. Unless my cones leave a driver no way around, no car stands (fails to go forward) for more than 20 seconds during which no cone was put down, lifted or brought.
9. Until I begin the next week, a saved day is never lost, nor its score lowered: not by a worse try, by quitting, or by the game being killed at any moment.
10. No day opens until the one before it has been passed.
11. `q` never leaves a passed day unsaved without telling me.
12. No one key, however often repeated, throws away my shift or my week's pictures. The two exceptions are Ctrl-C, and `q` in a terminal that's too small, which quit at once.

## Other rules
These are the ones that neither SPEC.md nor README.md gives.

### The artist and the tiles
- A street's number fixes its potholes and its first cars. After the largest number comes street 0.
- I have no top speed. I move a cell for each key, so no step is ever dropped or late.
- Drivers don't brake for me. A dive costs only its three seconds, and walking into a car's side is just blocked.
- A ruined cell takes a fresh tile, which needs its whole setting time.
- When time is up or I end the shift, the cones are packed away, and traffic runs on until each wet tile has set or been ruined.

### Cones
- A cone closes the whole width of its lane, and shelters the eight cells behind it. A car that's already in that stretch drives on, and a driver who has begun to merge there finishes.
- A cone can't go on a painted line, or in a part of a lane that a car is in or is merging into. It can go just ahead of a standing car.
- Of two cones in reach, I pick up the one that was put down first.
- `b` works whether or not I have a cone in hand. A cone that can't be brought stays where it is, and is still the oldest. The message is the first that fits: no cone is out, I'm on or beside any cone (the oldest too), I'm not inside a lane, no lane would be left open, or a car is using that part of the lane.
- `c` and `b` do nothing, and say nothing, while I'm dazed, paused or packed up.

### Traffic
- Cars move 10 cells a second in the fast lane, about 7 in the middle and 5 in the nearest.
- Rush hour has about half as many cars again. On a day that's all rush hour, the street is already that busy at 4:00.
- Trucks replace every taxi and van, with the same lengths, and drive the same way.
- Drivers see a cone 18 cells ahead, pass on the fast side if they can, and go back to their own lane afterward. One who isn't merging brakes within seven cells of it.
- A gap is real if the new lane has no car from three cells behind to two ahead, and no cone or dots alongside.
- For a driver who has waited two seconds at a cone, one in the lane that they need holds back, with brake lights on, until they begin to merge. Time that they'd already stood when the cone went down counts. A driver who hasn't yet waited that long doesn't take their gap.
- From the middle lane, the lane that they need is one with no cone at all, on the fast side if both are free.
- A driver who has to cross a closed lane needs that lane, and also the open one while a queue fills their gap. Then a driver in the open lane holds back too, short of the closed lane's cone, so that the queue can clear.
- Whoever has stood longer goes first. A driver doesn't hold back if they've stood as long themselves, or if that would block an earlier driver's gap.
- That order changes only when it would break rule 8 within the next 15 seconds, if I left the cones alone. Then the driver at one cone goes first, and the open lane holds back for anyone who has to cross a closed one, queue or not.
- Nobody holds back for a stuck driver, whose only way around is through another cone or its dots. Those queued behind wait with them.

### The screen
- The line under the street gives the first of these that applies:
  - a message, such as why a key was refused, for two seconds of play
  - that the cones are packed
  - the hole underfoot
  - "Drivers are stuck behind your cones. Move one."
  - "Drivers are queuing. Leave your cones be, and they'll clear.", while a car in sight has stood for more than 20 seconds in all, whether or not cones were moved meanwhile
  - the usual advice
- The message about a whole picture is green, and the others are red. The clock turns red in rush hour. A day's verdict is green if the try passed, and red if it didn't.
- A wet tile with more than nine seconds to go shows just two digits.
- A cone's dots take the place of the wheel tracks' mark.
- A closing view's heading goes by its whole pictures: none, 1 or 2, 3 to 5, 6 to 8, or all nine.

### Keys
- Enter and `p` start the shift and end a pause. Space does neither.
- A shift has begun as soon as I leave its first instructions.
- No game time passes during a question, and Esc goes back to the screen that asked it.
- A closing view drops `q`, `r` and `n` in its first second, and doesn't act on them later. The show does the same with `n` and `q`, even when the game starts on it, but leafing and Ctrl-C work at once.
- That second counts from when the view is on the screen, and starts again if the terminal gets too small during it. An `r`, `n` or `q` that I press while the game is still saving is dropped too.
- Keys are read one by one, so Alt with a key counts as Esc and then that key.

### The week
- A try can pass however its shift ended, but one that's quit before its closing view counts for nothing. Of two that pass with the same score, the earlier is kept.
- Each day opens on its instructions, but `r` starts at once, and so does the next street of `--street`. `n` is offered only once some try at this day has passed, and there's no way back to an earlier day.
- The show opens on Monday, and its best total counts this week's too.

### Saving
- The game makes no folder for the save. With no HOME and no `--save`, it says so and exits with status 1.
- A new week is saved as it begins. Nothing is written until there's a new week or a kept try.
- The game starts on the first day not yet passed, or on the show if all five are.
- A file that can't be read, or isn't a whole save, is named on standard error and left untouched, and the game exits with status 1. An empty file, or a save with a byte changed, isn't whole.
- If the save can't be written, play goes on. Closing views, the show and a day's instructions say "Not saved." until a save works, and then why the latest one failed, cut to fit the line. A closing view and the show try again as they appear, and so does `n` on a closing view.
- If the last try at saving, by `q`, fails, the game names the file and the reason on standard error, and exits with status 1. Ctrl-C and signals don't try.
- A file that stops being a whole save during play is left untouched too, and counts as one that can't be written.
- Two games may share a save. It then has the later week, each day's better try and the best total, though each game shows only what it began with and what it played.
- `--street` neither reads nor writes a save, even with `--save`, and its shifts have no goal.
