# Notes

## Open questions
None.

## Rules that must always hold
1. My work is damaged only where a wheel touches it, in rain and under trucks too, and a wheel always ruins a wet tile. A car that straddles a narrow patch does it no harm.
2. My tile is permanent after exactly its stated number of undisturbed ticks, in rain too, and nothing harms it after that.
3. A driver changes lanes only into a real gap, even when somebody lets them in, so cars never run into each other.
4. A driver who can't merge brakes. Nobody drives through my cone, or starts to cut in just behind it.
5. I have three cones, and the road stays open: a cone is refused in the last lane that has none. `b` may bring one there only if that leaves its old lane with none.
6. Every tile that I lay was carried from the curb.
7. The shift ends, and shows the pictures that really survived. However it ends, that view stays on the screen for a second, whichever letters I press, however slow the save.
8. Unless my cones leave a driver no way around, no car stands (fails to go forward) for more than 20 seconds during which no cone was put down, lifted or brought.
9. Until I begin the next week, a saved day is never lost, nor its score lowered: not by a worse try, by quitting, or by the game being killed at any moment.
10. No day opens until the one before it has been passed.
11. `b` never changes how many cones are out, and moves no cone but the oldest.
12. Bringing a cone doesn't move me or any car, and doesn't harm, hurry or cost a tile.
13. `q` never leaves a passed day unsaved without telling me.
14. No one key, however often repeated, throws away my shift or my week's pictures. The two exceptions are Ctrl-C, and `q` in a terminal that's too small, which quit at once.

## Other rules
### A shift
- The last minute is rush hour, with about half as many cars again. On Thursday and Friday it all is, and the street is already that busy at 4:00.
- Cars move 10 cells a second in the fast lane, about 7 in the middle and 5 in the nearest.
- Drivers don't brake for the artist. A car that reaches the artist sends them diving for the curb.
- A dive leaves the artist dazed on the curb for three seconds, and costs nothing else. Walking into a car's side is just blocked.
- The artist has no top speed. They move a cell for each key, so no step is ever dropped or late.
- Footsteps and cones don't harm a tile.
- A ruined cell takes a fresh tile, which needs its whole setting time.
- When time is up, the cones are packed away, and traffic runs on until each wet tile has set or been ruined.
- A cone closes the whole width of its lane, and shelters the eight cells behind it. A car that's already in that stretch drives on.
- A driver who has begun to merge finishes it, even into a new cone's dots.
- A cone can't go on a painted line, or in a part of a lane that a car is in or is merging into. It can go just ahead of a standing car.
- Of two cones in reach, the artist picks up the one that was put down first.
- `b` brings the cone that has been out longest to the cell underfoot, at once and from any distance. It then counts as the one put down last. Cones in hand make no difference.
- A cone that can't be brought stays where it is, and is still the oldest. The message is the first that fits: no cone is out, I'm on or beside any cone (the oldest too), I'm not inside a lane, no lane would be left open, or a car is using that part of the lane.
- Like `c`, `b` does nothing, and says nothing, while I'm dazed, paused or packed up.
- Drivers see a cone 18 cells ahead, pass on the fast side if they can, and go back to their own lane afterward.
- Once a driver has stood at a cone for two seconds, a driver in the lane that they need holds back, with brake lights on, until they begin to merge. Time that they'd already stood when the cone went down counts.
- From the middle lane, the lane that they need is one with no cone at all, on the fast side if both are free.
- A driver who has to cross a closed lane needs that lane, and also the open one while a queue fills their gap. Then a driver in the open lane holds back too, short of the closed lane's cone, so that the queue can clear.
- A driver who hasn't yet waited two seconds doesn't take a gap that's being made for one who has.
- Whoever has stood longer goes first. A driver doesn't hold back if they've stood as long themselves, or if that would block an earlier driver's gap.
- That order changes only when it would break rule 8 within the next 15 seconds, if I left the cones alone. Then the driver at one cone goes first, and the open lane holds back for anyone who has to cross a closed one, queue or not.
- A driver whose only way around is through another cone or its dots waits, with those queued behind, until a cone is moved. Nobody holds back for them.
- While such a driver stands there, the line under the street says "Drivers are stuck behind your cones. Move one." Messages, and the words about the hole underfoot, come first.
- While a car in sight has stood for more than 20 seconds in all, whether or not cones were moved meanwhile, that line says "Drivers are queuing. Leave your cones be, and they'll clear." Messages, the hole underfoot, the words about stuck drivers and those about having packed up come first.
- Closing two lanes can fill the third with cars, which makes it hard to cross.
- A message, such as why a key was refused, takes over the line under the street for two seconds.
- Enter and `p` start the shift and end a pause. Space does neither.
- A shift has begun as soon as I leave its first instructions. In its pause, `q` and `e` only ask. Before that, and on a closing view or the show, `q` asks nothing.
- A question takes the bottom line, and no game time passes. `y` does it, Esc goes back to the same screen, and other keys do nothing. Elsewhere `y` does nothing.
- The closing view ignores `q`, `r` and `n` for its first second, and doesn't act on them later. Ctrl-C works at once.
- That second, and the show's, counts from when the view is on the screen. An `r`, `n` or `q` that I press while the game is still saving is dropped too.
- Every letter key works in either case, on every screen.
- The wheel tracks have a quiet mark, so they show with 16 colors and with none. A cone's dots take its place.
- Keys are read one by one, so Alt with a key counts as Esc and then that key.
- The game waits while the terminal is smaller than 80 by 24.
- A street's number fixes its potholes and its first cars.

### The week
- Week 1 is streets 1 to 5, week 2 is streets 6 to 10, and so on. The goals are 4, 5, 6, 6 and 7 whole pictures. Tuesday has rain, Wednesday trucks, Thursday rush hour throughout, and Friday all three.
- Rain doubles every setting time, and the game states the doubled time. A wet tile with more than nine seconds to go shows just two digits.
- Trucks replace every taxi and van, with the same lengths, and drive the same way. All four rows of a truck's rear axle are wheels. Its load is hatched, so that it shows without color.
- A try passes if its closing view has at least the day's goal, however the shift ended. One that's quit before that view counts for nothing.
- Of a day's tries that passed, the one with the highest score is kept, and a tie keeps the earlier.
- Each day opens paused, but `r` starts at once. `n` is offered and works only once some try at this day has passed, and there's no way back to an earlier day.
- After Friday, `n` opens the week's show, on Monday. It ignores `n` and `q` for its first second, even when the game starts on it, but leafing works at once.
- `n` on the show only asks whether to begin the next week. Nothing is replaced before `y`.
- The best total counts this week's too.

### Saving
- The save is `.mosaic.save` in the home folder, or the file that `--save` names. The game makes no folder for it. With no HOME and no `--save`, it says so and exits with status 1.
- A kept try is saved as its closing view appears, and a new week as it begins. Nothing is written until there's one of those.
- The game starts on the first day not yet passed, or on the show if all five are.
- A file that can't be read, or isn't a whole save, is named on standard error and left untouched, and the game exits with status 1. An empty file, or a save with a byte changed, isn't whole.
- If the save can't be written, play goes on. Closing views, the show and a day's instructions say "Not saved." until a save works, and then why the latest one failed, cut to fit the line. A closing view and the show try again as they appear, and so does `n` on a closing view.
- Whenever `q` quits with something unsaved, on any screen, it tries the save once more. If that fails, it names the file and the reason on standard error, and exits with status 1. Ctrl-C and signals don't try.
- A file that stops being a whole save during play is left untouched too, and counts as one that can't be written.
- Two games may share a save. It then has the later week, each day's better try and the best total, though each game shows only what it began with and what it played.
- `--street N` plays single shifts, with no goal, and never reads or writes a save.
