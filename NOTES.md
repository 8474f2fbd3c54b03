# Notes

## Open questions
- **Should the 20 seconds hold even while cones are being put down in a standing queue?** They can't always. A driver who has already stood a long time, and then gets a new cone at their bumper, needs a real gap all over again, and rules 3 and 4 come first. With three cones moved at random all through four minutes of rush hour, 7 of 24,000 runs had such a stop, and the longest took 23 seconds. A cone could be refused just ahead of a standing car instead.
- **Which lane does a driver need, if they have to cross a closed one?** The closed lane, and also the open one while a queue fills their gap. Then a driver in the open lane holds back too, short of the closed lane's cone, so that the queue can clear. With only the next lane holding back, some pairs of cones kept a driver for over 20 seconds.

## Rules that must always hold
1. My work is damaged only where a wheel touches it, and a wheel always ruins a wet tile. A car that straddles a narrow patch does it no harm.
2. My tile is permanent after exactly its stated number of undisturbed ticks, and nothing harms it after that.
3. A driver changes lanes only into a real gap, even when somebody lets them in, so cars never run into each other.
4. A driver who can't merge brakes. Nobody drives through my cone, or starts to cut in just behind it.
5. I have three cones, and the road stays open: a cone is refused in the last lane that has none.
6. Every tile that I lay was carried from the curb.
7. The shift ends, and shows the pictures that really survived. However it ends, that view stays for a second, whichever letters I press.
8. Unless my cones leave a driver no way around, no car stands still for more than 20 seconds. The first open question has the one exception.

## Other rules
- The last minute is rush hour, with about half as many cars again.
- Cars move 10 cells a second in the fast lane, about 7 in the middle and 5 in the nearest.
- Drivers don't brake for the artist. A car that reaches the artist sends them diving for the curb.
- A dive leaves the artist dazed on the curb for three seconds, and costs nothing else. Walking into a car's side is just blocked.
- The artist has no top speed. They move a cell for each key, so no step is ever dropped or late.
- Footsteps and cones don't harm a tile.
- A ruined cell takes a fresh tile, which needs its whole setting time.
- When time is up, the cones are packed away, and traffic runs on until each wet tile has set or been ruined.
- A cone closes the whole width of its lane, and shelters the eight cells behind it. A car that's already in that stretch drives on.
- A driver who has begun to merge finishes it, even into a new cone's dots.
- A cone can't go on a painted line, or in a part of a lane that a car is in or is merging into.
- Of two cones in reach, the artist picks up the one that was put down first.
- Drivers see a cone 18 cells ahead, pass on the fast side if they can, and go back to their own lane afterward.
- Once a driver has stood at a cone for two seconds, a driver in the lane that they need holds back, with brake lights on, until they begin to merge. Time that they'd already stood when the cone went down counts.
- From the middle lane, the lane that they need is one with no cone at all, on the fast side if both are free.
- A driver who hasn't yet waited two seconds doesn't take a gap that's being made for one who has.
- Whoever has stood longer goes first. A driver doesn't hold back if they've stood as long themselves, or if that would block an earlier driver's gap.
- A driver whose only way around is through another cone or its dots waits, with those queued behind, until a cone is moved. Nobody holds back for them.
- While such a driver stands there, the line under the street says "Drivers are stuck behind your cones. Move one." Messages, and the words about the hole underfoot, come first.
- Closing two lanes can fill the third with cars, which makes it hard to cross.
- A message, such as why a key was refused, takes over the line under the street for two seconds.
- Enter and `p` start the shift and end a pause. Space does neither.
- The closing view ignores `q`, `r` and `n` for its first second, and doesn't act on them later. Ctrl-C works at once.
- Every letter key works in either case, on every screen.
- The wheel tracks have a quiet mark, so they show with 16 colors and with none. A cone's dots take its place.
- Keys are read one by one, so Alt with a key counts as Esc and then that key.
- The game waits while the terminal is smaller than 80 by 24.
- A street's number fixes its potholes and its first cars. Nothing is saved between runs.
