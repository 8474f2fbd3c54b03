# Notes

## Open questions
The spec is a short brief, so these were decided here.

- **May three cones close all three lanes?** No. The spec says that the road stays open, so a cone is refused in the last lane that has none.
- **Do drivers brake for the artist?** No, or the artist would be a fourth cone. A car that reaches the artist sends them diving for the curb.
- **Is a ruined cell lost for good?** No. It takes a fresh tile, which needs its whole setting time.
- **What becomes of tiles that are wet when time is up?** The cones are packed away, and traffic runs on until each has set or been ruined.
- **Should a driver give up a merge when a cone goes down just behind them?** They finish it, so one car can still swing into the new dotted stretch and ruin a tile. They could steer back instead.
- **Should drivers make room for one who's waiting at a cone?** They don't. So two cones, or one in an outer lane at rush hour, can stop a lane for minutes, and its cars then cross no other hole. Drivers could take turns instead.
- **Should the artist have a top speed?** They move a cell for each key, however fast the keys come, so a faster key repeat makes the game easier. One step a tick would even that out.
- **Should space end a pause?** It does, so a player who's still tapping it to lay tiles can undo their pause at once. Enter and `p` alone could go on.
- **Should letters work with Caps Lock on?** Only lower case does. The arrows, space, Enter and Esc still work.
- **Should the wheel tracks show in 16 colors or none?** They're only a shade of gray, so they don't. They could be drawn with a character.

## Rules that must always hold
1. My work is damaged only where a wheel touches it, and a wheel always ruins a wet tile. A car that straddles a narrow patch does it no harm.
2. My tile is permanent after exactly its stated number of undisturbed ticks, and nothing harms it after that.
3. A driver changes lanes only into a real gap, so cars never run into each other.
4. A driver who can't merge brakes. Nobody drives through my cone, or starts to cut in just behind it.
5. I have three cones, and the road stays open.
6. Every tile that I lay was carried from the curb.
7. The shift ends, and shows the pictures that really survived.

## Other rules
- The last minute is rush hour, with about half as many cars again.
- Cars move 10 cells a second in the fast lane, about 7 in the middle and 5 in the nearest.
- A dive leaves the artist dazed on the curb for three seconds, and costs nothing else. Walking into a car's side is just blocked.
- Footsteps and cones don't harm a tile.
- A cone closes the whole width of its lane, and shelters the eight cells behind it. A car that's already in that stretch drives on.
- A cone can't go on a painted line, or in a part of a lane that a car is in or is merging into.
- Of two cones in reach, the artist picks up the one that was put down first.
- Drivers see a cone 18 cells ahead, pass on the fast side if they can, and go back to their own lane afterward.
- A driver whose only way around is through another cone's shelter waits until a cone is moved.
- Closing two lanes can fill the third with cars, which makes it hard to cross.
- A message, such as why a key was refused, takes over the line under the street for two seconds.
- Keys are read one by one, so Alt with a key counts as Esc and then that key.
- The game waits while the terminal is smaller than 80 by 24.
- A street's number fixes its potholes and its first cars. Nothing is saved between runs.
