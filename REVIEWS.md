# Reviews

## 2027-01-09, at 91df65b
One bug, which is small. Cells are (column, row), and a tick is counted from Enter, at 20 a second.

### Bug: a car stands for more than 20 seconds, outside rule 8's exception
Rule 8 in NOTES.md allows a longer stop only for a driver who has no way around, or who gets a new cone at their bumper while they stand. Neither happens to the cars below, and no driver is stuck at any time during their stops. So each should move within 400 ticks. I saw all three in the built program, on `--street 7`, before rush hour, walking at ten keys a second and laying no tile.

| Keys, each at its cell and tick | The car, in the fast lane | It stood still |
|-|-|-|
| `c` (35,3) 849, `c` (34,8) 929, `c` (11,3) 1252, `b` (25,8) 1701, `b` (20,8) 1831 | Columns 2 to 6. It's first at the cone at (11,3), which was down 10 seconds before it stopped. Both later cones are in another lane, well ahead. | 473 ticks (23.7 s), from 1452 to 1925 |
| `c` (38,8) 567, `c` (35,3) 674, `c` (24,3) 1584, `b` (17,3) 1763 | Columns 3 to 7, in the queue. The nearest new cone is ten cells ahead. | 473 ticks, from 1393 to 1866 |
| `c` (32,8) 167, `c` (32,3) 441, `c` (22,3) 1403 | Columns 0 to 7, two cars behind the one that gets the third cone at its bumper. | 419 ticks, from 1295 to 1714 |

I found these by searching, and it's rare by chance. In 100,000 runs of the traffic alone, each about four minutes of rush hour with a cone brought at random every few seconds, 51 had such a stop. The longest was 521 ticks. In 60,000 runs where the cones stayed put, the longest stop was 371.

### For the owner to decide
These all keep to NOTES.md, but could hurt a player.
1. **Holding `n` wipes the week's pictures.** I held it on Friday's closing view. The show was up for one second, on Monday, and then week 2 began and was saved. The five views can't be got back, and only the total is kept. Should leaving the show ask first?
2. **Quitting after "Not saved." doesn't try again.** I passed Monday with `--save no/s`, made the missing folder, and pressed `q`. The game exited with status 0, said nothing and wrote nothing, so Monday was lost. "Not saved." never says why, and isn't on the next day's instructions.
3. **`q` twice throws a shift away.** The first pauses and the second quits at once, so a double tap or a held key does it, and `q` is next to `w` and `a`.
4. **Rule 8's exception has no limit.** On `--street 7`, I pressed `c` at (35,3) 252, (33,8) 293 and (22,3) 1042, and `b` at (24,8) 1166, (10,3) 1246, (16,3) 1306 and (16,8) 1658. The car at columns 11 to 15 slid across two lanes, but didn't go forward for 41 seconds. Nothing on the screen says why.

### Tried, and found right
All in the built program, on a terminal of 80 by 24.
- **The week:** Monday, and then Wednesday to Friday from src/two_days.save. A worse try after a pass, `n` and `r` twice, leafing past both ends of the show, its total, and a kill and restart after a closing view.
- **Saves at the start:** empty, cut short, doubled, all zeros, too large, a folder, a device and a loop of links. Each is refused by name, and the files are left alone. `--street` starts beside a damaged save.
- **Saves during play:** through a link and a dangling link, with a long name and an odd one, in a folder that appears later, replaced by junk or by a save that's further on, and shared by two games at once.
- **Keys and the terminal:** a flood of keys for ten seconds, a paste, keys that aren't ASCII, shrinking the terminal, stopping and continuing the process, keys in the closing view's first second, and street 0 and the largest street.

## 2027-01-09, second review, at d3f1137
One more bug, which is small, and needs a slow disk or a busy save. I didn't try the first review's findings again.

### Bug: a slow save uses up the closing view's first second
Rule 7 in NOTES.md says that the closing view stays for a second, whichever letters I press. Its other rules say that `q`, `r` and `n` are ignored for that second, and aren't acted on later. But the view loses as much of its second as the save takes. If that's a second or more, a key that was pressed before the view appeared closes it at once.

To see it, run the built program with no save yet, and with each of the save's two syncs slowed to 0.6 s, as a busy disk or a network home could be:

    strace -f -o /dev/null -e trace=fsync -e inject=fsync:delay_enter=600000 tmp/main --save s

Make four whole pictures, let every tile set, and press `p` and `e`. The street stays on the screen while the game saves. Press one more key 0.3 s after `e`.

| The save | The key | The closing view was up for |
|-|-|-|
| Is as quick as usual | `n` | As long as I watched. The key was ignored, which is right. |
| Takes 1.2 s | `n`, `r` or `q` | Under 5 ms. Then Tuesday opened, Monday began again, or the game quit. After `n` there's no way back to Monday. |
| Takes 0.5 s | `n`, held | 0.5 s |
| Takes 0.2 s | `n`, held | 0.74 s |
| Waits for a second game, which is slowly saving to the same file | `q` | Under 10 ms, with "Not saved." Then the game quit. |

The last row is the worst, since the try that passed is lost, and its warning can't be read. I saw the same while a script held the save's lock, and then no save was left at all.

### For the owner to decide
1. **Alt-E ends the shift, and Alt-Q quits it, in one stroke.** NOTES.md has Alt with a key count as Esc and then that key, so they pause and then act. Both letters are next to `w`. Should they only pause?
2. **A terminal that's too small says "Paused", but it isn't the usual pause.** `p` does nothing there, and the traffic moves again the moment that the terminal is large enough. One `q` throws the shift away, though the screen does say that `q` quits. Coming back from Ctrl-Z doesn't pause either.
3. **With 16 colors, orange, yellow and the artist's green are all one yellow.** With `TERM=xterm`, the artist's vest can't show that they hide a cone, and the pictures lose their orange parts against yellow, such as the duck's wing.

### Tried, and found right
All in the built program.
- **The clock:** a whole shift took 240.0 to 240.1 s, when idle, at 20 keys a second, and on a terminal of 500 by 150. It kept time while the terminal took no output for 40 s, and stood still during Ctrl-Z.
- **Finding the save:** a HOME that's empty, missing, relative, a link or oddly named, a `.mosaic.save` that's a link, `--save` with no HOME, and `--save` with `-`, nothing, `=` or `..`. Streets that are negative or too large are refused.
- **A sync that fails as the disk is full:** the closing view says "Not saved." and keeps its second, and `n` then saves.
- **The terminal:** arrows in both forms and split between reads, function keys, Esc before other keys, Ctrl-S, a hangup, a size of 0 by 0, and no TERM. Cars, holes and the artist are distinct in 16 colors and in none.
