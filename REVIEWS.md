# Reviews

## 2027-01-09, at 91df65b
One bug, which is small. Cells are (column, row), and a tick is counted from Enter, at 20 a second.

### Bug: a car stands for more than 20 seconds, outside rule 8's exception
Rule 8 in NOTES.md allows a longer stop only for a driver who has no way around, or who gets a new cone at their bumper while they stand. Neither happens to the cars below, and no driver is stuck at any time during their stops. So each should move within 400 ticks. I saw all three in the built program, on `--street 7`, before rush hour, walking at ten keys a second and laying no tile.

| Keys, each at its cell and tick | The car, in the fast lane | It stood still |
|-|-|-|
| `c` (35,3) 849, `c` (34,8) 929, `c` (11,3) 1252, `b` (25,8) 1701, `b` (20,8) 1831 | Columns 2 to 6. It's first at the cone at (11,3), which was down 10 seconds before it stopped. Both later cones are in another lane, well ahead. | 473 ticks (23.7 s), from 1452 to 1925 |
| `c` (38,8) 567, `c` (35,3) 674, `c` (24,3) 1584, `b` (17,3) 1763 | Columns 3 to 7, in the queue. The nearest new cone is ten cells ahead. | 473 ticks, from 1393 to 1866 |
| `c` (32,8) 167, `c` (32,3) 441, `c` (22,3) 1403 | Columns 0 to 7, two cars behind the one that gets the third cone at its bumper. | 419 ticks, from 1295 to 1714 |

I found these by searching, and it's rare by chance. In 100,000 runs of the traffic alone, each about four minutes of rush hour with a cone brought at random every few seconds, 51 had such a stop. The longest was 521 ticks. In 60,000 runs where the cones stayed put, the longest stop was 371.

### For the owner to decide
These all keep to NOTES.md, but could hurt a player.
1. **Holding `n` wipes the week's pictures.** I held it on Friday's closing view. The show was up for one second, on Monday, and then week 2 began and was saved. The five views can't be got back, and only the total is kept. Should leaving the show ask first?
2. **Quitting after "Not saved." doesn't try again.** I passed Monday with `--save no/s`, made the missing folder, and pressed `q`. The game exited with status 0, said nothing and wrote nothing, so Monday was lost. "Not saved." never says why, and isn't on the next day's instructions.
3. **`q` twice throws a shift away.** The first pauses and the second quits at once, so a double tap or a held key does it, and `q` is next to `w` and `a`.
4. **Rule 8's exception has no limit.** On `--street 7`, I pressed `c` at (35,3) 252, (33,8) 293 and (22,3) 1042, and `b` at (24,8) 1166, (10,3) 1246, (16,3) 1306 and (16,8) 1658. The car at columns 11 to 15 slid across two lanes, but didn't go forward for 41 seconds. Nothing on the screen says why.

### Tried, and found right
All in the built program, on a terminal of 80 by 24.
- **The week:** Monday, and then Wednesday to Friday from src/two_days.save. A worse try after a pass, `n` and `r` twice, leafing past both ends of the show, its total, and a kill and restart after a closing view.
- **Saves at the start:** empty, cut short, doubled, all zeros, too large, a folder, a device and a loop of links. Each is refused by name, and the files are left alone. `--street` starts beside a damaged save.
- **Saves during play:** through a link and a dangling link, with a long name and an odd one, in a folder that appears later, replaced by junk or by a save that's further on, and shared by two games at once.
- **Keys and the terminal:** a flood of keys for ten seconds, a paste, keys that aren't ASCII, shrinking the terminal, stopping and continuing the process, keys in the closing view's first second, and street 0 and the largest street.
