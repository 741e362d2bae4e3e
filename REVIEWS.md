# Reviews

## 2027-01-09, after the rake (ccd99cb)

Two bugs. Places are in the hill's units, and each case begins on a first visit, paused at 12:00.

### Bugs, worst first

**1. Enter ignores the ring when the mouse has placed it.**
- **Input:** Hold Bump with the mouse for two seconds at (185, 132), and leave the mouse there. Press 8, so that the rake's ring is drawn around the bump. Press Enter five times.
- **Right answer:** The bump is gone. README.md says that "Enter uses the tool in the ring", and the ticket's case 2 has "pressing Enter five times with the ring on it".
- **What it did:** The bump kept all of its 3,791 heaped units. Enter works at the middle of the view, where no ring was showing. Bump does the same: with the mouse and its ring at (60, 150), pressing 2 and Enter built nothing there, and left a stray mound at (160, 100).

**2. Raking two bumps that touch leaves a hidden trench, which throws sleds.**
- **Input:** Hold Bump for two seconds at (185, 132), and then at (185, 123). Hold Rake for two seconds on each, in the same order. Play on to 18:00.
- **Right answer:** "No mound and no trench, and sleds run there as if it had never been built", as the ticket says. It also rules out a hollow "that throws a sled".
- **What it did:** The mounds went, but a curved trench stayed across the groove, near (182, 141). It's 15 units deep, where a bump's whole trench is 21 and a rut is 3. It can hardly be seen, so the viewer can't tell where to rake. Ten seconds on each bump leaves the same trench, though raking the trench itself fills it. It was still as deep on Day 5.

| Within 25 units of (185, 132), from 12:00 to 18:00 | Rides that leave the snow | Spills |
|-|-|-|
| Untouched hill | 47 | 0 |
| One bump, raked | 34 | 1 |
| These two, raked | 230 to 285, by frame rate | 1 or 2 |
| These two, left standing | 448 | 81 |

Six other pairs, about 9 units apart, all left such a trench. The jumps depend on whether a groove crosses it: on three other crowds' hills, this pair took them from 38 to 37, from 15 to 87 and from 22 to 83. README.md listed this as a sliver that a pile of bumps can leave, and didn't say that it throws sleds.

### For the owner to decide

README.md allows each of these, but they could hurt a viewer.
- **Should "Go on here" ask before it drops unsaved play?** With the browser's storage full, I played on to 13:40 and built a bump, and then opened and closed a second tab. In the first, the notice that the hill isn't being saved gave way to "Go on here". That went back to the 12:00 save without a question. All play since the last good save is lost this way, unless it was downloaded first.
- **Should a save that can't be read be kept?** With one bit of the browser's save changed, the page said so, and Day 1 was written over it within two seconds. The viewer can't download it first. A later version that misread good saves would destroy them in the same way.
- **Should raking a bump cut down the drift beside it?** With a twelve-flurry drift at (122, 131) and a bump at its foot, at (147, 131), two seconds on the bump took the drift's top from 330 units to 172. That top is 12 units outside the ring. After flurries over the whole hill, two seconds in one place took most of their snow from a place 125 units away.
- **Should the rake leave an old hill's ruts alone?** It changed nothing on an untouched hill up to Day 30. On Day 60, at 10 of 496 places, such as (190, 60), it filled ruts up to 17 units deep. That shows only faintly.

### What else I tried, and found sound

The counts of snow, jumps and spills come from the same rules built as a native program, apart from those in bug 1. I also saw both bugs on the page, in Chromium with a software GPU.
- **Bumps:** clicked, held for a minute, dragged into ridges, and worn until Day 30, and then raked, at each speed for those held in one place.
- **Drifts:** ten places, including the edges and the summit, one from Day 1 raked on Day 30, and one from holding Flurry for nearly five minutes.
- **Long play:** six hills with two days of random meddling each, and an untouched one to Day 120. Each could be saved, and the meddled ones were empty by night.
- **The proved rules, on the page:** raking among bumps, a drift and a moved stand kept the snow's total, the tracks, the children and the bumps outside the ring. Each child had their own sled, and dared their run.
- **Files:** Download, New hill, Open and a reload, twice over, gave back the same hill. Files that were cut short, doubled or a byte too long were refused.
- **Layout:** the heading and the buttons fit without overlapping in eleven windows, from 320 by 480 to 1024 by 768, including phones on their sides.

I didn't try a real GPU, touch, or a browser other than Chromium.
