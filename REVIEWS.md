# Reviews

## 2027-01-09, at f6c173f
One bug, and it's a small one. I found no way to break the three rules.

### What I tried
- **The traffic,** in throwaway tests. Forty random junctions were each meddled with thirty times, and checked at every tick for touching bodies, unbooked ground, stopping distance and turns. In 1,400 to 2,500 more for each check, I followed trips for cars off the asphalt, walkers off the paving or on a closed crosswalk, and anyone touching a queue.
- **Overload.** Five ways, Star and seven three-lane roads 40° apart ran for ten minutes with every slider at its top. Each had limits of 0, 6 and 20 s, and crosswalks off, on and with one closed. None locked up.
- **The page, in Chromium.** I let go of a road over a panel, and held one while the tab was hidden, the GPU was lost or another junction was chosen. I tried Caps Lock, a held Enter, leaving "Your own" and getting it back, and sending walkers while paused. I looked at a lopsided junction, Boulevard, and three phone sizes. The GPU was a software one, so I didn't measure the frame rate.

### Bug: W or a tap finds "no room" at an empty corner
Both cases start from the page as it opens, paused. Seconds are the town's.

**Nobody is sent.** Press X, choose Teal Street, run for 23.6 s, and pause. Press W, or tap Teal's crosswalk.
- **Right:** a walker sets out over Teal's crosswalk. README.md says that W and a tap send one, and both ends are empty. The only walkers coming down Teal's sidewalks are one on each side, strolling about 9 m and 15 m short of the line.
- **Seen:** nobody sets out, and the page says "There's no room for anyone else to set out just now."

**The walker goes the wrong way.** Press X, choose Azure Way, press W, and unpause.
- **Right:** it crosses clockwise, from the corner between Rose and Azure. README.md allows the other end only if there's no room at this one. The corner is empty, and the only walker coming down that sidewalk is 10.6 m short of the line.
- **Seen:** it sets out from the corner between Azure and Lime, and crosses counterclockwise.

Over ten minutes of Five ways at its own demand, about one W in 22 would have gone the wrong way with nobody within 8 m of that line. The false notice is much rarer, at about one in 1,500.

### For the owner to decide
1. **Two closed crosswalks look better for walkers than none.** Over twenty minutes of Five ways, a walker crosses in 22.7 s with all open, and 31.4 s with Amber's closed. With Rose's closed too, it's 20.1 s, because only 98 walkers cross, where 191 did. README.md says that those who stay away are left out. But the page's notice shows only as one is closed, and not when X brings those closures back. Should the title card say so for as long as it's true?
2. **Whoever is sent while the town is paused can't be seen.** On the page as it opens, paused, press X, C twice and W seven times. None of those walkers appears, and the page says that there's no room, beside sidewalks that look empty. Someone whose device asks for less motion starts out paused. Should they show at once?
3. **One change to a preset replaces "Your own", with no warning and no way back.** Press R twice, choose Fork, and move one of a road's sliders. The seven-road junction is gone. README.md says that only the last one is kept. Is that enough, now that junctions are there to be compared?

The other limits in README.md are ones that you've already accepted, and they held as written. The longest wait that I saw was 176 s.
