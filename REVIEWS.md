# Reviews

## 2027-01-09, at f6c173f
One bug, and it's a small one. I found no way to break the three rules.

### What I tried
- **The traffic,** in throwaway tests. Forty random junctions were each meddled with thirty times, and checked at every tick for touching bodies, unbooked ground, stopping distance and turns. In 1,400 to 2,500 more for each check, I followed trips for cars off the asphalt, walkers off the paving or on a closed crosswalk, and anyone touching a queue.
- **Overload.** Five ways, Star and seven three-lane roads 40° apart ran for ten minutes with every slider at its top. Each had limits of 0, 6 and 20 s, and crosswalks off, on and with one closed. None locked up.
- **The page, in Chromium.** I let go of a road over a panel, and held one while the tab was hidden, the GPU was lost or another junction was chosen. I tried Caps Lock, a held Enter, leaving "Your own" and getting it back, and sending walkers while paused. I looked at a lopsided junction, Boulevard, and three phone sizes. The GPU was a software one, so I didn't measure the frame rate.

### Bug: W or a tap finds "no room" at an empty corner
Both cases start from the page as it opens, paused. Seconds are the town's.

**Nobody is sent.** Press X, choose Teal Street, run for 23.6 s, and pause. Press W, or tap Teal's crosswalk.
- **Right:** a walker sets out over Teal's crosswalk. README.md says that W and a tap send one, and both ends are empty. The only walkers coming down Teal's sidewalks are one on each side, strolling about 9 m and 15 m short of the line.
- **Seen:** nobody sets out, and the page says "There's no room for anyone else to set out just now."

**The walker goes the wrong way.** Press X, choose Azure Way, press W, and unpause.
- **Right:** it crosses clockwise, from the corner between Rose and Azure. README.md allows the other end only if there's no room at this one. The corner is empty, and the only walker coming down that sidewalk is 10.6 m short of the line.
- **Seen:** it sets out from the corner between Azure and Lime, and crosses counterclockwise.

Over ten minutes of Five ways at its own demand, about one W in 22 would have gone the wrong way with nobody within 8 m of that line. The false notice is much rarer, at about one in 1,500.

### For the owner to decide
1. **Two closed crosswalks look better for walkers than none.** Over twenty minutes of Five ways, a walker crosses in 22.7 s with all open, and 31.4 s with Amber's closed. With Rose's closed too, it's 20.1 s, because only 98 walkers cross, where 191 did. README.md says that those who stay away are left out. But the page's notice shows only as one is closed, and not when X brings those closures back. Should the title card say so for as long as it's true?
2. **Whoever is sent while the town is paused can't be seen.** On the page as it opens, paused, press X, C twice and W seven times. None of those walkers appears, and the page says that there's no room, beside sidewalks that look empty. Someone whose device asks for less motion starts out paused. Should they show at once?
3. **One change to a preset replaces "Your own", with no warning and no way back.** Press R twice, choose Fork, and move one of a road's sliders. The seven-road junction is gone. README.md says that only the last one is kept. Is that enough, now that junctions are there to be compared?

The other limits in README.md are ones that you've already accepted, and they held as written. The longest wait that I saw was 176 s.

## 2027-01-09, second review, at c723ced
One new bug, on touch screens, and it can lose a junction. The bug above is still open, and it reaches further than was known.

### What I tried
- **Fingers,** in Chromium with an emulated touch screen, at ten phone and tablet sizes. I tapped roads, held a finger still, let a tap slip, pinched, and sent 25 crowds in a row. I had no real phone, and no Safari.
- **The mouse and keys.** I pressed a second button during a drag, dragged Bearing into a neighbor, used Home, End and the Page keys on it, and pressed a key after removing the focused card. Windows from 1 pixel high to 5120 wide gave no error.
- **Sending travelers with Crosswalks off,** in throwaway tests: W, B, C and taps, every 2 s through nine minutes of each preset. B was never refused. In 400 junctions, no walk goes through a building or a tree trunk.
- **The page's own work in a frame,** apart from the GPU's. The worst was about 0.15 s, on letting go of a road in Star with every road's traffic and lanes at their top and a crosswalk closed.

### Bug: a finger that taps a road also presses the card that it opens
Each case starts from the page as it opens, paused, on a touch screen. Places are in pixels from the window's top left, and the window is 390 by 780 unless it says otherwise.

**Right, in every case:** the road's card opens, and nothing else changes. README.md says "Tap a road to set its cars, buses, walkers and lanes, or to remove it", and the viewer has touched nothing but the road. A mouse click at the third case's place does just that.

**Seen:** whichever control appears under the finger is pressed, without warning.
1. **The viewer's junction is lost.** Tap the Road button twice, and choose Crossroads. Tap Azure Way at (195, 585). Its buses go from 1 to 6, and the list says "Your own". Choose Star, and then "Your own". It's that Crossroads, and the seven-road junction is gone.
2. **A road is removed.** Choose Star, and tap Rose Road at (315, 530). Rose is gone, and no card stays open to say why.
3. **A road swings across the junction.** Tap Lime Lane at (150, 620). Its bearing goes from 194° to 2°, and every booking is void. At 768 by 1024, a tap at (660, 305) swings Rose from 50° to 154°.
4. **A crosswalk is closed.** At 375 by 667, switch on Crosswalks, choose Star, and tap Rose Road at (335, 505). "Crosswalk here" is off.

Of 50 taps at random places on Lime Lane's asphalt, 7 changed the junction. So did 10 of 50 on Azure Way at 844 by 390. It happens while the town runs too.

A page test shows it, with `add_touch_screen()` before the visit. After `finger_down(css("canvas"), 150.0, 620.0)` and `finger_up()`, `value("Bearing")` is "2".

### More of the bug above: C, and W with Crosswalks off
I saw these in throwaway tests of the town that the page opens with.
- **A crowd leaves out a road.** Run for 6.0 s, and press C. Its tooltip says "Send walkers from every road", but twelve set out and none is on Rose. The only walker coming down Rose is 13 m short of the line. About one C in 17 leaves out a road on Five ways, and the page says nothing.
- **W's walker starts on another road.** Choose Lime Lane, run for 134.1 s, and press W. The walker should cross Lime, where the only ones coming are 9 m and 16 m short of the line. It sets out on Amber, and walks to Lime's sidewalk. That's rare: 13 of 6,720 presses, over the five presets.

### For the owner to decide
1. **A tap on the junction that slips lays a road.** A mouse that moves 8 pixels, or a finger that moves 12, lays Violet Drive instead of sending a walker. That voids every booking and replaces "Your own". README.md says that a drag on open ground lays one. Should the junction itself count as open ground?
2. **On a touch screen the toolbar is taller than the layout allows for.** At 844 by 390 it overlaps both cards by 4 pixels, and "Crosswalk here" is partly cut off. At 800 by 360 that switch is out of sight until the card is scrolled. Is scrolling for it acceptable?
