# The Crossing Without Lights

This is a web page that shows how a junction could work with no traffic lights. Each driverless car, bus and walker asks a desk for the half-meter squares that its body will sweep, a tenth of a second at a time, and slows until it gets a booking. You reshape the roads, send more travelers, and watch who has to wait.

A booked vehicle lights up in its road's color, and its path shines ahead of it. The paths linger as a long exposure, which parts around every walker.

## Running it
    stet run     # serves the page at http://127.0.0.1:8080
    stet prove   # proves the claims, in a minute or two
    stet test    # runs the tests, which need Chromium and take about twenty minutes

Open that address in a browser that has WebGPU. Traffic is already flowing through a junction called Five ways. Then try this:

1. Press **P**. The town stops.
2. Press **X**. A striped crosswalk appears on each of the five roads, and the junction empties, since every booking is now void.
3. Press **W**. A walker with a lantern appears beside Amber Avenue, which is the road on the left.
4. Press **P** again. The walker is soon booked, and stepping stones light its way over Amber's crosswalk.
5. Press **R**. A sixth road, Violet Drive, appears at the top. Its card opens with a bearing of 6°, and the list of junctions says "Your own".

## What is proved, and what is only tested
Three promises are proved for the whole traffic, whatever the viewer does to it:
- No square is booked for two travelers at the same instant.
- A traveler without a booking can always stop before the junction.
- Once someone has waited past the limit, later requests can't be granted ahead of theirs.

It's only tested that bodies never touch, that walkers keep to the crosswalks, and that everyone gets through. Each group of rules below ends by saying just which parts of it are proved. All the proofs share three gaps:
- They don't cover the page. It's only tested that the controls reach the traffic, and that the picture and the cards show it truly.
- They don't say that anyone sets out, but for a walker who's sent. It's only tested that travelers come down the roads, and that a bus that's sent finds room.
- They say nothing about code that panics or never ends.

## The rules

### Bookings
A booking takes only the squares and times that were asked for. A booked traveler moves exactly as it planned, all the way across, and keeps its squares until it has used them. Nobody passes the stop line without a booking, or brakes or accelerates harder than the limits. Whoever is in the junction has booked every square of their *footprint*, the squares that are worked out to be under them, so no two footprints there share a square.

**All of that is proved.** Two things are checked as the town runs, and would stop it with a panic. A course's squares leave no gap between the stop line and the far side. A plan that's asked for starts now, from where its traveler is, and that traveler has no booking yet.

**The rest is only tested:**
- A footprint covers the whole body. Tests compare it with a plain search, on the tightest turns and on random trips.
- The junction reaches from the painted stop line to 26 m past the end of a vehicle's curve, or 3 m past a walker's. With crosswalks on, a walker's curve is its whole way around.
- Bodies never touch, in the junction or on the roads. Tests measure every pair at each tick and half tick, in preset, awkward and random junctions, at rush hour and while roads and crosswalks are changed. They also check that every trip misses the other queues, and the walkers who are leaving.
- Cars keep to the asphalt, and buildings keep off it. A bus may overhang the curb of a tight corner, on squares that it has booked.

### Waiting
- A car's or a bus's wait starts 54 m from the line, even in a queue. One that stands farther back isn't waiting yet, so someone who comes later down another road can be booked first.
- A walker's wait starts 2 m from the line, or when it first stands still in a queue, however far back. Shuffling forward doesn't restart it.
- When a wait starts, so does that of anyone who set out earlier in the same lane or on the same sidewalk and isn't waiting yet. Nobody is booked before those travelers.
- A request is granted exactly when its squares are free and nobody who asked earlier is past the waiting limit, even for other squares. Those who first ask in the same tick count as equals. Once the overdue one is booked, a later one may still cross first, in a gap that doesn't delay it.
- Nobody loses their place until they've gone, and only those who are still there without a booking can hold anyone up. Changing the roads or sending a traveler alters neither the clock nor the limit.
- The junction never locks up. If anyone is waiting and all the bookings have run out, one of them is booked in the next tenth of a second. But while you hold a road, nobody is booked, so everyone stops at the lines and their waits run on.

**Those rules are proved.** Beside the proofs, a bystander in the tests keeps its own record of when each wait began, and checks the desk against it at every tick.

**The rest is only tested:**
- Those who set out earlier stay ahead, bookings do run out, and the search for a crossing comes to an end.
- A traveler takes the earliest free crossing that needs up to 5.6 s of hanging back, or 30 s once it's past the limit. That's counted from the request, in steps of 0.2 s, and one who follows a booked leader may take longer to reach the line. Tests compare this with a plain search, and each preset's first minute with a recording.
- Nothing limits a wait under overload, above all if many are walkers, who each take their turn and are slow to cross. With every slider at its top, the longest that was measured was about three minutes, or two with crosswalks. Closing one nearly doubles that.
- In two minutes of rush hour on Five ways, no wait reaches a minute. In a random junction, or an awkward one with a crosswalk closed, all who are there ten seconds into a rush hour are booked within two more minutes. After random meddling, a junction empties once nobody else comes.
- On every preset, three crowds in a row are all booked within three minutes, with crosswalks on, off, or with Amber's closed. In those minutes, vehicles cross in at most 22 s on average. It's about 19 s without crosswalks and 16 s with them.

### Roads, and changes of shape
A junction has three to seven roads, with different names and at least 40° apart. The list has five junctions to start from, and keeps the last one that you changed as "Your own". Nothing is saved, so the page always opens the same way.

The *shape* changes when you swing, lay or remove a road, change its lanes, choose another junction, switch Crosswalks, or close or reopen a crosswalk while they're on. Every booking is then void. Those who can't stop for the line fade away, and so do those whose lane, road or way around is gone. The rest keep their speed and their distance from the line, and get a course through the new junction. Their waits count from when they first began, including any time that they spent booked. Any other change to the roads, such as to their demand, disturbs nobody.

**It's proved** that there are at least three roads, named and spaced like that. It's also proved which changes are of shape, who fades and what the rest keep, given the ways around that are found. The list is only tested.

### Crosswalks
- The Crosswalks switch (X) starts off, stays as it's set when you choose another junction, and doesn't make one "Your own".
- While it's on, every road has a crosswalk unless you close it with "Crosswalk here" on the road's card, which leaves plain asphalt. That setting stays with its road and its junction, and changing it makes the junction "Your own". While Crosswalks is off, it's hidden and remembered, and makes no difference to the traffic.
- A crosswalk is 4.5 m wide, ends 3 m short of its stop line, and gives nobody priority. The junction doesn't grow for it, so neighbors join at a tight corner.
- With crosswalks on, a walker goes around the junction on one booking, on paving and open crosswalks alone. Those who go opposite ways keep to their right, in two files, so they needn't take turns.
- A walker goes the way that has fewer crosswalks, or clockwise if they tie. If that way takes a closed one, it goes the other way, however long. If both do, it doesn't set out.
- Any number can be closed. With two or more, fewer walkers come than the sliders say, and the figures leave out those who stay away. The page says so as you close one. With all of them closed, a tap, W and C send nobody, and say why.

**It's proved** that the right one of the two ways is chosen, given the crosswalks in order around the junction, and that it takes two closed ones to leave a walker with no way. **The rest is only tested,** including that order, and that the walker then walks the way that was chosen. Tests follow its corners, sides and middle every 20 cm, in preset, awkward and random junctions and at each angle of a tight corner, with crosswalks open and closed.

### Sending travelers
- **B sends a bus** down the chosen road, or else any road. It starts 60 m to 181 m short of the line, which is outside most windows.
- **W sends a walker** across the chosen road, or else through the middle. With crosswalks on, it goes clockwise over the chosen road's, or else the first road's in the toolbar. If that's closed, it takes the next open one clockwise.
- **A tap on the junction sends a walker** across near that spot. With crosswalks on, it takes the open one whose middle is nearest, from its nearer end.
- **C sends a crowd,** by drawing three walkers for each road. If those who have a way around all find their sidewalk full, one crosses that road from whichever side has room.
- A sidewalk always has room while fewer than three walkers who are coming down it have yet to pass its line. The newcomer starts 1 m short of the line, or else falls in behind them, however far back that is. Behind three or more, there's room only if it can start within 12 m of the line.
- If W or a tap finds no room, the walker starts from the crosswalk's other end. With crosswalks off, it takes the next nearest walk, which may start on another road. When nobody can set out, the page says so.
- Whoever you send shows at once where they start, even while the town is paused.

**It's proved** that a walker who's sent has room behind fewer than three, unless it's found to have no way around. Given W's or a tap's walks in order of preference, at most one walker sets out, and it never passes over a walk that has such room. It's also proved that the crosswalk found for W is the junction's next open one, and that one is found unless all are closed. **The rest is only tested,** including those walks and their order, and where the walker starts. That a crowd leaves out no road that has room is tested with crosswalks off or all open.

### The figures
- "Bookings a minute" is twice the number of different travelers who were booked in the last 30 seconds. Each counts once, by their latest booking. One that was voided counts until it's replaced or is 30 seconds old, even if its traveler has faded away.
- "Average wait" is the mean of what those travelers had waited at that booking, from when their wait first began. "Longest wait now" is the longest that's still going on.
- "A vehicle crosses in" and "a walker crosses in" are means over those who left the junction in the last 30 seconds, of the time from when their wait first began until they left. Buses are vehicles, and with nobody to count there's a dash. Anyone who fades first never counts, and a walker who goes the long way around may not count for more than a minute.

**It's proved** that the tally keeps what it's told of for just those 30 seconds, that "bookings a minute" is twice the number of travelers that it has kept, and when there's a dash. **It's only tested** that it's told of everyone with their true times, and that the other figures are right. Tests compare the averages with the bystander's record while the town is meddled with at random.

### The controls
- Drag a road to swing it. Drag on open ground, or press R, to lay another.
- Tap a road, or its dot in the toolbar, to open its card and do nothing else. The card sets its cars, buses, walkers and lanes, or removes it, and the arrow keys on its bearing swing it. A tap on open ground or on that dot closes the card.
- For a tap, the junction reaches from the middle to 7 m past the roads' mouths, except on a road or its sidewalks. A press that begins there is a tap where it began, however far it slips, and lays a road only once it's dragged out of that area.
- Scroll, pinch, or press + and − to zoom. P pauses, M slows the town down, and S hides the squares. The toolbar has a button for each letter, and the title card sets the waiting limit.
- A letter acts once as it goes down, wherever the focus is, and separate presses all count, however quick. The zoom keys, and the arrow keys on a slider, repeat while they're held.
- A paused town stays still while you change it, and the page starts paused if your device asks for less motion. The town sleeps while its tab is hidden or the browser has no GPU for it, and then goes on from where it was.

### What the page shows
- A thick ring fills around whoever is waiting, and turns red at the limit.
- Whoever stands behind their line with a booking wears a thin, dashed ring, in their road's color or a walker's lantern's. It shows only while they stand, and drains steadily from full at their booking to empty as they pass the line.
- The paths are drawn bent around walkers. The vehicles themselves keep to their true paths, and miss the walkers by their timing.
- A crosswalk's stripes give their own cool light, and the paths are dimmed over it. Around a walker, the stripes give way to its lantern's pool. Travelers, squares and stepping stones are drawn on top at full strength.
- On a phone, either way up, no panel overlaps another or leaves the window, and the figures and the waiting limit show without scrolling. "Crosswalk here" makes a road's card no larger. A notice can cover a panel for its five seconds.
- On a phone that's held sideways, the toolbar keeps to one row, and the cards keep to either side of Five ways' crosswalks unless you zoom in. Under 360 pixels high, the hint is shortened or left out, and a road's card may have to be scrolled.

**The controls and the page are only tested.** Tests press, drag, tap and pinch, read the panels and look at the picture's pixels. They measure the panels at 48 phone sizes, from 280 pixels wide and 270 high. They use Chromium's emulated touch screen and a software GPU, so no real phone has been tried, and the frame rate on a real GPU hasn't been measured.

## The code
It's all in site/src.

| Where | What it has |
|-|-|
| rules/ | This has motion, the ledger, the desk, plans, crossings and journeys, in whole numbers and with their claims. No other code can write a ledger, a plan or a booking. |
| town/ | This has the junction's shape, each traveler's course, the search for a plan, and the queues. Start with `tick` in traffic.stet. room.stet decides where a newcomer starts, and safety.stet proves that no two footprints meet. The tests share samples.tests and bystander.tests. |
| world, exposure, tally | These run the town in real time, and keep its threads of light and its figures. |
| picture/ | These are the shaders. Start with stage.stet, which draws them in order. |
| app, controls, pointer, camera, panels/ | These make the page. |
| page_tests/ | These test the page, with a file for each subject. They share what's in helpers/. |

The page uses Stet's look, icons, gestures, shortcuts, toasts and tooltips. It leaves out extra/zoomable, which pans a picture that has edges, because a drag here moves a road and the camera stays on the junction.
