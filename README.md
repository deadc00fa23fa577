# The Crossing Without Lights

A junction at night, with no traffic lights. Each driverless car, bus and walker asks a desk for the half-meter squares that its body will sweep, a tenth of a second at a time, and slows until it gets a booking. A booked vehicle lights up in its road's color and its path shines ahead of it. The paths linger as a long exposure, which parts around every walker.

    stet run     # serves it at http://127.0.0.1:8080, for a browser that has WebGPU
    stet prove   # proves the rules
    stet test    # runs the tests

## What you can do
- **Drag a road** to swing it, or **drag on open ground** to lay another. A junction has three to seven roads, at least 40° apart. It's closed while you hold a road, so everyone stops at the lines. Their waits start and run as usual.
- **Tap a road** to set its cars, buses, walkers and lanes, or to remove it. The tap opens its card and does nothing else. Its dot in the toolbar does the same, and the arrow keys on its bearing swing it.
- **Tap the junction** to send a walker across near that spot. That's anywhere from the middle out to 7 m past the roads' mouths, except on a road or its sidewalks. A press that begins there counts as a tap where it began, however far it slips, and lays a road only once it's dragged out of that area. The toolbar sends a bus (B), a walker (W) or a crowd (C), lays a road (R), and has five junctions to start from. The last one that you changed stays in the list as "Your own", until the page is reloaded.
- **Switch on Crosswalks (X).** Every road gets one unless you've closed it, and walkers go around the junction on paving and crosswalks alone. Each goes the way that has fewer crosswalks, or clockwise if they tie, on one booking. A crosswalk gives nobody priority. The switch starts off, stays as it's set when you choose another junction, and doesn't make one "Your own". Switching it either way is a change of shape.
- **Close a road's crosswalk.** While Crosswalks is on, a road's card has a switch, "Crosswalk here", which starts on. Switching it off leaves plain asphalt, and a walker whose usual way would take that crosswalk goes the other way around, however long, on one booking. Closing or reopening one is a change of shape, and makes the junction "Your own". The setting stays with its road and its junction. While Crosswalks is off, it's hidden and remembered, and makes no difference to the traffic.
- **Send a walker over a crosswalk.** While they're on, a tap on the junction sends one over the open crosswalk whose middle is nearest, from its nearer end. W sends one clockwise over the chosen road's, or else the first road's in the toolbar. If that's closed, it takes the next open one clockwise. If there's no room at that end, the walker starts from the other.
- **Find room on a sidewalk.** A sidewalk always has room while fewer than three walkers who are coming down it have yet to pass its line, with Crosswalks on or off. The newcomer starts 1 m short of the line, or else falls in behind them, however far back that is. Behind three or more, there's room only if it can start within 12 m of the line. With Crosswalks off, W or a tap that finds no room for its walk takes the next nearest, which may start on another road. C draws three walkers for each road. If those who have a way around all find their sidewalk full, one crosses that road from whichever side has room.
- **Set the waiting limit.** A thick ring fills around whoever is waiting, and turns red at the limit. They then take the earliest free crossing that needs up to 30 s of hanging back. Within the limit, it's 5.6 s.
- **See who's booked but standing.** Behind their line, they wear a thin, dashed ring in their own color: their road's for a vehicle, and its lantern's for a walker. It shows only while they stand, and drains steadily, from full at their booking to empty as they pass the line.
- **Read the figures.** The first two cover the last 30 seconds, and each traveler counts once in them, by their latest booking. "Bookings a minute" is twice the number of different travelers who were booked in that time. "Average wait" is the mean of what each had waited at that booking, from when their wait first began. A booking that was voided still counts until it's replaced or is 30 seconds old, even if its traveler has faded away.
- **Compare crossing times.** "A vehicle crosses in" and "a walker crosses in" are means over those who left the junction in the last 30 seconds, of the time from when their wait first began until they left it. Buses are vehicles. Anyone who fades before leaving never counts, and with nobody to count there's a dash.
- **Look closer.** Scroll, pinch or press + and − to zoom, pause (P), slow down (M), or hide the squares (S). A paused town stays still while you change it. Whoever you send shows at once where they start, paused or not, though a bus starts at least 60 m back, which is outside most windows.
- **Use a phone, either way up.** No panel overlaps another or leaves the window. Held sideways, the cards keep to either side of Five ways' crosswalks unless you zoom in, and the toolbar keeps to one row. The figures and the waiting limit show without scrolling. In a window under 360 pixels high, the hint is shortened or left out, and a road's card may have to be scrolled. A notice can cover a panel for its five seconds.
- **Hold a key.** A letter acts once, as it goes down, and does nothing more until it's pressed again, wherever the focus is. Separate presses all count, however quick. The zoom keys, and the arrow keys on a slider, repeat while they're held. A repeat still hides a tooltip, as any key does.

## Limits
- **Nothing is saved.** The page always opens the same way, on Five ways.
- **Nothing limits a wait under overload.** The sliders keep their range, and the third rule isn't bent: whoever is past the limit holds up every later request.
- **A walker's time counts only once it has left.** The long way around a closed crosswalk can take more than a minute, so "a walker crosses in" takes that long to show who pays.
- **A car or a bus that stands more than 54 m back isn't waiting yet.** So it has no ring, and someone who comes later down another road can be booked first.

## The rules
Each rule below says which part of it is proved, and which is only tested. The proofs hold for the whole traffic, whatever the viewer does to it. They share three gaps:
- **They don't cover the page.** That the controls reach the traffic, and that the picture and the cards show it truly, are only tested.
- **They don't say that anyone sets out, but for a walker who's sent.** That travelers come down the roads, or that a bus that's sent finds room, is only tested.
- **They say nothing about code that panics or never ends.**

**No square is booked for two travelers at the same instant.**
- Proved: the rule itself, and that a booking takes only the squares and times that were asked for.
- Proved: a booked traveler moves exactly as it planned, all the way across, and keeps its squares until it has used them.
- Proved: whoever is in the junction has booked every square of their *footprint*, the squares that are worked out to be under them. So no two footprints there ever share a square.
- Only tested: that the footprint covers the whole body, and that "in the junction" reaches as far as it should. That's from the stop line to 26 m past the end of a vehicle's curve, or 3 m past a walker's. With crosswalks on, a walker's curve is its whole way around.

**A vehicle without a booking can always stop before the junction.**
- Proved: the rule itself, for walkers too. Nobody passes the stop line without a booking, or brakes or accelerates harder than the limits.
- Only tested: that the line is painted in that place, and that nobody who's crossing touches those who wait behind it.

**Once someone has waited past the limit, later requests can't be granted ahead of theirs.**
- Proved: the rule itself. A request is granted exactly when its squares are free and nobody who asked earlier is past the limit.
- Proved: nobody loses their place until they've gone, and only those who are still there without a booking can hold anyone up. Changing the roads or sending a traveler alters neither the clock nor the limit.
- Proved: a car's or a bus's wait starts 54 m from the line, even if it's stuck in a queue there. A walker's starts 2 m from the line, or when it first stands still in a queue, however far back. Shuffling forward doesn't restart it.
- Proved: when a wait starts, so does that of anyone who set out earlier in the same lane or on the same sidewalk and isn't waiting yet. Nobody is booked before those travelers.
- Only tested: that those who set out earlier stay ahead.

**An open junction never locks up.**
- Proved: if anyone is waiting and all the bookings have run out, one of them is booked in the next tenth of a second. While the junction is closed, nobody is.
- Only tested: that bookings do run out, that the search for a crossing comes to an end, and how long anyone waits.

**A change of shape costs nobody who stays their turn.**
- Proved: it fades out exactly those who can't stop for the line, whose lane or road is gone, or for whom no way around the closed crosswalks is found.
- Proved: the rest keep their speed and their distance from the line, lose their bookings, and get a course through the new junction. Their waits count from when they first began.
- Proved: switching Crosswalks is a change of shape, and so is closing or reopening one while they're on. A change of demand disturbs nobody, and nor does a change to which crosswalks are closed while they're off.
- Only tested: that those remembered closures make no difference to the traffic afterward.

**The figures count each traveler once, for 30 seconds.**
- Proved: of the bookings that the tally is told of, it keeps each traveler's latest until that's 30 seconds old. "Bookings a minute" is twice their number.
- Proved: it keeps each time to cross for 30 seconds too, and has no figure exactly when it has none of that kind.
- Only tested: that it's told of every booking and everyone who leaves, with their true times, and the averages that it works out. They're compared with a bystander's record while the roads are changed at random. "Longest wait now" is only tested too.

**A walker goes the way that has fewer crosswalks, and clockwise if they tie.** If that way takes a closed one, it goes the other way. If both do, it doesn't set out.
- Proved: the choice between the two ways, given the crosswalks in order around the junction. It takes two closed ones to leave a walker with no way.
- Only tested: putting them in that order, and that the walker then walks the way that was chosen, or stays away if there's none.

**If W's crosswalk is closed, it takes the next open one clockwise.**
- Proved: it finds one unless all are closed, and skips no open one.
- Only tested: that the one it finds is really open, that the walker is sent over it, and which one a tap takes.

**A sidewalk has room while fewer than three walkers on it have yet to pass its line.**
- Proved: a walker who's sent down such a sidewalk sets out, unless it's found to have no way around. Given W's or a tap's walks in order of preference, at most one walker sets out, and it never passes over a walk that has such room.
- Only tested: that those are the right walks in the right order, where the walker starts, and that a crowd leaves out no road that has room, with Crosswalks off or all of them open.

**A junction has at least three roads, with different names and at least 40° apart.** That's all proved.

### What's checked as it runs
If one of these failed, the town would stop with a panic.
- A course's squares leave no gap between the stop line and the far side, so nobody can book an empty crossing.
- A plan that's asked for starts now, from where its traveler is, and that traveler has no booking yet.

### What's only tested
- **Footprints.** They're compared with a plain search of the squares nearby, for cars, buses and walkers, on the tightest turns and on random trips through random junctions.
- **Bodies never touch,** in the junction or on the roads. Tests measure every pair at each tick and half tick, in the presets, in awkward and random junctions at rush hour, and while roads are being changed, with crosswalks on, off, closed and being switched. They also run every trip through those junctions, and check that it misses every other queue, and the walkers who are leaving by other sidewalks.
- **With crosswalks on, no part of a walker is on the asphalt outside an open one,** or on the grass. Tests follow its corners, sides and middle every 20 cm, on every walk in the presets and in awkward junctions, on walks in random ones, and at each angle of a tight corner. They do so again for walks that start or end beside a closed crosswalk, and with random ones closed.
- **The search** finds the earliest free crossing within its reach. It's compared with a plain search, in crowds. On each preset, the first minute's bookings and plans are checked to be just what they were before there were crosswalks or a 30 s search. With every crosswalk open, they're checked to be what they were before one could be closed.
- **Recovery.** In the three minutes after three crowds, vehicles take at most 22 s to cross, on average over the five presets. It's about 19 s without crosswalks and 16 s with them.
- **Everyone gets through.** No proof limits a wait. In two minutes of rush hour on Five ways, none reaches a minute, and three crowds in a row are all booked within three minutes on every preset, with crosswalks, without, or with Amber's closed. In a random junction, or an awkward one with a crosswalk closed, all who are there ten seconds into a rush hour are booked within two more minutes, and after random meddling a junction empties once nobody else comes. Waits get longer if more keep coming than can cross, above all if many are walkers, who each take their turn and are slow to cross. With every road's sliders at their top, the longest that was measured was about three minutes, or two with crosswalks. Closing one makes the longest waits there nearly twice as long.
- Cars keep to the asphalt, and buildings keep off it. A bus may overhang the curb of a tight corner, on squares that it has booked.
- **The controls.** Page tests drag, tap, scroll and pinch, and press the buttons and keys. A finger taps each road all over the place where its card opens, and a finger and a mouse wander over the junction and slip across its edge. The touch screen is Chromium's emulated one. The tests compare holding each letter with one press of it, with the focus on a button, a slider and the list of junctions. They also check that Pause stops the town, and that the page keeps the same town when the GPU is lost.
- **The picture.** Page tests look for the roads, crosswalks, vehicles, walkers, paths, squares, both kinds of ring and scenery, and read the panels. They check that every crosswalk's stripes show under the paths, in a wide window and on a phone, and that the switch makes a road's card no larger on a phone. They use a software GPU, so the frame rate on a real one hasn't been measured.
- **The panels** are measured at 47 phone sizes, from 280 pixels wide and 270 high, with and without a touch screen. That's in Chromium alone, with no real phone.
- **Whoever is sent** is drawn in full from that moment on. Walkers and crowds are sent among strollers in random junctions, where they find room as promised, touch nobody and take nobody's turn.

Beside the proofs, a bystander in the tests keeps its own record of when each wait began, from what it can see. It checks the desk against that at every tick, while crowds are sent and roads are changed or held.

### Where the brief was silent
- Someone who's past the limit holds up every later request, even one for other squares. Once they have their booking, a later one may still cross before them, in a gap that doesn't delay them. Those who first ask in the same tick count as equals.
- Bookings mean nothing in a junction of another shape. So when the shape changes, anyone who's too far along to stop, or whose lane or way around is gone, fades away. The rest lose their bookings, but their waits count from when they first began, including any time that they spent booked. Choosing another junction is a change of shape too.
- A crosswalk is 4.5 m wide, and ends 3 m short of its stop line. The junction doesn't grow for it, so neighbors join at a tight corner. Walkers who go opposite ways keep to their right, in two files, so they needn't take turns.
- Any number of crosswalks can be closed. With two or more, some walkers have a closed one on both ways around, and they never take to the asphalt. Such a walker doesn't set out, and one who's already there fades at the change of shape. So fewer walkers come than the sliders say, and the figures leave out those who stayed away. The page says so as you close one. With all of them closed, a tap, W and C send nobody, and say why.
- Hanging back is tried in steps of 0.2 s, and is counted from the request. Someone who follows a booked leader may take longer to reach the line than they'd hang back by themselves.
- A crosswalk's stripes give their own cool light, and the paths are dimmed where they pass over it. Around a walker, the stripes give way to its lantern's pool. Travelers, squares and stepping stones are drawn on top at full strength.
- The paths are drawn bent around walkers. The vehicles themselves keep to their true paths, and miss the walkers by their timing.
- The town sleeps while its tab is hidden or the browser has no GPU for it, and then goes on from where it was.
- The page starts paused if your device asks for less motion.

## The code
It's all in site/src.

| | |
|-|-|
| rules/ | Motion, the ledger, the desk, plans, crossings and journeys, in whole numbers and with their claims. No other code can write a ledger, a plan or a booking |
| town/ | The junction's shape, each traveler's course, a walker's route and path over the crosswalks, the search for a plan, the queues, the traffic, and the scenery. safety.stet proves that no two footprints meet |
| world, exposure, tally | The town in real time, its threads of light, and its figures |
| picture/ | The shaders. Start with stage.stet, which draws them in order |
| app, controls, pointer, panels/ | The page |

The page uses Stet's look, icons, gestures, shortcuts, toasts and tooltips. It leaves out extra/zoomable, which pans a picture that has edges, because a drag here moves a road and the camera stays on the junction.
