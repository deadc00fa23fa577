# The Crossing Without Lights

A junction at night, with no traffic lights. Each driverless car, bus and walker asks a desk for the half-meter squares that its body will sweep, a tenth of a second at a time, and slows until it gets a booking. A booked vehicle lights up in its road's color and its path shines ahead of it. The paths linger as a long exposure, which parts around every walker.

    stet run     # serves it at http://127.0.0.1:8080, for a browser that has WebGPU
    stet prove   # proves the rules
    stet test    # runs the tests

## What you can do
- **Drag a road** to swing it, or **drag on open ground** to lay another. A junction has three to seven roads, at least 40° apart. It's closed while you hold a road, so everyone stops at the lines. Their waits start and run as usual.
- **Tap a road** to set its cars, buses, walkers and lanes, or to remove it.
- **Tap the junction** to send a walker across near that spot. The toolbar sends a bus (B) or a crowd (C), lays a road (R), and has five junctions to start from.
- **Set the waiting limit.** A ring fills around whoever is waiting, and turns red at the limit.
- **Look closer.** Scroll or pinch to zoom, pause (P), slow down (M), or hide the squares (S).

## The rules
The rules are kept in whole numbers, in site/src/rules. No other code can write a ledger, a plan or a booking.

**No square is booked for two travelers at the same instant.** That's proved of every ledger. It's also proved that a booking holds each square that the traveler asked for in every tick that its plan is over it, that no later request or tidying takes away a hold that's still to come, and that a booked traveler moves exactly as its plan says until the plan ends. Working out which squares a body sweeps is only tested.

**A vehicle without a booking can always stop before the junction.** That's proved of every traveler, walkers included. So is that nobody without a booking passes the stop line, and that nobody ever brakes or accelerates harder than the limits. That the stop line is painted in that place is only tested.

**Once someone has waited past the limit, later requests can't be granted ahead of theirs.** It's proved that the desk grants a request exactly when the ledger finds its squares free and nobody who asked earlier is past the limit, and that neither a refusal, a booking nor the passing of time costs anyone their place. It's also proved that after a change of shape, those who stay are waiting from the time that the desk had for them, even if they had a booking, and that nobody else is. That the desk remembers a booked traveler until it has gone is only tested, and so is when a wait starts:
- A car's or a bus's wait starts 54 m from the line, even if it's stuck in a queue there.
- A walker's starts 2 m from the line, or when it first stands still in a queue, however far back. Shuffling forward doesn't restart it. Should anyone ahead of it in that queue not be waiting yet, their waits start then too, so that nobody is held up for someone who's stuck behind them.

It's also proved that a layout has at least three roads, with different names and at least 40° apart.

### What's only tested
- **Bodies never touch,** in the junction or on the roads. Tests measure every pair at each tick and half tick, in the presets, in awkward and random junctions at rush hour, and while roads are being changed. They also check that whoever is in the junction has booked the ground under them.
- **Everyone keeps their turn.** A bystander keeps its own record of when each wait began, while crowds are sent and roads are changed or held. At every tick, it checks the desk's waits and grants against that, and that nobody's wait is older than that of someone ahead of them in the queue.
- **Everyone gets through.** The rules would allow a wait that never ends. In a test of two minutes at rush hour, none reaches a minute, and three crowds in a row are all booked within three minutes. Waits get longer if more keep coming than can cross, above all if many are walkers, who each take their turn and are slow to cross. With every road's sliders at their top, the longest that was measured was about four minutes.
- Cars keep to the asphalt, and buildings keep off it. A bus may overhang the curb of a tight corner, on squares that it has booked.
- **The picture.** Page tests look for the roads, vehicles, walkers, paths, squares, rings and scenery, and read the panels. They use a software GPU, so the frame rate on a real one hasn't been measured.

### Where the brief was silent
- Someone who's past the limit holds up every later request, even one for other squares. Once they have their booking, a later one may still cross before them, in a gap that doesn't delay them. Those who first ask in the same tick count as equals.
- Bookings mean nothing in a junction of another shape. So when the shape changes, anyone who's too far along to stop, or whose lane is gone, fades away. The rest lose their bookings, but their waits count from when they first began, including any time that they spent booked. Choosing another junction is a change of shape too.
- The paths are drawn bent around walkers. The vehicles themselves keep to their true paths, and miss the walkers by their timing.
- The page starts paused if your device asks for less motion.

## The code
It's all in site/src.

| | |
|-|-|
| rules/ | Motion, the ledger, the desk, plans and journeys, with their claims |
| town/ | The junction's shape, each traveler's course and its search for a plan, the traffic, and the scenery |
| world, exposure, tally | The town in real time, its threads of light, and its figures |
| picture/ | The shaders. Start with stage.stet, which draws them in order |
| app, controls, pointer, panels/ | The page |

The page uses Stet's look, icons, gestures, shortcuts, toasts and tooltips. It leaves out extra/zoomable, which pans a picture that has edges, because a drag here moves a road and the camera stays on the junction.
