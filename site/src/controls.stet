// What the viewer has chosen. The running world follows these on each frame.
import widgets/toasts
import ./rules/motion { ticks_per_second }
import ./town/errands { Errand }
import ./town/junction { Junction }
import ./town/layout { Bearing, Layout, Road, RoadName }
import ./town/presets { Preset }

pub var layout: Layout = Preset.five_ways.layout()
pub var chosen: RoadName? = none
pub var wait_limit_seconds: Size = 6
pub var is_paused = Window.matches_media("(prefers-reduced-motion: reduce)")
pub var is_slow = false
pub var shows_squares = true
var orders: List<Errand> = []

// The viewer's own layout, as it was when they last left it for a preset.
var set_aside: Layout? = none

pub live junction = Junction(@layout)
pub live preset = Preset.all.first_where(each => as_switched(each.layout(), @layout) == @layout)
pub live has_own_layout = @preset is none or @set_aside is not none
pub live wait_limit: Size = @wait_limit_seconds * ticks_per_second

// How many of the town's seconds pass in one of the viewer's.
pub live pace: F32 = if @is_paused { 0 } else if @is_slow { 0.2 } else { 1 }

// The Crosswalks switch lasts from one junction to the next, and makes none the viewer's own. So
// another layout takes the current one's switch before it's chosen or compared.
fn as_switched(other: Layout, current: Layout) -> Layout {
  other.with_crosswalks(current.crosswalks_are_on)
}

pub fn set_wait_limit(seconds: Size) { @wait_limit_seconds = seconds }

pub fn toggle_pause() { @is_paused = not @is_paused }

pub fn toggle_slow_motion() { @is_slow = not @is_slow }

pub fn toggle_squares() { @shows_squares = not @shows_squares }

pub fn toggle_crosswalks() {
  @layout = @layout.with_crosswalks(not @layout.crosswalks_are_on)
}

pub fn start_from(next: Preset) {
  if @preset is none { @set_aside = @layout }
  (@layout, @chosen) = (as_switched(next.layout(), @layout), none)
}

pub fn return_to_own_layout() {
  if @set_aside is some(own) { (@layout, @chosen) = (as_switched(own, @layout), none) }
}

pub fn choose(name: RoadName?) { @chosen = name }

pub fn change(road: Road) { @layout.put(road) }

// The figures only count the walkers who come, so the viewer is told when some no longer can.
pub fn set_crosswalk(road: Road, wants_crosswalk: Bool) {
  change(Road { ..road, wants_crosswalk })
  if not wants_crosswalk and @layout.cuts_walkers_off() {
    toasts.show("Some walkers now have no way around. They stay away, and aren't in the figures.")
  }
}

pub fn swing(name: RoadName, bearing: Bearing) {
  if @layout.road(name) is some(road) and road.bearing != bearing {
    change(Road { ..road, bearing })
  }
}

pub fn nudge(name: RoadName, is_clockwise: Bool) { @layout.nudge(name, is_clockwise) }

// Returns the new road, if there was room for one.
pub fn add_road(bearing: Bearing) -> ignorable RoadName? {
  added = @layout.add(bearing)
  if added is not none {
    @chosen = added
  } else if @layout.roads.size == RoadName.all.size {
    toasts.show("Seven roads are as many as the junction can take.")
  } else {
    toasts.show("There's no gap wide enough for another road. Swing two roads apart first.")
  }

  added
}

pub fn remove_road(name: RoadName) {
  @layout.remove(name)
  @chosen = none
}

pub fn send(errand: Errand) { @orders.push(errand) }

pub fn take_errands() -> List<Errand> { replace(edit @orders, []) }
