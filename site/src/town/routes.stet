// Which way a walker goes around a junction that has crosswalks.
import ./junction { Side, Way }
import ./layout { Layout }

// The sidewalks that a walker passes, from its own to its goal. Between two of the same road it's
// on that road's crosswalk, and between any others it's on a corner.
pub data Route { sidewalks: List<Way>, is_clockwise: Bool }

// Returns none if both ways around cross a road that has no crosswalk.
pub fn Route.of(layout: Layout, from: Way, to: Way) -> Route? {
  roads = layout.roads.sorted_by(road => road.bearing)
  ring = roads.flat_map(road => {
    [Side.right, :left].map(side => Way { road: road.name, track: :sidewalk(side) })
  })

  start = ring.find(from) else panic("a walker sets out on a sidewalk")
  goal = ring.find(to) else panic("a walker makes for a sidewalk")
  steps = try open_steps_around(roads.map(road => layout.has_crosswalk_on(road)), start, goal)
  sidewalks = List.filled_by(steps.abs() + 1, i => {
    ring[(if steps < 0 { start - i } else { start + i }).floor_mod(ring.size)]
  })

  Route { sidewalks, is_clockwise: steps > 0 }
}

// The sidewalks are numbered clockwise, two to a road, and the numbers carry on round and round. So
// there's a crosswalk after each even one. This counts them from one sidewalk up to another.
spec fn crosswalks_between(low: Int, high: Int) -> Int {
  claim if low <= high { result == (high + 1).floor_div(2) - (low + 1).floor_div(2) }
  decreases max(high - low, 0)

  if high <= low { return 0 }
  crosswalks_between(low, high - 1) + (if (high - 1).floor_mod(2) == 0 { 1 } else { 0 })
}

// How many sidewalks to move on by, which is negative for going counterclockwise.
fn steps_around(roads: Size, start: Int, goal: Int) -> Int {
  require 0 <= start < 2 * roads and 0 <= goal < 2 * roads
  spec ahead = if goal >= start { goal } else { goal + 2 * roads }
  spec back = ahead - 2 * roads

  // It goes the way that has fewer crosswalks, and clockwise if they tie.
  claim start + result
    == if crosswalks_between(start, ahead) <= crosswalks_between(back, start) {
      ahead
    } else {
      back
    }

  // So nobody is sent over more than half of the roads.
  claim 2 * crosswalks_between(min(start, start + result), max(start, start + result)) <= roads

  clockwise = if goal >= start { goal - start } else { goal - start + 2 * roads }
  crosswalks = (clockwise + 1 - start % 2) / 2
  if 2 * crosswalks <= roads { clockwise } else { clockwise - 2 * roads }
}

// Whether a walk of this many steps goes over a road's crosswalk. That comes after the sidewalk
// with twice the road's number, and again a lap before that and a lap after.
spec fn goes_over(road: Int, roads: Int, start: Int, steps: Int) -> Bool {
  (low, high) = (min(start, start + steps), max(start, start + steps))
  low <= 2 * road < high or low <= 2 * (road - roads) < high or low <= 2 * (road + roads) < high
}

spec fn is_open_walk(are_open: [Bool], start: Int, steps: Int) -> Bool {
  every road, is_open in are_open { is_open or not goes_over(road, are_open.size, start, steps) }
}

// The same as `steps_around`, where `are_open` says which of the roads' crosswalks can be used.
fn open_steps_around(are_open: [Bool], start: Int, goal: Int) -> Int? {
  require 0 <= start < 2 * are_open.size and 0 <= goal < 2 * are_open.size
  spec ahead = if goal >= start { goal - start } else { goal - start + 2 * are_open.size }
  spec back = ahead - 2 * are_open.size

  // It goes the usual way if that's open, and otherwise the other way if that is.
  claim match (is_open_walk(are_open, start, ahead), is_open_walk(are_open, start, back)) {
    (true, true) => result == steps_around(are_open.size, start, goal)
    (true, false) => result == ahead
    (false, true) => result == back
    (false, false) => result is none
  }

  // So nobody is sent over a closed crosswalk, and it takes two of them to cut anyone off.
  claim if result is some(steps) { is_open_walk(are_open, start, steps) }
  claim if result is none {
    any j in 0..are_open.size {
      any i in 0..j { not are_open[i] and not are_open[j] }
    }
  }

  lap = 2 * are_open.size
  clockwise = if goal >= start { goal - start } else { goal - start + lap }
  var can_go_clockwise = true, can_go_back = true
  for road, is_open in are_open {
    invariant can_go_clockwise
      == every k in 0..road { are_open[k] or not goes_over(k, are_open.size, start, ahead) }
    invariant can_go_back
      == every k in 0..road { are_open[k] or not goes_over(k, are_open.size, start, back) }

    if is_open { continue }
    steps_to_it = if 2 * road >= start { 2 * road - start } else { 2 * road - start + lap }
    if steps_to_it < clockwise { can_go_clockwise = false } else { can_go_back = false }
  }

  match (can_go_clockwise, can_go_back) {
    (true, true) => steps_around(are_open.size, start, goal)
    (true, false) => clockwise
    (false, true) => clockwise - lap
    (false, false) => none
  }
}
