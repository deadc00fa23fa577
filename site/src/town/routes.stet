// Which way a walker goes around a junction that has crosswalks.
import ./junction { Side, Way }
import ./layout { Layout }

// The sidewalks that a walker passes, from its own to its goal. Between two of the same road it's
// on that road's crosswalk, and between any others it's on a corner.
pub data Route { sidewalks: List<Way>, is_clockwise: Bool }

pub fn Route.new(layout: Layout, from: Way, to: Way) -> Route {
  ring = layout.roads.sorted_by(road => road.bearing).flat_map(road => {
    [Side.right, :left].map(side => Way { road: road.name, track: :sidewalk(side) })
  })

  start = ring.find(from) else panic("a walker sets out on a sidewalk")
  goal = ring.find(to) else panic("a walker makes for a sidewalk")
  steps = steps_around(layout.roads.size, start, goal)
  sidewalks = List.filled_by(steps.abs() + 1, i => {
    ring[(if steps < 0 { start - i } else { start + i }).floor_mod(ring.size)]
  })

  Route { sidewalks, is_clockwise: steps > 0 }
}

// The sidewalks are numbered clockwise, two to a road, and the numbers carry on round and round. So
// there's a crosswalk after each even one. This counts them from one sidewalk up to another.
spec fn crosswalks_between(low: Int, high: Int) -> Int {
  claim if low <= high { result == (high + 1).floor_div(2) - (low + 1).floor_div(2) }
  decreases max(high - low, 0)

  if high <= low { return 0 }
  crosswalks_between(low, high - 1) + (if (high - 1).floor_mod(2) == 0 { 1 } else { 0 })
}

// How many sidewalks to move on by, which is negative for going counterclockwise.
fn steps_around(roads: Size, start: Int, goal: Int) -> Int {
  require 0 <= start < 2 * roads and 0 <= goal < 2 * roads
  spec ahead = if goal >= start { goal } else { goal + 2 * roads }
  spec back = ahead - 2 * roads

  // It goes the way that has fewer crosswalks, and clockwise if they tie.
  claim start + result
    == if crosswalks_between(start, ahead) <= crosswalks_between(back, start) {
      ahead
    } else {
      back
    }

  // So nobody is sent over more than half of the roads.
  claim 2 * crosswalks_between(min(start, start + result), max(start, start + result)) <= roads

  clockwise = if goal >= start { goal - start } else { goal - start + 2 * roads }
  crosswalks = (clockwise + 1 - start % 2) / 2
  if 2 * crosswalks <= roads { clockwise } else { clockwise - 2 * roads }
}
