// Travelers whom the viewer sends, on top of the usual traffic.
import shading { Vec2, saturate, vec2 }
import ./course { Trip }
import ./junction { Junction, Side, Way, outward, place_on }
import ./layout { Layout, Road, RoadName }
import ./room { is_short_file }
import ./traffic { Traffic }

// A bus comes down the road that's named, or else down any of them. A walker crosses the one that's
// named.
pub type Errand = bus(RoadName?) | crowd | walker(RoadName?) | walker_through(Vec2)

// They start nearer than others do, in centimeters from the line, so that they're seen soon.
const bus_start = -6000
const walker_start = -100

// Returns false if nobody set out, for want of room or of an open crosswalk.
pub fn run(edit traffic: Traffic, errand: Errand) -> Bool {
  match errand {
    :bus(name) => send_bus(edit traffic, name)
    :crowd => send_crowd(edit traffic)
    :walker(name) => send_walker(edit traffic, walks_across(traffic.junction, name))
    :walker_through(place) => send_walker(edit traffic, walks_near(traffic.junction, place))
  }
}

fn send_bus(edit traffic: Traffic, name: RoadName?) -> Bool {
  roads = traffic.junction.layout.roads.filter(road => name is none or road.name == name)
  for _ in 0..10 {
    trip = traffic.draw_trip(roads, :bus) else return false
    if traffic.admit(trip, bus_start, :sent) { return true }
  }

  false
}

fn send_crowd(edit traffic: Traffic) -> Bool {
  before = traffic.travelers.size
  for road in copy traffic.junction.layout.roads { send_three(edit traffic, road) }
  traffic.travelers.size > before
}

fn send_three(edit traffic: Traffic, road: Road) {
  var is_anyone_out = false, was_one_full = false
  for _ in 0..3 {
    walk = traffic.draw_trip([road], :walker) else panic("there's a road to draw from")
    if walk.is_cut_off(traffic.junction.layout) { continue }
    if traffic.admit(walk, walker_start, :sent) {
      is_anyone_out = true
    } else {
      was_one_full = true
    }
  }

  // They may all have drawn the same sidewalk, and the other may have room.
  if was_one_full and not is_anyone_out { _ = send_walker(edit traffic, walks_over(road)) }
}

// Whether this walk has a way around, and README.md promises it room.
spec fn is_sure_of_room(traffic: Traffic, walk: Trip) -> Bool {
  walk.kind == :walker
    and not walk.is_cut_off(traffic.junction.layout)
    and is_short_file(traffic.travelers, walk.from)
}

// The walker makes the first of these trips that has room for it.
fn send_walker(edit traffic: Traffic, trips: [Trip]) -> Bool {
  claim traffic.travelers.size == old traffic.travelers.size + (if result { 1 } else { 0 })

  // It never passes over one that's sure of room.
  claim every i, trip in trips {
    if is_sure_of_room(old traffic, trip) {
      result
        and traffic.travelers.last() is some(walker)
        and any k in 0..=i { identical(walker.course.trip, trips[k]) }
    }
  }

  for trip in trips {
    if traffic.admit(trip, walker_start, :sent) { return true }
  }

  false
}

// With no road to cross, it takes the first road's crosswalk, or else cuts through the middle.
fn walks_across(junction: Junction, name: RoadName?) -> List<Trip> {
  road = junction.layout.roads.first_where(each => each.name == name)
  if junction.layout.has_crosswalks {
    open = next_open_crosswalk(junction.layout, road else junction.layout.roads[0]) else return []
    return walks_over(open)
  }

  walks_near(junction, road.map(each => place_on(each, junction.radius, 0)) else vec2(0, 0))
}

// This road if its crosswalk is open, and otherwise the next one clockwise that is.
fn next_open_crosswalk(layout: Layout, from: Road) -> Road? {
  claim (result is none) == every road in layout.roads { not layout.has_crosswalk_on(road) }
  claim if result is some(found) {
    layout.has_crosswalk_on(found) and every road in layout.roads {
      if layout.has_crosswalk_on(road) {
        (found.bearing + 360 - from.bearing) % 360 <= (road.bearing + 360 - from.bearing) % 360
      }
    }
  }

  layout.open_crosswalks().min_by(road => (road.bearing - from.bearing).floor_mod(360))
}

fn walks_near(junction: Junction, place: Vec2) -> List<Trip> {
  if not junction.layout.has_crosswalks {
    return walks(junction).sorted_by(walk => detour(junction, walk, place))
  }

  // The crosswalks' middles are all equally far out, so the nearest is the one most nearly in line.
  road = junction.layout.open_crosswalks().max_by(each => outward(each).dot(place)) else return []
  is_on_the_left = outward(road).cross(place) > 0
  if is_on_the_left { walks_over(road).reversed() } else { walks_over(road) }
}

// The two ways over a road's crosswalk. The first is clockwise, from its right sidewalk.
fn walks_over(road: Road) -> List<Trip> {
  left = Way { road: road.name, track: :sidewalk(:left) }
  right = Way { road: road.name, track: :sidewalk(:right) }
  [Trip { kind: :walker, from: right, to: left }, Trip { kind: :walker, from: left, to: right }]
}

fn walks(junction: Junction) -> List<Trip> {
  sidewalks = junction.layout.roads.flat_map(road => {
    Side.all.map(side => Way { road: road.name, track: :sidewalk(side) })
  })

  sidewalks.flat_map(from => {
    sidewalks.filter(to => to != from).map(to => Trip { kind: :walker, from, to })
  })
}

// How badly a walk misses a place. Of two that pass through it, the one that starts nearer wins.
fn detour(junction: Junction, walk: Trip, place: Vec2) -> F32 {
  start = junction.entrance(walk.from).at
  (span, offset) = (junction.exit(walk.to).at - start, place - start)
  miss = (offset - span * saturate(offset.dot(span) / span.length_squared())).length()
  miss + offset.length() * 0.1
}
