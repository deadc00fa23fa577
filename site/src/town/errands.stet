// Travelers whom the viewer sends, on top of the usual traffic.
import shading { Vec2, saturate, vec2 }
import ./course { Trip }
import ./junction { Junction, Side, Way, outward, place_on }
import ./layout { Layout, Road, RoadName }
import ./room { is_short_file }
import ./traffic { Traffic }

// A bus comes down the road that's named, or else down any of them. A walker crosses the one that's
// named.
pub type Errand = bus(RoadName?) | crowd | walker(RoadName?) | walker_through(Vec2)

// They start nearer than others do, in centimeters from the line, so that they're seen soon.
const bus_start = -6000
const walker_start = -100

// A bus's lane comes with its trip, which is drawn at random, so a bus that finds no room draws
// again. Every lane may be full, so it stops after this many, by when it has tried the usual ones.
const bus_draws = 10

const crowd_per_road = 3

// Returns false if nobody set out, for want of room or of an open crosswalk.
pub fn run(edit traffic: Traffic, errand: Errand) -> Bool {
  match errand {
    :bus(name) => send_bus(edit traffic, name)
    :crowd => send_crowd(edit traffic)
    :walker(name) => send_walker(edit traffic, choices_for_key(traffic.junction, name))
    :walker_through(place) => send_walker(edit traffic, choices_for_tap(traffic.junction, place))
  }
}

fn send_bus(edit traffic: Traffic, name: RoadName?) -> Bool {
  roads = traffic.junction.layout.roads.filter(road => name is none or road.name == name)
  for _ in 0..bus_draws {
    trip = traffic.draw_trip(roads, :bus) else return false
    if traffic.admit(trip, bus_start, :sent) { return true }
  }

  false
}

fn send_crowd(edit traffic: Traffic) -> Bool {
  before = traffic.travelers.size
  for road in copy traffic.junction.layout.roads { send_crowd_from(edit traffic, road) }
  traffic.travelers.size > before
}

fn send_crowd_from(edit traffic: Traffic, road: Road) {
  drawn = List.filled_by(crowd_per_road, _ => {
    traffic.draw_trip([road], :walker) else panic("there's a road to draw from")
  })

  walks = drawn.filter(walk => not walk.is_cut_off(traffic.junction.layout))
  before = traffic.travelers.size
  for walk in walks { traffic.admit(walk, walker_start, :sent) }

  // They may all have drawn the same sidewalk, and the other may have room.
  if not walks.is_empty() and traffic.travelers.size == before {
    _ = send_walker(edit traffic, there_and_back(road))
  }
}

// Whether this walk has a way around, and README.md promises it room.
spec fn is_sure_of_room(traffic: Traffic, walk: Trip) -> Bool {
  walk.kind == :walker
    and not walk.is_cut_off(traffic.junction.layout)
    and is_short_file(traffic.travelers, walk.from)
}

// The walker makes the first of these trips that has room for it.
fn send_walker(edit traffic: Traffic, trips: [Trip]) -> Bool {
  claim traffic.travelers.size == old traffic.travelers.size + (if result { 1 } else { 0 })

  // It never passes over one that's sure of room.
  claim every i, trip in trips {
    if is_sure_of_room(old traffic, trip) {
      result
        and traffic.travelers.last() is some(walker)
        and any k in 0..=i { identical(walker.course.trip, trips[k]) }
    }
  }

  for trip in trips {
    if traffic.admit(trip, walker_start, :sent) { return true }
  }

  false
}

// The walks that W asks for, best first. With crosswalks on, they go over the named road's, or
// else the first road's, or the next open one if that's closed. With them off, they pass the named
// road's mouth, or else the middle.
fn choices_for_key(junction: Junction, name: RoadName?) -> List<Trip> {
  road = junction.layout.roads.first_where(each => each.name == name)
  if junction.layout.crosswalks_are_on {
    open = next_open_crosswalk(junction.layout, road else junction.layout.roads[0]) else return []
    return there_and_back(open)
  }

  choices_for_tap(junction, road.map(each => place_on(each, junction.radius, 0)) else vec2(0, 0))
}

// This road if its crosswalk is open, and otherwise the next one clockwise that is.
fn next_open_crosswalk(layout: Layout, from: Road) -> Road? {
  claim (result is none) == every road in layout.roads { not layout.has_crosswalk_on(road) }

  // It's one of the layout's own roads, and its crosswalk is open.
  claim if result is some(found) { layout.roads.has(found) and layout.has_crosswalk_on(found) }

  // No open one comes sooner.
  claim if result is some(found) {
    every road in layout.roads {
      if layout.has_crosswalk_on(road) {
        (found.bearing + 360 - from.bearing) % 360 <= (road.bearing + 360 - from.bearing) % 360
      }
    }
  }

  layout.open_crosswalks().min_by(road => (road.bearing - from.bearing).floor_mod(360))
}

// The walks that a tap on this place asks for, best first.
fn choices_for_tap(junction: Junction, place: Vec2) -> List<Trip> {
  if not junction.layout.crosswalks_are_on {
    return every_walk(junction).sorted_by(walk => detour(junction, walk, place))
  }

  // The crosswalks' middles are all equally far out, so the nearest is the one most nearly in line.
  road = junction.layout.open_crosswalks().max_by(each => outward(each).dot(place)) else return []
  is_on_the_left = outward(road).cross(place) > 0
  if is_on_the_left { there_and_back(road).reversed() } else { there_and_back(road) }
}

// The two walks from one side of a road to the other. The first is clockwise, from its right
// sidewalk.
fn there_and_back(road: Road) -> List<Trip> {
  left = Way { road: road.name, track: :sidewalk(:left) }
  right = Way { road: road.name, track: :sidewalk(:right) }
  [Trip { kind: :walker, from: right, to: left }, Trip { kind: :walker, from: left, to: right }]
}

fn every_walk(junction: Junction) -> List<Trip> {
  sidewalks = junction.layout.roads.flat_map(road => {
    Side.all.map(side => Way { road: road.name, track: :sidewalk(side) })
  })

  sidewalks.flat_map(from => {
    sidewalks.filter(to => to != from).map(to => Trip { kind: :walker, from, to })
  })
}

// How badly a walk misses a place. Of two that pass through it, the one that starts nearer wins.
fn detour(junction: Junction, walk: Trip, place: Vec2) -> F32 {
  start = junction.entrance(walk.from).at
  (span, offset) = (junction.exit(walk.to).at - start, place - start)
  miss = (offset - span * saturate(offset.dot(span) / span.length_squared())).length()
  miss + offset.length() * 0.1
}
