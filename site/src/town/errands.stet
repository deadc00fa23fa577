// Travelers whom the viewer sends, on top of the usual traffic.
import shading { Vec2, saturate }
import ./course { Trip }
import ./junction { Junction, Side, Way }
import ./layout { RoadName }
import ./traffic { Traffic }

// A bus comes down the road that's named, or else down any of them.
pub type Errand = bus(RoadName?) | crowd | walker_through(Vec2)

// They start nearer than others do, in centimeters from the line, so that they're seen soon.
const bus_start = -6000
const walker_start = -100

// Returns false if there was no room for anyone to set out.
pub fn run(edit traffic: Traffic, errand: Errand) -> Bool {
  match errand {
    :bus(name) => send_bus(edit traffic, name)
    :crowd => send_crowd(edit traffic)
    :walker_through(place) => send_walker(edit traffic, place)
  }
}

fn send_bus(edit traffic: Traffic, name: RoadName?) -> Bool {
  roads = traffic.junction.layout.roads.filter(road => name is none or road.name == name)
  for _ in 0..10 {
    if traffic.admit_from(roads, :bus, bus_start) { return true }
  }

  false
}

fn send_crowd(edit traffic: Traffic) -> Bool {
  var is_anyone_out = false
  for road in copy traffic.junction.layout.roads {
    for _ in 0..3 {
      if traffic.admit_from([road], :walker, walker_start) { is_anyone_out = true }
    }
  }

  is_anyone_out
}

fn send_walker(edit traffic: Traffic, place: Vec2) -> Bool {
  junction = copy traffic.junction
  for trip in walks(junction).sorted_by(walk => detour(junction, walk, place)) {
    if traffic.admit(trip, walker_start) { return true }
  }

  false
}

fn walks(junction: Junction) -> List<Trip> {
  sidewalks = junction.layout.roads.flat_map(road => {
    Side.all.map(side => Way { road: road.name, track: :sidewalk(side) })
  })

  sidewalks.flat_map(from => {
    sidewalks.filter(to => to != from).map(to => Trip { kind: :walker, from, to })
  })
}

// How badly a walk misses a place. Of two that pass through it, the one that starts nearer wins.
fn detour(junction: Junction, walk: Trip, place: Vec2) -> F32 {
  start = junction.entrance(walk.from).at
  (span, offset) = (junction.exit(walk.to).at - start, place - start)
  miss = (offset - span * saturate(offset.dot(span) / span.length_squared())).length()
  miss + offset.length() * 0.1
}
