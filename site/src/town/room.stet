// Whether there's room for someone to set out, and where they start. A place is in centimeters from
// the stop line.
import ../rules/motion { Motion, can_stop_by, stop_line }
import ./course { Kind, Trip }
import ./junction { Way }
import ./traveler { Origin, Traveler, behind, standing_gap }

// A newcomer tries the place that it asks for, and then each length back from there, this many
// places in all. That keeps one who's sent near enough to be seen soon: a walker within 12 m of the
// line, and a bus within 181 m.
const places_tried = 12

// A sidewalk always has room until this many walkers on it have yet to pass its line.
const full_file = 3

// A strolling walker needs less room than this to stop, for the line or for the one ahead.
const walker_clearance = 300

// Whether README.md promises room to a walker who's sent down this sidewalk.
pub spec fn is_short_file(travelers: [Traveler], way: Way) -> Bool {
  travelers.count(each => each.course.trip.from == way and each.at() <= 0) < 3
}

// How a newcomer who asks for this place sets out, or none if there's no room. A walker who's sent
// can also fall in behind a short file, however far back that is.
pub fn start_for(travelers: [Traveler], trip: Trip, at: Int, origin: Origin) -> Motion? {
  claim if result is some(start) {
    can_stop_by(start, stop_line) and start.speed == trip.kind.cruise
  }

  claim if result is some(start) { start.at <= at }

  // A walker finds room if it asks for a place behind everyone on its sidewalk.
  claim if trip.kind == :walker and at <= 0 {
    result is not none or last_on(travelers, trip.from) is some(last) and at > last.tail()
  }

  // One who's sent finds room behind fewer than three.
  claim if trip.kind == :walker
      and at <= 0
      and origin == :sent
      and is_short_file(travelers, trip.from) {
    result is not none
  }

  leader = last_on(travelers, trip.from)
  if start_near(trip.kind, at, leader) is some(start) { return start }
  if trip.kind != :walker or origin != :sent { return none }

  coming = travelers.count(each => each.course.trip.from == trip.from and each.at() <= stop_line)
  if coming < full_file { start_near(:walker, (try leader).tail(), leader) } else { none }
}

// The latest traveler to set out down this way.
pub fn last_on(travelers: [Traveler], way: Way) -> read Traveler? {
  travelers[try travelers.find_last_where(each => each.course.trip.from == way)]
}

fn start_near(kind: Kind, at: Int, leader: read Traveler?) -> Motion? {
  claim if result is some(start) {
    can_stop_by(start, stop_line) and start.speed == kind.cruise and start.at <= at
  }

  claim if kind == :walker and at <= 0 {
    result is not none or leader is some(ahead) and at > ahead.tail()
  }

  for lengths_back in 0..places_tried {
    // Once a walker has tried a place that's its clearance back, only a leader can be in its way.
    invariant if kind == :walker and at <= 0 and lengths_back * kind.length > walker_clearance {
      leader is some(ahead) and at > ahead.tail()
    }

    start = Motion { at: at - lengths_back * kind.length, speed: kind.cruise }
    if is_clear(start, leader) { return start }
  }

  none
}

// Whether one who starts like this can stop for the line, and needn't brake for the one ahead.
fn is_clear(start: Motion, leader: read Traveler?) -> Bool {
  claim if result { can_stop_by(start, stop_line) }
  claim if start.speed == Kind.walker.cruise and start.at <= -walker_clearance {
    result or leader is some(ahead) and start.at > ahead.tail() - walker_clearance
  }

  if leader is some(ahead) {
    if start.at > ahead.tail() - standing_gap { return false }
    if behind(leader, 0, start, start.speed) < start.speed { return false }
  }

  start.stop_point() <= stop_line
}
