// How the junction is doing, in figures for the page.
import ./rules/ledger { Tick, TravelerId }
import ./rules/motion { ticks_per_second }
import ./town/course { Kind }
import ./town/layout { RoadName }
import ./town/traffic { Departure, Grant, Traffic }
import ./town/traveler { Traveler }

// The figures cover this much of the past.
const window_seconds = 30

data Served { at: Tick, waited: Int }
data Crossed { at: Tick, departure: Departure }

// A change of shape makes travelers book again, so `recent` has only each one's latest booking.
pub type Tally { recent: Map<TravelerId, Served> = Map(), crossed: List<Crossed> = [] }

pub type Mood = flowing | suspended | holding_for(kind: Kind, road: RoadName)

// Waits and times to cross are in seconds. The average wait is of recent bookings, and the longest
// is one that's going on. A time to cross is none if nobody of that kind has left the junction
// lately.
pub data Report {
  bookings_a_minute: Int,
  average_wait: F64,
  longest_wait: F64,
  vehicle_crosses_in: F64?,
  walker_crosses_in: F64?,
  mood: Mood,
}

pub fn Tally.new() -> Tally { Tally {} }

// Call this after each tick, with its grants and those who left the junction in it.
pub fn Tally.record(edit self, now: Tick, grants: [Grant], departures: [Departure]) {
  // Whoever has just been booked counts by that booking alone.
  claim every grant in grants {
    any latest in grants {
      latest.id == grant.id and @recent.get(grant.id) == Served { at: now, waited: latest.waited }
    }
  }

  // Anyone else counts just as they did, until their booking is 30 seconds old.
  claim every id: TravelerId {
    if not grants.any(grant => grant.id == id) {
      @recent.get(id) == match (old @recent).get(id) {
        some(served) if now - served.at < 300 => some(served)
        else => none
      }
    }
  }

  // Each who has left counts once, until it's 30 seconds since they did.
  claim @crossed
    == (old @crossed).filter(each => now - each.at < 300)
      + departures.map(departure => Crossed { at: now, departure })

  for done, grant in grants {
    invariant every id: TravelerId {
      grants[..done].any(each => each.id == id) or @recent.get(id) == (old @recent).get(id)
    }

    @recent[grant.id] = Served { at: now, waited: grant.waited }
  }

  @recent.retain((_, served) => now - served.at < window_seconds * ticks_per_second)
  @crossed.retain(each => now - each.at < window_seconds * ticks_per_second)
  @crossed.append(departures.map(departure => Crossed { at: now, departure }))
}

fn Tally.time_to_cross(self, is_on_foot: Bool) -> F64? {
  claim (result is none) == @crossed.all(each => (each.departure.kind == :walker) != is_on_foot)

  counted = @crossed.filter(each => (each.departure.kind == :walker) == is_on_foot)
  if counted.is_empty() { return none }
  seconds(counted.sum(each => each.departure.took)) / F64(counted.size)
}

pub fn Tally.report(self, traffic: Traffic) -> Report {
  claim result.bookings_a_minute == 2 * @recent.size

  longest: read Traveler? = traffic.travelers.max_by(traveler => traffic.desk.waited(traveler.id()))
  waited = longest.map(traveler => traffic.desk.waited(traveler.id())) else 0
  mood: Mood = if traffic.is_suspended {
    :suspended
  } else if longest is some(traveler) and waited > traffic.desk.wait_limit {
    :holding_for(traveler.kind(), traveler.course.trip.from.road)
  } else {
    :flowing
  }

  Report {
    bookings_a_minute: @recent.size * 60 / window_seconds,
    average_wait: seconds(@recent.values().sum(served => served.waited))
      / F64(max(@recent.size, 1)),
    longest_wait: seconds(waited),
    vehicle_crosses_in: @time_to_cross(false),
    walker_crosses_in: @time_to_cross(true),
    mood,
  }
}

fn seconds(ticks: Int) -> F64 { F64(ticks) / ticks_per_second }
