// How the junction is doing, in figures for the page.
import ./rules/ledger { Tick, TravelerId }
import ./rules/motion { ticks_per_second }
import ./town/course { Kind }
import ./town/layout { RoadName }
import ./town/traffic { Grant, Traffic }
import ./town/traveler { Traveler }

// The figures cover this much of the past.
const window_seconds = 30

data Served { at: Tick, waited: Int }

// A change of shape makes travelers book again, so `recent` has only each one's latest booking.
pub type Tally { recent: Map<TravelerId, Served> = Map() }

pub type Mood = flowing | closed | holding_for(kind: Kind, road: RoadName)

// Waits are in seconds. The average is of recent bookings, and the longest is one that's going on.
pub data Report { bookings_a_minute: Int, average_wait: F64, longest_wait: F64, mood: Mood }

pub fn Tally.new() -> Tally { Tally {} }

// Call this after each tick, with that tick's grants.
pub fn Tally.record(edit self, now: Tick, grants: [Grant]) {
  // Whoever has just been booked counts by that booking alone.
  claim every grant in grants {
    any latest in grants {
      latest.id == grant.id and @recent.get(grant.id) == Served { at: now, waited: latest.waited }
    }
  }

  // Anyone else counts just as they did, until their booking is 30 seconds old.
  claim every id: TravelerId {
    if not grants.any(grant => grant.id == id) {
      @recent.get(id) == match (old @recent).get(id) {
        some(served) if now - served.at < 300 => some(served)
        else => none
      }
    }
  }

  for done, grant in grants {
    invariant every id: TravelerId {
      grants[..done].any(each => each.id == id) or @recent.get(id) == (old @recent).get(id)
    }

    @recent[grant.id] = Served { at: now, waited: grant.waited }
  }

  @recent.retain((_, served) => now - served.at < window_seconds * ticks_per_second)
}

pub fn Tally.report(self, traffic: Traffic) -> Report {
  claim result.bookings_a_minute == 2 * @recent.size

  longest: read Traveler? = traffic.travelers.max_by(traveler => traffic.desk.waited(traveler.id()))
  waited = longest.map(traveler => traffic.desk.waited(traveler.id())) else 0
  mood: Mood = if traffic.is_closed {
    :closed
  } else if longest is some(traveler) and waited > traffic.desk.wait_limit {
    :holding_for(traveler.kind(), traveler.course.trip.from.road)
  } else {
    :flowing
  }

  Report {
    bookings_a_minute: @recent.size * 60 / window_seconds,
    average_wait: seconds(@recent.values().sum(served => served.waited))
      / F64(max(@recent.size, 1)),
    longest_wait: seconds(waited),
    mood,
  }
}

fn seconds(ticks: Int) -> F64 { F64(ticks) / ticks_per_second }
