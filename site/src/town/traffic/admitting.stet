// How a newcomer joins the traffic.
part of traffic

// Starts a trip at this place on its course, or farther back if someone's in the way. Returns false
// if room.stet finds no room for it, or if closed crosswalks have cut the trip off.
pub fn Traffic.admit(edit self, trip: Trip, at: Int, origin: Origin) -> ignorable Bool {
  claim counts_waits(old @desk, @desk, @travelers) and keeps_clock_and_limit(old @desk, @desk)
  claim has_only_gained(old self, self)

  // Setting out from the far end of a road starts nobody's wait.
  claim if at <= -trip.kind.approach { identical(@desk, old @desk) }

  // A walker with no way around stays away.
  claim if trip.is_cut_off(old @junction.layout) { not result and identical(self, old self) }

  // Any other walker finds room if it asks for a place behind everyone on its sidewalk, or if it's
  // sent to join a short file.
  claim if trip.kind == :walker and not trip.is_cut_off(old @junction.layout) and at <= 0 {
    (result or last_on(old @travelers, trip.from) is some(last) and at > last.tail())
      and (result or origin != :sent or not is_short_file(old @travelers, trip.from))
  }

  // Either one traveler sets out, on this trip, or nothing changes.
  claim if result {
    @travelers.size == old @travelers.size + 1
      and identical(@travelers.last()?.course.trip, some(trip))
  } else {
    identical(self, old self)
  }

  if trip.is_cut_off(@junction.layout) { return false }
  start = start_for(@travelers, trip, at, origin) else return false
  @travelers.push(Traveler(@next_id, Course(@junction, trip), start, origin))
  @next_id += 1
  start_waits(edit @desk, @travelers)
  true
}

// A random trip from one of these roads.
pub fn Traffic.draw_trip(edit self, roads: [Road], kind: Kind) -> Trip? {
  claim keeps_clock_and_limit(old @desk, @desk)

  road = try @rng.choice(roads)
  random_trip(edit @rng, @junction.layout, road, kind)
}

// Whether the travelers are as they were, apart from any newcomers at the end.
spec fn has_only_gained(before: Traffic, after: Traffic) -> Bool {
  before.travelers.size <= after.travelers.size
    and after.next_id >= before.next_id
    and after.is_suspended == before.is_suspended
    and every i, traveler in after.travelers {
      if i < before.travelers.size {
        identical(traveler, before.travelers[i])
      } else {
        traveler.id() >= before.next_id
      }
    }
}
