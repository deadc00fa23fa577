// Everyone who's on their way through the junction, moved on a tick at a time.
import random { Rng }
import ../rules/desk { Desk, passes_nobody }
import ../rules/journey { is_honored }
import ../rules/ledger { TravelerId, has_run_out }
import ../rules/motion { is_possible, ticks_per_second }
import ../rules/plan { Plan }
import ./course { Course, Kind, Trip }
import ./junction { Junction }
import ./layout { Layout, Road }
import ./queues {
  are_in_turn, are_leaders, counts_waits, have_rising_ids, is_leader, is_on_record, is_up_next,
  leaders_of, someone_is_up_next, start_waits,
}
import ./room { is_short_file, last_on, start_for }
import ./traveler { Origin, Traveler, can_stay, is_predictable, is_unbooked_twin }
import ./trips { per_minute, random_trip }

part traffic/admitting, traffic/rebuilding

const ticks_per_minute = 60 * ticks_per_second

// A booking that has just been made, for a traveler who had waited this many ticks for it.
pub data Grant { id: TravelerId, course: Course, plan: Plan, waited: Int }

// A traveler who has just left the junction, this many ticks after their wait first began.
pub data Departure { kind: Kind, took: Int }

// `travelers` are in order of arrival, so a leader always comes before its followers. Booking
// `is_suspended` while the viewer holds a road, so everyone who has none waits at the line.
pub type Traffic {
  pub readonly junction: Junction,
  pub readonly desk: Desk,
  pub readonly travelers: List<Traveler> = [],
  pub is_suspended: Bool = false,
  rng: Rng,
  next_id: TravelerId = 0,
}
  claim have_rising_ids(@travelers) and every traveler in @travelers { traveler.id() < @next_id }
  // Every booking is in this desk's ledger, and keeps this desk's time.
  claim every traveler in @travelers { is_honored(traveler.journey, @desk.ledger, @desk.now) }
  // The desk knows of every wait, and no queue can hold itself up.
  claim every traveler in @travelers {
    if traveler.has_to_wait() { @desk.waiting.has(traveler.id()) }
  }
  claim is_on_record(@desk, @travelers)
  claim are_in_turn(@desk, @travelers)
  // Whatever is done to the traffic, nobody who's still in it loses their place or is passed over.
  claim every method {
    every traveler in @travelers {
      if (old @desk).place_of(traveler.id()) is some(since) {
        @desk.place_of(traveler.id()) == since
      }
    }
  }
  claim every method { passes_nobody(old @desk, @desk) }

pub fn Traffic.new(layout: Layout, wait_limit: Size, seed: Int) -> Traffic {
  Traffic { junction: Junction(layout), desk: Desk(0, wait_limit), rng: random.new(seed) }
}

pub fn Traffic.set_wait_limit(edit self, ticks: Size) {
  claim @desk.wait_limit == ticks and @desk.now == old @desk.now

  @desk.wait_limit = ticks
}

// Those who left the junction in the last tick.
pub fn Traffic.departures(self) -> List<Departure> {
  @travelers.filter(traveler => traveler.has_just_left()).map(traveler => {
    began = @desk.place_of(traveler.id()) else panic("nobody crosses without having asked")
    Departure { kind: traveler.kind(), took: @desk.now - began }
  })
}

// Its four steps follow it, in order.
pub fn Traffic.tick(edit self) -> ignorable List<Grant> {
  claim @desk.now == old @desk.now + 1 and @desk.wait_limit == old @desk.wait_limit

  // Nobody is booked while booking is suspended.
  claim if old @is_suspended {
    result.is_empty() and every id, _ in @desk.served { (old @desk).served.has(id) }
  }

  // Otherwise the junction never locks up. Once its bookings have run out, someone who's waiting
  // gets one.
  claim if not old @is_suspended and is_idle(old @desk) { not result.is_empty() }

  // Nobody vanishes before their way ends, and each makes one move that a real vehicle could.
  spec staying = (old @travelers).filter(traveler => not traveler.is_gone())
  claim staying.size <= @travelers.size and every i, before in staying {
    is_same_trip(before, @travelers[i])
      and is_possible(before.journey.motion, @travelers[i].journey.motion)
  }

  // Each wait begins in the very tick that it's due.
  claim counts_waits(old @desk, @desk, @travelers)

  // Whoever is granted was waiting, and is now served.
  claim every grant in result {
    (old @desk).waiting.has(grant.id) and @desk.served.has(grant.id)
  }

  @remove_the_gone()
  @admit_arrivals()
  leaders = leaders_of(@travelers)
  grants: List<Grant> = if @is_suspended { [] } else { @hear_requests(leaders) }

  // Nobody is booked after this, and a wait that's yet to begin can't be past the limit.
  prove passes_nobody(old @desk, @desk)
  @move_everyone(leaders)
  grants
}

fn Traffic.remove_the_gone(edit self) {
  claim identical(@travelers, (old @travelers).filter(traveler => not traveler.is_gone()))
  claim keeps_clock_and_limit(old @desk, @desk)
  claim identical(@desk.waiting, old @desk.waiting) and identical(@desk.ledger, old @desk.ledger)
  claim @next_id == old @next_id and @is_suspended == old @is_suspended
  claim every each in @travelers {
    @desk.served.get(each.id()) == (old @desk).served.get(each.id())
  }

  for at, traveler in @travelers {
    invariant every id, _ in @desk.served { (old @desk).served.has(id) }
    invariant every i, each in @travelers {
      @desk.served.get(each.id())
        == if i < at and each.is_gone() { none } else { (old @desk).served.get(each.id()) }
    }

    if traveler.is_gone() { @desk.forget(traveler.id()) }
  }

  @travelers.retain(traveler => not traveler.is_gone())
}

// Anyone who finds the road backed up to its end, or no open way around, goes some other way.
fn Traffic.admit_arrivals(edit self) {
  claim identical(@desk, old @desk) and has_only_gained(old self, self)

  layout = @junction.layout
  for road in layout.roads {
    for kind in Kind.all {
      if @rng.below(ticks_per_minute) < per_minute(road.demand, kind) {
        @admit(random_trip(edit @rng, layout, road, kind), -kind.approach, :by_itself)
      }
    }
  }
}

// Whoever has waited longest gets the first chance at the squares.
fn Traffic.hear_requests(edit self, leaders: [Int?]) -> List<Grant> {
  proved require are_leaders(@travelers, leaders)
  claim has_only_booked(old self, self)
  claim if is_idle(old @desk) { not result.is_empty() }
  claim every grant in result {
    (old @desk).waiting.has(grant.id) and @desk.served.has(grant.id)
  }

  proof someone_is_up_next(@desk, @travelers)
  var asking = List<Int>(), grants = List<Grant>()
  for i, traveler in @travelers {
    invariant every k in 0..i {
      if @desk.waiting.has(@travelers[k].id()) { asking.has(k) }
    }

    if @desk.waiting.has(traveler.id()) { asking.push(i) }
  }

  order = asking.sorted_by(i => -@desk.waited(@travelers[i].id()))
  prove every k in 0..@travelers.size {
    if is_up_next(@desk, @travelers, k) { order.has(k) }
  }

  for heard, i in order {
    invariant has_only_booked(old self, self) and passes_nobody(old @desk, @desk)
    invariant if grants.is_empty() and is_idle(old @desk) {
      identical(@desk, old @desk)
        and every k in order[..heard] { not is_up_next(old @desk, old @travelers, k) }
    }

    if @hear(i, leaders[i]) is some(grant) { grants.push(grant) }
  }

  grants
}

// Books this traveler, if it's their turn and they can find a free crossing.
fn Traffic.hear(edit self, i: Int, leader: Int?) -> Grant? {
  proved require 0 <= i < @travelers.size and is_leader(@travelers, leader, i)
  proved require @desk.place_of(@travelers[i].id()) is not none
  claim has_only_booked(old self, self)
  claim every id: TravelerId {
    @desk.served.has(id) == ((old @desk).served.has(id) or result?.id == id)
  }

  claim if result is some(grant) { (old @desk).waiting.has(grant.id) }
  claim if result is none and is_idle(old @desk) {
    identical(@desk, old @desk) and not is_up_next(old @desk, old @travelers, i)
  }

  id = @travelers[i].id()
  if not @desk.is_turn_of(id) or not is_predictable(traveler_at(@travelers, leader)) { return none }

  @travelers[i].survey()
  plan = try @travelers[i].search(@desk, traveler_at(@travelers, leader))
  grant = Grant { id, course: @travelers[i].course, plan, waited: @desk.waited(id) }
  if @travelers[i].ask(edit @desk, plan) { grant } else { none }
}

fn Traffic.move_everyone(edit self, leaders: [Int?]) {
  claim @desk.now == old @desk.now + 1 and @desk.wait_limit == old @desk.wait_limit
  claim identical(@desk.served, old @desk.served)
  claim every id, since in @desk.waiting {
    since == (old @desk).waiting.get(id) or since == @desk.now
  }

  claim counts_waits(old @desk, @desk, @travelers)
  claim @travelers.size == old @travelers.size and every i, before in old @travelers {
    is_same_trip(before, @travelers[i])
      and is_possible(before.journey.motion, @travelers[i].journey.motion)
  }

  for i in 0..@travelers.size {
    wish = @travelers[i].wish(traveler_at(@travelers, leaders[i]))
    @travelers[i].advance(wish)
  }

  @desk.tick()
  start_waits(edit @desk, @travelers)
}

fn traveler_at(travelers: [Traveler], index: Int?) -> read Traveler? { travelers[try index] }

// How long anyone has waited, and whether that's too long, depend on these as well as their place.
spec fn keeps_clock_and_limit(before: Desk, after: Desk) -> Bool {
  after.now == before.now and after.wait_limit == before.wait_limit
}

// Whether someone is waiting at a junction that nobody has booked.
spec fn is_idle(desk: Desk) -> Bool {
  has_run_out(desk.ledger, desk.now) and not desk.waiting.is_empty()
}

spec fn is_same_trip(before: Traveler, after: Traveler) -> Bool {
  after.id() == before.id() and identical(after.course, before.course)
}

// Whether nobody has moved, and no wait has begun.
spec fn has_only_booked(before: Traffic, after: Traffic) -> Bool {
  keeps_clock_and_limit(before.desk, after.desk)
    and (every id: TravelerId { after.desk.place_of(id) == before.desk.place_of(id) })
    and (every id, since in after.desk.waiting { before.desk.waiting.get(id) == since })
    and after.travelers.size == before.travelers.size
    and every i, traveler in before.travelers {
      is_same_trip(traveler, after.travelers[i])
        and after.travelers[i].journey.motion == traveler.journey.motion
    }
}
