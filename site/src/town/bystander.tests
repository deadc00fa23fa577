// The desk's proofs only cover the waits that it has been told about. A bystander keeps a record of
// its own, from what it can see of the travelers, and holds the desk to that.
import ../rules/ledger { Tick, TravelerId }
import ../rules/motion { ticks_per_second }
import ./course { Kind }
import ./traffic { Traffic }
import ./traveler { Traveler }

// A traveler who was seen with a new booking in this tick. It had been made a tick earlier.
pub data Sighting { id: TravelerId, at: Tick }

// A traveler who was first seen beyond the junction in this tick.
pub data Leaver { kind: Kind, at: Tick }

// `began` has the tick in which each wait began, `sightings` has every booking so far, voided or
// not, `leavers` has all who've got across, and `booked` is who had a booking when last seen.
pub type Bystander {
  pub readonly began: Map<TravelerId, Tick> = Map(),
  pub readonly sightings: List<Sighting> = [],
  pub readonly leavers: Map<TravelerId, Leaver> = Map(),
  booked: Set<TravelerId> = Set(),
}

// It has to be there from the traffic's first tick.
pub fn Bystander.new() -> Bystander { Bystander {} }

pub fn Bystander.watch(edit self, edit traffic: Traffic, seconds: Int) {
  for _ in 0..seconds * ticks_per_second {
    traffic.tick()
    @look(traffic)
  }
}

// Call this after each tick, and after anything that the viewer does.
pub fn Bystander.look(edit self, traffic: Traffic) {
  for traveler in traffic.travelers {
    if has_to_wait(traveler) and not @began.has(traveler.id()) { @begin_wait(traffic, traveler) }
    if traveler.is_booked() and not @booked.has(traveler.id()) {
      @sightings.push(Sighting { id: traveler.id(), at: traffic.desk.now })
    }

    if is_beyond_the_junction(traveler) {
      leaver = Leaver { kind: traveler.kind(), at: traffic.desk.now }
      _ = @leavers.get_or_insert(traveler.id(), leaver)
    }
  }

  @expect_nobody_passed(traffic)
  @expect_every_wait_counted(traffic)
  expect_no_queue_blocks_itself(traffic)
  @booked = Set.of(traffic.travelers.filter(each => each.is_booked()).map(each => each.id()))
}

// Those who still have no booking, though they were past the limit when the latest were made.
pub fn Bystander.overdue(self, traffic: Traffic) -> List<Traveler> {
  traffic.travelers.filter(each => {
    since = @began.get(each.id()) else return false
    not each.is_booked() and traffic.desk.now - 1 - since > traffic.desk.wait_limit
  })
}

// A wait also starts that of anyone who set out earlier down the same way, and isn't waiting yet.
fn Bystander.begin_wait(edit self, traffic: Traffic, traveler: Traveler) {
  for other in traffic.travelers {
    if other.course.trip.from == traveler.course.trip.from and other.id() <= traveler.id() {
      _ = @began.get_or_insert(other.id(), traffic.desk.now)
    }
  }
}

// The distances are README.md's.
fn has_to_wait(traveler: Traveler) -> Bool {
  if traveler.kind() != :walker { return traveler.at() >= -5400 }
  traveler.at() >= -200 or traveler.at() == traveler.was_at
}

fn is_beyond_the_junction(traveler: Traveler) -> Bool {
  traveler.at() > traveler.course.curve_end + (if traveler.kind() == :walker { 300 } else { 2600 })
}

// The latest bookings were made a tick ago.
fn Bystander.expect_nobody_passed(self, traffic: Traffic) {
  granted = traffic.travelers.filter(each => each.is_booked() and not @booked.has(each.id()))
  for traveler in @overdue(traffic) {
    expect granted.all(each => @began[each.id()] <= @began[traveler.id()])
  }
}

fn Bystander.expect_every_wait_counted(self, traffic: Traffic) {
  waiting = traffic.travelers.filter(each => not each.is_booked() and @began.has(each.id()))
  for each in waiting {
    expect traffic.desk.waited(each.id()) == traffic.desk.now - @began[each.id()]
  }

  expect traffic.desk.waiting.all((id, _) => waiting.any(each => each.id() == id))
  expect traffic.desk.served.size == traffic.travelers.count(each => each.is_booked())
}

// Nobody can be booked before those who are ahead of them, so none of those may be held up for
// them.
fn expect_no_queue_blocks_itself(traffic: Traffic) {
  for follower in traffic.travelers {
    since = traffic.desk.waiting.get(follower.id()) else continue
    for other in traffic.travelers {
      is_ahead = other.course.trip.from == follower.course.trip.from and other.at() > follower.at()
      if is_ahead and not other.is_booked() {
        expect traffic.desk.waiting.get(other.id()) is some(earlier) and earlier <= since
      }
    }
  }
}
