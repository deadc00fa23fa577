// One traveler's progress along its way. It can only pass the stop line on a booking, and it can
// only get one of those from the desk.
import ./crossing { Crossing }
import ./desk { Desk, must_give_way }
import ./ledger { Hold, Ledger, Tick, TravelerId, keeps_bookings }
import ./motion { Motion, Speed, can_stop_by, is_possible, stop_line }
import ./plan { Plan, is_hold_for, is_over }

// `step` is how far through the plan the traveler has got.
pub type Booking {
  pub readonly plan: Plan,
  pub readonly crossing: Frozen<Crossing>,
  pub readonly holds: List<Hold>,
  pub readonly step: Size,
}
  // The plan goes all the way across, and there's a hold for each patch on the way.
  claim @plan.last().at > @crossing.end
  claim @holds.size == @crossing.patches.size
  claim every i, patch in @crossing.patches { is_hold_for(@plan, patch, @holds[i]) }

pub type Journey {
  pub readonly traveler: TravelerId,
  pub readonly motion: Motion,
  pub readonly booking: Booking? = none,
}
  // A traveler without a booking can always stop before the junction.
  claim if @booking is none { can_stop_by(@motion, stop_line) }
  // One with a booking is exactly where its plan says, for as long as the plan lasts.
  claim if @booking is some(booking) and booking.step < booking.plan.motions.size {
    @motion == booking.plan.motions[booking.step]
  }
  // By the time that it's over, the traveler is clear of the junction.
  claim if @booking is some(booking) and booking.step >= booking.plan.motions.size - 1 {
    @motion.at > booking.crossing.end
  }

// Whether the journey has made one move for each tick since it was booked, and this ledger has all
// that's left of its holds.
pub spec fn is_honored(journey: Journey, ledger: Ledger, now: Tick) -> Bool {
  booking = journey.booking else return true
  booking.plan.start + booking.step == now and every hold in booking.holds {
    every tick in hold.from..hold.until {
      if tick >= now { ledger.is_booked(hold.square, tick, journey.traveler) }
    }
  }
}

// Returns none if the traveler would already be too near the line to stop.
pub fn Journey.start(traveler: TravelerId, motion: Motion) -> Journey? {
  claim (result is none) == not can_stop_by(motion, stop_line)

  if motion.stop_point() > stop_line { return none }
  Journey { traveler, motion }
}

// Asks the desk for every square that the plan would take the traveler over.
pub fn Journey.ask(
  edit self,
  edit desk: Desk,
  take plan: Plan,
  crossing: Frozen<Crossing>,
) -> Bool {
  require @booking is none and plan.start == desk.now and plan.motions[0] == @motion
  proved require plan.last().at > crossing.end
  spec are_free = every patch in crossing.patches {
    (old desk.ledger).is_free((old plan).hold_on(patch), old @traveler)
  }

  claim result == (are_free and not must_give_way(old desk, @traveler))
  claim result == (@booking is not none)
  claim if @booking is some(booking) {
    identical(booking.plan, old plan)
      and identical(booking.crossing, crossing)
      and booking.step == 0
  }

  claim @motion == old @motion
  claim is_honored(self, desk.ledger, desk.now)
  claim keeps_bookings(old desk.ledger, desk.ledger, desk.now)
  claim if @booking is some(booking) {
    every patch in crossing.patches {
      every step in 0..booking.plan.motions.size - 1 {
        if is_over(booking.plan, step, patch) {
          desk.ledger.is_booked(patch.square, desk.now + step, @traveler)
        }
      }
    }
  }

  holds = crossing.patches.map(patch => plan.hold_on(patch))
  if not desk.request(@traveler, holds) { return false }
  @booking = Booking { plan, crossing, holds, step: 0 }
  true
}

// Moves on by a tick. `wish` only matters to a traveler who has no plan to follow.
pub fn Journey.advance(edit self, wish: Speed) {
  claim is_possible(old @motion, @motion)
  claim (@booking is none) == (old @booking is none)
  claim if @booking is none { @motion.at <= stop_line }
  claim if @booking is some(booking) and old @booking is some(before) {
    identical(booking, Booking { ..before, step: before.step + 1 })
  }

  if edit @booking is some(booking) {
    booking.step += 1
    @motion = booking.plan.motions.get(booking.step) else @motion.toward(wish)
  } else {
    @motion = @motion.short_of(stop_line, wish)
  }
}
