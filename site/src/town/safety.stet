// What the rules are for, proved of any Traffic that there can be. None of this runs.
import ../rules/motion { stop_line }
import ./course { nearest_step }
import ./traffic { Traffic }
import ./traveler { Traveler }

// Whether this place is in the junction, and the traveler's nose is there now or at some time in
// the coming tick.
spec fn will_pass(traveler: Traveler, nose: Int) -> Bool {
  booking = traveler.journey.booking
  next = booking?.plan.motions.get((booking?.step else 0) + 1)?.at else traveler.at()
  stop_line < nose <= traveler.course.booked_end and traveler.at() <= nose <= next
}

// Whoever is in the junction has booked their whole footprint. It's in their crossing, which their
// booking has holds for, and those are in the traffic's ledger.
pub proof fn the_ground_is_booked(traffic: Traffic, index: Int, nose: Int) {
  require 0 <= index < traffic.travelers.size and will_pass(traffic.travelers[index], nose)

  spec traveler = traffic.travelers[index]

  claim if traveler.course.footprint(nearest_step(nose)) returns squares {
    every square in squares {
      traffic.desk.ledger.is_booked(square, traffic.desk.now, traveler.id())
    }
  }
}

// No two footprints in the junction share a square, at any moment of a tick.
pub proof fn no_two_meet(traffic: Traffic, one: Int, its_nose: Int, other: Int, other_nose: Int) {
  require 0 <= one < other < traffic.travelers.size
  require will_pass(traffic.travelers[one], its_nose)
    and will_pass(traffic.travelers[other], other_nose)

  spec first = traffic.travelers[one]
  spec second = traffic.travelers[other]

  claim if first.course.footprint(nearest_step(its_nose)) returns firsts {
    if second.course.footprint(nearest_step(other_nose)) returns seconds {
      every square in firsts { not seconds.has(square) }
    }
  }

  the_ground_is_booked(traffic, one, its_nose)
  the_ground_is_booked(traffic, other, other_nose)
  prove first.id() != second.id()
}
