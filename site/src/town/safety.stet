// What the rules are for, proved of any Traffic that there can be. None of this runs.
import ../rules/journey { Journey, is_honored }
import ../rules/ledger { Ledger, Square, Tick, no_square_is_shared }
import ../rules/plan { is_over }
import ./traffic { Traffic }

// Whether the body is over the square at any time in the coming tick.
spec fn passes_over(journey: Journey, square: Square) -> Bool {
  booking = journey.booking else return false
  booking.step < booking.plan.motions.size - 1 and any patch in booking.crossing.patches {
    patch.square == square and is_over(booking.plan, booking.step, patch)
  }
}

proof fn has_booked_it(journey: Journey, ledger: Ledger, now: Tick, square: Square) {
  require is_honored(journey, ledger, now) and passes_over(journey, square)

  claim ledger.is_booked(square, now, journey.traveler)
}

// No two travelers are ever over the same square in the same tick.
pub proof fn no_two_meet(traffic: Traffic, one: Int, other: Int, square: Square) {
  require 0 <= one < other < traffic.travelers.size

  spec first = traffic.travelers[one].journey
  spec second = traffic.travelers[other].journey

  claim not (passes_over(first, square) and passes_over(second, square))

  if passes_over(first, square) and passes_over(second, square) {
    has_booked_it(first, traffic.desk.ledger, traffic.desk.now, square)
    has_booked_it(second, traffic.desk.ledger, traffic.desk.now, square)
    no_square_is_shared(
      traffic.desk.ledger, square, traffic.desk.now, first.traveler, second.traveler,
    )
  }
}
