// The record of who has booked each small square of the junction, and for when.

pub type Tick = Int
pub type Square = Int
pub type TravelerId = Int

// A square for a while. That includes the tick `from`, but not `until`.
pub data Hold { square: Square, from: Tick, until: Tick }

data Entry { traveler: TravelerId, from: Tick, until: Tick }

spec fn are_compatible(a: Entry, b: Entry) -> Bool {
  a.traveler == b.traveler or a.until <= b.from or b.until <= a.from
}

// Each square has a page of its own. Other modules can't write on them except by `book`.
pub type Ledger { pages: Map<Square, List<Entry>> = Map() }
  claim every _, page in @pages {
    every a in page {
      every b in page { are_compatible(a, b) }
    }
  }

pub fn Ledger.new() -> Ledger { Ledger {} }

pub fn Ledger.is_booked(self, square: Square, tick: Tick, traveler: TravelerId) -> Bool {
  page = @pages.get(square) else return false
  page.any(entry => entry.traveler == traveler and entry.from <= tick < entry.until)
}

// No square is booked for two travelers at the same instant, in any Ledger that there can be.
pub proof fn no_square_is_shared(
  ledger: Ledger,
  square: Square,
  tick: Tick,
  one: TravelerId,
  other: TravelerId,
) {
  claim if ledger.is_booked(square, tick, one) and ledger.is_booked(square, tick, other) {
    one == other
  }
}

// Whether nobody else has the square for any of that time.
pub fn Ledger.is_free(self, hold: Hold, traveler: TravelerId) -> Bool {
  page = @pages.get(hold.square) else return true
  page.all(entry => {
    entry.traveler == traveler or entry.until <= hold.from or hold.until <= entry.from
  })
}

pub spec fn is_kept(ledger: Ledger, hold: Hold, traveler: TravelerId) -> Bool {
  every tick in hold.from..hold.until { ledger.is_booked(hold.square, tick, traveler) }
}

// Whether everything that was booked from `first` on is still booked, for the same traveler.
pub spec fn keeps_bookings(before: Ledger, after: Ledger, first: Tick) -> Bool {
  every square: Square {
    every tick: Tick {
      every traveler: TravelerId {
        if tick >= first and before.is_booked(square, tick, traveler) {
          after.is_booked(square, tick, traveler)
        }
      }
    }
  }
}

// Whether every booking in the ledger was over before this tick.
pub spec fn has_run_out(ledger: Ledger, now: Tick) -> Bool {
  every _, page in ledger.pages {
    every entry in page { entry.until < now }
  }
}

// Whether all that's been booked in between is for this traveler, and within these holds.
spec fn adds_only(before: Ledger, after: Ledger, owner: TravelerId, holds: [Hold]) -> Bool {
  every square: Square {
    every tick: Tick {
      every traveler: TravelerId {
        if after.is_booked(square, tick, traveler)
            and not before.is_booked(square, tick, traveler) {
          traveler == owner
            and any hold in holds { hold.square == square and hold.from <= tick < hold.until }
        }
      }
    }
  }
}

// Books all of the holds, or none of them.
pub fn Ledger.book(edit self, traveler: TravelerId, holds: [Hold]) -> Bool {
  claim result == every hold in holds { (old self).is_free(hold, traveler) }
  claim if result {
    every hold in holds { is_kept(self, hold, traveler) }
  }

  claim adds_only(old self, self, traveler, holds)
  claim if not result { identical(self, old self) }
  claim every first: Tick { keeps_bookings(old self, self, first) }

  if not holds.all(hold => @is_free(hold, traveler)) { return false }
  for hold in holds {
    invariant every each in holds { @is_free(each, traveler) }
    invariant adds_only(old self, self, traveler, holds)

    @enter(hold, traveler)
  }

  true
}

fn Ledger.enter(edit self, hold: Hold, traveler: TravelerId) {
  proved require @is_free(hold, traveler)
  claim is_kept(self, hold, traveler) and adds_only(old self, self, traveler, [hold])
  claim every first: Tick { keeps_bookings(old self, self, first) }
  claim every other: Hold {
    @is_free(other, traveler) == (old self).is_free(other, traveler)
  }

  entry = Entry { traveler, from: hold.from, until: hold.until }
  @pages.get_or_insert(hold.square, []).push(entry)
}

// Drops the entries that are over, so that the pages stay short.
pub fn Ledger.forget_before(edit self, now: Tick) {
  claim keeps_bookings(old self, self, now)

  for _, edit page in @pages { page.retain(entry => entry.until > now) }
}
