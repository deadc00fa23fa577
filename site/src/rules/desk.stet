// The desk that takes requests for squares. It keeps the clock, and remembers when each traveler
// first asked, so that nobody is passed over for long.
import ./ledger { Hold, Ledger, Tick, TravelerId, is_kept, keeps_bookings }

const ticks_between_tidying = 20

// `waiting` has the tick of each unanswered traveler's first request. `served` keeps that tick once
// they're booked, in case the booking is voided.
pub type Desk {
  pub readonly ledger: Ledger = Ledger(),
  pub readonly waiting: Map<TravelerId, Tick> = Map(),
  pub readonly served: Map<TravelerId, Tick> = Map(),
  pub readonly now: Tick,
  pub wait_limit: Size,
}
  claim every _, since in @waiting { since <= @now }
  claim every _, since in @served { since <= @now }

pub fn Desk.new(now: Tick, wait_limit: Size) -> Desk { Desk { now, wait_limit } }

// How many ticks ago this traveler first asked. It's 0 for one who isn't waiting.
pub fn Desk.waited(self, traveler: TravelerId) -> Int { @now - (@waiting.get(traveler) else @now) }

// When this traveler's wait began, even if it has a booking by now.
pub fn Desk.place_of(self, traveler: TravelerId) -> Tick? {
  @waiting.get(traveler) else @served.get(traveler)
}

// Whether somebody who asked before this traveler has waited past the limit.
pub spec fn must_give_way(desk: Desk, traveler: TravelerId) -> Bool {
  any _, since in desk.waiting {
    desk.now - since > desk.wait_limit and since < (desk.waiting.get(traveler) else desk.now)
  }
}

// Whether all who were booked in between had asked no later than anyone who's been left waiting
// past the limit.
pub spec fn passes_nobody(before: Desk, after: Desk) -> Bool {
  every traveler, asked in after.served {
    every _, since in after.waiting {
      if not before.served.has(traveler) and before.now - since > before.wait_limit {
        asked <= since
      }
    }
  }
}

pub fn Desk.is_turn_of(self, traveler: TravelerId) -> Bool {
  claim result == not must_give_way(self, traveler)

  asked = @waiting.get(traveler) else @now
  @waiting.all((_, since) => since >= asked or since >= @now - @wait_limit)
}

// Starts this traveler's wait, unless it has started already.
pub fn Desk.enroll(edit self, traveler: TravelerId) {
  claim @waiting.get(traveler) == some((old @waiting).get(traveler) else @now)
  claim others_keep_their_places(old self, self, traveler)
  claim differs_only_in_waits(old self, self)

  if not @waiting.has(traveler) { @waiting[traveler] = @now }
}

pub spec fn differs_only_in_waits(before: Desk, after: Desk) -> Bool {
  identical(after, Desk { ..before, waiting: after.waiting })
}

spec fn others_keep_their_places(before: Desk, after: Desk, traveler: TravelerId) -> Bool {
  every other: TravelerId {
    if other != traveler {
      after.waiting.get(other) == before.waiting.get(other)
        and after.served.get(other) == before.served.get(other)
        and after.place_of(other) == before.place_of(other)
    }
  }
}

// Books the holds if they're free and it's this traveler's turn. This is the only way to a booking.
pub fn Desk.request(edit self, traveler: TravelerId, holds: [Hold]) -> Bool {
  spec are_free = every hold in holds { (old @ledger).is_free(hold, traveler) }
  claim result == (are_free and not must_give_way(old self, traveler))
  claim if result {
    every hold in holds { is_kept(@ledger, hold, traveler) }
  }

  claim if not result { identical(@ledger, old @ledger) }
  claim keeps_bookings(old @ledger, @ledger, @now)
  claim @now == old @now and @wait_limit == old @wait_limit

  // Whoever is granted has waited at least as long as everyone who's past the limit.
  claim every other, _ in old @waiting {
    if result and (old self).waited(other) > @wait_limit {
      (old self).waited(traveler) >= (old self).waited(other)
    }
  }

  // A refusal never costs anyone their place.
  claim others_keep_their_places(old self, self, traveler)
  claim @waiting.get(traveler)
    == if result { none } else { some((old @waiting).get(traveler) else @now) }

  // Nor does a booking.
  claim @place_of(traveler) == some((old @waiting).get(traveler) else @now)

  if @is_turn_of(traveler) and @ledger.book(traveler, holds) {
    @served[traveler] = @waiting.swap_remove(traveler) else @now
    return true
  }

  @enroll(traveler)
  false
}

// The desk for a junction of another shape. It has no bookings, and those who stay are waiting
// from when they first began to. The rest hold up nobody.
pub fn Desk.without_bookings(self, staying: [TravelerId]) -> Desk {
  claim every traveler: TravelerId {
    result.waiting.get(traveler) == if staying.has(traveler) { @place_of(traveler) } else { none }
  }

  claim identical(result, Desk { ..Desk(@now, @wait_limit), waiting: result.waiting })

  var waiting = Map<TravelerId, Tick>()
  for traveler in staying { waiting[traveler] = @place_of(traveler) else continue }

  Desk { waiting, now: @now, wait_limit: @wait_limit }
}

// Call this when a traveler has used its booking and gone.
pub fn Desk.forget(edit self, traveler: TravelerId) {
  claim others_keep_their_places(old self, self, traveler)
  claim identical(self, Desk { ..old self, served: @served }) and not @served.has(traveler)

  @served.swap_remove(traveler)
}

pub fn Desk.tick(edit self) {
  claim @now == old @now + 1 and @wait_limit == old @wait_limit
  claim identical(@waiting, old @waiting) and identical(@served, old @served)
  claim keeps_bookings(old @ledger, @ledger, @now)

  @now += 1
  if @now % ticks_between_tidying == 0 { @ledger.forget_before(@now) }
}
