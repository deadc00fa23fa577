// The queue that forms in each way, and the desk's record of it. Travelers are always listed in
// order of arrival, so a leader comes before its followers.
import ../rules/desk { Desk, differs_only_in_waits, must_give_way }
import ./junction { Way }
import ./traveler { Traveler }

pub spec fn share_a_way(one: Traveler, other: Traveler) -> Bool {
  one.course.trip.from == other.course.trip.from
}

// No two have the same id, so the desk and its ledger can tell them apart.
pub spec fn have_rising_ids(travelers: [Traveler]) -> Bool {
  every j in 0..travelers.size {
    every i in 0..j { travelers[i].id() < travelers[j].id() }
  }
}

// The desk remembers just those who are booked as served, and only the others can be waiting.
pub spec fn is_on_record(desk: Desk, travelers: [Traveler]) -> Bool {
  (every each in travelers {
    desk.served.has(each.id()) == each.is_booked()
      and if each.is_booked() { not desk.waiting.has(each.id()) }
  })
    and (every id, _ in desk.waiting {
      any each in travelers { each.id() == id }
    })
    and (every id, _ in desk.served {
      any each in travelers { each.id() == id }
    })
}

// Nobody has a booking, or an older wait, before someone who's ahead of them.
pub spec fn are_in_turn(desk: Desk, travelers: [Traveler]) -> Bool {
  every j in 0..travelers.size {
    every i in 0..j {
      if share_a_way(travelers[i], travelers[j]) {
        (travelers[i].is_booked() or not travelers[j].is_booked())
          and if desk.place_of(travelers[j].id()) is some(since) {
            desk.place_of(travelers[i].id()) is some(earlier) and earlier <= since
          }
      }
    }
  }
}

// Whether this traveler, or someone behind it, has to wait.
pub spec fn is_in_a_queue(travelers: [Traveler], i: Int) -> Bool {
  any j in i..travelers.size {
    share_a_way(travelers[i], travelers[j]) and travelers[j].has_to_wait()
  }
}

// Whether every wait that had begun is as it was, and those that are due begin now, and no others.
pub spec fn counts_waits(before: Desk, after: Desk, travelers: [Traveler]) -> Bool {
  every i, each in travelers {
    after.place_of(each.id()) == match before.place_of(each.id()) {
      some(since) => some(since)
      none => if is_in_a_queue(travelers, i) { some(after.now) } else { none }
    }
  }
}

// Call this whenever anyone has moved or set out. Nobody can be booked before those ahead of them,
// so their waits have to start no later, or each would be held up for the other for good.
pub fn start_waits(edit desk: Desk, travelers: [Traveler]) {
  proved require have_rising_ids(travelers)
  proved require is_on_record(desk, travelers) and are_in_turn(desk, travelers)
  claim is_on_record(desk, travelers) and are_in_turn(desk, travelers)
  claim counts_waits(old desk, desk, travelers)
  claim differs_only_in_waits(old desk, desk)
  claim if travelers.all(each => not each.has_to_wait() or (old desk).waiting.has(each.id())) {
    identical(desk, old desk)
  }

  var queues = Set<Way>()
  for at, traveler in reverse travelers {
    invariant every way: Way {
      queues.has(way) == any j in at..travelers.size {
        travelers[j].course.trip.from == way and travelers[j].has_to_wait()
      }
    }

    invariant every i, each in travelers {
      desk.waiting.get(each.id())
        == if i >= at and (old desk).place_of(each.id()) is none and is_in_a_queue(travelers, i) {
          some(desk.now)
        } else {
          (old desk).waiting.get(each.id())
        }
    }

    way = traveler.course.trip.from
    if traveler.has_to_wait() { queues.add(way) }
    if queues.has(way) and not traveler.is_booked() { desk.enroll(traveler.id()) }
  }
}

// Whether `leader` is the index of the one who came down the same way just before this traveler.
pub spec fn is_leader(travelers: [Traveler], leader: Int?, follower: Int) -> Bool {
  (if leader is some(i) {
    0 <= i < follower and share_a_way(travelers[i], travelers[follower])
  })
    and every k in 0..follower {
      if share_a_way(travelers[k], travelers[follower]) { leader is some(i) and k <= i }
    }
}

pub spec fn are_leaders(travelers: [Traveler], leaders: [Int?]) -> Bool {
  leaders.size == travelers.size and every i, leader in leaders { is_leader(travelers, leader, i) }
}

pub fn leaders_of(travelers: [Traveler]) -> List<Int?> {
  claim are_leaders(travelers, result)

  var latest = Map<Way, Int>(), leaders = List<Int?>()
  for i, traveler in travelers {
    invariant leaders.size == i and every k in 0..i { is_leader(travelers, leaders[k], k) }
    invariant every way, k in latest { 0 <= k < i and travelers[k].course.trip.from == way }
    invariant every k in 0..i {
      latest.get(travelers[k].course.trip.from) is some(last) and k <= last
    }

    leaders.push(latest.put(traveler.course.trip.from, i))
  }

  leaders
}

// Whether this traveler is waiting, and held up by nobody: neither at the desk nor in its queue.
pub spec fn is_up_next(desk: Desk, travelers: [Traveler], i: Int) -> Bool {
  0 <= i < travelers.size
    and desk.waiting.has(travelers[i].id())
    and not must_give_way(desk, travelers[i].id())
    and every ahead in travelers[..i] {
      if share_a_way(ahead, travelers[i]) { ahead.is_booked() }
    }
}

// Of the first `count` travelers, the one who has waited longest. A tie goes to the first to
// arrive.
spec fn longest_waiting(desk: Desk, travelers: [Traveler], count: Int) -> Int? {
  require 0 <= count <= travelers.size
  claim if result is some(i) { 0 <= i < count and desk.waiting.has(travelers[i].id()) }
  claim every k in 0..count {
    if desk.waiting.get(travelers[k].id()) is some(since) {
      result is some(i)
        and desk.waiting[travelers[i].id()] <= since
        and if k < i { desk.waiting[travelers[i].id()] < since }
    }
  }

  if count == 0 { return none }
  earlier = longest_waiting(desk, travelers, count - 1)
  since = desk.waiting.get(travelers[count - 1].id()) else return earlier
  if earlier is some(i) and desk.waiting[travelers[i].id()] <= since { earlier } else { count - 1 }
}

// Those who are waiting can't all be held up for each other.
pub proof fn someone_is_up_next(desk: Desk, travelers: [Traveler]) {
  require is_on_record(desk, travelers) and are_in_turn(desk, travelers)

  claim desk.waiting.is_empty() or any i in 0..travelers.size { is_up_next(desk, travelers, i) }

  if longest_waiting(desk, travelers, travelers.size) is some(i) {
    prove is_up_next(desk, travelers, i)
  }
}
