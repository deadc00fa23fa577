fn hold(square: Square, from: Tick, until: Tick) -> Hold { Hold { square, from, until } }

test "a square can be handed over at the very tick that a hold ends" {
  var ledger = Ledger()
  expect ledger.book(1, [hold(7, 10, 20)])
  expect not ledger.book(2, [hold(7, 19, 30)])
  expect ledger.book(2, [hold(7, 20, 30), hold(7, 0, 10), hold(8, 10, 20)])
  expect ledger.is_booked(7, 19, 1) and ledger.is_booked(7, 20, 2)
}

test "a refused request leaves nothing behind" {
  var ledger = Ledger()
  expect ledger.book(1, [hold(7, 10, 20)])
  expect not ledger.book(2, [hold(6, 10, 20), hold(7, 10, 20)])
  expect ledger.book(3, [hold(6, 10, 20)])
}

test "only the entries that are over are forgotten" {
  var ledger = Ledger()
  expect ledger.book(1, [hold(7, 10, 20), hold(8, 10, 21)])
  ledger.forget_before(20)
  expect ledger.pages[7].is_empty()
  expect ledger.is_booked(8, 20, 1)
}

type Few = Int where 0 <= it < 4

test "a ledger agrees with a plain set of squares and ticks" (
  requests: List<List<(Few, Few, Few)>>,
) {
  var ledger = Ledger(), taken = Set<(Int, Int)>()
  for traveler, request in requests {
    holds = request.map(((square, from, length)) => hold(square, from, from + length + 1))
    var wanted = List<(Int, Int)>()
    for each in holds {
      for tick in each.from..each.until { wanted.push((each.square, tick)) }
    }

    is_free = not wanted.any(slot => taken.has(slot))
    expect ledger.book(traveler, holds) == is_free
    if is_free {
      for slot in wanted { taken.add(slot) }
    }
  }
}
