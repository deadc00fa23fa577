fn square_for_a_minute(square: Int) -> List<Hold> { [Hold { square, from: 0, until: 600 }] }

// Traveler 1 holds square 1, and traveler 2 has been waiting for it. The limit is 30 ticks.
fn desk_after_a_wait(ticks: Int) -> Desk {
  var desk = Desk(0, 30)
  _ = desk.request(1, square_for_a_minute(1))
  _ = desk.request(2, square_for_a_minute(1))
  for _ in 0..ticks { desk.tick() }
  desk
}

test "a later request can go first right up to the limit" {
  var desk = desk_after_a_wait(30)
  expect desk.request(3, square_for_a_minute(3))
}

test "past the limit, later requests wait even for squares that nobody wants" {
  var desk = desk_after_a_wait(31)
  expect not desk.request(3, square_for_a_minute(3))
  expect desk.request(2, square_for_a_minute(2))
  expect desk.request(3, square_for_a_minute(3))
  expect desk.waiting.is_empty()
}

test "asking again doesn't restart a wait" {
  var desk = desk_after_a_wait(20)
  expect not desk.request(2, square_for_a_minute(1))
  expect desk.waited(2) == 20
}

test "those who are past the limit are served in the order that they asked" {
  var desk = desk_after_a_wait(1)
  desk.enroll(3)
  for _ in 0..40 { desk.tick() }
  expect not desk.request(3, square_for_a_minute(3))
  expect desk.request(2, square_for_a_minute(2))
  expect desk.request(3, square_for_a_minute(3))
}

test "two who asked in the same tick don't hold each other up" {
  var desk = desk_after_a_wait(0)
  desk.enroll(3)
  for _ in 0..40 { desk.tick() }
  expect desk.is_turn_of(2) and desk.is_turn_of(3)
}

test "when bookings are voided, those who stay wait from when they first asked" {
  var desk = desk_after_a_wait(5)
  desk.enroll(3)
  expect desk.request(3, square_for_a_minute(3))
  for _ in 0..40 { desk.tick() }

  // Traveler 2 was past the limit, but has faded out. Traveler 4 has yet to ask.
  desk = desk.without_bookings([1, 3, 4])
  expect [1, 2, 3, 4].map(traveler => desk.waited(traveler)) == [45, 0, 40, 0]
  expect not desk.request(3, square_for_a_minute(1))
  expect desk.request(1, square_for_a_minute(3))
  expect desk.request(3, square_for_a_minute(1))
}
