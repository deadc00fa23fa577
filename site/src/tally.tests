import ./town/presets { Preset }

test "an empty junction reports nothing but zeros, and no times to cross" {
  report = Tally().report(Traffic(Preset.fork.layout(), 60, 1))
  expect report == Report {
    bookings_a_minute: 0,
    average_wait: 0,
    longest_wait: 0,
    vehicle_crosses_in: none,
    walker_crosses_in: none,
    mood: :flowing,
  }
}

// Each booking is a tick, a traveler, and the ticks that they had waited.
fn report_after(bookings: [(Tick, TravelerId, Int)]) -> Report {
  var traffic = Traffic(Preset.fork.layout(), 60, 1), grants = List<Grant>(), tally = Tally()
  while grants.is_empty() { grants = traffic.tick() }
  for (now, id, waited) in bookings { tally.record(now, [Grant { ..grants[0], id, waited }], []) }
  tally.report(traffic)
}

test "the figures cover the last half minute" {
  report = report_after([(100, 1, 90), (101, 2, 10), (400, 3, 40)])
  expect report.bookings_a_minute == 4 and report.average_wait == 2.5
}

test "a traveler's latest booking replaces the others, and counts for a half minute of its own" {
  report = report_after([(100, 1, 10), (120, 1, 30), (150, 1, 60), (420, 2, 20), (449, 2, 49)])
  expect report.bookings_a_minute == 4 and report.average_wait == 5.45
}

test "buses count as vehicles, and walkers apart, for a half minute after they've left" {
  var tally = Tally()
  traffic = Traffic(Preset.fork.layout(), 60, 1)
  tally.record(
    100,
    [],
    [Departure { kind: :car, took: 90 }, Departure { kind: :walker, took: 200 }],
  )
  tally.record(101, [], [Departure { kind: :bus, took: 140 }])
  times = [399, 400, 401].map(now => {
    tally.record(now, [], [])
    (tally.report(traffic).vehicle_crosses_in, tally.report(traffic).walker_crosses_in)
  })

  expect times == [(some(11.5), some(20.0)), (some(14.0), none), (none, none)]
}

test "the report names whoever the desk is holding everyone for" {
  var traffic = Traffic(Preset.five_ways.layout(), 10, 1)
  while traffic.desk.is_turn_of(-1) { traffic.tick() }
  first = traffic.travelers.first_where(each => traffic.desk.waited(each.id()) == 11)
    else panic("somebody has just passed the limit")
  report = Tally().report(traffic)
  expect report.longest_wait == 1.1
  expect report.mood == :holding_for(first.kind(), first.course.trip.from.road)
}
