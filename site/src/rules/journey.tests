import ./plan { Patch }

// Each traveler has a square of its own at first, and they all want the one in the middle.
fn crossing_of(journey: Journey) -> Frozen<Crossing> {
  own = Patch { square: 10 + journey.traveler, enter: 1, leave: 499 }
  patches = [own, Patch { square: 1, enter: 500, leave: 1000 }]
  Frozen.of(Crossing.of(patches, 1000) else panic("it has no gap"))
}

fn approaching(traveler: TravelerId) -> Journey {
  Journey.start(traveler, Motion { at: -2000, speed: 140 }) else panic("it has room to stop")
}

fn straight_on(journey: Journey, desk: Desk) -> Plan {
  var plan = Plan(desk.now, journey.motion)
  while plan.last().at <= 1000 { plan.extend(140) }
  plan
}

test "a journey can't start too near the line to stop" {
  expect Journey.start(1, Motion { at: -1564, speed: 140 }) is not none
  expect Journey.start(1, Motion { at: -1563, speed: 140 }) is none
}

test "of two cars that want the same square at once, one crosses and the other stops" {
  var desk = Desk(0, 50), first = approaching(1), second = approaching(2)
  expect first.ask(edit desk, straight_on(first, desk), crossing_of(first))
  expect not second.ask(edit desk, straight_on(second, desk), crossing_of(second))
  for _ in 0..40 {
    first.advance(140)
    second.advance(140)
  }

  expect first.motion == Motion { at: 3600, speed: 140 }
  expect second.motion == Motion { at: stop_line, speed: 0 }
}

test "a car with a booking keeps to its plan, whatever it wishes" {
  var desk = Desk(0, 50), car = approaching(1)
  expect car.ask(edit desk, straight_on(car, desk), crossing_of(car))
  for _ in 0..10 { car.advance(0) }
  expect car.motion == Motion { at: -600, speed: 140 }
}
