test "a hold lasts from the tick before the body arrives until it has gone" {
  var plan = Plan(100, Motion { at: 0, speed: 100 })
  for _ in 0..10 { plan.extend(100) }
  hold = plan.hold_on(Patch { square: 3, enter: 250, leave: 650 })
  expect hold == Hold { square: 3, from: 102, until: 107 }
}

test "a plan can't brake harder than a vehicle can" {
  var plan = Plan(0, Motion { at: 0, speed: 100 })
  plan.extend(0)
  expect plan.last() == Motion { at: 94, speed: 94 }
}
