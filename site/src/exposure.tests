import ./town/course { Kind }
import ./town/presets { Preset }
import ./town/traffic { Traffic }

// Runs the traffic until a traveler of this kind is granted a booking.
fn next_grant(edit traffic: Traffic, kind: Kind) -> Grant {
  loop {
    if traffic.tick().first_where(grant => grant.course.trip.kind == kind) is some(grant) {
      return grant
    }
  }
}

test "a thread shows where its car will be, and when" {
  var traffic = Traffic(Preset.five_ways.layout(), 60, 1)
  grant = next_grant(edit traffic, :car)
  for stitch in thread(grant, 0) {
    while F32(traffic.desk.now) < stitch.to_tick { traffic.tick() }
    car = traffic.travelers.first_where(each => each.id() == grant.id) else panic("it's on its way")
    expect (car.course.point_at(car.along(1)) - stitch.to).length() < 0.01
  }
}

test "old threads are dropped, so the exposure doesn't grow for ever" {
  var traffic = Traffic(Preset.fork.layout(), 60, 1), exposure = Exposure()
  exposure.add(next_grant(edit traffic, :walker))
  expect exposure.tracks.is_empty() and not exposure.footsteps.is_empty()
  for _ in 0..1000 { traffic.tick() }
  exposure.add(next_grant(edit traffic, :car))
  expect exposure.footsteps.is_empty() and not exposure.tracks.is_empty()
}

test "an unraveled picture is soon gone, and new threads start afresh" {
  var traffic = Traffic(Preset.fork.layout(), 60, 1), exposure = Exposure()
  exposure.add(next_grant(edit traffic, :car))
  exposure.unravel(traffic.desk.now)
  for _ in 0..unraveling_ticks { traffic.tick() }
  grant = next_grant(edit traffic, :car)
  exposure.add(grant)
  expect exposure.tracks.all(stitch => stitch.granted == F32(grant.plan.start))
  expect not exposure.tracks.any(is_voided)
}
