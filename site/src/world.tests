import ./picture/rings { Ring, rings_in }
import ./town/presets { Preset }

test "the town keeps time, whatever the frame rate" {
  var world = World(Preset.fork.layout(), 60)
  start = world.traffic.desk.now
  for _ in 0..33 { world.run_for(1.0 / 32.0) }
  expect world.traffic.desk.now - start == 10
  expect world.share == 0.3125
}

test "those who are lifted out of a changed junction fade, and are then forgotten" {
  var world = World(Preset.five_ways.layout(), 60)
  world.arrange(Preset.star.layout(), 60, false)
  expect world.is_settling() and not world.ghosts.is_empty()
  expect world.exposure.tracks.all(stitch => stitch.voided <= world.now() + 1)
  world.run_for(1)
  expect world.ghosts.is_empty() and not world.is_settling()
}

// The ring around a car or a walker.
fn ring_of(world: World, traveler: Traveler) -> Ring? {
  center = traveler.course.body_at(traveler.along(world.share)).center
  rings_in(world).first_where(ring => (ring.center - center).length() < 0.1)
}

fn is_standing_unbooked(traveler: Traveler) -> Bool {
  traveler.journey.motion.speed == 0 and not traveler.is_booked()
}

test "a walker who stands in a queue has a ring, and isn't passed once it's past the limit" {
  var world = World(Preset.five_ways.layout(), 60), stopped_at = Map<Int, Tick>()
  expect world.send(:crowd)
  var overdue_seen = 0
  for _ in 0..300 {
    asked_at = copy world.traffic.desk.waiting
    now = world.traffic.desk.now
    world.tick()
    granted = world.traffic.travelers.filter(each => each.journey.booking?.step == 1)
    for walker in world.traffic.travelers.filter(each => each.kind() == :walker) {
      if is_standing_unbooked(walker) {
        _ = stopped_at.get_or_insert(walker.id(), now + 1)
        expect ring_of(world, walker) is not none
      }

      since = stopped_at.get(walker.id()) else continue
      if walker.is_booked() or now - since <= 60 { continue }
      overdue_seen += 1
      expect world.report().mood is :holding_for(_, _)
      expect granted.all(each => (asked_at.get(each.id()) else now) <= since)
    }
  }

  expect overdue_seen > 0
}
