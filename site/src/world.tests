import ./town/presets { Preset }

test "the town keeps time, whatever the frame rate" {
  var world = World(Preset.fork.layout(), 60)
  start = world.traffic.desk.now
  for _ in 0..33 { world.run_for(1.0 / 32.0) }
  expect world.traffic.desk.now - start == 10
  expect world.share == 0.3125
}

test "those who are lifted out of a changed junction fade, and are then forgotten" {
  var world = World(Preset.five_ways.layout(), 60)
  world.arrange(Preset.star.layout(), 60, false)
  expect world.is_settling() and not world.ghosts.is_empty()
  expect world.exposure.tracks.all(stitch => stitch.voided <= world.now() + 1)
  world.run_for(1)
  expect world.ghosts.is_empty() and not world.is_settling()
}
