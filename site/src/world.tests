import ./town/presets { Preset }

test "the town keeps time, whatever the frame rate" {
  var world = World(Preset.fork.layout(), 60)
  start = world.traffic.desk.now
  for _ in 0..33 { world.run_for(1.0 / 32.0) }
  expect world.traffic.desk.now - start == 10
  expect world.share == 0.3125
}
