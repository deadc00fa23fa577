// The town as it runs in real time. It knows nothing about the page or the GPU.
import ./rules/motion { ticks_per_second }
import ./town/layout { Layout }
import ./town/traffic { Traffic }

// The town has been awake for this long when the viewer arrives.
const head_start_seconds = 40

// The rules move in whole ticks, so the picture is always part of the way through the last one.
// `share` says how far.
pub type World { pub readonly traffic: Traffic, pub readonly share: F32 = 0 }

pub fn World.new(layout: Layout, wait_limit: Size, seed: Int) -> World {
  var world = World { traffic: Traffic(layout, wait_limit, seed) }
  for _ in 0..head_start_seconds * ticks_per_second { world.tick() }
  world
}

pub fn World.run_for(edit self, seconds: F32) {
  @share += seconds * ticks_per_second
  while @share >= 1 {
    @share -= 1
    @tick()
  }
}

fn World.tick(edit self) { @traffic.tick() }
