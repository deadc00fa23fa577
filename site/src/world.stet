// The town as it runs in real time. It knows nothing about the page or the GPU.
import ./exposure { Exposure, unraveling_ticks }
import ./rules/ledger { Tick }
import ./rules/motion { ticks_per_second }
import ./tally { Report, Tally }
import ./town/errands { Errand }
import ./town/layout { Layout }
import ./town/traffic { Traffic }
import ./town/traveler { Traveler }

// The town has been awake for this long when the viewer arrives.
const head_start_seconds = 40

// With this seed, the first thing that they see has a bus in it, and a walker in mid-stream.
const seed = 107

// A traveler who was lifted out of a junction that changed shape, and is fading from the picture.
pub data Ghost { traveler: Traveler, lifted_at: Tick }

// The rules move in whole ticks, so the picture is always part of the way through the last one.
// `share` says how far.
pub type World {
  pub readonly traffic: Traffic,
  pub readonly exposure: Exposure = Exposure(),
  pub readonly ghosts: List<Ghost> = [],
  pub readonly share: F32 = 0,
  tally: Tally = Tally(),
}

pub fn World.new(layout: Layout, wait_limit: Size) -> World {
  var world = World { traffic: Traffic(layout, wait_limit, seed) }
  for _ in 0..head_start_seconds * ticks_per_second { world.tick() }
  world
}

pub fn World.arrange(edit self, layout: Layout, wait_limit: Size, is_suspended: Bool) {
  @traffic.set_wait_limit(wait_limit)
  @traffic.is_suspended = is_suspended
  if layout == @traffic.junction.layout { return }

  now = @traffic.desk.now
  if not layout.has_shape_of(@traffic.junction.layout) { @exposure.unravel(now) }
  for traveler in take @traffic.rebuild(layout) { @ghosts.push(Ghost { traveler, lifted_at: now }) }
}

// Removes at once whatever is left of an earlier junction's picture.
pub fn World.finish_fading(edit self) {
  @ghosts.clear()
  @exposure.drop_voided()
}

pub fn World.send(edit self, errand: Errand) -> Bool { errands.run(edit @traffic, errand) }

pub fn World.run_for(edit self, seconds: F32) {
  @share += seconds * ticks_per_second
  while @share >= 1 {
    @share -= 1
    @tick()
  }
}

// The moment that the picture shows, in ticks.
pub fn World.now(self) -> F32 { F32(@traffic.desk.now - 1) + @share }

pub fn World.report(self) -> Report { @tally.report(@traffic) }

fn World.tick(edit self) {
  grants = @traffic.tick()
  for grant in grants { @exposure.add(grant) }
  @tally.record(@traffic.desk.now, grants, @traffic.departures())
  @ghosts.retain(ghost => @traffic.desk.now <= ghost.lifted_at + unraveling_ticks)
}
