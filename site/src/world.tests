import shading { srgb, vec2 }
import ./picture/figures { figures_in, lantern }
import ./picture/rings { WaitingRing, booked_rings_in, waiting_rings_in }
import ./rules/ledger { TravelerId }
import ./town/bystander { Bystander }
import ./town/course { Trip }
import ./town/junction { Way }
import ./town/layout { Demand, Road, RoadName }
import ./town/presets { Preset }
import ./town/samples {
  Edit, Surface, car_before_a_gap, closing, controls_after, none_at_all, sidewalk, surface_at,
  trips_sent, walk_over, with_demand,
}

// The town as the page opens it, with a bystander who has been there all along.
data Scene { world: World, bystander: Bystander = Bystander() }

fn Scene.new(layout: Layout) -> Scene {
  var scene = Scene { world: World { traffic: Traffic(layout, 60, seed) } }
  scene.run_for(head_start_seconds)
  scene
}

fn Scene.run_for(edit self, seconds: Int) {
  for _ in 0..seconds * ticks_per_second { @tick() }
}

fn Scene.tick(edit self) {
  @world.tick()
  @bystander.look(@world.traffic)
  for walker in @world.traffic.travelers {
    if walker.kind() != :walker or not is_standing_unbooked(walker) { continue }
    expect waiting_ring_of(@world, walker) is not none
    if @world.traffic.desk.now - @bystander.began[walker.id()] > @world.traffic.desk.wait_limit {
      expect @world.report().mood != :flowing
    }
  }
}

fn Scene.arrange(edit self, layout: Layout, is_suspended: Bool = false) {
  @world.arrange(layout, 60, is_suspended)
  @bystander.look(@world.traffic)
}

// Returns those who set out.
fn Scene.send_crowd(edit self) -> ignorable List<TravelerId> {
  before = @world.traffic.travelers.size
  expect @world.send(:crowd)
  @bystander.look(@world.traffic)
  @world.traffic.travelers[before..].map(each => each.id())
}

fn Scene.is_unbooked(self, id: TravelerId) -> Bool {
  @world.traffic.travelers.any(each => each.id() == id and not each.is_booked())
}

// This works for a car or a walker, whose ring is centered on its body.
fn waiting_ring_of(world: World, traveler: Traveler) -> WaitingRing? {
  center = traveler.course.body_at(traveler.along(world.share)).center
  waiting_rings_in(world).first_where(ring => (ring.center - center).length() < 0.1)
}

fn is_red(ring: WaitingRing?) -> Bool { ring is some(found) and found.waited > 1 }

fn is_standing_unbooked(traveler: Traveler) -> Bool {
  traveler.journey.motion.speed == 0 and not traveler.is_booked()
}

fn swung_by_a_degree(take layout: Layout) -> Layout {
  amber = layout.road(:amber) else panic("every preset has it")
  layout.put(Road { ..amber, bearing: amber.bearing + 1 })
  layout
}

test "the town keeps time, whatever the frame rate" {
  var world = World(Preset.fork.layout(), 60)
  start = world.traffic.desk.now
  for _ in 0..33 { world.run_for(1.0 / 32.0) }
  expect world.traffic.desk.now - start == 10
  expect world.share == 0.3125
}

test "those who are lifted out of a changed junction fade, and are then forgotten" {
  var world = World(Preset.five_ways.layout(), 60)
  world.arrange(Preset.star.layout(), 60, false)
  expect not world.ghosts.is_empty()
  expect world.exposure.tracks.all(stitch => stitch.voided <= world.now() + 1)
  world.run_for(1)
  expect world.ghosts.is_empty()
}

test "switching crosswalks either way is a change of shape" {
  was_on = each(false, true)
  var world = World(Preset.five_ways.layout().with_crosswalks(was_on), 60)
  too_far_along = world.traffic.travelers.filter(each => each.journey.motion.stop_point() > 0)
  world.arrange(Preset.five_ways.layout().with_crosswalks(not was_on), 60, false)
  expect not too_far_along.is_empty()
  expect world.ghosts.map(ghost => ghost.traveler.id()) == too_far_along.map(each => each.id())
  expect not world.traffic.travelers.any(each => each.is_booked())
  expect world.exposure.footsteps.all(stitch => stitch.voided <= world.now() + 1)
}

test "closing or reopening a crosswalk is a change of shape, and everyone keeps their wait" {
  open = Preset.five_ways.layout().with_crosswalks(true)
  (before, after) = each((open, closing(open, [:amber])), (closing(open, [:amber]), open))
  var scene = Scene(Preset.five_ways.layout())
  scene.arrange(before)
  scene.run_for(20)
  travelers = copy scene.world.traffic.travelers
  too_far_along = travelers.filter(each => each.journey.motion.stop_point() > 0)
  expect 0 < too_far_along.size < travelers.count(each => each.is_booked())

  // The bystander checks that each wait still counts from when it saw it begin.
  scene.arrange(after)
  expect scene.world.ghosts.map(ghost => ghost.traveler.id())
    == too_far_along.map(each => each.id())
  expect scene.world.traffic.travelers.size == travelers.size - too_far_along.size
  expect not scene.world.traffic.travelers.any(each => each.is_booked())
  expect scene.world.report().longest_wait > 0
}

test "while crosswalks are off, changing which are closed disturbs nobody" {
  remembering = closing(Preset.five_ways.layout(), [:amber, :rose]).with_crosswalks(false)
  expect fingerprint(remembering, 60) == fingerprint(Preset.five_ways.layout(), 60)

  var world = World(remembering, 60)
  before = world.traffic.travelers.map(each => each.journey)
  world.arrange(Preset.five_ways.layout(), 60, false)
  expect world.ghosts.is_empty() and world.traffic.travelers.map(each => each.journey) == before
  expect world.exposure.tracks.all(stitch => stitch.voided > world.now() + 1)
}

// A town that's empty but for one walker, who has just been booked.
fn lone_walk(layout: Layout, from: Way, to: Way) -> World {
  var traffic = Traffic(with_demand(layout, none_at_all), 60, 1)
  expect traffic.admit(Trip { kind: :walker, from, to }, -100, :sent)
  var world = World { traffic }
  world.tick()
  world
}

test "a walker's stepping stones show its whole way around, from its one booking" {
  (from, to) = (sidewalk(:amber, :left), sidewalk(:azure, :right))
  var world = lone_walk(Preset.crossroads.layout().with_crosswalks(true), from, to)
  junction = copy world.traffic.junction
  surfaces = world.exposure.footsteps.map(step => surface_at(junction, junction.curbs(), step.to))
  expect Set.of(surfaces) == Set.of([Surface.paving, :crosswalk(:teal), :crosswalk(:rose)])

  // The exposure opens fully around one who's crossing, as it still is on the second crosswalk.
  world.run_for(22)
  [walker] = figures_in(world) else panic("it's alone")
  expect surface_at(junction, junction.curbs(), walker.center) == :crosswalk(:rose)
  expect walker.crossing == 1
}

test "the long way around a closed crosswalk takes one booking, and its stones show all of it" {
  (from, to) = (sidewalk(:rose, :right), sidewalk(:amber, :left))
  var world = lone_walk(closing(Preset.five_ways.layout(), [:teal]), from, to)
  (junction, steps) = (copy world.traffic.junction, copy world.exposure.footsteps)
  surfaces = steps.map(step => surface_at(junction, junction.curbs(), step.to))
  expect Set.of(surfaces).keys()
    == [:paving, :crosswalk(:rose), :crosswalk(:azure), :crosswalk(:lime), :crosswalk(:amber)]
  expect steps.all(step => (step.to - step.from).length() < 1)
  expect steps.any(step => (step.to - junction.exit(to).at).length() < 1)

  while not world.traffic.travelers.is_empty() { expect world.traffic.tick().is_empty() }
}

test "finishing a fade removes the old picture, and leaves the new one and the clock alone" {
  var world = World(Preset.five_ways.layout(), 60)
  world.arrange(Preset.star.layout(), 60, false)
  world.run_for(0.25)
  now = world.now()
  fresh = world.exposure.tracks.filter(stitch => stitch.voided > now)
  expect not world.ghosts.is_empty() and 0 < fresh.size < world.exposure.tracks.size
  world.finish_fading()
  expect world.ghosts.is_empty() and world.exposure.tracks == fresh and world.now() == now
  expect world.exposure.footsteps.all(stitch => stitch.voided > now)
}

// At each tick, the scene looks for the rings and its bystander checks that nobody is passed.
test "a walker who stands in a queue has a ring, and isn't passed once it's past the limit" {
  var scene = Scene(Preset.five_ways.layout()), standing_overdue = 0
  for ticks in 0..300 {
    if ticks % 20 == 0 and ticks < 100 { scene.send_crowd() }
    scene.tick()
    for traveler in scene.bystander.overdue(scene.world.traffic) {
      expect scene.world.report().mood is :holding_for(_, _)
      if traveler.kind() == :walker and is_standing_unbooked(traveler) { standing_overdue += 1 }
    }
  }

  expect standing_overdue > 0
}

test "a car that books a gap 20 s ahead trades its red ring for one that drains" {
  var world = World { traffic: car_before_a_gap(200) }
  expect is_red(waiting_rings_in(world).first()) and booked_rings_in(world).is_empty()
  expect world.report().mood == :holding_for(:car, :teal)

  world.tick()
  expect waiting_rings_in(world).is_empty() and world.report().mood == :flowing
  for ticks in 0..200 {
    [ring] = booked_rings_in(world) else panic("it's standing with a booking")
    expect ring.color == srgb(0x1fe0c4) and ring.left.is_near(1 - F32(ticks) / 200, 1e-4)
    world.tick()
  }

  expect world.traffic.travelers[0].at() > 0 and booked_rings_in(world).is_empty()
}

test "just those who stand with a booking wear a draining ring, in their own color" {
  var world = World(Preset.five_ways.layout(), 60), kinds = Set<Text>()
  for ticks in 0..600 {
    if ticks % 20 == 0 and ticks < 60 { expect world.send(:crowd) }
    world.tick()
    standing = world.traffic.travelers.filter(each => each.is_booked() and each.at() == each.was_at)
    rings = booked_rings_in(world)
    expect rings.size == standing.size
    for i, each in standing {
      kinds.add(each.kind().name)
      road_color = srgb(each.course.trip.from.road.hex)
      expect rings[i].color == if each.kind() == :walker { lantern } else { road_color }
      expect 0 < rings[i].left <= 1
      expect (rings[i].center - each.course.point_at(each.along(0))).length() < rings[i].radius
    }
  }

  expect kinds.has("car") and kinds.has("walker")
}

// Who is sent in the town as the page opens it, after it has run for this many ticks.
fn trips_sent_after(ticks: Int, crosswalks_are_on: Bool, errand: Errand) -> List<Trip> {
  var world = World(Preset.five_ways.layout(), 60)
  world.arrange(Preset.five_ways.layout().with_crosswalks(crosswalks_are_on), 60, false)
  for _ in 0..ticks { world.tick() }
  trips_sent(edit world.traffic, errand)
}

test "W's walker crosses clockwise, though someone is strolling far up its sidewalk" {
  (road, ticks) = each((RoadName.azure, 0), (RoadName.teal, 236))
  expect trips_sent_after(ticks, true, :walker(road)) == [walk_over(road, :right, :left)]
}

test "without crosswalks, strollers don't push W's walker onto another road" {
  [trip] = trips_sent_after(1341, false, :walker(RoadName.lime)) else panic("W sends one")
  expect trip.from.road == :lime and trip.to.road == :lime and trip.from != trip.to
}

test "a stroller doesn't keep a crowd off its road" {
  expect Set.of(trips_sent_after(60, false, :crowd).map(trip => trip.from.road)).size == 5
}

// How plainly each of the travelers who are still there is drawn, from 0 to 1.
fn opacities(world: World) -> Map<TravelerId, F32> {
  figures = figures_in(world)[world.ghosts.size..]
  var found = Map<TravelerId, F32>()
  for i, traveler in world.traffic.travelers { found[traveler.id()] = figures[i].opacity }
  found
}

test "whoever is sent is drawn in full from that moment on, through a change of shape too" (
  crosswalks_are_on: Bool,
  hundredths: u8,
) {
  set_time_limit(5m)
  errand = each(Errand.bus(none), :crowd, :walker(none), :walker_through(vec2(8, -14)))
  layout = Preset.fork.layout().with_crosswalks(crosswalks_are_on)
  var world = World { traffic: Traffic(layout, 60, seed) }
  world.run_for(F32(hundredths) / 100)
  before = world.traffic.travelers.size
  expect world.send(errand)
  sent = world.traffic.travelers[before..].map(each => each.id())
  for frame in 0..20 {
    expect sent.all(id => opacities(world)[id] == 1)
    if frame == 0 {
      world.arrange(swung_by_a_degree(layout), 60, false)
    } else {
      world.run_for(0.03)
    }
  }
}

test "those who come by themselves fade in, over half a second" {
  var world = World { traffic: Traffic(Preset.fork.layout(), 60, seed) }
  while world.traffic.travelers.is_empty() { world.tick() }
  world.arrange(swung_by_a_degree(Preset.fork.layout()), 60, false)
  for opacity in [F32(0.2), 0.4, 0.6, 0.8, 1, 1] {
    expect opacities(world)[0].is_near(opacity, 1e-6)
    world.tick()
  }
}

test "three crowds keep their turns, and are all booked within three minutes" {
  set_time_limit(5m)
  preset = each(Preset.all).layout()
  layout = each(preset, preset.with_crosswalks(true), closing(preset, [:amber]))
  var scene = Scene(layout), crowds = List<TravelerId>()
  deadline = scene.world.traffic.desk.now + 180 * ticks_per_second
  for _ in 0..3 {
    crowds.append(scene.send_crowd())
    scene.run_for(2)
  }

  while crowds.any(id => scene.is_unbooked(id)) {
    expect scene.world.traffic.desk.now < deadline
    scene.tick()
  }
}

// The mean time to cross, of all the vehicles that leave any preset once three crowds have begun.
fn time_to_cross_after_crowds(crosswalks_are_on: Bool) -> F64 {
  times = Preset.all.flat_map(preset => {
    var scene = Scene(Preset.five_ways.layout())
    scene.arrange(Preset.five_ways.layout().with_crosswalks(crosswalks_are_on))
    scene.arrange(preset.layout().with_crosswalks(crosswalks_are_on))
    scene.run_for(20)
    first_press = scene.world.traffic.desk.now
    for seconds in [2, 2, 180] {
      scene.send_crowd()
      scene.run_for(seconds)
    }

    scene.times_to_cross(false, after: first_press)
  })

  times.sum() / F64(times.size)
}

// This is why those past the limit may hang back for 30 s. With only 11 s, it comes to about 30 s.
test "after three crowds, vehicles cross in at most 22 s on average" {
  set_time_limit(12m)
  expect time_to_cross_after_crowds(each(false, true)) <= 22
}

// A number that stands for who is booked when, and for every move in their plans.
fn fingerprint(layout: Layout, seconds: Int) -> Int {
  var traffic = Traffic(layout, 60, seed), sum = 0
  for _ in 0..seconds * ticks_per_second {
    for grant in traffic.tick() {
      for number in [grant.id, grant.plan.start] + grant.plan.motions.map(motion => motion.at) {
        sum = (sum * 31 + number).floor_mod(1_000_000_007)
      }
    }
  }

  sum
}

// These numbers were recorded from a run. Any change to who comes, when they're booked or how they
// move alters them, so record them again only if that's what you meant.
test "with crosswalks off, each preset's first minute is as it was recorded" {
  set_time_limit(5m)
  expect Preset.all.map(preset => fingerprint(preset.layout(), 60))
    == [792_944_607, 731_558_325, 29_335_204, 466_471_940, 962_848_067]
}

test "with every crosswalk open, each preset's first minute is as it was recorded" {
  set_time_limit(5m)
  expect Preset.all.map(preset => fingerprint(preset.layout().with_crosswalks(true), 60))
    == [76_438_149, 528_117_227, 935_804_610, 718_420_665, 438_517_415]
}

test "a lone walker who's strolling up to the junction isn't waiting" {
  var layout = with_demand(Preset.five_ways.layout(), none_at_all)
  amber = layout.road(:amber) else panic("every preset has it")
  layout.put(Road { ..amber, demand: Demand { ..none_at_all, walkers: 1 } })
  var scene = Scene(layout)
  while not (scene.world.traffic.travelers is [walker] and walker.at() == -1000) { scene.tick() }
  expect waiting_rings_in(scene.world).is_empty() and scene.world.report().longest_wait == 0
}

// The ticks that each traveler who's past the limit has waited.
fn overdue_in(world: World) -> Map<TravelerId, Int> {
  desk = world.traffic.desk
  overdue = world.traffic.travelers.filter(each => desk.waited(each.id()) > 60)
  Map.of(overdue, each => (each.id(), desk.waited(each.id())))
}

test "swinging a road by a degree costs nobody their turn" {
  var world = World(Preset.five_ways.layout(), 60)
  for seconds in [F32(2), 2, 2, 2, 14] {
    expect world.send(:crowd)
    world.run_for(seconds)
  }

  before = overdue_in(world)
  red_rings = waiting_rings_in(world).count(ring => ring.waited > 1)
  expect red_rings > 0

  world.arrange(swung_by_a_degree(world.traffic.junction.layout), 60, false)
  after = overdue_in(world)
  for id, waited in before { expect after.get(id) == waited }
  expect waiting_rings_in(world).count(ring => ring.waited > 1) >= red_rings
  expect world.report().mood is :holding_for(_, _)
}

// Sends five crowds two seconds apart, and stops as soon as there's a traveler like this.
fn Scene.crowd_until(edit self, is_wanted: fn(Traffic, Traveler) -> Bool) -> Traveler {
  for ticks in 0..1200 {
    if ticks % 20 == 0 and ticks < 100 { @send_crowd() }
    @tick()
    traffic = @world.traffic
    if traffic.travelers.first_where(each => is_wanted(traffic, each)) is some(found) {
      return found
    }
  }

  panic("there was nobody like that in two minutes")
}

// Returns the tick in which it was booked.
fn Scene.run_until_booked(edit self, id: TravelerId) -> Tick {
  for _ in 0..600 {
    if not @is_unbooked(id) { break }
    @tick()
  }

  traveler = @world.traffic.travelers.first_where(each => each.id() == id)
  traveler?.journey.booking?.plan.start else panic("it wasn't booked within a minute")
}

fn is_overdue_car(traffic: Traffic, traveler: Traveler) -> Bool {
  traveler.kind() == :car and traffic.desk.waited(traveler.id()) > 61
}

test "a car that's past the limit keeps its turn in a junction of any other shape" {
  var scene = Scene(Preset.five_ways.layout())
  car = scene.crowd_until(is_overdue_car)
  waited = scene.world.traffic.desk.waited(car.id())
  scene.arrange(each(swung_by_a_degree(Preset.five_ways.layout()), Preset.star.layout()))
  moved = scene.world.traffic.travelers.first_where(each => each.id() == car.id())
    else panic("its ways are still there")
  expect scene.world.traffic.desk.waited(car.id()) == waited
  expect is_red(waiting_ring_of(scene.world, moved))
  _ = scene.run_until_booked(car.id())
}

// The one ahead of this traveler, if it has a booking and could still stop.
fn stoppable_leader(traffic: Traffic, follower: Traveler) -> Traveler? {
  leader = try traffic.travelers.last_where(each => {
    each.id() < follower.id() and each.course.trip.from == follower.course.trip.from
  })

  if leader.is_booked() and leader.journey.motion.stop_point() <= 0 { leader } else { none }
}

test "a car whose booking is voided is booked again before the overdue car behind it" {
  var scene = Scene(Preset.five_ways.layout())
  second = scene.crowd_until((traffic, each) => {
    is_overdue_car(traffic, each) and stoppable_leader(traffic, each)?.kind() == :car
  })

  first = stoppable_leader(scene.world.traffic, second) else panic("it was found by that")
  scene.arrange(swung_by_a_degree(Preset.five_ways.layout()))
  expect scene.is_unbooked(first.id()) and scene.is_unbooked(second.id())
  expect scene.run_until_booked(first.id()) <= scene.run_until_booked(second.id())
}

test "a car whose road is removed fades out, and holds up nobody" {
  var scene = Scene(Preset.five_ways.layout()), layout = Preset.five_ways.layout()
  car = scene.crowd_until((traffic, each) => {
    is_overdue_car(traffic, each)
      and traffic.desk.waiting.all(
        (id, _) => id == each.id() or traffic.desk.waited(id) < traffic.desk.waited(each.id())
      )
  })

  road = car.course.trip.from.road
  expect scene.world.report().mood == :holding_for(:car, road)
  layout.remove(road)
  scene.arrange(layout)
  expect scene.world.ghosts.any(ghost => ghost.traveler.id() == car.id())
  expect scene.world.report().mood != :holding_for(:car, road)
  others = scene.world.traffic.desk.waiting.keys()
  expect not others.is_empty()
  for id in others { _ = scene.run_until_booked(id) }
}

test "waits run while a road is held, and are then served in the order that they began" {
  var scene = Scene(Preset.five_ways.layout())
  car = scene.crowd_until(
    (_, each) => each.kind() == :car and each.at() == 0 and is_standing_unbooked(each)
  )
  scene.arrange(swung_by_a_degree(Preset.five_ways.layout()), is_suspended: true)
  scene.run_for(10)
  expect not scene.world.traffic.travelers.any(each => each.is_booked())
  held = scene.world.traffic.travelers.first_where(each => each.id() == car.id())
    else panic("it's at the line")
  expect held.at() == 0 and is_red(waiting_ring_of(scene.world, held))
  expect scene.world.report().longest_wait >= 10 and scene.world.report().mood == :suspended

  // Several can be booked in one tick, so this goes by the order of the grants.
  overdue = overdue_in(scene.world)
  var traffic = copy scene.world.traffic, served = List<Tick>()
  traffic.is_suspended = false
  for _ in 0..600 {
    for grant in traffic.tick() {
      if overdue.has(grant.id) { served.push(scene.bystander.began[grant.id]) }
    }
  }

  expect Set.of(served).size > 5 and served.size == overdue.size and served == served.sorted()
}

// Works out the figures of the last 30 seconds from what the bystander has seen, as README.md
// defines them.
fn Scene.expect_true_figures(self) {
  recent = @bystander.sightings.filter(each => @world.traffic.desk.now - each.at < 300)
  latest =
    recent.filter(each => not recent.any(other => other.id == each.id and other.at > each.at))
  waits = latest.map(each => F64(each.at - 1 - @bystander.began[each.id]) / 10)
  report = @world.report()
  expect report.bookings_a_minute == 2 * Set.of(recent.map(each => each.id)).size
  expect report.average_wait.is_near(
    if waits.is_empty() { 0 } else { waits.sum() / F64(waits.size) },
    1e-9,
  )

  for (is_on_foot, shown) in [
    (false, report.vehicle_crosses_in),
    (true, report.walker_crosses_in),
  ] {
    times = @times_to_cross(is_on_foot, after: @world.traffic.desk.now - 300)
    expect match shown {
      some(mean) => mean.is_near(times.sum() / F64(times.size), 1e-9)
      none => times.is_empty()
    }
  }
}

// In seconds, for each walker or each vehicle that has left the junction since this tick.
fn Scene.times_to_cross(self, is_on_foot: Bool, after: Tick = 0) -> List<F64> {
  var times = List<F64>()
  for id, leaver in @bystander.leavers {
    if leaver.at > after and (leaver.kind == :walker) == is_on_foot {
      times.push(F64(leaver.at - @bystander.began[id]) / 10)
    }
  }

  times
}

// `pick` chooses the road, and the town then runs for `ticks`.
data Step { change: Edit, pick: u8, ticks: u8 } where ticks <= 40
type Steps = List<Step> where it.size <= 7

// A road is held for one step at a time.
fn Scene.undergo(edit self, step: Step) {
  @world.traffic.is_suspended = false
  next = controls_after(@world.traffic, step.change, step.pick)
  @world.arrange(next.layout, next.wait_limit, next.is_suspended)
  if next.errand is some(errand) { _ = @world.send(errand) }
  @bystander.look(@world.traffic)
}

fn Scene.check_figures_for(edit self, ticks: Int) {
  @expect_true_figures()
  for _ in 0..ticks {
    @tick()
    @expect_true_figures()
  }
}

test "however the viewer meddles, each traveler counts once, by their latest booking" (
  steps: Steps,
) {
  set_time_limit(12m)
  var scene = Scene { world: World { traffic: Traffic(Preset.five_ways.layout(), 60, seed) } }
  scene.check_figures_for(200)
  for step in steps {
    scene.undergo(step)
    scene.check_figures_for(step.ticks)
  }

  // With bookings suspended, every one grows too old to count.
  scene.arrange(copy scene.world.traffic.junction.layout, is_suspended: true)
  scene.check_figures_for(300)
  expect scene.world.report().bookings_a_minute == 0
}
