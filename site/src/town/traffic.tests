// These tests watch whole runs of traffic from outside, as a bystander with a tape measure would.
import ../rules/ledger { Hold, Square }
import ../rules/motion { acceleration, braking }
import ./bystander { Bystander }
import ./course { meters }
import ./junction { Way }
import ./layout { Bearing, Demand, Lanes, RoadName }
import ./presets { Preset }
import ./samples {
  Edit, awkward_layouts, both_ways, car_before_a_gap, closing, closing_some, controls_after, drive,
  layout_of, none_at_all, overlap, rush_hour, sidewalks_of, surface_at, trips_sent, walk_over,
  with_demand,
}
import ./squares { square_at }
import ./errands

fn expect_no_collision(traffic: Traffic, share: F32) {
  bodies = traffic.travelers.map(traveler => traveler.course.body_at(traveler.along(share)))
  for j in 0..bodies.size {
    for i in 0..j { expect not overlap(bodies[i], bodies[j]) }
  }
}

// Whoever is in the junction has booked the ground under them, and everyone else can stop.
fn expect_bookings_kept(traffic: Traffic) {
  for traveler in traffic.travelers {
    (at, speed) = (traveler.at(), traveler.journey.motion.speed)
    if not traveler.is_booked() {
      expect at + List.filled_by(30, k => max(speed - braking * (k + 1), 0)).sum() <= 0
    } else if 0 < at <= traveler.course.booked_end {
      for point in traveler.course.body_at(meters(at)).outline() {
        expect traffic.desk.ledger.is_booked(square_at(point), traffic.desk.now, traveler.id())
      }
    }
  }
}

// Nobody who was granted in this tick had asked later than someone who's still past the limit.
fn expect_fairness(traffic: Traffic, grants: [Grant]) {
  for id, _ in traffic.desk.waiting {
    waited = traffic.desk.waited(id) - 1
    expect waited <= traffic.desk.wait_limit or grants.all(grant => grant.waited >= waited)
  }
}

fn checked_tick(edit traffic: Traffic) -> List<Grant> {
  speeds = Map.of(traffic.travelers, each => (each.id(), Int(each.journey.motion.speed)))
  grants = traffic.tick()
  for traveler in traffic.travelers {
    before = speeds.get(traveler.id()) else continue
    expect -braking <= traveler.at() - traveler.was_at - before <= acceleration
  }

  for share in [F32(0.5), 1] { expect_no_collision(traffic, share) }
  expect_bookings_kept(traffic)
  expect_fairness(traffic, grants)
  grants
}

// Runs the traffic, checks every rule at every tick, and returns all the grants.
fn watch(edit traffic: Traffic, seconds: Int) -> List<Grant> {
  var grants = List<Grant>()
  for _ in 0..seconds * ticks_per_second { grants.append(checked_tick(edit traffic)) }
  grants
}

test "each preset keeps the rules, and serves every kind of traveler" {
  set_time_limit(5m)
  var traffic = Traffic(each(both_ways(Preset.all.map(preset => preset.layout()))), 60, 1)
  grants = watch(edit traffic, 90)
  expect grants.size > 100
  expect Kind.all.all(kind => grants.any(grant => grant.course.trip.kind == kind))
}

test "the most awkward junctions keep the rules at rush hour" {
  set_time_limit(5m)
  var traffic = Traffic(with_demand(each(both_ways(awkward_layouts())), rush_hour), 30, 2)
  expect watch(edit traffic, 60).size > 20
}

test "any junction keeps the rules" (
  shapes: List<(Bearing, Lanes)>,
  crosswalks_are_on: Bool,
  wait_limit: u8,
  seed: u8,
) {
  set_time_limit(5m)
  layout = layout_of(shapes).with_crosswalks(crosswalks_are_on)
  var traffic = Traffic(with_demand(layout, rush_hour), wait_limit, seed)
  expect not watch(edit traffic, 20).is_empty()
}

test "at rush hour the limit is reached, and still nobody waits for long" {
  set_time_limit(5m)
  var traffic = Traffic(with_demand(Preset.five_ways.layout(), rush_hour), 30, 3)
  longest = watch(edit traffic, 120).map(grant => grant.waited).max() else 0
  expect 30 < longest < 600
  expect traffic.desk.waiting.all((id, _) => traffic.desk.waited(id) < 600)
}

// The bystander also covers those who are stuck in a queue, whom the desk might never hear of.
test "at rush hour, no newcomer is booked before someone who has queued past the limit" {
  set_time_limit(5m)
  var traffic = Traffic(with_demand(Preset.five_ways.layout(), rush_hour), 30, 5)
  var bystander = Bystander(), overdue_seen = 0
  for _ in 0..900 {
    grants = traffic.tick()
    bystander.look(traffic)
    for traveler in bystander.overdue(traffic) {
      overdue_seen += 1
      expect grants.all(grant => bystander.began[grant.id] <= bystander.began[traveler.id()])
    }
  }

  expect overdue_seen > 100
}

type Pause = Int where 0 <= it <= 10
type Pauses = List<Pause> where it.size <= 3

test "in any junction, everyone keeps their turn when crowds are sent" (
  shapes: List<(Bearing, Lanes)>,
  crosswalks_are_on: Bool,
  pauses: Pauses,
  wait_limit: u8,
  seed: u8,
) {
  set_time_limit(5m)
  layout = layout_of(shapes).with_crosswalks(crosswalks_are_on)
  var traffic = Traffic(layout, wait_limit, seed), bystander = Bystander()
  for seconds in pauses + [10] {
    _ = errands.run(edit traffic, :crowd)
    bystander.look(traffic)
    bystander.watch(edit traffic, seconds)
  }
}

// No run has been found in which a walker stops before the one ahead does, so this one is made to.
test "a walker who stops behind one who's still moving doesn't lock the junction" {
  var traffic = Traffic(with_demand(Preset.fork.layout(), none_at_all), 0, 1)
  for at in [-1000, -1400] {
    expect traffic.admit(walk_over(:amber, :left, :right), at, :sent)
  }

  for _ in 0..4 { traffic.travelers[1].advance(0) }
  start_waits(edit traffic.desk, traffic.travelers)

  // The wait of the one behind starts that of the one ahead.
  var bystander = Bystander(), watched = copy traffic
  bystander.look(watched)
  bystander.watch(edit watched, 10)
  expect bystander.began[0] == 0 and bystander.began[1] == 0
  expect watch(edit traffic, 10).map(grant => grant.id) == [0, 1]
}

// Books a square for nobody, until this tick. It can't be in samples.tests, since only the traffic
// and its own tests can write to its desk.
pub fn take_square(edit traffic: Traffic, square: Square, until: Int) {
  expect traffic.desk.request(-1, [Hold { square, from: 0, until }])
  traffic.desk.forget(-1)
}

// How many ticks a plan spends behind the line.
fn ticks_to_the_line(plan: Plan) -> Int { plan.motions.count(motion => motion.at <= 0) - 1 }

test "a car that's past the limit takes the earliest gap at once, up to 30 s ahead" {
  ticks_off = each(112, 114, 200, 300)
  var traffic = car_before_a_gap(ticks_off)
  expect traffic.tick().map(grant => ticks_to_the_line(grant.plan)) == [ticks_off]
}

test "with a gap 31 s ahead, it holds up every later request until that's 30 s off" {
  var traffic = car_before_a_gap(310)
  expect traffic.admit(drive(:azure, :teal), -5000, :sent)
  expect watch(edit traffic, 1).is_empty()
  expect traffic.tick().map(grant => (grant.id, grant.waited)) == [(0, 80), (1, 10)]
}

test "a car that's within the limit looks only 5.6 s ahead" {
  (ticks_off, bookings) = each((56, 1), (57, 0), (200, 0))
  var traffic = car_before_a_gap(ticks_off, wait_limit: 70)
  expect traffic.tick().size == bookings
}

test "roads with no demand stay empty" {
  var traffic = Traffic(with_demand(Preset.fork.layout(), none_at_all), 60, 1)
  for _ in 0..600 { traffic.tick() }
  expect traffic.travelers.is_empty()
}

fn busy_five_ways() -> Traffic {
  var traffic = Traffic(Preset.five_ways.layout(), 60, 1)
  for _ in 0..200 { traffic.tick() }
  traffic
}

test "a change of demand disturbs nobody" {
  var traffic = busy_five_ways()
  before = traffic.travelers.map(traveler => traveler.journey)
  expect traffic.rebuild(with_demand(traffic.junction.layout, rush_hour)).is_empty()
  expect traffic.travelers.map(traveler => traveler.journey) == before
  expect traffic.junction.road(:amber).demand == rush_hour
}

test "while a road is held, everyone stops at the lines, and afterward they all get through" {
  var traffic = busy_five_ways(), layout = copy traffic.junction.layout
  layout.put(Road { name: :amber, bearing: 240 })
  population = traffic.travelers.size
  lifted = traffic.rebuild(layout)
  expect lifted.size > 0 and lifted.size + traffic.travelers.size == population

  traffic.is_suspended = true
  expect watch(edit traffic, 20).is_empty()
  held = traffic.travelers.filter(each => each.journey.motion.speed == 0).map(each => each.id())
  expect held.size > 10

  traffic.is_suspended = false
  granted = watch(edit traffic, 40).map(grant => grant.id)
  expect held.all(id => granted.has(id))
}

test "a walker who's cut off by a second closed crosswalk fades, and no more set out" {
  layout = with_demand(Preset.crossroads.layout(), none_at_all)
  var traffic = Traffic(closing(layout, [:amber]), 0, 1)
  (long_way, short_way) = (walk_over(:amber, :right, :left), walk_over(:teal, :right, :left))
  for trip in [long_way, short_way] { expect traffic.admit(trip, -100, :sent) }

  expect traffic.rebuild(closing(layout, [:amber, :rose])).map(each => each.course.trip)
    == [long_way]
  expect not traffic.admit(long_way, -1000, :sent)
  expect watch(edit traffic, 5).map(grant => grant.course.trip) == [short_way]

  traffic.rebuild(traffic.junction.layout.with_crosswalks(false))
  expect traffic.admit(long_way, -1000, :sent)
}

test "the same vehicles come whichever crosswalks are closed, and with all closed, no walkers" {
  [open, closed] = [RoadName.all[..0], RoadName.all[..]].map(names => {
    var traffic = Traffic(closing(Preset.five_ways.layout(), names), 60, 1), trips = List<Trip>()
    for _ in 0..300 {
      traffic.tick()
      trips.append(traffic.travelers.filter(each => each.age == 1).map(each => each.course.trip))
    }

    trips
  }) else panic("there are two")

  expect 0 < closed.size < open.size and closed == open.filter(trip => trip.kind != :walker)
}

// README.md's rule.
fn has_room(traffic: Traffic, way: Way) -> Bool {
  traffic.travelers.count(each => each.course.trip.from == way and each.at() <= 0) < 3
}

fn expect_room_for_a_walker(edit traffic: Traffic, road: RoadName) {
  with_room = [walk_over(road, :right, :left), walk_over(road, :left, :right)].filter(
    walk => has_room(traffic, walk.from)
  )
  sent = trips_sent(edit traffic, :walker(road))
  first = with_room.first() else return
  [walk] = sent else panic("there was room, and W didn't send one")
  expect walk.from.road == road and walk.to.road == road
  if traffic.junction.layout.crosswalks_are_on and first.from.track == :sidewalk(:right) {
    expect walk == first
  }
}

fn expect_room_for_a_crowd(edit traffic: Traffic) {
  with_room = sidewalks_of(traffic.junction.layout).filter(way => has_room(traffic, way))
  sent = trips_sent(edit traffic, :crowd)
  for way in with_room { expect sent.any(walk => walk.from.road == way.road) }
}

// The viewer presses C, or W for the road that `pick` chooses, and the town then runs for `ticks`.
data Press { is_crowd: Bool, pick: u8, ticks: u8 } where ticks <= 30
type Presses = List<Press> where it.size <= 8

test "whoever is sent has room behind fewer than three, touches nobody and takes no turn" (
  shapes: List<(Bearing, Lanes)>,
  crosswalks_are_on: Bool,
  presses: Presses,
  seed: u8,
) {
  set_time_limit(5m)
  layout = with_demand(layout_of(shapes), Demand { cars: 6, buses: 0, walkers: 15 })
  var traffic = Traffic(layout.with_crosswalks(crosswalks_are_on), 30, seed)
  var bystander = Bystander()
  bystander.watch(edit traffic, 6)
  for press in presses + [Press { is_crowd: true, pick: 0, ticks: 30 }] {
    if press.is_crowd {
      expect_room_for_a_crowd(edit traffic)
    } else {
      expect_room_for_a_walker(edit traffic, layout.roads[Int(press.pick) % layout.roads.size].name)
    }

    expect_no_collision(traffic, 1)
    bystander.look(traffic)
    for _ in 0..press.ticks {
      _ = checked_tick(edit traffic)
      bystander.look(traffic)
    }
  }
}

type Edits = List<(Edit, u8)> where it.size <= 6

// The rush hour goes on in whichever junction is chosen.
fn meddle(edit traffic: Traffic, change: Edit, pick: u8) {
  next = controls_after(traffic, change, pick)
  traffic.set_wait_limit(next.wait_limit)
  traffic.is_suspended = next.is_suspended
  traffic.rebuild(
    if change is :choose(_) { with_demand(next.layout, rush_hour) } else { next.layout }
  )
  if next.errand is some(errand) { _ = errands.run(edit traffic, errand) }
}

test "the rules hold however the viewer meddles" (crosswalks_are_on: Bool, edits: Edits) {
  set_time_limit(5m)
  layout = Preset.crossroads.layout().with_crosswalks(crosswalks_are_on)
  var traffic = Traffic(with_demand(layout, rush_hour), 30, 4)
  var bystander = Bystander()
  bystander.watch(edit traffic, 7)
  for (change, pick) in edits {
    meddle(edit traffic, change, pick)
    bystander.look(traffic)
    for _ in 0..3 * ticks_per_second {
      grants = checked_tick(edit traffic)
      expect grants.is_empty() or not traffic.is_suspended
      bystander.look(traffic)
    }
  }
}

fn expect_walkers_off_the_asphalt(traffic: Traffic) {
  curbs = traffic.junction.curbs()
  for walker in traffic.travelers.filter(each => each.kind() == :walker) {
    for at in walker.course.body_at(walker.along(1)).outline() {
      expect surface_at(traffic.junction, curbs, at) is :paving | :crosswalk(_)
    }
  }
}

test "crosswalks can be switched at any moment of a crowd" {
  set_time_limit(5m)
  var traffic = Traffic(each(Preset.all).layout(), 60, 6), bystander = Bystander()
  for ticks in [70, 1, 25, 3, 110, 150, 9, 240] {
    _ = errands.run(edit traffic, :crowd)
    bystander.look(traffic)
    layout = traffic.junction.layout.with_crosswalks(not traffic.junction.layout.crosswalks_are_on)
    too_far_along = traffic.travelers.count(each => each.journey.motion.stop_point() > 0)
    expect traffic.rebuild(layout).size == too_far_along
    expect not traffic.travelers.any(each => each.is_booked())
    bystander.look(traffic)
    for tick in 0..ticks {
      _ = checked_tick(edit traffic)
      bystander.look(traffic)
      if layout.crosswalks_are_on and tick % 10 == 0 { expect_walkers_off_the_asphalt(traffic) }
    }
  }

  expect_everyone_booked(edit traffic, 120)
}

test "crosswalks can be closed and reopened at any moment of a crowd" {
  set_time_limit(5m)
  layout = each(Preset.all).layout()
  var traffic = Traffic(layout.with_crosswalks(true), 60, 6), bystander = Bystander()
  for (bits, ticks) in [(u8(1), 70), (5, 1), (4, 25), (127, 3), (0, 110), (6, 90), (2, 240)] {
    _ = errands.run(edit traffic, :crowd)
    bystander.look(traffic)
    traffic.rebuild(closing_some(layout, bits))
    expect not traffic.travelers.any(each => each.is_booked())
    bystander.look(traffic)
    for tick in 0..ticks {
      _ = checked_tick(edit traffic)
      bystander.look(traffic)
      if tick % 10 == 0 { expect_walkers_off_the_asphalt(traffic) }
    }
  }

  expect_everyone_booked(edit traffic, 120)
}

test "with a crosswalk closed, the most awkward junctions keep the rules and book everyone" {
  set_time_limit(5m)
  var traffic = Traffic(closing(with_demand(each(awkward_layouts()), rush_hour), [:teal]), 30, 2)
  expect not watch(edit traffic, 10).is_empty()
  var left_alone = copy traffic
  expect_everyone_booked(edit left_alone, 120)
  expect watch(edit traffic, 50).size > 20
}

// Runs the traffic until all who are in it now have had a grant.
fn expect_everyone_booked(edit traffic: Traffic, within_seconds: Int) {
  var unbooked =
    Set.of(traffic.travelers.filter(each => not each.is_booked()).map(each => each.id()))
  deadline = traffic.desk.now + within_seconds * ticks_per_second
  while not unbooked.is_empty() {
    expect traffic.desk.now < deadline
    for grant in traffic.tick() { unbooked.swap_remove(grant.id) }
  }
}

test "in any junction, everyone is booked within two minutes while the rush hour goes on" (
  shapes: List<(Bearing, Lanes)>,
  crosswalks_are_on: Bool,
  wait_limit: u8,
  seed: u8,
) {
  set_time_limit(12m)
  layout = layout_of(shapes).with_crosswalks(crosswalks_are_on)
  var traffic = Traffic(with_demand(layout, rush_hour), wait_limit, seed)
  for _ in 0..10 * ticks_per_second { traffic.tick() }
  expect not traffic.travelers.is_empty()
  expect_everyone_booked(edit traffic, 120)
}

test "however the viewer meddles, the junction empties once nobody else comes" (
  shapes: List<(Bearing, Lanes)>,
  crosswalks_are_on: Bool,
  edits: Edits,
  seed: u8,
) {
  set_time_limit(12m)
  layout = layout_of(shapes).with_crosswalks(crosswalks_are_on)
  var traffic = Traffic(with_demand(layout, rush_hour), 30, seed)
  for _ in 0..7 * ticks_per_second { traffic.tick() }
  for (change, pick) in edits {
    meddle(edit traffic, change, pick)
    for _ in 0..2 * ticks_per_second { traffic.tick() }
  }

  traffic.is_suspended = false
  expect traffic.rebuild(with_demand(traffic.junction.layout, none_at_all)).is_empty()
  expect_everyone_booked(edit traffic, 240)
  for _ in 0..90 * ticks_per_second + longest_detour(traffic) { traffic.tick() }
  expect traffic.travelers.is_empty() and traffic.desk.waiting.is_empty()
}

// The most ticks that anyone's course takes beyond what it would if no crosswalk were closed.
fn longest_detour(traffic: Traffic) -> Int {
  layout = traffic.junction.layout
  all_open = Junction(closing(layout, []).with_crosswalks(layout.crosswalks_are_on))
  traffic.travelers
      .map(each => {
        (each.course.curve_end - Course(all_open, each.course.trip).curve_end) / each.kind().cruise
      })
      .max()
    else 0
}
