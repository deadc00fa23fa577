import shading { vec2 }
import ./course { meters }
import ./junction { crosswalk_width }
import ./presets { Preset }
import ./samples { closing, closing_some, layout_of, trips_sent, walk_over }

fn empty_five_ways() -> Traffic { Traffic(Preset.five_ways.layout(), 60, 1) }

test "a bus comes down the road that it's sent to" {
  var traffic = empty_five_ways()
  expect run(edit traffic, :bus(RoadName.rose))
  expect traffic.travelers.map(bus => (bus.kind(), bus.course.trip.from.road)) == [(:bus, :rose)]
}

test "buses are refused once their road is full, or gone" {
  var traffic = empty_five_ways()
  for _ in 0..20 { _ = run(edit traffic, :bus(RoadName.rose)) }
  expect not run(edit traffic, :bus(RoadName.rose))
  expect not run(edit traffic, :bus(RoadName.coral))
}

test "a crowd sets out from every road" {
  var traffic = empty_five_ways()
  expect run(edit traffic, :crowd)
  expect traffic.travelers.count(each => each.kind() == :walker) == 15
  expect Set.of(traffic.travelers.map(each => each.course.trip.from.road)).size == 5
}

test "a walker passes close to the place that was tapped" {
  place = each(vec2(0, 0), vec2(10, -6), vec2(-15, 4), vec2(2, 17))
  var traffic = empty_five_ways()
  expect run(edit traffic, :walker_through(place))
  course = traffic.travelers[0].course
  expect List
    .filled_by(course.curve_end / 10, k => course.point_at(meters(k * 10)))
    .any(at => (at - place).length() < 2.5)
}

fn crossroads_with_crosswalks() -> Traffic {
  Traffic(Preset.crossroads.layout().with_crosswalks(true), 60, 1)
}

// Teal goes up the picture and Rose to the right, so Teal's left sidewalk and Rose's right one are
// on the corner between them. Amber's right one is on the corner between Azure and Amber.
test "a tap or the button sends a walker over the right crosswalk, from the right end" {
  var traffic = crossroads_with_crosswalks()
  for errand in [Errand.walker_through(vec2(3, -10)), :walker(RoadName.rose), :walker(none)] {
    expect run(edit traffic, errand)
  }

  expect traffic.travelers.map(walker => walker.course.trip) == [
    walk_over(:teal, :left, :right), walk_over(:rose, :right, :left),
    walk_over(:amber, :right, :left),
  ]
  starts = traffic.travelers.map(walker => walker.course.point_at(0).map(part => part.sign()))
  expect starts == [vec2(1, -1), vec2(1, -1), vec2(-1, 1)]
}

test "a walker starts from the other end once its own is full, and then not at all" {
  var traffic = crossroads_with_crosswalks()
  errand = each(Errand.walker(RoadName.teal), :walker_through(vec2(-3, -10)))
  while run(edit traffic, errand) {}
  expect traffic.travelers.map(walker => walker.course.trip)
    == List.filled(3, walk_over(:teal, :right, :left))
      + List.filled(3, walk_over(:teal, :left, :right))
}

test "a walker falls in behind one or two, however far back, and not behind three" {
  var traffic = crossroads_with_crosswalks()
  expect traffic.admit(walk_over(:teal, :right, :left), -2700, :sent)
  for _ in 0..3 { expect run(edit traffic, :walker(RoadName.teal)) }
  expect traffic.travelers.map(walker => (walker.course.trip.from.track, walker.at())) == [
    (:sidewalk(:right), -2700),
    (:sidewalk(:right), -3100),
    (:sidewalk(:right), -3500),
    (:sidewalk(:left), -100),
  ]
}

test "a crowd sets out from a road that has one sidewalk full" (seed: u8) {
  var traffic = Traffic(Preset.crossroads.layout(), 60, seed)
  for _ in 0..3 {
    expect traffic.admit(walk_over(:teal, :right, :left), walker_start, :sent)
  }

  expect run(edit traffic, :crowd)
  expect traffic.travelers[3..].any(walker => walker.course.trip.from.road == :teal)
}

fn trip_sent(layout: Layout, errand: Errand) -> Trip? {
  var traffic = Traffic(layout, 60, 1)
  trips_sent(edit traffic, errand).first()
}

test "a tap or the button passes over a closed crosswalk" {
  no_teal = closing(Preset.crossroads.layout(), [:teal])
  expect trip_sent(no_teal, :walker_through(vec2(3, -10))) == walk_over(:rose, :right, :left)

  no_amber = closing(Preset.crossroads.layout(), [:amber])
  expect trip_sent(no_amber, :walker(RoadName.amber)) == walk_over(:teal, :right, :left)
  expect trip_sent(no_amber, :walker(none)) == walk_over(:teal, :right, :left)
  expect trip_sent(no_amber, :walker(RoadName.azure)) == walk_over(:azure, :right, :left)
}

test "the button goes clockwise to an open crosswalk, whatever the toolbar's order" {
  layout = layout_of([(300, 1), (200, 1), (100, 1), (0, 1)])
  expect trip_sent(closing(layout, [:amber]), :walker(none)) == walk_over(:azure, :right, :left)
  expect trip_sent(closing(layout, [:amber, :azure]), :walker(none))
    == walk_over(:rose, :right, :left)
}

test "a tap takes the nearest open crosswalk, from its nearer end" (x: i8, y: i8, closed: u8) {
  junction = Junction(closing_some(Preset.boulevard.layout(), each(0, closed)))
  (place, middle) = (vec2(F32(x), F32(y)) / 4, junction.radius - crosswalk_width / 2)
  open = junction.layout.roads.filter(road => road.wants_crosswalk)
  sent = trip_sent(junction.layout, :walker_through(place))
  expect (sent is none) == open.is_empty()

  trip = sent else return
  road = junction.road(trip.from.road)
  distance = (place_on(road, middle, 0) - place).length()
  expect open.all(each => (place_on(each, middle, 0) - place).length() > distance - 0.001)
  expect road.wants_crosswalk and trip.to.road == road.name and trip.to != trip.from
  expect (junction.entrance(trip.from).at - place).length()
    < (junction.entrance(trip.to).at - place).length() + 0.001
}

test "with every crosswalk closed, no walker can be sent until they're switched off" {
  errand = each(Errand.crowd, :walker(none), :walker(RoadName.rose), :walker_through(vec2(3, -10)))
  layout = closing(Preset.five_ways.layout(), RoadName.all)
  expect trip_sent(layout, errand) is none and trip_sent(layout, :bus(none)) is not none
  expect trip_sent(layout.with_crosswalks(false), errand)
    == trip_sent(Preset.five_ways.layout(), errand)
}
