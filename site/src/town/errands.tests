import shading { vec2 }
import ./course { meters }
import ./presets { Preset }

fn empty_five_ways() -> Traffic { Traffic(Preset.five_ways.layout(), 60, 1) }

test "a bus comes down the road that it's sent to" {
  var traffic = empty_five_ways()
  expect run(edit traffic, :bus(RoadName.rose))
  expect traffic.travelers.map(bus => (bus.kind(), bus.course.trip.from.road)) == [(:bus, :rose)]
}

test "buses are refused once their road is full, or gone" {
  var traffic = empty_five_ways()
  for _ in 0..20 { _ = run(edit traffic, :bus(RoadName.rose)) }
  expect not run(edit traffic, :bus(RoadName.rose))
  expect not run(edit traffic, :bus(RoadName.coral))
}

test "a crowd sets out from every road" {
  var traffic = empty_five_ways()
  expect run(edit traffic, :crowd)
  expect traffic.travelers.count(each => each.kind() == :walker) == 15
  expect Set.of(traffic.travelers.map(each => each.course.trip.from.road)).size == 5
}

test "a walker passes close to the place that was tapped" {
  place = each(vec2(0, 0), vec2(10, -6), vec2(-15, 4), vec2(2, 17))
  var traffic = empty_five_ways()
  expect run(edit traffic, :walker_through(place))
  course = traffic.travelers[0].course
  expect List
    .filled_by(course.curve_end / 10, k => course.point_at(meters(k * 10)))
    .any(at => (at - place).length() < 2.5)
}
