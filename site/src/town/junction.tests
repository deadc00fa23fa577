import shading { vec2 }
import ./presets { Preset }

fn is_near(a: Vec2, b: Vec2) -> Bool { (a - b).length() < 0.01 }

// Its roads are three lanes each way, and teal is the one that goes up the picture.
fn crossroads() -> Junction { Junction(Preset.crossroads.layout()) }

test "traffic keeps to the right" {
  way = Way { road: :teal, track: :lane(2) }
  expect is_near(crossroads().entrance(way).at, vec2(-9, -17))
  expect is_near(crossroads().entrance(way).heading, vec2(0, 1))
  expect is_near(crossroads().exit(way).at, vec2(9, -17))
}

test "the junction grows as two roads close in on each other" {
  var layout = Preset.crossroads.layout()
  layout.put(Road { name: :teal, bearing: 50, lanes: 3 })
  expect Junction(layout).radius.is_near(43.2, 0.1)
}

test "the curbs divide the asphalt from the land" {
  curbs = crossroads().curbs()
  expect distance_past(curbs, vec2(0, 0)) < -15
  expect distance_past(curbs, vec2(60, 9.8)).is_near(-1, 0.01)
  expect distance_past(curbs, vec2(-12.8, -60)).is_near(2, 0.01)
  expect distance_past(curbs, vec2(16, 16)) > 3
}

test "a path runs straight, round its bend, and straight again" {
  from = Pose { at: vec2(0, 0), heading: vec2(1, 0) }
  to = Pose { at: vec2(10, 10), heading: vec2(0, 1) }
  bend = Path.between(from, to, round_handle(from, to))
  expect bend.length().is_near(15.71, 0.02)
  expect bend.tightest_radius().is_near(10, 0.2)
  expect is_near(bend.point_at(-5), vec2(-5, 0))
  expect is_near(bend.point_at(bend.length() / 2), vec2(7.07, 2.93))
  expect is_near(bend.point_at(bend.length() + 5), vec2(10, 15))
}

test "a place tells its bearing, and the road that it's on" {
  expect [vec2(0, -9), vec2(9, 0), vec2(-9, 9)].map(at => Int(bearing_of(at))) == [0, 90, 225]
  expect crossroads().road_at(vec2(40, 14))?.name == RoadName.rose
  expect crossroads().road_at(vec2(40, 16)) is none
  expect crossroads().road_at(vec2(10, 0)) is none
}
