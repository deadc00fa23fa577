import ./junction { Side, distance_past }
import ./layout { Bearing, Lanes, Layout }
import ./presets { Preset }
import ./samples { awkward_layouts, layout_of }
import ./squares { center_of, square_at }

fn from_the_top(kind: Kind, to: Way) -> Course {
  trip = Trip { kind, from: Way { road: :teal, track: :lane(2) }, to }
  Course(Junction(Preset.crossroads.layout()), trip)
}

test "a square's number leads back to its middle" {
  expect center_of(square_at(vec2(-0.1, 3.3))) == vec2(-0.25, 3.25)
}

test "a straight course sweeps a strip that's little wider than the car" {
  course = from_the_top(:car, Way { road: :azure, track: :lane(2) })
  expect course.curve_end == 3700
  expect course.speed_limit(1000) == top_speed
  across = Set.of(course.sweep().patches.map(patch => centimeters(center_of(patch.square).x)))
  expect across == Set.of([-1025, -975, -925, -875, -825, -775])
}

test "a car slows for a tight turn, and not before it has to" {
  course = from_the_top(:car, Way { road: :amber, track: :lane(2) })
  expect [-3000, -700, 800, 2000].map(at => course.speed_limit(at)) == [140, 112, 68, 140]
}

test "wherever a body is, the sweep has the squares under it" (
  shapes: List<(Bearing, Lanes)>,
  is_bus: Bool,
) {
  junction = Junction(layout_of(shapes))
  (from, to) = (Way { road: :amber, track: :lane(0) }, Way { road: :teal, track: :lane(0) })
  course = Course(junction, Trip { kind: if is_bus { :bus } else { :car }, from, to })
  patches = Map.of(course.sweep().patches, patch => (patch.square, patch))
  for at in 1..=course.booked_end by 13 {
    for point in course.body_at(meters(at)).outline() {
      expect patches.get(square_at(point)) is some(patch) and patch.enter <= at <= patch.leave
    }
  }
}

// How far over a curb the car that strays the most gets, between any two outer lanes.
fn worst_stray(layout: Layout) -> F32 {
  (junction, curbs) = (Junction(layout), Junction(layout).curbs())
  ways = layout.roads.map(road => Way { road: road.name, track: :lane(road.lanes - 1) })
  var worst: F32 = -100
  for from in ways {
    for to in ways.filter(way => way != from) {
      for swing in [1.0, widest_swing] {
        course = Course(junction, Trip { kind: :car, from, to, swing })
        for at in 0..course.curve_end by 300 {
          for point in course.body_at(meters(at)).outline() {
            worst = max(worst, distance_past(curbs, point))
          }
        }
      }
    }
  }

  worst
}

test "cars keep to the asphalt in the presets and the most awkward junctions" {
  for layout in awkward_layouts() + Preset.all.map(preset => preset.layout()) {
    expect worst_stray(layout) < 0
  }
}

test "cars keep to the asphalt in any junction" (shapes: List<(Bearing, Lanes)>) {
  expect worst_stray(layout_of(shapes)) < 0
}

test "walkers who cross a road in opposite directions pass each other" {
  junction = Junction(Preset.crossroads.layout())
  sidewalks = Side.all.map(side => Way { road: :teal, track: :sidewalk(side) })
  middles = [0, 1].map(i => {
    course = Course(junction, Trip { kind: :walker, from: sidewalks[i], to: sidewalks[1 - i] })
    course.point_at(meters(course.curve_end + 300) / 2)
  })

  expect (middles[0].y - middles[1].y).abs() > 2.5
}
