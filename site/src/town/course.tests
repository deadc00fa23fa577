import ./junction { Side, Track, distance_past }
import ./layout { Bearing, Lanes, Layout }
import ./presets { Preset }
import ./samples { awkward_layouts, both_ways, closing, closing_some, drive, layout_of, overlap }
import ./squares { center_of, square_at, square_size }

fn from_the_top(kind: Kind, to: Way) -> Course {
  trip = Trip { kind, from: Way { road: :teal, track: :lane(2) }, to }
  Course(Junction(Preset.crossroads.layout()), trip)
}

test "a square's number leads back to its middle" {
  expect center_of(square_at(vec2(-0.1, 3.3))) == vec2(-0.25, 3.25)
}

test "a straight course sweeps a strip that's little wider than the car" {
  course = from_the_top(:car, Way { road: :azure, track: :lane(2) })
  expect course.curve_end == 3700
  expect course.speed_limit(1000) == top_speed
  across = Set.of(course.sweep().patches.map(patch => centimeters(center_of(patch.square).x)))
  expect across == Set.of([-1025, -975, -925, -875, -825, -775])
}

test "a car slows for a tight turn, and not before it has to" {
  course = from_the_top(:car, Way { road: :amber, track: :lane(2) })
  expect [-3000, -700, 800, 2000].map(at => course.speed_limit(at)) == [140, 112, 68, 140]
}

test "wherever a body is, the sweep has the squares under it" (
  shapes: List<(Bearing, Lanes)>,
  is_bus: Bool,
) {
  junction = Junction(layout_of(shapes))
  course = Course(junction, Trip { ..drive(:amber, :teal), kind: if is_bus { :bus } else { :car } })
  patches = Map.of(course.sweep().patches, patch => (patch.square, patch))
  for at in 1..=course.booked_end by 13 {
    for point in course.body_at(meters(at)).outline() {
      expect patches.get(square_at(point)) is some(patch) and patch.enter <= at <= patch.leave
    }
  }
}

fn ways_of(layout: Layout, kind: Kind) -> List<Way> {
  layout.roads.flat_map(road => {
    tracks = if kind == :walker {
      Side.all.map(side => Track.sidewalk(side))
    } else {
      List.filled_by(road.lanes, lane => Track.lane(lane))
    }

    tracks.map(track => Way { road: road.name, track })
  })
}

// Every trip that anyone could make, with the least swing and the most.
fn all_trips(layout: Layout) -> List<Trip> {
  var trips = List<Trip>()
  for kind in Kind.all {
    swings: List<F32> = if kind == :walker { [1] } else { [1, widest_swing] }
    for from in ways_of(layout, kind) {
      for to in ways_of(layout, kind) {
        if to == from or (kind != :walker and to.road == from.road) { continue }
        for swing in swings { trips.push(Trip { kind, from, to, swing }) }
      }
    }
  }

  trips.filter(trip => not trip.is_cut_off(layout))
}

// The plain way to find the squares that a body overlaps, which is to try all that are near it.
fn squares_overlapping(body: Body) -> List<Square> {
  reach = (body.half_size.length() / square_size).to_int_clamped(0, 100) + 2
  var squares = List<Square>()
  for row in -reach..=reach {
    for column in -reach..=reach {
      square = square_at(body.center + vec2(F32(column), F32(row)) * square_size)
      half_size = vec2(square_size, square_size) / 2
      if overlap(body, Body { center: center_of(square), heading: vec2(1, 0), half_size }) {
        squares.push(square)
      }
    }
  }

  squares
}

// The proofs stop at the footprint. It's most likely to miss a square halfway to the next step.
fn expect_footprints_to_cover(course: Course) {
  for step in 0..=nearest_step(min(course.curve_end + course.trip.kind.length, course.booked_end)) {
    footprint = Set.of(course.footprint(step))
    for nose in [step * sweep_step - sweep_step / 2, step * sweep_step + sweep_step / 2 - 1] {
      under = squares_overlapping(course.body_at(meters(nose)))
      expect not under.is_empty() and under.all(square => footprint.has(square))
    }
  }
}

test "a footprint has every square that the body overlaps, on any trip" (
  shapes: List<(Bearing, Lanes)>,
  any_kind: Kind,
  closed: u8,
  pick: u16,
) {
  set_time_limit(12m)
  plain = layout_of(shapes)

  // Crosswalks change only a walker's course.
  for (layout, kind) in [
    (plain, any_kind),
    (plain.with_crosswalks(true), Kind.walker),
    (closing_some(plain, closed), Kind.walker),
  ] {
    trips = all_trips(layout).filter(trip => trip.kind == kind)
    expect_footprints_to_cover(Course(Junction(layout), trips[Int(pick) % trips.size]))
  }
}

test "a footprint has every square that the body overlaps, on the tightest turns" {
  set_time_limit(5m)
  (layout, kind) = (each(both_ways(awkward_layouts())), each(Kind.all))
  courses =
    all_trips(layout).filter(trip => trip.kind == kind).map(trip => Course(Junction(layout), trip))
  for course in courses.sorted_by(each => centimeters(each.path.tightest_radius()))[..3] {
    expect_footprints_to_cover(course)
  }
}

// Those who wait have no squares to protect them, so the shape of the junction has to. Nor have
// walkers who are leaving, once their booking has ended.
fn expect_queues_to_be_missed(layout: Layout) {
  junction = Junction(layout)
  queues = [Kind.bus, :walker].flat_map(widest => {
    ways_of(layout, widest).map(way => {
      mouth = junction.entrance(way)
      half_size = vec2(20, meters(widest.width) / 2)
      center = mouth.at - mouth.heading * (line_setback + half_size.x)
      (way, Body { center, heading: mouth.heading, half_size })
    })
  })

  leavers = ways_of(layout, :walker).map(way => {
    mouth = junction.exit(way)
    half_size = vec2(20, meters(Kind.walker.width) / 2)
    tail = meters(walk_out - Kind.walker.length)
    center = mouth.at + mouth.heading * (tail + half_size.x)
    (way, Body { center, heading: mouth.heading, half_size })
  })

  for trip in all_trips(layout) {
    course = Course(junction, trip)
    for nose in 0..course.curve_end + trip.kind.length by trip.kind.length / 4 {
      body = course.body_at(meters(nose))
      expect queues.all(((way, queue)) => way == trip.from or not overlap(body, queue))
      expect leavers.all(((way, line)) => way == trip.to or not overlap(body, line))
    }
  }
}

test "no trip touches another way's queue, in the presets and the most awkward junctions" {
  set_time_limit(12m)
  plain = each(awkward_layouts() + Preset.all.map(preset => preset.layout()))
  expect_queues_to_be_missed(
    each(plain, plain.with_crosswalks(true), closing(plain, [:amber]), closing(plain, [:teal]))
  )
}

test "no trip touches another way's queue, in any junction" (shapes: List<(Bearing, Lanes)>) {
  set_time_limit(5m)
  for layout in both_ways([layout_of(shapes)]) { expect_queues_to_be_missed(layout) }
}

// How far over a curb the car that strays the most gets, between any two outer lanes.
fn worst_stray(layout: Layout) -> F32 {
  (junction, curbs) = (Junction(layout), Junction(layout).curbs())
  ways = layout.roads.map(road => Way { road: road.name, track: :lane(road.lanes - 1) })
  var worst: F32 = -100
  for from in ways {
    for to in ways.filter(way => way != from) {
      for swing in [1.0, widest_swing] {
        course = Course(junction, Trip { kind: :car, from, to, swing })
        for at in 0..course.curve_end by 300 {
          for point in course.body_at(meters(at)).outline() {
            worst = max(worst, distance_past(curbs, point))
          }
        }
      }
    }
  }

  worst
}

test "cars keep to the asphalt in the presets and the most awkward junctions" {
  for layout in awkward_layouts() + Preset.all.map(preset => preset.layout()) {
    expect worst_stray(layout) < 0
  }
}

test "cars keep to the asphalt in any junction" (shapes: List<(Bearing, Lanes)>) {
  expect worst_stray(layout_of(shapes)) < 0
}

test "walkers who cross a road in opposite directions pass each other" {
  junction = Junction(Preset.crossroads.layout())
  sidewalks = Side.all.map(side => Way { road: :teal, track: :sidewalk(side) })
  middles = [0, 1].map(i => {
    course = Course(junction, Trip { kind: :walker, from: sidewalks[i], to: sidewalks[1 - i] })
    course.point_at(meters(course.curve_end + 300) / 2)
  })

  expect (middles[0].y - middles[1].y).abs() > 2.5
}
