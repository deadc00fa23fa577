// These tests follow a walker's body along its whole course, and ask what's under it.
import ./course { Course, Trip, meters }
import ./junction { Curb, Side, distance_past }
import ./layout { Bearing, Lanes, Layout, RoadName }
import ./presets { Preset }
import ./samples {
  awkward_layouts, closing, closing_some, layout_of, sidewalk, sidewalks_of, surface_at, walk_over,
}
import ./squares { center_of }

// Returns the roads whose center lines it crosses, in order.
fn expect_safe_walk(
  junction: Junction,
  curbs: [Curb],
  from: Way,
  to: Way,
) -> ignorable List<RoadName> {
  course = Course(junction, Trip { kind: :walker, from, to })
  var crossed = List<RoadName>(), before = course.point_at(0)
  for nose in 0..course.booked_end by 20 {
    body = course.body_at(meters(nose))

    // The curbs are slow to search, so this picks out those that matter first.
    reach = distance_past(curbs, body.center).abs()
    near = curbs.filter(curb => distance_past([curb], body.center).abs() < reach + 1.5)
    for at in body.outline() {
      expect surface_at(junction, near, at) is :paving | :crosswalk(_)
    }

    for road in junction.layout.roads {
      is_over = (outward(road).cross(before) < 0) != (outward(road).cross(body.center) < 0)
      if is_over and surface_at(junction, near, body.center) == :crosswalk(road.name) {
        crossed.push(road.name)
      }
    }

    before = body.center
  }

  crossed
}

fn roads_walked_over(layout: Layout, from: Way, to: Way) -> List<RoadName> {
  junction = Junction(layout.with_crosswalks(true))
  expect_safe_walk(junction, junction.curbs(), from, to)
}

test "a walker goes over the crosswalks of its route, and no others" {
  (side, layout) = (each(Side.all), Preset.five_ways.layout())
  (from, to) = if side == :left { (RoadName.amber, RoadName.azure) } else { (:teal, :lime) }
  expect roads_walked_over(layout, sidewalk(from, side), sidewalk(to, side)) == [:amber, :lime]

  (one, other) = (sidewalk(:amber, :left), sidewalk(:azure, :right))
  expect roads_walked_over(Preset.crossroads.layout(), one, other) == [:teal, :rose]
  expect roads_walked_over(Preset.crossroads.layout(), other, one) == [:azure, :amber]
}

test "where all the roads leave on one side, a walker goes around the back, on the paving" {
  (lanes, to) = (each(1, 3), each(sidewalk(:teal, :left), sidewalk(:rose, :right)))
  layout = layout_of([(0, lanes), (40, lanes), (80, lanes)])
  expect roads_walked_over(layout, sidewalk(:amber, :right), to) == [:rose]
}

fn expect_every_walk_safe(layout: Layout) {
  junction = Junction(layout.with_crosswalks(true))
  curbs = junction.curbs()
  for from in sidewalks_of(layout) {
    for to in sidewalks_of(layout).filter(way => way != from) {
      expect_safe_walk(junction, curbs, from, to)
    }
  }
}

test "walkers keep to paving and crosswalks, in the presets and the most awkward junctions" {
  set_time_limit(5m)
  expect_every_walk_safe(each(awkward_layouts() + Preset.all.map(preset => preset.layout())))
}

test "walkers keep to paving and crosswalks, in any junction" (
  shapes: List<(Bearing, Lanes)>,
  pick: u8,
) {
  set_time_limit(5m)
  layout = layout_of(shapes).with_crosswalks(true)
  (junction, sidewalks) = (Junction(layout), sidewalks_of(layout))
  (from, curbs) = (sidewalks[Int(pick) % sidewalks.size], junction.curbs())
  for to in sidewalks.filter(way => way != from) { expect_safe_walk(junction, curbs, from, to) }
}

// A walk comes nearest to the bare asphalt where a corner is just too wide to walk straight over.
test "walkers keep to paving and crosswalks, at every angle of a tight corner" {
  set_time_limit(5m)
  lanes = each(1, 2, 3)
  for angle in 40..=110 {
    junction = Junction(layout_of([(0, lanes), (angle, lanes), (230, 1)]).with_crosswalks(true))
    for side in Side.all {
      expect_safe_walk(junction, junction.curbs(), sidewalk(:amber, side), sidewalk(:teal, :right))
      expect_safe_walk(junction, junction.curbs(), sidewalk(:teal, side), sidewalk(:amber, :left))
    }
  }
}

test "a walker who only wants to get across a closed road goes over all the others" {
  layout = closing(Preset.crossroads.layout(), [:amber])
  (left, right) = (sidewalk(:amber, :left), sidewalk(:amber, :right))
  expect roads_walked_over(layout, right, left) == [:azure, :rose, :teal]
  expect roads_walked_over(layout, left, right) == [:teal, :rose, :azure]
}

// Tries each walk to or from this sidewalk that isn't cut off.
fn expect_open_walks_safe(layout: Layout, end: Way) {
  junction = Junction(layout)
  curbs = junction.curbs()
  for other in sidewalks_of(layout).filter(way => way != end) {
    if Trip { kind: :walker, from: end, to: other }.is_cut_off(layout) { continue }
    expect_safe_walk(junction, curbs, end, other)
    expect_safe_walk(junction, curbs, other, end)
  }
}

test "walkers keep off a closed crosswalk, in the presets and the most awkward junctions" {
  set_time_limit(5m)
  layout = each(awkward_layouts() + Preset.all.map(preset => preset.layout()))
  for end in sidewalks_of(layout) { expect_open_walks_safe(closing(layout, [end.road]), end) }
}

test "walkers keep off whichever crosswalks are closed, in any junction" (
  shapes: List<(Bearing, Lanes)>,
  closed: u8,
  pick: u8,
) {
  set_time_limit(5m)
  layout = closing_some(layout_of(shapes), closed)
  sidewalks = sidewalks_of(layout)
  expect_open_walks_safe(layout, sidewalks[Int(pick) % sidewalks.size])
}

// There the usual walk cuts over the end of the crosswalk of the road that it leaves by.
test "walkers keep off a closed crosswalk, at every angle of a tight corner" {
  set_time_limit(5m)
  (one, other) = (each(1, 2, 3), each(1, 2, 3))
  (from, to) = (sidewalk(:amber, :left), sidewalk(:teal, :right))
  for angle in 40..=110 {
    for name in [RoadName.amber, :teal] {
      junction = Junction(closing(layout_of([(0, one), (angle, other), (230, 1)]), [name]))
      curbs = junction.curbs()
      expect_safe_walk(junction, curbs, from, to)
      expect_safe_walk(junction, curbs, to, from)
    }
  }
}

test "a walk starts and ends where it would without crosswalks" (shapes: List<(Bearing, Lanes)>) {
  layout = layout_of(shapes)
  sidewalks = sidewalks_of(layout)
  for to in sidewalks[1..] {
    ends = [false, true].map(crosswalks_are_on => {
      trip = Trip { kind: :walker, from: sidewalks[0], to }
      course = Course(Junction(layout.with_crosswalks(crosswalks_are_on)), trip)
      (course.point_at(-16), course.point_at(meters(course.curve_end) + 16))
    })

    expect (ends[0].0 - ends[1].0).length() < 0.02 and (ends[0].1 - ends[1].1).length() < 0.02
  }
}

test "walkers who go over a crosswalk in opposite directions share none of its squares" {
  junction = Junction(Preset.five_ways.layout().with_crosswalks(true))
  (road, curbs) = (each(RoadName.amber, :teal, :rose, :azure, :lime), junction.curbs())
  squares = [(Side.left, Side.right), (:right, :left)].map(((from, to)) => {
    Course(junction, walk_over(road, from, to)).sweep().patches.map(patch => patch.square)
  })

  common = squares[0].filter(square => squares[1].has(square))
  expect common.all(square => distance_past(curbs, center_of(square)) > -1)
}
