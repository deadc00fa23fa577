import ./layout { Bearing, Lanes, RoadName }
import ./presets { Preset }
import ./samples { closing, closing_some, layout_of, sidewalks_of }

fn roads_crossed(route: Route) -> List<RoadName> {
  List
    .filled_by(
      route.sidewalks.size - 1,
      i => (route.sidewalks[i].road, route.sidewalks[i + 1].road),
    )
    .filter(((one, next)) => one == next)
    .map(((road, _)) => road)
}

// A corner is given by the roads on either side of it, in clockwise order. This tries both of each
// corner's sidewalks.
fn expect_route(
  layout: Layout,
  from: (RoadName, RoadName),
  to: (RoadName, RoadName),
  over: [RoadName],
) {
  for start in sidewalks_on(from) {
    for goal in sidewalks_on(to) {
      expect Route.of(layout.with_crosswalks(true), start, goal) is some(route)
        and roads_crossed(route) == over
    }
  }
}

fn sidewalks_on(corner: (RoadName, RoadName)) -> List<Way> {
  [
    Way { road: corner.0, track: :sidewalk(:left) },
    Way { road: corner.1, track: :sidewalk(:right) },
  ]
}

test "a walker goes the way that has fewer crosswalks" {
  expect_route(Preset.five_ways.layout(), (:amber, :teal), (:azure, :lime), [:amber, :lime])
  expect_route(layout_of([(0, 1), (40, 1), (80, 1)]), (:rose, :amber), (:teal, :rose), [:rose])
}

test "a walker goes clockwise if the two ways tie" {
  expect_route(Preset.crossroads.layout(), (:amber, :teal), (:rose, :azure), [:teal, :rose])
  expect_route(Preset.crossroads.layout(), (:rose, :azure), (:amber, :teal), [:azure, :amber])
}

test "a walker whose usual way is closed goes the other way, and the rest go as usual" {
  layout = closing(Preset.crossroads.layout(), [:amber])
  expect_route(layout, (:azure, :amber), (:amber, :teal), [:azure, :rose, :teal])
  expect_route(layout, (:rose, :azure), (:amber, :teal), [:rose, :teal])
  expect_route(layout, (:amber, :teal), (:rose, :azure), [:teal, :rose])

  five_ways = closing(Preset.five_ways.layout(), [:teal])
  expect_route(five_ways, (:teal, :rose), (:amber, :teal), [:rose, :azure, :lime, :amber])
}

// Which sidewalk lies in which direction from the middle, in half degrees.
fn bearing_to(layout: Layout, way: Way) -> Int {
  road = layout.road(way.road) else panic("it's one of the layout's")
  2 * road.bearing + (if way.track == :sidewalk(:left) { 1 } else { -1 })
}

// The roads that are swept over in turning from one sidewalk to another, by 1 or -1 at a time.
fn roads_swept(layout: Layout, from: Way, to: Way, turn: Int) -> List<RoadName> {
  var bearing = bearing_to(layout, from), names = List<RoadName>()
  while (bearing - bearing_to(layout, to)).floor_mod(720) != 0 {
    bearing += turn
    road =
      layout.roads.first_where(each => 2 * each.bearing == bearing.floor_mod(720)) else continue
    names.push(road.name)
  }

  names
}

fn expect_best_routes(layout: Layout) {
  var is_anyone_cut_off = false
  for from in sidewalks_of(layout) {
    for to in sidewalks_of(layout).filter(way => way != from) {
      // The sort is stable, so clockwise wins a tie.
      best = [1, -1]
        .map(turn => (turn == 1, roads_swept(layout, from, to, turn)))
        .filter(((_, names)) => names.all(name => layout.road(name)?.wants_crosswalk == true))
        .sorted_by(((_, names)) => names.size)
        .first()
      found = Route.of(layout, from, to)
      expect found.map(route => (route.is_clockwise, roads_crossed(route))) == best
      match found {
        some(route) => expect route.sidewalks.first() == from and route.sidewalks.last() == to
        none => is_anyone_cut_off = true
      }
    }
  }

  expect layout.cuts_walkers_off() == is_anyone_cut_off
}

test "in any junction, a route is the better of the ways round that are open" (
  shapes: List<(Bearing, Lanes)>,
  closed: u8,
) {
  for bits in [0, closed] { expect_best_routes(closing_some(layout_of(shapes), bits)) }
}
