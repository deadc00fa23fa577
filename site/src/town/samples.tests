// Things that the town's tests share. The only others are bystander.tests, and `take_square`.
import shading { Vec2, vec2 }
import ./course { Course, Trip }
import ./errands { Errand }
import ./junction {
  Curb, Junction, Side, Way, crosswalk_width, distance_past, outward, past_plaza, sidewalk_width,
}
import ./layout { Bearing, Demand, Lanes, Layout, Road, RoadName }
import ./presets { Preset }
import ./squares { Body, square_at }
import ./traffic { Traffic, take_square }

pub const rush_hour = Demand { cars: 60, buses: 6, walkers: 8 }
pub const none_at_all = Demand { cars: 0, buses: 0, walkers: 0 }

// A junction of just this shape, if there can be one. Otherwise it's what the viewer would get by
// moving and adding roads to match.
pub fn layout_of(shapes: [(Bearing, Lanes)]) -> Layout {
  roads = List.filled_by(min(shapes.size, RoadName.all.size), i => {
    Road { name: RoadName.all[i], bearing: shapes[i].0, lanes: shapes[i].1 }
  })

  if Layout.of(roads) is some(exact) { return exact }

  var layout = Preset.fork.layout()
  for i, (bearing, lanes) in shapes {
    name = layout.roads.get(i)?.name else (layout.add(bearing) else break)
    layout.put(Road { name, bearing, lanes })
  }

  layout
}

// The hardest shapes: hairpins, a fan of roads that all leave on one side, and mismatched widths.
pub fn awkward_layouts() -> List<Layout> {
  [
    layout_of([(0, 1), (40, 1), (80, 1)]),
    layout_of([(0, 3), (40, 1), (80, 3)]),
    layout_of([(0, 1), (40, 3), (80, 1)]),
    layout_of([(0, 1), (180, 3), (90, 1)]),
    layout_of([(0, 1), (85, 3), (240, 1)]),
    layout_of([(0, 1), (120, 3), (240, 1)]),
    layout_of([(0, 1), (85, 1), (180, 1), (270, 1)]),
    layout_of([(0, 1), (90, 1), (180, 1), (270, 1)]),
    layout_of([(0, 3), (40, 1), (80, 3), (120, 1), (160, 3), (200, 1), (240, 2)]),
  ]
}

pub fn with_demand(take layout: Layout, demand: Demand) -> Layout {
  for road in copy layout.roads { layout.put(Road { ..road, demand }) }
  layout
}

// Each of these layouts as it is, and with crosswalks.
pub fn both_ways(layouts: [Layout]) -> List<Layout> {
  layouts + layouts.map(layout => layout.with_crosswalks(true))
}

// The layout with crosswalks on, and those of these roads closed.
pub fn closing(take layout: Layout, names: [RoadName]) -> Layout {
  for road in copy layout.roads {
    layout.put(Road { ..road, wants_crosswalk: not names.has(road.name) })
  }

  layout.with_crosswalks(true)
}

// The same, where each road has a bit that closes it.
pub fn closing_some(layout: Layout, bits: u8) -> Layout {
  closing(layout, RoadName.all.filter(name => ((bits >> Int(name)) & 1) == 1))
}

pub fn sidewalk(road: RoadName, side: Side) -> Way { Way { road, track: :sidewalk(side) } }

pub fn sidewalks_of(layout: Layout) -> List<Way> {
  layout.roads.flat_map(road => Side.all.map(side => sidewalk(road.name, side)))
}

pub fn walk_over(road: RoadName, from: Side, to: Side) -> Trip {
  Trip { kind: :walker, from: sidewalk(road, from), to: sidewalk(road, to) }
}

// A car's trip between two inner lanes.
pub fn drive(from: RoadName, to: RoadName) -> Trip {
  Trip {
    kind: :car,
    from: Way { road: from, track: :lane(0) },
    to: Way { road: to, track: :lane(0) },
  }
}

pub fn trips_sent(edit traffic: Traffic, errand: Errand) -> List<Trip> {
  before = traffic.travelers.size
  expect errands.run(edit traffic, errand) == (traffic.travelers.size > before)
  traffic.travelers[before..].map(each => each.course.trip)
}

// One thing that a viewer can do. `close` has a bit for each road, as in `closing_some`.
pub type Edit =
  | swing(Bearing)
  | widen(Lanes)
  | add(Bearing)
  | remove
  | choose(Preset)
  | toggle_suspended
  | toggle_crosswalks
  | toggle_crosswalk_here
  | close(u8)
  | limit(u8)
  | bus
  | crowd
  | tap(i8, i8)

// What the page's controls ask of the town on one frame.
pub data Controls { layout: Layout, wait_limit: Size, is_suspended: Bool, errand: Errand? = none }

// `pick` chooses the road, for an edit that needs one.
pub fn controls_after(traffic: Traffic, change: Edit, pick: u8) -> Controls {
  layout = traffic.junction.layout
  road = layout.roads[Int(pick) % layout.roads.size]
  var next = Controls {
    layout,
    wait_limit: traffic.desk.wait_limit,
    is_suspended: traffic.is_suspended,
  }

  match change {
    :swing(bearing) => next.layout.put(Road { ..road, bearing })
    :widen(lanes) => next.layout.put(Road { ..road, lanes })
    :add(bearing) => _ = next.layout.add(bearing)
    :remove => next.layout.remove(road.name)
    :choose(preset) => next.layout = preset.layout().with_crosswalks(layout.crosswalks_are_on)
    :toggle_suspended => next.is_suspended = not traffic.is_suspended
    :toggle_crosswalks => next.layout = layout.with_crosswalks(not layout.crosswalks_are_on)
    :toggle_crosswalk_here =>
      next.layout.put(Road { ..road, wants_crosswalk: not road.wants_crosswalk })
    :close(bits) => next.layout = closing_some(layout, bits)
    :limit(ticks) => next.wait_limit = ticks
    :bus => next.errand = Errand.bus(road.name)
    :crowd => next.errand = Errand.crowd
    :tap(x, y) => next.errand = Errand.walker_through(vec2(F32(x), F32(y)))
  }

  next
}

// An empty crossroads, where a car has waited 7 s and stands at Teal's line. The square in front of
// it is taken for this many ticks more.
pub fn car_before_a_gap(ticks_off: Int, wait_limit: Size = 60) -> Traffic {
  var traffic = Traffic(with_demand(Preset.crossroads.layout(), none_at_all), wait_limit, 1)
  square = square_at(Course(traffic.junction, drive(:teal, :azure)).point_at(0.1))
  take_square(edit traffic, square, 70 + ticks_off)

  expect traffic.admit(drive(:teal, :azure), -2000, :sent)
  traffic.is_suspended = true
  for _ in 0..70 { traffic.tick() }
  traffic.is_suspended = false
  expect traffic.travelers[0].at() == 0 and traffic.travelers[0].was_at == 0
  traffic
}

// Two rectangles overlap unless one of their four axes separates them.
pub fn overlap(a: Body, b: Body) -> Bool {
  if (a.center - b.center).length() > a.half_size.length() + b.half_size.length() { return false }
  [a.heading, a.heading.perpendicular(), b.heading, b.heading.perpendicular()].all(axis => {
    (a.center - b.center).dot(axis).abs() < [a, b].sum(body => {
      body.half_size.x * body.heading.dot(axis).abs()
        + body.half_size.y * body.heading.cross(axis).abs()
    })
  })
}

// What the picture has at a place. Where two crosswalks join, it counts as the nearer road's.
pub type Surface = paving | crosswalk(RoadName) | asphalt | grass

pub fn surface_at(junction: Junction, curbs: [Curb], at: Vec2) -> Surface {
  past_curb = distance_past(curbs, at)
  if past_curb > 0 {
    is_paved = past_curb < sidewalk_width or past_plaza(at, junction.radius, past_curb) < 0
    return if is_paved { :paving } else { :grass }
  }

  road = junction.layout.roads.max_by(each => centimeters(outward(each).dot(at)))
    else panic("it has roads")
  inside_mouth = junction.radius - outward(road).dot(at)
  is_striped = junction.layout.crosswalks_are_on
    and road.wants_crosswalk
    and 0 <= inside_mouth <= crosswalk_width
  if is_striped { :crosswalk(road.name) } else { :asphalt }
}

fn centimeters(length: F32) -> Int { (length * 100).to_int_clamped() }
