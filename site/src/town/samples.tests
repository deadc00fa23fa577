// Things that the town's tests share.
import ./junction { Side, Way }
import ./layout { Bearing, Lanes, Layout, Road, RoadName }
import ./presets { Preset }
import ./squares { Body }

// A junction of just this shape, if there can be one. Otherwise it's what the viewer would get by
// moving and adding roads to match.
pub fn layout_of(shapes: [(Bearing, Lanes)]) -> Layout {
  roads = List.filled_by(min(shapes.size, RoadName.all.size), i => {
    Road { name: RoadName.all[i], bearing: shapes[i].0, lanes: shapes[i].1 }
  })

  if Layout.of(roads) is some(exact) { return exact }

  var layout = Preset.fork.layout()
  for i, (bearing, lanes) in shapes {
    name = layout.roads.get(i)?.name else (layout.add(bearing) else break)
    layout.put(Road { name, bearing, lanes })
  }

  layout
}

// The hardest shapes: hairpins, a fan of roads that all leave on one side, and mismatched widths.
pub fn awkward_layouts() -> List<Layout> {
  [
    layout_of([(0, 1), (40, 1), (80, 1)]),
    layout_of([(0, 3), (40, 1), (80, 3)]),
    layout_of([(0, 1), (40, 3), (80, 1)]),
    layout_of([(0, 1), (180, 3), (90, 1)]),
    layout_of([(0, 1), (85, 3), (240, 1)]),
    layout_of([(0, 1), (120, 3), (240, 1)]),
    layout_of([(0, 1), (85, 1), (180, 1), (270, 1)]),
    layout_of([(0, 1), (90, 1), (180, 1), (270, 1)]),
    layout_of([(0, 3), (40, 1), (80, 3), (120, 1), (160, 3), (200, 1), (240, 2)]),
  ]
}

// Each of these layouts as it is, and with crosswalks.
pub fn both_ways(layouts: [Layout]) -> List<Layout> {
  layouts + layouts.map(layout => layout.with_crosswalks(true))
}

// The layout with crosswalks on, and those of these roads closed.
pub fn closing(take layout: Layout, names: [RoadName]) -> Layout {
  for road in copy layout.roads {
    layout.put(Road { ..road, has_crosswalk: not names.has(road.name) })
  }

  layout.with_crosswalks(true)
}

// The same, where each road has a bit that closes it.
pub fn closing_some(layout: Layout, bits: u8) -> Layout {
  closing(layout, RoadName.all.filter(name => ((bits >> Int(name)) & 1) == 1))
}

pub fn sidewalks_of(layout: Layout) -> List<Way> {
  layout.roads.flat_map(road => Side.all.map(side => Way {
    road: road.name,
    track: :sidewalk(side),
  }))
}

// Two rectangles overlap unless one of their four axes separates them.
pub fn overlap(a: Body, b: Body) -> Bool {
  if (a.center - b.center).length() > a.half_size.length() + b.half_size.length() { return false }
  [a.heading, a.heading.perpendicular(), b.heading, b.heading.perpendicular()].all(axis => {
    (a.center - b.center).dot(axis).abs() < [a, b].sum(body => {
      body.half_size.x * body.heading.dot(axis).abs()
        + body.half_size.y * body.heading.cross(axis).abs()
    })
  })
}
