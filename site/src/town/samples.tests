// Things that the town's tests share.
import shading { Vec2 }
import ./layout { Bearing, Lanes, Layout, Road }
import ./presets { Preset }
import ./squares { Body }

// A junction of any shape that the viewer could make, by moving, adding and removing roads.
pub fn layout_of(shapes: [(Bearing, Lanes)]) -> Layout {
  var layout = Preset.fork.layout()
  for i, (bearing, lanes) in shapes {
    name = layout.roads.get(i)?.name else (layout.add(bearing) else break)
    layout.put(Road { name, bearing, lanes })
  }

  layout
}

// The hardest shapes: hairpins, a fan of roads that all leave on one side, and mismatched widths.
pub fn awkward_layouts() -> List<Layout> {
  [
    layout_of([(0, 1), (40, 1), (80, 1)]),
    layout_of([(0, 3), (40, 1), (80, 3)]),
    layout_of([(0, 1), (40, 3), (80, 1)]),
    layout_of([(0, 1), (180, 3), (90, 1)]),
    layout_of([(0, 1), (120, 3), (240, 1)]),
    layout_of([(0, 1), (90, 1), (180, 1), (270, 1)]),
    layout_of([(0, 3), (40, 1), (80, 3), (120, 1), (160, 3), (200, 1), (240, 2)]),
  ]
}

// The corners of a body, the middles of its sides, and its center.
pub fn outline(body: Body) -> List<Vec2> {
  List.filled_by(9, k => {
    body.center
      + body.heading * (body.half_size.x * F32(k % 3 - 1))
      + body.heading.perpendicular() * (body.half_size.y * F32(k / 3 - 1))
  })
}
