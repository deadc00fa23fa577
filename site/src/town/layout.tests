import ./presets { Preset }
import ./samples { closing }

fn bearings(layout: Layout) -> List<Int> { layout.roads.map(road => Int(road.bearing)) }

test angle_between {
  10, 350 => 20
  0, 180  => 180
  90, 45  => 45
}

test "every preset can be built" {
  expect Preset.all.map(preset => preset.layout().roads.size) == [5, 4, 3, 5, 7]
}

test "a road that's swung toward its neighbor stops short, and then hops over it" {
  var layout = Preset.crossroads.layout()
  layout.put(Road { name: :teal, bearing: 80 })
  expect bearings(layout) == [270, 50, 90, 180]
  layout.put(Road { name: :teal, bearing: 95 })
  expect bearings(layout) == [270, 130, 90, 180]
}

test "roads can be added until the names run out" {
  var layout = Preset.crossroads.layout()
  for name in [RoadName.lime, :violet, :coral] {
    expect layout.add(layout.roomiest_bearing()) == name
  }

  expect layout.add(315) is none
  expect bearings(layout) == [270, 0, 90, 180, 45, 135, 225]
}

test "a road can't be added where no gap is wide enough" {
  roads = List.filled_by(5, i => Road { name: RoadName.all[i], bearing: i * 72 })
  var layout = Layout.of(roads) else panic("they fit")
  expect layout.add(36) is none
  expect layout.roads == roads
}

test "the last three roads can't be removed" {
  var layout = Preset.crossroads.layout()
  layout.remove(:teal)
  layout.remove(:rose)
  expect bearings(layout) == [270, 90, 180]
}

test "crosswalks are part of a layout's shape, and last while its roads are changed" {
  var layout = Preset.five_ways.layout().with_crosswalks(true)
  expect not layout.has_shape_of(Preset.five_ways.layout())
  layout.nudge(:amber, true)
  layout.remove(:rose)
  expect layout.add(20) is not none and layout.crosswalks_are_on
}

test "a closed crosswalk is part of a layout's shape only while crosswalks are on" {
  (open, closed) = (Preset.five_ways.layout(), closing(Preset.five_ways.layout(), [:amber]))
  expect not closed.has_shape_of(open.with_crosswalks(true))
  expect closed.with_crosswalks(false).has_shape_of(open)
}

fn closed_in(layout: Layout) -> List<RoadName> {
  layout.roads.filter(road => not road.wants_crosswalk).map(road => road.name)
}

test "a closed crosswalk follows its road, and a new road's is open" {
  expect Preset.all.all(preset => closed_in(preset.layout()).is_empty())
  var layout = closing(Preset.five_ways.layout(), [:amber])
  layout.nudge(:amber, false)
  expect layout.add(10) == :violet and closed_in(layout) == [:amber]
  layout.remove(:amber)
  expect layout.add(262) == :amber and closed_in(layout).is_empty()
}
