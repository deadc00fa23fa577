// Junctions to start from.
import ./layout { Bearing, Demand, Lanes, Layout, Road, RoadName }

pub table Preset | title: Str {
  five_ways      | "Five ways"
  crossroads     | "Crossroads"
  fork           | "Fork"
  boulevard      | "Boulevard"
  star           | "Star"
}

pub fn Preset.layout(self) -> Layout {
  match self {
    :five_ways => build([(262, 2), (322, 2), (50, 2), (108, 2), (194, 2)], Demand {})
    :crossroads => build([(270, 3), (0, 3), (90, 3), (180, 3)], Demand { cars: 36 })
    :fork => build([(270, 3), (55, 2), (125, 2)], Demand { cars: 30, buses: 2 })
    :boulevard =>
      build([(255, 3), (325, 1), (20, 1), (75, 3), (165, 1)], Demand { cars: 20, walkers: 2 })
    :star => build(List.filled_by(7, i => (26 + i * 51, 2)), Demand { cars: 18, walkers: 1 })
  }
}

fn build(shapes: [(Bearing, Lanes)], demand: Demand) -> Layout {
  roads = List.filled_by(shapes.size, i => {
    (bearing, lanes) = shapes[i]
    Road { name: RoadName.all[i], bearing, lanes, demand }
  })

  Layout.of(roads) else panic("a preset's roads are too close")
}
