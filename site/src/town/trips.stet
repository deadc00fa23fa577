// Where a new traveler comes from and goes to.
import random { Rng }
import ./course { Kind, Trip, widest_swing }
import ./junction { Side, Way }
import ./layout { Demand, Layout, Road, angle_between }

pub fn per_minute(demand: Demand, kind: Kind) -> Int {
  match kind {
    :car => demand.cars
    :bus => demand.buses
    :walker => demand.walkers
  }
}

pub fn random_trip(edit rng: Rng, layout: Layout, road: Road, kind: Kind) -> Trip {
  if kind == :walker {
    random_walk(edit rng, layout, road)
  } else {
    random_drive(edit rng, layout, road, kind)
  }
}

// Most drivers go more or less straight on, and buses all the more so.
fn random_drive(edit rng: Rng, layout: Layout, road: Road, kind: Kind) -> Trip {
  weights = layout.roads.map(other => {
    straightness = F64(angle_between(road.bearing, other.bearing)) / 180
    straightness.powi(if kind == :bus { 6 } else { 1 })
  })

  goal = layout.roads[rng.weighted(weights) else panic("a junction has other roads")]

  // Those who turn left keep to the inner lanes, and those who turn right to the outer ones.
  turn = F64((goal.bearing - road.bearing).floor_mod(360) - 180) / 90
  outwardness = 0.5 + turn * 0.6 + (rng.float() - 0.5) * (1 - turn.abs() * 0.6)
  Trip {
    kind,
    from: lane_at(road, outwardness),
    to: lane_at(goal, outwardness),
    swing: F32(1 + rng.float() * (F64(widest_swing) - 1)),
  }
}

// `outwardness` runs from 0 at the center line to 1 at the curb.
fn lane_at(road: Road, outwardness: F64) -> Way {
  lane = (outwardness * F64(road.lanes)).to_int_clamped(0, road.lanes - 1)
  Way { road: road.name, track: :lane(lane) }
}

// Half of the walkers just cross their own road, and the rest make for any other.
fn random_walk(edit rng: Rng, layout: Layout, road: Road) -> Trip {
  side = Side.all[rng.below(2)]
  others = layout.roads.filter(other => other.name != road.name)
  to = if rng.chance(0.5) {
    Way { road: road.name, track: :sidewalk(if side == :left { :right } else { :left }) }
  } else {
    Way { road: others[rng.below(others.size)].name, track: :sidewalk(side) }
  }

  Trip { kind: :walker, from: Way { road: road.name, track: :sidewalk(side) }, to }
}
