// The buildings, trees and streetlamps around the junction. Buildings belong to a road and swing
// with it, and trees grow wherever there's room left.
import shading { Vec2, direction, random, vec2 }
import ./junction {
  Curb, Junction, distance_past, half_width, outward, place_on, past_plaza, plaza_width,
  road_length, sidewalk_width,
}
import ./layout { Road }
import ./squares { Body }

// In meters.
const lot_depth: F32 = 15
const tree_spacing: F32 = 6.5
const lamp_spacing: F32 = 21

const rows_of_lots = 3
const trees_each_way = 24

pub type PropKind = building | tree | lamp

// `seed` runs from 0 to 1, and chooses its look.
pub data Prop { kind: PropKind, body: Body, seed: F32 }

pub fn scenery_of(junction: Junction) -> List<Prop> {
  curbs = junction.curbs()
  buildings = junction.layout.roads.flat_map(road => buildings_along(junction, curbs, road))
  buildings
    + trees_among(junction, curbs, buildings)
    + junction.layout.roads.flat_map(road => lamps_along(junction, road))
}

// How far a place is from the nearest paving.
fn clearance(junction: Junction, curbs: [Curb], at: Vec2) -> F32 {
  // The curbs are slow to search, and only matter near the plaza.
  is_near = at.length() < junction.radius + plaza_width + 4
  var nearest = past_plaza(at, junction.radius, if is_near { distance_past(curbs, at) } else { 0 })
  for road in junction.layout.roads {
    axis = outward(road)
    if axis.dot(at) > 0 {
      nearest = min(nearest, axis.cross(at).abs() - half_width(road) - sidewalk_width)
    }
  }

  nearest
}

fn buildings_along(junction: Junction, curbs: [Curb], road: Road) -> List<Prop> {
  var buildings = List<Prop>()
  for strip in 0..2 * rows_of_lots {
    var along: F32 = -30, dice = (Int(road.name) * 10 + strip) * 1000
    while along < road_length + 20 {
      dice += 3
      size = vec2(8 + random(dice) * 11, lot_depth - 1 - random(dice + 1) * 4)
      offset = half_width(road) + sidewalk_width + 0.8 + F32(strip / 2) * lot_depth + size.y / 2
      center = place_on(road, along + size.x / 2, if strip % 2 == 0 { offset } else { -offset })
      body = Body { center, heading: outward(road), half_size: size / 2 - vec2(0.45, 0) }
      along += size.x
      if body.outline()
          .all(at => is_lot_of(junction, road, at) and clearance(junction, curbs, at) > 0.5) {
        buildings.push(Prop { kind: :building, body, seed: random(dice + 2) })
      }
    }
  }

  buildings
}

// The land between two roads is shared out along the line that's halfway between them.
fn is_lot_of(junction: Junction, road: Road, at: Vec2) -> Bool {
  outward(road).dot(at) > 0 and junction.layout.roads.all(other => {
    other.name == road.name or (outward(road) - outward(other)).normalize_or_zero().dot(at) > 0.5
  })
}

fn trees_among(junction: Junction, curbs: [Curb], buildings: [Prop]) -> List<Prop> {
  var trees = List<Prop>()
  for row in -trees_each_way..trees_each_way {
    for column in -trees_each_way..trees_each_way {
      dice = (row * 100 + column) * 4
      center =
        vec2(F32(column) + random(dice) * 0.8, F32(row) + random(dice + 1) * 0.8) * tree_spacing
      radius = min(2 + random(dice + 2) * 1.8, clearance(junction, curbs, center) + 0.8)
      if radius < 1.5 or buildings.any(each => each.body.is_within(radius * 0.6, center)) {
        continue
      }

      body = Body { center, heading: direction(F32(dice)), half_size: vec2(radius, radius) }
      trees.push(Prop { kind: :tree, body, seed: random(dice + 3) })
    }
  }

  trees
}

fn lamps_along(junction: Junction, road: Road) -> List<Prop> {
  List.filled_by(12, k => {
    side: F32 = if k % 2 == 0 { 1 } else { -1 }
    along = junction.radius + 9 + F32(k) * lamp_spacing / 2
    center = place_on(road, along, side * (half_width(road) + 0.35))
    Prop {
      kind: :lamp,
      body: Body { center, heading: outward(road), half_size: vec2(0.3, 0.3) },
      seed: 0,
    }
  })
}
