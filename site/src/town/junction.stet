// The shape on the ground that a layout makes. Traffic keeps to the right.
import shading { Vec2, direction, saturate }
import ./layout { Bearing, Layout, Road, RoadName, angle_between }
import ./path { Path, Pose, round_handle }

pub const lane_width: F32 = 3.6
pub const sidewalk_width: F32 = 4.2

// Walkers cut the corners, so the paving spreads into a round plaza, this far beyond the mouths.
// Where all the roads leave on one side, it stops at this depth from the curb on the other.
pub const plaza_width: F32 = 7
const plaza_depth: F32 = 13

// A stop line is this far back from the mouth, which leaves room for a turning bus to cut in.
pub const line_setback: F32 = 3

// A crosswalk reaches this far into the junction from its road's mouth.
pub const crosswalk_width: F32 = 4.5

// Roads run this far beyond their mouths, which is out of sight.
pub const road_length: F32 = 130

// People walk in along the outer edge of a sidewalk, and out along the inner one.
const footway_in: F32 = 3.3
const footway_out: F32 = 1.3

// The side of a road, as seen by someone who's heading for the junction.
pub type Side = left | right

// Lane 0 is next to the center line.
pub type Track = lane(Int) | sidewalk(Side)

// A line that travelers follow in single file.
pub data Way { road: RoadName, track: Track }

// Every road's mouth is `radius` from the middle. The space between the mouths is then convex, so
// a path across it never strays into a road where others are waiting without a booking.
pub type Junction { pub readonly layout: Layout, pub readonly radius: F32 }

pub fn Junction.new(layout: Layout) -> Junction {
  var radius: F32 = 15
  for road in layout.roads {
    for other in layout.roads {
      if other.name == road.name { continue }
      half_angle = F32(angle_between(road.bearing, other.bearing)).to_radians() / 2
      radius = max(radius, (half_width(road) + sidewalk_width) / half_angle.tan() + 2)
    }
  }

  Junction { layout, radius }
}

// From the center line to the curb.
pub fn half_width(road: Road) -> F32 { F32(road.lanes) * lane_width }

// The direction along a road, away from the junction.
pub fn outward(road: Road) -> Vec2 { direction(F32(road.bearing - 90).to_radians()) }

pub fn bearing_of(at: Vec2) -> Bearing {
  at.x.atan2(-at.y).to_degrees().round().to_int_clamped(-180, 180).floor_mod(360)
}

// The place that's `along` a road from the middle, and `across` it toward its outbound side.
pub fn place_on(road: Road, along: F32, across: F32) -> Vec2 {
  outward(road) * along + outward(road).perpendicular() * across
}

pub fn Junction.road(self, name: RoadName) -> Road {
  @layout.road(name) else panic("{name.title} doesn't reach this junction")
}

// The road that a place is on, counting its sidewalks. The junction itself belongs to none.
pub fn Junction.road_at(self, at: Vec2) -> Road? {
  @layout.roads.first_where(road => {
    outward(road).dot(at) > @radius
      and outward(road).cross(at).abs() < half_width(road) + sidewalk_width
  })
}

pub spec fn has_way(layout: Layout, way: Way) -> Bool {
  any road in layout.roads {
    road.name == way.road and if way.track is :lane(lane) { lane < road.lanes }
  }
}

pub fn Junction.has(self, way: Way) -> Bool {
  claim result == has_way(@layout, way)

  road = @layout.road(way.road) else return false
  if way.track is :lane(lane) { lane < road.lanes } else { true }
}

// Where this way comes into the junction.
pub fn Junction.entrance(self, way: Way) -> Pose {
  road = @road(way.road)
  across = match way.track {
    :lane(lane) => -(F32(lane) + 0.5) * lane_width
    :sidewalk(side) => side.sign() * (half_width(road) + footway_in)
  }

  Pose { at: place_on(road, @radius, across), heading: -outward(road) }
}

// Where this way leaves it.
pub fn Junction.exit(self, way: Way) -> Pose {
  road = @road(way.road)
  across = match way.track {
    :lane(lane) => (F32(lane) + 0.5) * lane_width
    :sidewalk(side) => side.sign() * (half_width(road) + footway_out)
  }

  Pose { at: place_on(road, @radius, across), heading: outward(road) }
}

fn Side.sign(self) -> F32 {
  if self == :left { 1 } else { -1 }
}

// A straight piece of curb. The asphalt is to its left.
pub data Curb { from: Vec2, to: Vec2 }

// The whole edge of the asphalt, which goes in along each road and out along its neighbor.
pub fn Junction.curbs(self) -> List<Curb> {
  roads = @layout.roads.sorted_by(road => -road.bearing)
  var curbs = List<Curb>()
  for i, road in roads {
    corner = @corner(road, roads[(i + 1) % roads.size])
    points = [corner.point_at(-road_length)]
      + corner.points
      + [corner.point_at(corner.length() + road_length)]
    for k in 1..points.size { curbs.push(Curb { from: points[k - 1], to: points[k] }) }
  }

  curbs
}

// The curb between a road and the next one to its right. It leaves more room than a true arc
// would, so that vehicles can take different lines through the turn.
pub fn Junction.corner(self, road: Road, next: Road) -> Path {
  from = Pose { at: place_on(road, @radius, -half_width(road)), heading: -outward(road) }
  to = Pose { at: place_on(next, @radius, half_width(next)), heading: outward(next) }
  is_outer_bend = (road.bearing - next.bearing).floor_mod(360) > 180
  Path.between(from, to, round_handle(from, to) * (if is_outer_bend { 1.4 } else { 0.85 }))
}

// How far a place is from the nearest curb. It's negative on the asphalt.
pub fn distance_past(curbs: [Curb], at: Vec2) -> F32 {
  var nearest: F32 = 1000, side: F32 = 1
  for curb in curbs {
    (span, offset) = (curb.to - curb.from, at - curb.from)
    distance = (offset - span * saturate(offset.dot(span) / span.length_squared())).length()
    if distance < nearest { (nearest, side) = (distance, span.cross(offset)) }
  }

  if side < 0 { -nearest } else { nearest }
}

// How far a place is outside the plaza of a junction with this radius.
pub fn past_plaza(at: Vec2, radius: F32, past_curb: F32) -> F32 {
  max(at.length() - radius - plaza_width, past_curb - plaza_depth)
}
