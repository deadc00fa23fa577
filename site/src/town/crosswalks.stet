// Where a walker treads while there are crosswalks. They lie just inside the roads' mouths.
import shading { Vec2 }
import ./junction { Junction, Way, crosswalk_width, half_width, outward, place_on }
import ./layout { Road }
import ./path { Path }
import ./routes { Route }

// A booking covers the whole way, so two walkers who met head on would have to take turns for all
// of it. So each direction has a file of its own, right around the junction. It's `depth` meters
// inside the mouths on the crosswalks, and `inland` meters from the curb on the corners.
data File { depth: F32, inland: F32 }

const clockwise_file = File { depth: crosswalk_width - 1.3, inland: 1.3 }
const counterclockwise_file = File { depth: 0.9, inland: 3.6 }

// A walk may start or end beside a closed crosswalk. At a tight corner the deeper file is off the
// paving there, so both keep to the shallower one's depth.
fn File.depth_on(self, junction: Junction, road: Road) -> F32 {
  if junction.layout.has_crosswalk_on(road) { @depth } else { counterclockwise_file.depth }
}

// In meters. The curb is looked at this often, and the walk bends no more often than `stride`.
const curb_step: F32 = 0.3
const stride: F32 = 1.2

pub fn path_around(junction: Junction, from: Way, to: Way) -> Path {
  route = Route.of(junction.layout, from, to) else panic("nobody sets out without a way around")
  file = if route.is_clockwise { clockwise_file } else { counterclockwise_file }
  (entrance, exit) = (junction.entrance(from), junction.exit(to))
  first_turn = entrance.at + entrance.heading * file.depth_on(junction, junction.road(from.road))
  last_turn = exit.at - exit.heading * file.depth_on(junction, junction.road(to.road))
  var marks: List<Vec2> = [entrance.at, first_turn]
  for i in 1..route.sidewalks.size {
    (here, next) = (route.sidewalks[i - 1], route.sidewalks[i])
    goal = if next == to { last_turn } else { file.place_by(junction, next) }
    if here.road != next.road {
      corner = file.along_corner(junction, here, next)
      marks.append(between(marks[marks.size - 1], corner, goal))
    }

    marks.push(goal)
  }

  Path.through(marks + [exit.at])
}

// Where the file leaves a crosswalk for this sidewalk's corner.
fn File.place_by(self, junction: Junction, way: Way) -> Vec2 {
  road = junction.road(way.road)
  across = half_width(road) + @inland
  place_on(
    road,
    junction.radius - @depth,
    if way.track == :sidewalk(:left) { across } else { -across },
  )
}

// The file from one crosswalk to the next. It follows the curb, except where that's beyond the
// line that it crosses either road on.
fn File.along_corner(self, junction: Junction, from: Way, to: Way) -> List<Vec2> {
  is_clockwise = from.track == :sidewalk(:left)
  roads = [from, to].map(way => junction.road(way.road))
  curb = if is_clockwise {
    junction.corner(roads[1], roads[0])
  } else {
    junction.corner(roads[0], roads[1])
  }

  pieces = (curb.length() / curb_step).to_int_clamped(1, 1000)
  places = List.filled_by(pieces + 1, i => {
    var place = curb.beside(curb.length() * F32(i) / F32(pieces), @inland)
    for road in roads {
      line = junction.radius - @depth_on(junction, road)
      place -= outward(road) * max(outward(road).dot(place) - line, 0)
    }

    place
  })

  if is_clockwise { places.reversed() } else { places }
}

// The places to pass on the way from one mark to another, a stride or more apart. A walk may join
// the file or leave it part of the way along, and shouldn't double back for the rest.
fn between(from: Vec2, places: [Vec2], to: Vec2) -> List<Vec2> {
  (joins, leaves) = ((places[0] - from).length(), (places[places.size - 1] - to).length())
  var kept = List<Vec2>()
  for place in places {
    if (place - from).length() > joins + stride
        and (place - to).length() > leaves + stride
        and (place - (kept.last() else from)).length() > stride {
      kept.push(place)
    }
  }

  kept
}
