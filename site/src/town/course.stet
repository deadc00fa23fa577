// The course that one traveler takes through the junction, and the squares that it sweeps.
// A place on a course is in centimeters from its stop line, as it is in the rules.
import shading { Vec2, sqrt, vec2 }
import ../rules/crossing { Crossing }
import ../rules/ledger { Square }
import ../rules/motion { Speed, stop_line, ticks_per_second, top_speed }
import ../rules/plan { Patch }
import ./crosswalks { path_around }
import ./junction { Junction, Way, line_setback }
import ./layout { Layout }
import ./path { Path, round_handle }
import ./routes { Route }
import ./squares { Body }

// Sizes are in centimeters, and a walker's include some elbow room. A traveler appears `approach`
// before its line, begins asking at `asks_from`, and disappears `departure` after the junction.
pub table Kind | length: Int | width: Int | cruise: Speed | approach: Int | asks_from: Int
    | departure: Int {
  car    | 440  | 180 | top_speed | 12_000 | 5400 | 12_000
  bus    | 1100 | 240 | top_speed | 12_000 | 5400 | 12_000
  walker | 100  | 100 | 20        | 1600   | 200  | 1600
}

// `swing` stretches the curve. It's a little different for everyone, which spreads their paths out.
pub data Trip { kind: Kind, from: Way, to: Way, swing: F32 = 1 }

// Whether it's a walk that would take a closed crosswalk either way around.
pub fn Trip.is_cut_off(self, layout: Layout) -> Bool {
  // Closing crosswalks stops no vehicle, and nobody at all while they're switched off.
  claim if result { @kind == :walker and layout.crosswalks_are_on }

  @kind == :walker and layout.crosswalks_are_on and Route.of(layout, @from, @to) is none
}

pub const widest_swing: F32 = 1.3

// In meters a second, squared.
const cornering_grip: F32 = 6

// In centimeters a tick, squared.
const braking_for_a_turn = 4

// Any vehicle is back at its top speed this far after the junction. So it needs no squares beyond
// there, where nobody can gain on anyone else.
const run_out = 2600

// By this far after the junction, a walker is out of everyone else's way.
const walk_out = 300

// The body is placed this often along the course. The margin, in meters, covers the gaps.
const sweep_step = 40
const sweep_margin = vec2(0.3, 0.2)

// The curve ends at `curve_end`, and the booking at `booked_end`.
pub type Course {
  pub readonly trip: Trip,
  pub readonly curve_end: Size,
  pub readonly booked_end: Int,
  path: Path,
  turn_speed: Speed,
}
  // A booking lasts until the tail is over the line, and ends before the traveler is gone.
  claim stop_line + @trip.kind.length <= @booked_end <= @curve_end + @trip.kind.departure

pub fn meters(centimeters: Int) -> F32 { F32(centimeters) / 100 }

fn centimeters(length: F32) -> Int { (length * 100).round().to_int_clamped() }

pub fn Course.new(junction: Junction, trip: Trip) -> Course {
  (from, to) = (junction.entrance(trip.from), junction.exit(trip.to))
  is_on_foot = trip.kind == :walker
  handle = if is_on_foot { walking_handle(trip) } else { round_handle(from, to) * trip.swing }
  path = if is_on_foot and junction.layout.crosswalks_are_on {
    path_around(junction, trip.from, trip.to)
  } else {
    Path.between(from, to, handle)
  }

  curve_end = centimeters(line_setback + path.length())
  grip_speed = centimeters(sqrt(cornering_grip * path.tightest_radius())) / ticks_per_second
  Course {
    trip,
    curve_end,
    booked_end: curve_end + (if is_on_foot { walk_out } else { run_out }),
    path,
    turn_speed: grip_speed.clamp(Kind.walker.cruise, trip.kind.cruise),
  }
}

// Without crosswalks, people cut straight across. Those from one side of a road step farther out
// before they turn, so that they don't meet those from the other side head on.
fn walking_handle(trip: Trip) -> F32 {
  if trip.from.track == :sidewalk(:left) { 2 } else { 6 }
}

// The fastest that it's comfortable to go here.
pub fn Course.speed_limit(self, at: Int) -> Speed {
  if at > @curve_end - centimeters(line_setback) { return @trip.kind.cruise }
  to_curve = max(centimeters(line_setback) - at, 0)
  sqrt(F32(@turn_speed * @turn_speed + 2 * braking_for_a_turn * to_curve))
    .to_int_clamped(0, @trip.kind.cruise)
}

// `along` is in meters from the stop line.
pub fn Course.point_at(self, along: F32) -> Vec2 { @path.point_at(along - line_setback) }

pub fn Course.beside(self, along: F32, offset: F32) -> Vec2 {
  @path.beside(along - line_setback, offset)
}

// The nose and the tail both keep to the path, so a long body cuts the inside of a bend.
pub fn Course.body_at(self, along: F32) -> Body {
  size = vec2(meters(@trip.kind.length), meters(@trip.kind.width))
  (nose, tail) = (@point_at(along), @point_at(along - size.x))
  heading = (nose - tail).normalize_or_zero()
  Body { center: nose.mix(tail, 0.5), heading, half_size: size / 2 }
}

pub fn nearest_step(nose: Int) -> Int { (nose + sweep_step / 2) / sweep_step }

// The squares that the body may touch while its nose is nearest to this step of the sweep.
pub fn Course.footprint(self, step: Int) -> List<Square> {
  body = @body_at(meters(step * sweep_step))
  Body { ..body, half_size: body.half_size + sweep_margin }.squares()
}

// Whether the crossing has the whole footprint, wherever the nose is in the junction.
pub spec fn covers(crossing: Crossing, course: Course) -> Bool {
  crossing.end == course.booked_end and every nose in stop_line + 1..=course.booked_end {
    if course.footprint(nearest_step(nose)) returns squares {
      every square in squares {
        any patch in crossing.patches {
          patch.square == square and patch.enter <= nose <= patch.leave
        }
      }
    }
  }
}

// Every square that the body touches, from when its nose passes the line to the booking's end.
pub fn Course.sweep(self) -> Crossing {
  claim covers(result, self)

  var patches = Map<Square, Patch>()
  for step in 0..nearest_step(@booked_end) + 1 {
    spec reached = step * sweep_step - sweep_step / 2

    invariant every square, patch in patches {
      patch.square == square and patch.enter <= max(reached, stop_line + 1)
    }

    invariant every nose in stop_line + 1..reached {
      if @footprint(nearest_step(nose)) returns squares {
        every square in squares {
          patches.get(square) is some(patch) and patch.enter <= nose <= patch.leave
        }
      }
    }

    at = step * sweep_step
    (enter, leave) = (max(at - sweep_step / 2, stop_line + 1), at + sweep_step / 2)
    stretch(edit patches, @footprint(step), enter, leave)
  }

  Crossing.of(patches.values(), @booked_end) else panic("a body is always over some square")
}

// Makes each of these squares' patches last until `leave`. One that's new begins at `enter`.
fn stretch(edit patches: Map<Square, Patch>, squares: [Square], enter: Int, leave: Int) {
  claim every square: Square {
    patches.get(square)
      == if squares.has(square) {
        some(Patch { ..((old patches).get(square) else Patch { square, enter, leave }), leave })
      } else {
        (old patches).get(square)
      }
  }

  for square in squares {
    patches.get_or_insert(square, Patch { square, enter, leave }).leave = leave
  }
}
