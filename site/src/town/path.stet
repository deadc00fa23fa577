// Lines on the ground. Places are in meters from the middle of the junction, and y runs down.
import shading { Vec2, cos }

const curve_pieces = 32

// A bend in a walk begins up to this many meters before its mark.
const rounding: F32 = 0.9
const bend_pieces = 4

// A place, and a direction of length 1.
pub data Pose { at: Vec2, heading: Vec2 }

// A curve that carries straight on forever at both ends. `distances` has how far along it each of
// its points is.
pub type Path {
  pub readonly points: List<Vec2>,
  distances: List<F32>,
  first_heading: Vec2,
  last_heading: Vec2,
}

// The handles with which a Bézier curve between these poses is nearly an arc of a circle.
pub fn round_handle(from: Pose, to: Pose) -> F32 {
  turn = from.heading.dot(to.heading).clamp(-1, 1).acos()
  (to.at - from.at).length() / (3 * cos(turn / 4).powi(2))
}

// A Bézier curve. The longer its handles are, the longer it keeps to each pose's heading.
pub fn Path.between(from: Pose, to: Pose, handle: F32) -> Path {
  (a, b, c, d) = (from.at, from.at + from.heading * handle, to.at - to.heading * handle, to.at)
  points = List.filled_by(curve_pieces + 1, i => {
    t = F32(i) / F32(curve_pieces)
    middle = b.mix(c, t)
    a.mix(b, t).mix(middle, t).mix(middle.mix(c.mix(d, t), t), t)
  })

  Path.of(points, from.heading, to.heading)
}

// Straight lines from mark to mark, with the bends rounded off.
pub fn Path.through(marks: [Vec2]) -> Path {
  last = marks.size - 1
  var points: List<Vec2> = [marks[0]]
  for i in 1..last {
    (start, end) = (toward(marks[i], marks[i - 1]), toward(marks[i], marks[i + 1]))
    for k in 0..=bend_pieces {
      t = F32(k) / bend_pieces
      points.push(start.mix(marks[i], t).mix(marks[i].mix(end, t), t))
    }
  }

  points.push(marks[last])
  Path.of(
    points,
    (marks[1] - marks[0]).normalize_or_zero(),
    (marks[last] - marks[last - 1]).normalize_or_zero(),
  )
}

// Where the bend at a mark meets the line to its neighbor. It leaves room for the neighbor's bend.
fn toward(mark: Vec2, neighbor: Vec2) -> Vec2 {
  mark.mix(neighbor, min(rounding / (neighbor - mark).length(), 0.48))
}

fn Path.of(take points: List<Vec2>, first_heading: Vec2, last_heading: Vec2) -> Path {
  var distances: List<F32> = [0.0]
  for i in 1..points.size {
    distances.push(distances[i - 1] + (points[i] - points[i - 1]).length())
  }

  Path { points, distances, first_heading, last_heading }
}

// The length of the curved part.
pub fn Path.length(self) -> F32 { @distances[@distances.size - 1] }

// `distance` is measured from the start of the curve, and may be before it or beyond it.
pub fn Path.point_at(self, distance: F32) -> Vec2 {
  next = @distances.partition_point(reached => reached <= distance)
  if next == 0 { return @points[0] + @first_heading * distance }
  if next == @points.size {
    return @points[next - 1] + @last_heading * (distance - @length())
  }

  share = (distance - @distances[next - 1]) / (@distances[next] - @distances[next - 1])
  @points[next - 1].mix(@points[next], share)
}

// The place that's `offset` meters to the right of the path.
pub fn Path.beside(self, distance: F32, offset: F32) -> Vec2 {
  heading = (@point_at(distance + 0.7) - @point_at(distance - 0.7)).normalize_or_zero()
  @point_at(distance) + heading.perpendicular() * offset
}

// The radius of the sharpest bend.
pub fn Path.tightest_radius(self) -> F32 {
  var tightest: F32 = 1000
  for i in 1..@points.size - 1 {
    (before, after) = (@points[i] - @points[i - 1], @points[i + 1] - @points[i])
    bend = before.normalize_or_zero().cross(after.normalize_or_zero()).abs()
    tightest = min(tightest, before.length() / max(bend, 0.00001))
  }

  tightest
}
