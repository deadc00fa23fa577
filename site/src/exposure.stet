// The long exposure. Every granted path is kept for a while, as a thread of light.
import shading { Rgb, Vec2, random, smoothstep, srgb }
import ./rules/ledger { Tick }
import ./town/course { Course, meters }
import ./town/traffic { Grant }

// How many ticks it takes for a thread to fade away after its traveler has passed.
pub const exposure_ticks = 550

// The thread of a path that no longer exists fades in this many.
pub const unraveling_ticks = 8

// A vehicle's thread trails off over this many centimeters after the junction.
const trailing_length = 7000

// A short straight piece of a thread. The traveler's nose is at its two ends at `from_tick` and
// `to_tick`. It was booked at `granted`, and the booking is void from `voided` on.
pub data Stitch {
  from: Vec2,
  to: Vec2,
  from_tick: F32,
  to_tick: F32,
  granted: F32,
  voided: F32 = 1e9,
  color: Rgb,
  strength: F32,
}

// `edition` changes whenever the stitches do.
pub type Exposure {
  pub readonly tracks: List<Stitch> = [],
  pub readonly footsteps: List<Stitch> = [],
  pub readonly edition: Int = 0,
}

pub fn Exposure.new() -> Exposure { Exposure {} }

// A walker leaves one line of steps, a car leaves a thread from each of its lamps, and a bus leaves
// a ribbon. No two have their lamps quite the same distance apart.
pub fn Exposure.add(edit self, grant: Grant) {
  gauge = 0.3 + random(grant.id) * 0.55
  match grant.course.trip.kind {
    :walker => @footsteps.append(thread(grant, 0))
    :car => for side in [-gauge, gauge] { @tracks.append(thread(grant, side)) }
    :bus => for k in -2..=2 { @tracks.append(thread(grant, F32(k) * 0.45)) }
  }

  now = F32(grant.plan.start)
  @tracks.retain(stitch => stitch.shows_at(now))
  @footsteps.retain(stitch => stitch.shows_at(now))
  @edition += 1
}

fn Stitch.shows_at(self, now: F32) -> Bool {
  now < min(@to_tick + exposure_ticks, @voided + unraveling_ticks)
}

// Lets the whole picture fade, because its paths belong to a junction of another shape.
pub fn Exposure.unravel(edit self, now: Tick) {
  if @tracks.all(is_voided) and @footsteps.all(is_voided) { return }
  for edit stitch in @tracks { stitch.voided = min(stitch.voided, F32(now)) }
  for edit stitch in @footsteps { stitch.voided = min(stitch.voided, F32(now)) }
  @edition += 1
}

pub fn Exposure.drop_voided(edit self) {
  if not @tracks.any(is_voided) and not @footsteps.any(is_voided) { return }
  @tracks.retain(stitch => not is_voided(stitch))
  @footsteps.retain(stitch => not is_voided(stitch))
  @edition += 1
}

fn is_voided(stitch: Stitch) -> Bool { stitch.voided < 1e9 }

// The thread that runs `offset` meters to the right of a granted path.
fn thread(grant: Grant, offset: F32) -> List<Stitch> {
  (course, knots) = (grant.course, knots_of(grant))
  points = knots.map(((_, at)) => course.beside(meters(at), offset))
  List.filled_by(knots.size - 1, i => Stitch {
    from: points[i],
    to: points[i + 1],
    from_tick: F32(knots[i].0),
    to_tick: F32(knots[i + 1].0),
    granted: F32(grant.plan.start),
    color: srgb(course.trip.from.road.hex),
    strength: strength_at(course, knots[i].1),
  })
}

// The ticks and places where one stitch ends and the next begins. They're closer on the curve.
fn knots_of(grant: Grant) -> List<(Tick, Int)> {
  (course, plan) = (grant.course, grant.plan)
  is_on_foot = course.trip.kind == :walker
  end = course.curve_end + (if is_on_foot { 300 } else { trailing_length })
  var motion = plan.motions[0], step = 0
  var knots: List<(Tick, Int)> = [(plan.start, motion.at)]
  while motion.at < end {
    step += 1
    motion = plan.motions.get(step) else motion.toward(course.trip.kind.cruise)
    spacing = if is_on_foot or -100 < motion.at < course.curve_end + 100 { 70 } else { 250 }
    if motion.at - knots[knots.size - 1].1 >= spacing { knots.push((plan.start + step, motion.at)) }
  }

  knots
}

// The picture is strongest in the junction. On the roads, so many threads share each lane that
// they would burn it white.
fn strength_at(course: Course, at: Int) -> F32 {
  outside = meters(max(-at, at - course.curve_end))
  smoothstep(meters(trailing_length), 0, outside) * (0.2 + 0.8 * smoothstep(14, -6, outside))
}
