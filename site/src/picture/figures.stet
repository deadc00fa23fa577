// The cars, buses and walkers, as they look from above, and the light that they cast.
import graphics as g
import shading {
  Quad, Rgb, Rgba, Vec2, exp, gray, random, rgb, saturate, sin, smoothstep, srgb, vec2,
}
import ../exposure { unraveling_ticks }
import ../town/course { Kind, meters }
import ../town/squares { Body }
import ../town/traveler { Traveler }
import ../world { World }
import ./lens { Lens, relative_to, rounded_box }

const headlight = rgb(1, 0.92, 0.78)
const taillight = rgb(1, 0.04, 0.03)
const glass = rgb(0.006, 0.012, 0.025)
pub const lantern = rgb(1, 0.66, 0.3)

// How far a headlight's beam reaches, in meters.
const beam_length: F32 = 13

// `color` is that of the road it came from. `along` is in meters from its line. The fields after
// that run from 0 to 1: `crossing` is 1 in the junction, and `seed` varies the look a little.
pub data Figure {
  kind: Kind,
  center: Vec2,
  heading: Vec2,
  half_size: Vec2,
  color: Rgb,
  along: F32,
  crossing: F32,
  booked: F32,
  braking: F32,
  opacity: F32,
  seed: F32,
}

// Everyone in the picture. A ghost coasts on as it fades.
pub fn figures_in(world: World) -> List<Figure> {
  ghosts = world.ghosts.map(ghost => {
    ticks = world.now() - F32(ghost.lifted_at)
    figure = Figure.of(ghost.traveler, 1 + ticks)
    Figure { ..figure, opacity: figure.opacity * saturate(1 - ticks / unraveling_ticks).powi(2) }
  })

  ghosts + world.traffic.travelers.map(traveler => Figure.of(traveler, world.share))
}

// The color of a traveler's booking.
pub fn own_color(traveler: Traveler) -> Rgb {
  if traveler.kind() == :walker { lantern } else { srgb(traveler.course.trip.from.road.hex) }
}

fn Figure.of(traveler: Traveler, share: F32) -> Figure {
  (kind, along) = (traveler.kind(), traveler.along(share))
  body = traveler.course.body_at(along)
  to_the_end = meters(traveler.course.curve_end + kind.departure) - along

  // One who's sent doesn't fade in, since it has to be seen even while the town is paused.
  faded_in = if traveler.origin == :by_itself { (F32(traveler.age) + share) / 5 } else { 1 }
  Figure {
    kind,
    center: body.center,
    heading: body.heading,
    half_size: body.half_size,
    color: srgb(traveler.course.trip.from.road.hex),
    along,
    crossing: smoothstep(-1, 2, min(along, meters(traveler.course.curve_end) + 1 - along)),
    booked: if traveler.is_booked() { 1 } else { 0 },
    braking: if traveler.is_braking { 1 } else { 0 },
    opacity: saturate(min(faded_in, to_the_end / 2)),
    seed: random(traveler.id()),
  }
}

fn Figure.local(self, pixel: g.Fragment) -> Vec2 {
  relative_to(@heading, pixel.position_2d() - @center)
}

fn Figure.body(self) -> Body {
  Body { center: @center, heading: @heading, half_size: @half_size }
}

pub fn Figure.quad(self) -> Quad { @body().quad(0.8, 0.8) }

// The color is premultiplied, and includes a soft shadow. `light` is what falls on this place.
pub fn Figure.color_at(self, pixel: g.Fragment, light: Rgb, lens: Lens) -> Rgba {
  at = @local(pixel)
  (color, edge) = match @kind {
    :car => @car(at, light, lens)
    :bus => @bus(at, light, lens)
    :walker => @walker(at, lens)
  }

  coverage = lens.inside(edge)
  (color * coverage).with_alpha(max(coverage, smoothstep(0.8, 0.1, edge) * 0.92)) * @opacity
}

// Each of these gives the color at a place on the body, and the distance to the body's edge.
fn Figure.car(self, at: Vec2, light: Rgb, lens: Lens) -> (Rgb, F32) {
  edge = rounded_box(at, @half_size - vec2(@seed * 0.25, 0), 0.62)
  shell = @livery() * (0.45 + 0.55 * smoothstep(0, -0.4, edge))
  cabin = lens.inside(rounded_box(at + vec2(0.2, 0), vec2(1.35, 0.7), 0.5))
  roof = lens.inside(rounded_box(at + vec2(0.35, 0), vec2(0.45 + @seed * 0.3, 0.6), 0.2))
  beacon = lens.inside((at + vec2(0.3, 0)).length() - 0.2) * @booked
  body = (shell * @sheen(light)).mix(glass, cabin * (1 - roof))
  (body + (@color + gray(0.3)) * (beacon * 2.5) + @lamps(at, edge), edge)
}

fn Figure.bus(self, at: Vec2, light: Rgb, lens: Lens) -> (Rgb, F32) {
  edge = rounded_box(at, @half_size, 0.45)
  roof = lens.inside(rounded_box(at + vec2(0.2, 0), @half_size - vec2(0.55, 0.34), 0.2))
  hatches = lens.lines(at.x - 1.6, 3.2, 1.5) * lens.line(at.y, 1)
  shell = @livery().mix(gray(0.3), hatches * 0.8)
  windows = lantern * (1.3 * (1 - lens.lines(at.x, 1.1, 0.3)) * lens.inside(at.x.abs() - 4.7))
  ((glass + windows).mix(shell * @sheen(light), roof) + @lamps(at, edge), edge)
}

// A vehicle is gray while it waits, and lights up in its road's color when it gets a booking.
fn Figure.livery(self) -> Rgb { gray(0.55).mix(@color, 0.12 + 0.88 * @booked) }

fn Figure.sheen(self, light: Rgb) -> Rgb { light * 0.4 + gray(0.55 + 0.4 * @booked) }

fn Figure.lamps(self, at: Vec2, edge: F32) -> Rgb {
  at_corner = smoothstep(-0.3, -0.15, edge) * smoothstep(0.25, 0.4, at.y.abs())
  at_end = smoothstep(0.75, 0.55, @half_size.x - at.x.abs())
  color = if at.x > 0 { headlight * 3.5 } else { taillight * (1.5 + @braking * 5) }
  color * (at_corner * at_end)
}

fn Figure.walker(self, at: Vec2, lens: Lens) -> (Rgb, F32) {
  stride = sin(@along * 4.5) * 0.3
  shoulders = rounded_box(at + vec2(at.y * stride * 0.6, 0), vec2(0.22, 0.5), 0.22)
  feet = min((at - vec2(stride, 0.17)).length(), (at + vec2(stride, 0.17)).length()) - 0.16
  coat = lantern.mix(@color, 0.35) * 1.7
  head = lens.inside((at - vec2(0.04, 0)).length() - 0.19)
  color = gray(0.35).mix(coat, lens.inside(shoulders)).mix(rgb(0.2, 0.08, 0.04) * @seed, head)
  (color, min(shoulders, feet))
}

pub fn Figure.beam_quad(self) -> Quad {
  if @kind == :walker { return @body().quad(4, 4) }
  Quad {
    ..@body().quad(beam_length / 2 + 2, 3.5),
    center: @center + @heading * (beam_length / 2 - 2),
  }
}

// The light that it throws on the ground.
pub fn Figure.beam_at(self, pixel: g.Fragment) -> Rgba {
  at = @local(pixel)
  if @kind == :walker {
    return (lantern * (smoothstep(4.2, 0, at.length()).powi(3) * 2)).with_alpha(@opacity)
  }

  ahead = at.x - @half_size.x
  spread = 0.8 + max(ahead, 0) * 0.17
  beam = exp(-(at.y / spread).powi(2) * 1.6) * smoothstep(-0.6, 0.6, ahead)
    * smoothstep(beam_length, 0, ahead)
  rear = smoothstep(3.2, 0, (at + vec2(@half_size.x, 0)).length()).powi(2)
  (headlight * (beam * 1.1) + taillight * (rear * (0.4 + @braking * 2))).with_alpha(@opacity)
}
