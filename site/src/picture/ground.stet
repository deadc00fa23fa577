// The asphalt, its markings, the sidewalks and the grass between the roads.
import gpu
import graphics as g
import shading {
  Rgb, Rgba, Vec2, fract, gray, noise, rgb, smoothstep, srgb, step, transparent, vec2,
}
import ../town/junction {
  Junction, crosswalk_width, distance_past, half_width, lane_width, line_setback, outward,
  past_plaza, sidewalk_width,
}
import ../town/squares { square_size }
import ./lens { Lens, relative_to }

const asphalt = rgb(0.085, 0.09, 0.11)
const paving = rgb(0.3, 0.29, 0.3)
const grass = rgb(0.07, 0.17, 0.11)
const paint = gray(0.75)

// The stripes give their own cool light, so that no lantern or headlight can make them glare. The
// paths are far brighter than any paint, so a crosswalk takes away this share of their light.
const stripe_light = rgb(0.2, 0.24, 0.34)
const crosswalk_shade: F32 = 0.78

// Around a walker, this much of the stripes gives way to a plain pool of light, as on the paving.
const pool_share: F32 = 0.8

// The map of the curbs reaches this many meters beyond the mouths. Out there, roads are straight.
const map_margin: F32 = 20
const map_cells = 112

data Street { outward: Vec2, half_width: F32, color: Rgb, has_crosswalk: Bool }

// `curb_map` has each place's distance past the nearest curb, which is too slow to work out for
// every pixel.
pub type Ground { streets: gpu.Buffer<Street>, radius: F32, curb_map: g.Grid<F32> }

pub fn Ground.new(junction: Junction) -> Ground {
  (curbs, reach) = (junction.curbs(), junction.radius + map_margin)
  var curb_map = g.Grid.filled(map_cells, map_cells, F32(0))
  curb_map.update((x, y, edit distance) => {
    uv = vec2(F32(x) + 0.5, F32(y) + 0.5) / map_cells
    distance = distance_past(curbs, (uv * 2 - vec2(1, 1)) * reach)
  })

  streets = junction.layout.roads.map(road => Street {
    outward: outward(road),
    half_width: half_width(road),
    color: srgb(road.name.hex),
    has_crosswalk: junction.layout.has_crosswalk_on(road),
  })

  Ground { streets: gpu.Buffer.of(streets), radius: junction.radius, curb_map }
}

// The color of the ground under white light.
pub fn Ground.color_at(self, at: Vec2, lens: Lens) -> Rgb {
  street = @nearest_street(at)
  on_street = relative_to(street.outward, at)
  past_curb = if on_street.x > @radius {
    on_street.y.abs() - street.half_width
  } else {
    @past_curb(at)
  }

  past_paving = min(past_curb - sidewalk_width, past_plaza(at, @radius, past_curb))
  land = lawn(at).mix(pavement(at, past_curb, lens), lens.inside(past_paving))
  from_mouth = on_street - vec2(@radius, 0)
  roadway = marked(roadbed(at, from_mouth.x, lens), street, from_mouth, lens)
  land.mix(roadway * (0.7 + 0.3 * smoothstep(0, -0.9, past_curb)), lens.inside(past_curb))
}

// What a crosswalk lays over the ground and the paths, premultiplied. It goes on for as far as the
// asphalt does. `near_walker` runs from 0 to 1.
pub fn Ground.crosswalk_at(self, at: Vec2, light: Rgb, near_walker: F32, lens: Lens) -> Rgba {
  street = @nearest_street(at)
  on_street = relative_to(street.outward, at)
  band = lens.line(on_street.x - @radius + crosswalk_width / 2, crosswalk_width)
  if not street.has_crosswalk or band == 0 { return transparent }

  cover = band * lens.inside(@past_curb(at))
  stripes = stripe_light * lens.lines(on_street.y, lane_width / 3, 0.6)
  stripes.mix(paving * light, near_walker * pool_share).with_alpha(crosswalk_shade) * cover
}

fn Ground.past_curb(self, at: Vec2) -> F32 {
  reach = @radius + map_margin
  if at.length() > reach { return map_margin }
  @curb_map.sample(at / (2 * reach) + vec2(0.5, 0.5), (a, b, t) => a + (b - a) * t)
}

fn Ground.nearest_street(self, at: Vec2) -> Street {
  var nearest = Street { outward: vec2(0, 0), half_width: 0, color: paint, has_crosswalk: false }
  var best: F32 = -1000
  for street in @streets.items() {
    if street.outward.dot(at) > best { (nearest, best) = (street, street.outward.dot(at)) }
  }

  nearest
}

fn lawn(at: Vec2) -> Rgb {
  grass * (0.55 + noise(at * 0.15) * 0.6 + noise(at * 1.7) * 0.25)
}

// The paving is laid in courses that follow the curb.
fn pavement(at: Vec2, past_curb: F32, lens: Lens) -> Rgb {
  joints = lens.lines(past_curb, sidewalk_width / 3, 0.06)
  curbstone = lens.inside(past_curb - 0.25)
  paving * (0.8 + noise(at * 0.6) * 0.25 - joints * 0.4 + curbstone * 0.6)
}

// Inside the stop lines, the asphalt is ruled into the squares that can be booked.
fn roadbed(at: Vec2, past_mouth: F32, lens: Lens) -> Rgb {
  ruling = max(lens.lines(at.x, square_size, 0.05), lens.lines(at.y, square_size, 0.05))
  is_visible = smoothstep(square_size / 2.5, square_size / 5, lens.pixel)
  ruled = ruling * is_visible * smoothstep(line_setback + 6, line_setback - 2, past_mouth)
  asphalt * (0.8 + noise(at * 0.25) * 0.3 + noise(at * 3) * 0.12 + ruled * 0.9)
}

// `at` is measured along the street from its mouth, and across it toward its outbound side.
fn marked(surface: Rgb, street: Street, at: Vec2, lens: Lens) -> Rgb {
  if at.x < line_setback - 0.8 { return surface }
  is_between_lanes = step(1, at.y.abs()) * step(at.y.abs(), street.half_width - 1)
  dashes = lens.lines(at.y, lane_width, 0.14) * is_between_lanes * step(0.55, fract(at.x / 6))
  center_line = lens.line(at.y.abs() - 0.16, 0.13)
  stop_line = lens.line(at.x - line_setback + 0.45, 0.4) * lens.inside(at.y)
  surface.mix(paint, dashes * 0.7).mix(street.color * 1.6, max(center_line, stop_line))
}
