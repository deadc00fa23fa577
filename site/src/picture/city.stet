// How the roofs, trees and streetlamps look. They're kept dim, since they're only the frame.
import graphics as g
import shading {
  Quad, Rgb, Rgba, Vec2, black, fract, gray, noise, random, rgb, saturate, smoothstep, step, vec2,
}
import ../town/scenery { Prop }
import ./lens { Lens, relative_to, rounded_box }

const lamplight = rgb(0.55, 0.75, 1)
const window_light = rgb(1, 0.55, 0.2)

// The direction that shadows fall in.
const moonfall = vec2(0.6, 0.8)

// How far a prop's light reaches, in meters.
const glow_reach: F32 = 9

pub fn quad(prop: Prop) -> Quad { prop.body.quad(2.5, 2.5) }

// The color is premultiplied, and includes a shadow. `light` is what falls on this place.
pub fn color_at(pixel: g.Fragment, prop: Prop, moonlight: Rgb, light: Rgb, lens: Lens) -> Rgba {
  offset = pixel.position_2d() - prop.body.center
  at = relative_to(prop.body.heading, offset)
  edge = edge_of(prop, at)
  color = match prop.kind {
    :building => roof(prop, at, edge, moonlight, lens)
    :tree => foliage(prop, offset, edge) * moonlight.mix(light, 0.6)
    :lamp => lamplight * 1.2
  }

  shadow_edge = edge_of(prop, relative_to(prop.body.heading, offset - moonfall * 1.1))
  shadow = if prop.kind == :lamp { 0 } else { smoothstep(0.9, -0.7, shadow_edge) * 0.65 }
  (color * lens.inside(edge)).with_alpha(max(lens.inside(edge), shadow))
}

fn edge_of(prop: Prop, at: Vec2) -> F32 {
  match prop.kind {
    :building => rounded_box(at, prop.body.half_size, 0.2)
    :tree =>
      at.length() - prop.body.half_size.x * (0.75 + 0.3 * noise(at * 1.1 + vec2(prop.seed * 90, 0)))
    :lamp => at.length() - 0.2
  }
}

fn foliage(prop: Prop, offset: Vec2, edge: F32) -> Rgb {
  leaves =
    noise((prop.body.center + offset) * 1.5) * 0.6 + noise((prop.body.center + offset) * 4) * 0.4
  facing_moon = saturate(0.55 - offset.dot(moonfall) / prop.body.half_size.x * 0.55)
  rgb(0.07, 0.34, 0.17).mix(rgb(0.3, 0.42, 0.1), prop.seed)
    * (0.12 + facing_moon * leaves * (1.3 - edge * 0.25))
}

fn roof(prop: Prop, at: Vec2, edge: F32, moonlight: Rgb, lens: Lens) -> Rgb {
  if prop.seed < 0.35 { return pitched_roof(prop, at, moonlight, lens) }

  moonward = relative_to(prop.body.heading, moonfall)
  parapet_shadow =
    smoothstep(-0.9, -0.3, rounded_box(at - moonward * 0.55, prop.body.half_size, 0.2))
  felt = rgb(0.2, 0.19, 0.2).mix(rgb(0.3, 0.21, 0.17), fract(prop.seed * 37))
  deck = felt * ((0.85 + noise(at * 0.7) * 0.3) * (1 - parapet_shadow * 0.5))
  (fitting, coverage) = fittings(prop, at, moonlight, lens)
  (felt * 1.9).mix(deck, lens.inside(edge + 0.35)).times(moonlight).mix(fitting, coverage)
}

fn pitched_roof(prop: Prop, at: Vec2, moonlight: Rgb, lens: Lens) -> Rgb {
  to_eaves = prop.body.half_size - at.map(part => part.abs())
  downhill = if to_eaves.x < to_eaves.y { vec2(at.x.sign(), 0) } else { vec2(0, at.y.sign()) }
  facing_moon = 0.95 - downhill.dot(relative_to(prop.body.heading, moonfall)) * 0.55
  courses = 1 - lens.lines(min(to_eaves.x, to_eaves.y), 0.7, 0.12) * 0.45
  tiles = rgb(0.62, 0.22, 0.11).mix(rgb(0.24, 0.22, 0.22), step(0.2, prop.seed))
  skylight = lens.inside(rounded_box(at - vec2(prop.seed * 10 - 2, 2.2), vec2(0.4, 0.55), 0.05))
  (tiles * moonlight * (facing_moon * courses)).mix(
    window_light * 0.6,
    skylight * step(0.4, fract(prop.seed * 53)),
  )
}

// A flat roof is divided into bays, and each may have a skylight, a solar panel or a vent. Returns
// its color, and how much of the pixel it covers.
fn fittings(prop: Prop, at: Vec2, moonlight: Rgb, lens: Lens) -> (Rgb, F32) {
  inner = prop.body.half_size - vec2(0.9, 0.9)
  bay_size = inner * 2 / (inner / 1.3).map(bays => max(bays.floor(), 1))
  bay = ((at + inner) / bay_size).map(part => part.floor())
  in_bay = at + inner - (bay + vec2(0.5, 0.5)) * bay_size
  dice = random((prop.seed * 9000 + bay.x * 17 + bay.y * 131).to_int_clamped(-1000, 20_000))
  is_inside = step(rounded_box(at, inner, 0), 0)
  if dice < 0.13 {
    panes = 1 - max(lens.line(in_bay.x, 0.12), lens.line(in_bay.y, 0.12)) * 0.8
    (
      window_light * (panes * (0.08 + dice * 4)),
      lens.inside(rounded_box(in_bay, vec2(0.75, 0.6), 0.05)) * is_inside,
    )
  } else if dice < 0.22 {
    fan = lens.inside(in_bay.length() - 0.35)
    (
      moonlight * gray(0.55 - fan * 0.45),
      lens.inside(rounded_box(in_bay, vec2(0.55, 0.55), 0.08)) * is_inside,
    )
  } else if prop.seed > 0.72 and bay.y < 2 {
    cells = lens.lines(in_bay.x, 0.55, 0.06)
    (
      moonlight * rgb(0.06, 0.13, 0.24) * (1 + cells * 2),
      lens.inside(rounded_box(in_bay, bay_size * 0.44, 0)) * is_inside,
    )
  } else {
    (black, 0)
  }
}

pub fn glow_quad(prop: Prop) -> Quad {
  if prop.kind == :tree {
    Quad.square(prop.body.center, 0)
  } else {
    prop.body.quad(glow_reach, glow_reach)
  }
}

// The light that a lamp or a building's windows throw on the ground.
pub fn glow_at(pixel: g.Fragment, prop: Prop) -> Rgba {
  at = relative_to(prop.body.heading, pixel.position_2d() - prop.body.center)
  falloff = smoothstep(glow_reach, -2, rounded_box(at, prop.body.half_size, 0.2))
  if prop.kind == :lamp { return lamplight.with_alpha(falloff.powi(3) * 0.5) }

  windows = noise(at * 0.35 + vec2(prop.seed * 70, 0)).powi(2)
  window_light.with_alpha(falloff.powi(5) * windows * fract(prop.seed * 11) * 1.6)
}
