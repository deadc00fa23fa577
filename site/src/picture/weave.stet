// How the threads of the long exposure shine, and how they part around a walker.
import graphics as g
import shading { Quad, Rgb, Rgba, exp, mix, rgba, saturate, smoothstep, sqrt }
import ../exposure { Stitch, exposure_ticks, unraveling_ticks }
import ./figures { Figure, lantern }
import ./lens { Lens, relative_to }

// A new booking shoots out along its path, this many times faster than its traveler will.
const reveal_speed: F32 = 14

// In meters.
const thread_width: F32 = 0.075
const halo_width: F32 = 0.55
const opening_radius: F32 = 2.6
const parting_reach: F32 = 7

// Stitches meet end to end, so that no place gets its light twice.
pub fn track_quad(stitch: Stitch, now: F32, lens: Lens) -> Quad {
  half = (stitch.to - stitch.from) / 2
  reach = (if stitch.to_tick > now - 15 { halo_width } else { thread_width }) + lens.pixel
  Quad {
    center: stitch.from + half,
    across: half,
    down: half.normalize_or_zero().perpendicular() * reach,
  }
}

// How much of a stitch has been revealed and not yet voided, and how much it flashes on arrival.
fn presence(stitch: Stitch, tick: F32, now: F32) -> (F32, F32) {
  since_reveal = now - stitch.granted - (tick - stitch.granted) / reveal_speed
  remaining = saturate(1 - (now - stitch.voided) / unraveling_ticks)
  (smoothstep(0, 0.3, since_reveal) * remaining, exp(-max(since_reveal, 0) * 0.7))
}

pub fn track_color(pixel: g.Fragment, stitch: Stitch, now: F32, lens: Lens) -> Rgba {
  heading = (stitch.to - stitch.from).normalize_or_zero()
  offset = relative_to(heading, pixel.position_2d() - stitch.from).y
  tick = mix(stitch.from_tick, stitch.to_tick, pixel.uv.x)
  (shown, flash) = presence(stitch, tick, now)

  // The path ahead is brightest just before the traveler, who then leaves a short streak.
  promise = if tick > now {
    0.2 + 1.5 * exp((now - tick) / 12) + flash
  } else {
    1.4 * exp((tick - now) / 3.5)
  }

  memory = saturate(1 - (now - tick) / exposure_ticks).powi(2) * 0.36 * stitch.strength
  live = promise * saturate(stitch.strength * 6)
  core = lens.line(offset, thread_width) * (memory + live * 1.5)
  halo = smoothstep(halo_width, 0, offset.abs()).powi(2) * live * 0.11
  (stitch.color * (core + halo)).with_alpha(shown)
}

pub fn footstep_quad(stitch: Stitch) -> Quad { Quad.square(stitch.to, 0.5) }

// A walker's booking is a line of stepping stones, which go out a while after they're trodden on.
pub fn footstep_color(pixel: g.Fragment, stitch: Stitch, now: F32, lens: Lens) -> Rgba {
  (shown, flash) = presence(stitch, stitch.to_tick, now)
  lead = stitch.to_tick - now
  glow = if lead > 0 { 0.55 + exp(-lead / 30) + flash } else { 0.5 * exp(lead / 40) }
  dot = lens.inside((pixel.position_2d() - stitch.to).length() - 0.11)
  (lantern * (glow * dot)).with_alpha(shown)
}

pub fn parting_quad(walker: Figure) -> Quad { Quad.square(walker.center, parting_reach) }

// The threads flow around a walker as a stream does around a stone. Red and green say how far the
// picture has been pushed here, and blue how much of it is cleared away.
pub fn parting_at(pixel: g.Fragment, walker: Figure) -> Rgba {
  offset = pixel.position_2d() - walker.center
  (distance, radius) =
    (offset.length(), opening_radius * mix(0.45, 1, walker.crossing) * walker.opacity)
  source = sqrt(max(distance * distance - radius * radius, 0))
  push = offset.normalize_or_zero()
    * ((distance - source) * smoothstep(parting_reach, opening_radius, distance))
  rgba(push.x, push.y, smoothstep(radius + 0.15, radius - 0.05, distance), 0)
}

// How much of this pixel is in the opening around a walker.
pub fn cleared(pixel: g.Fragment, parting: g.Texture) -> F32 {
  saturate(pixel.sample(parting, pixel.uv).b)
}

// The woven picture at this pixel, once the walkers have pushed it aside.
pub fn parted(pixel: g.Fragment, threads: g.Texture, parting: g.Texture, lens: Lens) -> Rgb {
  pushed = pixel.sample(parting, pixel.uv)
  pixel.sample(threads, lens.uv(pixel.position_2d() - pushed.rg())).rgb() * saturate(1 - pushed.b)
}
