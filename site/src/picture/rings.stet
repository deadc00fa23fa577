// A ring fills up around whoever is waiting for a booking, and throbs once they're past the limit.
import graphics as g
import math { tau }
import shading { Quad, Rgba, Vec2, fract, gray, rgb, saturate, step }
import ../world { World }
import ./lens { Lens }

const alarm = rgb(1.5, 0.05, 0.03)

// In meters.
const ripple_reach: F32 = 4

// `waited` is 1 at the limit.
pub data Ring { center: Vec2, radius: F32, waited: F32, opacity: F32 }

pub fn rings_in(world: World) -> List<Ring> {
  desk = world.traffic.desk
  world.traffic.travelers.filter_map(traveler => {
    ticks = world.now() - F32(try desk.waiting.get(traveler.id()))
    (radius, from_nose): (F32, F32) = if traveler.kind() == :walker {
      (1.3, 0.5)
    } else {
      (2.9, 2.2)
    }

    Ring {
      center: traveler.course.point_at(traveler.along(world.share) - from_nose),
      radius,
      waited: ticks / F32(max(desk.wait_limit, 1)),
      opacity: saturate(ticks / 4),
    }
  })
}

pub fn Ring.quad(self) -> Quad { Quad.square(@center, @radius + ripple_reach) }

pub fn Ring.color_at(self, pixel: g.Fragment, now: F32, lens: Lens) -> Rgba {
  offset = pixel.position_2d() - @center
  past_ring = offset.length() - @radius
  if @waited > 1 {
    spread = fract(now / 9)
    ripple = lens.line(past_ring - spread * (ripple_reach - 0.3), 0.2) * (1 - spread).powi(2)
    return alarm.with_alpha(max(lens.line(past_ring, 0.3), ripple))
  }

  filled = step(fract(offset.x.atan2(-offset.y) / tau), @waited)
  color = gray(1.1).mix(alarm, saturate(@waited).powi(4) * 0.7)
  color.with_alpha(lens.line(past_ring, 0.2) * (0.1 + 0.9 * filled) * @opacity)
}
