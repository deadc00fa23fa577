// There are two rings. A `WaitingRing` fills up around whoever is waiting for a booking, and throbs
// once they're past the limit. A thinner `BookedRing` drains around whoever stands behind their
// line with a booking.
import graphics as g
import math { tau }
import shading { Quad, Rgb, Rgba, Vec2, fract, gray, rgb, saturate, step }
import ../rules/motion { stop_line }
import ../town/traveler { Traveler }
import ../world { World }
import ./figures { own_color }
import ./lens { Lens }

const alarm = rgb(1.5, 0.05, 0.03)

// In meters.
const ripple_reach: F32 = 4

// `waited` is 1 at the limit.
pub data WaitingRing { center: Vec2, radius: F32, waited: F32, opacity: F32 }

fn circle_around(traveler: Traveler, share: F32) -> (Vec2, F32) {
  (radius, from_nose): (F32, F32) = if traveler.kind() == :walker { (1.3, 0.5) } else { (2.9, 2.2) }
  (traveler.course.point_at(traveler.along(share) - from_nose), radius)
}

// The share of a clockwise turn from the top.
fn turn_to(offset: Vec2) -> F32 { fract(offset.x.atan2(-offset.y) / tau) }

pub fn waiting_rings_in(world: World) -> List<WaitingRing> {
  desk = world.traffic.desk
  world.traffic.travelers.filter_map(traveler => {
    ticks = world.now() - F32(try desk.waiting.get(traveler.id()))
    (center, radius) = circle_around(traveler, world.share)
    WaitingRing {
      center,
      radius,
      waited: ticks / F32(max(desk.wait_limit, 1)),
      opacity: saturate(ticks / 4),
    }
  })
}

pub fn WaitingRing.quad(self) -> Quad { Quad.square(@center, @radius + ripple_reach) }

pub fn WaitingRing.color_at(self, pixel: g.Fragment, now: F32, lens: Lens) -> Rgba {
  offset = pixel.position_2d() - @center
  past_ring = offset.length() - @radius
  if @waited > 1 {
    spread = fract(now / 9)
    ripple = lens.line(past_ring - spread * (ripple_reach - 0.3), 0.2) * (1 - spread).powi(2)
    return alarm.with_alpha(max(lens.line(past_ring, 0.3), ripple))
  }

  filled = step(turn_to(offset), @waited)
  color = gray(1.1).mix(alarm, saturate(@waited).powi(4) * 0.7)
  color.with_alpha(lens.line(past_ring, 0.2) * (0.1 + 0.9 * filled) * @opacity)
}

// `left` runs from 1 at the booking to 0 as the traveler passes the line.
pub data BookedRing { center: Vec2, radius: F32, left: F32, color: Rgb }

pub fn booked_rings_in(world: World) -> List<BookedRing> {
  world.traffic.travelers.filter_map(traveler => {
    booking = traveler.journey.booking else return none
    if traveler.journey.motion.speed > 0 or traveler.at() > stop_line { return none }
    ticks_to_line = booking.plan.motions.partition_point(motion => motion.at <= stop_line) - 1
    (center, radius) = circle_around(traveler, world.share)
    left = 1 - (world.now() - F32(booking.plan.start)) / F32(ticks_to_line)
    BookedRing { center, radius, left, color: own_color(traveler) }
  })
}

pub fn BookedRing.quad(self) -> Quad { Quad.square(@center, @radius + 1) }

// Some roads' colors are close to the alarm's, so this is dashed as well as thin.
pub fn BookedRing.color_at(self, pixel: g.Fragment, lens: Lens) -> Rgba {
  offset = pixel.position_2d() - @center
  (turn, length) = (turn_to(offset), tau * @radius)
  dash = length / (@radius * 5.5).round()
  dashes = 1 - lens.lines(turn * length, dash, dash * 0.35)
  coverage = lens.line(offset.length() - @radius, 0.11) * dashes * step(turn, @left)
  (@color * 2).with_alpha(coverage)
}
