// The squares that are booked for this instant and the next few, lit up on the asphalt.
import graphics as g
import shading { Quad, Rgb, Rgba, Vec2, saturate, smoothstep, vec2 }
import ../town/squares { center_of, square_size }
import ../town/traffic { Traffic }
import ./figures { own_color }
import ./lens { Lens, rounded_box }

// A square begins to glow this many ticks before its booking does.
const warning_ticks = 6

pub data Tile { center: Vec2, from: F32, until: F32, color: Rgb }

// The tiles that show at any time during the tick that has just been run.
pub fn tiles_in(traffic: Traffic) -> List<Tile> {
  now = traffic.desk.now
  var tiles = List<Tile>()
  for traveler in traffic.travelers {
    booking = traveler.journey.booking else continue
    color = own_color(traveler)
    for hold in booking.holds {
      if hold.from > now + warning_ticks or hold.until < now - 1 { continue }
      center = center_of(hold.square)
      tiles.push(Tile { center, from: F32(hold.from), until: F32(hold.until), color })
    }
  }

  tiles
}

pub fn Tile.quad(self) -> Quad { Quad.square(@center, square_size / 2) }

pub fn Tile.color_at(self, pixel: g.Fragment, now: F32, lens: Lens) -> Rgba {
  warning = saturate(1 - (@from - now) / warning_ticks).powi(2)
  glow = (warning * 0.4 + smoothstep(@from - 0.4, @from, now) * 0.6) * saturate(@until + 0.6 - now)
  edge = rounded_box(pixel.position_2d() - @center, vec2(square_size, square_size) * 0.38, 0.04)
  @color.with_alpha(lens.inside(edge) * glow * 0.5)
}
