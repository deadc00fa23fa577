// The glowing curbs of the road that the viewer is pointing at or has chosen.
import shading { Rgb, Vec2, black, exp, smoothstep, srgb, vec2 }
import ../town/junction { Junction, half_width, outward }
import ../town/layout { RoadName }
import ./lens { Lens, relative_to }

pub data Highlight { outward: Vec2, mouth: F32, half_width: F32, color: Rgb }

pub fn Highlight.of(junction: Junction, name: RoadName?) -> Highlight {
  road = junction.layout.roads.first_where(each => each.name == name)
    else return Highlight { outward: vec2(1, 0), mouth: 0, half_width: 0, color: black }
  Highlight {
    outward: outward(road),
    mouth: junction.radius,
    half_width: half_width(road),
    color: srgb(road.name.hex),
  }
}

pub fn Highlight.light_at(self, at: Vec2, lens: Lens) -> Rgb {
  on_road = relative_to(@outward, at)
  past_curb = on_road.y.abs() - @half_width
  glow = lens.line(past_curb, 0.22) * 0.9 + exp(-past_curb.abs() * 0.9) * 0.07
  @color * (glow * smoothstep(@mouth - 1, @mouth + 5, on_road.x))
}
