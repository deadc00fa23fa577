// The last stage of the picture, where bright things glow and light is squeezed onto the screen.
import graphics as g
import shading { Rgb, Vec2, black, exp, transparent, vec2 }

// The glow is worked out on a picture that's this many texels high, so it looks alike in any
// window.
const glow_height = 180

fn blurred(
  edit frame: g.Frame,
  source: g.Texture,
  size: (g.Extent, g.Extent),
  step: Vec2,
) -> g.Texture {
  frame.render_to_texture(size.0, size.1, transparent, (edit pass) => pass.fill(pixel => {
    var sum = black
    for k in -6..7 {
      sum += pixel.sample(source, pixel.uv + step * F32(k)).rgb() * exp(-F32(k * k) / 14)
    }

    sum / 6.54
  }))
}

// Dark colors keep their contrast, and bright ones fade gently toward white.
fn exposed(light: Rgb) -> Rgb {
  spill = max(max(light.r, light.g), light.b).powi(2) * 0.035
  light.map(amount => 1 - exp(-(amount + spill) * 1.25))
}

pub fn develop(take frame: g.Frame, scene: g.Texture) {
  width = (glow_height * frame.width / frame.height).clamp(1, 1024)
  (across, down) = (vec2(1 / F32(width), 0), vec2(0, 1 / F32(glow_height)))
  smeared = blurred(edit frame, scene, (width, glow_height * 3), across * 0.5)
  near = blurred(edit frame, smeared, (width, glow_height), down * 0.5)
  spread = blurred(edit frame, near, (width, glow_height), across * 2.5)
  far = blurred(edit frame, spread, (width, glow_height), down * 2.5)
  frame.render_to_screen(black, (edit pass) => pass.fill(pixel => {
    glow = pixel.sample(near, pixel.uv).rgb() * 0.2 + pixel.sample(far, pixel.uv).rgb() * 0.16
    vignette = 1.05 - (pixel.uv - vec2(0.5, 0.5)).length_squared() * 1.1
    exposed((pixel.sample(scene, pixel.uv).rgb() + glow) * vignette)
  }))
}
