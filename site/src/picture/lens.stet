// The part of the town that the window shows, and shapes for shaders to cut out with it.
import graphics as g
import shading { Camera2d, Rgb, Vec2, saturate, vec2 }

// `pixel` is the size of one in meters.
pub data Lens { camera: Camera2d, pixel: F32 }

// Shows the middle of the junction, and `reach` meters around it on the window's shorter side.
pub fn camera_for(reach: F32, width: F32, height: F32) -> Camera2d {
  size = vec2(width, height) * (2 * reach / max(min(width, height), 1))
  Camera2d { top_left: size * -0.5, size }
}

pub fn Lens.new(reach: F32, width: Int, height: Int) -> Lens {
  camera = camera_for(reach, F32(width), F32(height))
  Lens { camera, pixel: camera.size.y / F32(height) }
}

// Where a place on the ground is in a texture that covers the window.
pub fn Lens.uv(self, at: Vec2) -> Vec2 { (at - @camera.top_left) / @camera.size }

// What such a texture has at this pixel's place.
pub fn Lens.read(self, pixel: g.Fragment, texture: g.Texture) -> Rgb {
  pixel.sample(texture, @uv(pixel.position_2d())).rgb()
}

// How much of a pixel is inside a shape whose edge is this far away. Inside is negative.
pub fn Lens.inside(self, distance: F32) -> F32 { saturate(0.5 - distance / @pixel) }

// How much of a pixel a line covers. One that's thinner than a pixel is drawn fainter instead.
pub fn Lens.line(self, offset: F32, width: F32) -> F32 {
  @inside(offset.abs() - max(width, @pixel) / 2) * min(width / @pixel, 1)
}

// The same for lines that repeat, `spacing` apart.
pub fn Lens.lines(self, offset: F32, spacing: F32, width: F32) -> F32 {
  @line(offset - (offset / spacing).round() * spacing, width)
}

// The distance to a rectangle with round corners, whose middle is at the origin.
pub fn rounded_box(at: Vec2, half_size: Vec2, radius: F32) -> F32 {
  (x, y) = (at.x.abs() - half_size.x + radius, at.y.abs() - half_size.y + radius)
  vec2(max(x, 0), max(y, 0)).length() + min(max(x, y), 0) - radius
}

// An offset on the ground, as how far it is along a heading and to the right of it.
pub fn relative_to(heading: Vec2, offset: Vec2) -> Vec2 {
  vec2(heading.dot(offset), heading.cross(offset))
}
