// Draws the world, from the ground up.
import browser
import gpu
import graphics as g
import shading { rgb, transparent }
import ../town/junction { Junction }
import ../world { World }
import ./figures { Figure }
import ./film
import ./ground { Ground }
import ./lens { Lens }

const moonlight = rgb(0.075, 0.105, 0.2)

// What's kept on the GPU from one frame to the next, and the junction that it was made for.
pub type Stage { junction: Junction, ground: Ground }

pub fn Stage.new(world: World) -> Stage {
  Stage { junction: world.traffic.junction, ground: Ground(world.traffic.junction) }
}

// `reach` is how many meters the window shows around the middle.
pub fn Stage.draw(self, world: World, canvas: HTMLCanvasElement, reach: F32) {
  var frame = g.Frame.new(canvas)
  lens = Lens(reach, frame.width, frame.height)
  figures = gpu.Buffer.of(world.traffic.travelers.map(traveler => Figure.of(traveler, world.share)))
  (half_width, half_height) = (max(frame.width / 2, 1), max(frame.height / 2, 1))

  light = frame.render_to_texture(half_width, half_height, moonlight.opaque(), (edit pass) => {
    pass.camera = lens.camera
    pass.draw_quads(figures, :add, each => each.beam_quad(), (pixel, each) => each.beam_at(pixel))
  })

  scene = frame.render_to_texture(frame.width, frame.height, transparent, (edit pass) => {
    pass.camera = lens.camera
    pass.fill(pixel => @ground.color_at(pixel, lens) * pixel.sample(light, pixel.uv).rgb())
    pass.draw_quads(
      figures,
      :premultiplied,
      each => each.quad(),
      (pixel, each) => {
        each.color_at(pixel, pixel.sample(light, lens.uv(pixel.position_2d())).rgb(), lens)
      },
    )
  })

  film.develop(frame, scene)
}
