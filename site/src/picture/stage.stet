// Draws the world, from the ground up.
import browser
import gpu
import graphics as g
import shading { rgb, transparent }
import ../exposure { Exposure, Stitch }
import ../rules/ledger { Tick }
import ../town/layout { Layout, RoadName }
import ../world { World }
import ./figures { Figure, figures_in }
import ./film
import ./ground { Ground }
import ./highlight { Highlight }
import ./lens { Lens }
import ./rings { rings_in }
import ./tiles { Tile, tiles_in }
import ./weave

const moonlight = rgb(0.05, 0.07, 0.14)

type Threads { edition: Int, tracks: gpu.Buffer<Stitch>, footsteps: gpu.Buffer<Stitch> }

fn Threads.new(exposure: Exposure) -> Threads {
  (tracks, footsteps) = (gpu.Buffer.of(exposure.tracks), gpu.Buffer.of(exposure.footsteps))
  Threads { edition: exposure.edition, tracks, footsteps }
}

// The parts of the world that change too seldom to be worth sending to the GPU for every frame.
pub type Stage {
  layout: Layout,
  ground: Ground,
  threads: Threads,
  tiles: gpu.Buffer<Tile>,
  tiles_tick: Tick,
}

pub fn Stage.new(world: World) -> Stage {
  junction = world.traffic.junction
  Stage {
    layout: junction.layout,
    ground: Ground(junction),
    threads: Threads(world.exposure),
    tiles: gpu.Buffer.of(tiles_in(world.traffic)),
    tiles_tick: world.traffic.desk.now,
  }
}

pub fn Stage.catch_up(edit self, world: World) {
  if not @layout.has_shape_of(world.traffic.junction.layout) { self = Stage(world) }
  if @threads.edition != world.exposure.edition { @threads = Threads(world.exposure) }
  if @tiles_tick != world.traffic.desk.now {
    (@tiles, @tiles_tick) = (gpu.Buffer.of(tiles_in(world.traffic)), world.traffic.desk.now)
  }
}

// `reach` is how many meters the window shows around the middle.
pub data Framing { reach: F32, highlighted: RoadName?, shows_squares: Bool = true }

pub fn Stage.draw(self, world: World, canvas: HTMLCanvasElement, framing: Framing) {
  var frame = g.Frame.new(canvas)
  (lens, now) = (Lens(framing.reach, frame.width, frame.height), world.now())
  everyone = figures_in(world)
  figures = gpu.Buffer.of(everyone)
  light = @draw_light(edit frame, lens, figures)
  threads = @draw_threads(edit frame, lens, now)
  parting = draw_parting(edit frame, lens, everyone.filter(figure => figure.kind == :walker))
  highlight = Highlight.of(world.traffic.junction, framing.highlighted)

  scene = frame.render_to_texture(frame.width, frame.height, transparent, (edit pass) => {
    pass.camera = lens.camera
    pass.fill(pixel => {
      lit_ground = @ground.color_at(pixel, lens) * pixel.sample(light, pixel.uv).rgb()
      lit_ground
        + highlight.light_at(pixel.position_2d(), lens)
        + weave.parted(pixel, threads, parting, lens)
    })

    if framing.shows_squares {
      pass.draw_quads(
        @tiles,
        :add,
        tile => tile.quad(),
        (pixel, tile) => tile.color_at(pixel, now, lens),
      )
    }

    pass.draw_quads(
      @threads.footsteps,
      :add,
      step => weave.footstep_quad(step),
      (pixel, step) => weave.footstep_color(pixel, step, now, lens),
    )
    pass.draw_quads(
      figures,
      :premultiplied,
      each => each.quad(),
      (pixel, each) => each.color_at(pixel, lens.read(pixel, light), lens),
    )
    pass.draw_quads(
      gpu.Buffer.of(rings_in(world)),
      :add,
      ring => ring.quad(),
      (pixel, ring) => ring.color_at(pixel, now, lens),
    )
  })

  film.develop(frame, scene)
}

// The light that falls on each place. It's soft, so half as many pixels each way will do.
fn Stage.draw_light(
  self,
  edit frame: g.Frame,
  lens: Lens,
  figures: gpu.Buffer<Figure>,
) -> g.Texture {
  (width, height) = (max(frame.width / 2, 1), max(frame.height / 2, 1))
  frame.render_to_texture(width, height, moonlight.opaque(), (edit pass) => {
    pass.camera = lens.camera
    pass.draw_quads(figures, :add, each => each.beam_quad(), (pixel, each) => each.beam_at(pixel))
  })
}

fn Stage.draw_threads(self, edit frame: g.Frame, lens: Lens, now: F32) -> g.Texture {
  frame.render_to_texture(frame.width, frame.height, transparent, (edit pass) => {
    pass.camera = lens.camera
    pass.draw_quads(
      @threads.tracks,
      :add,
      stitch => weave.track_quad(stitch, now, lens),
      (pixel, stitch) => weave.track_color(pixel, stitch, now, lens),
    )
  })
}

fn draw_parting(edit frame: g.Frame, lens: Lens, walkers: [Figure]) -> g.Texture {
  frame.render_to_texture(frame.width, frame.height, transparent, (edit pass) => {
    pass.camera = lens.camera
    pass.draw_quads(
      gpu.Buffer.of(walkers),
      :sum,
      walker => weave.parting_quad(walker),
      (pixel, walker) => weave.parting_at(pixel, walker),
    )
  })
}
