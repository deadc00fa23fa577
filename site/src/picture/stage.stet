// Draws the world, from the ground up.
import browser
import gpu
import graphics as g
import shading { rgb, transparent }
import ../exposure { Exposure, Stitch }
import ../rules/ledger { Tick }
import ../town/junction { Junction }
import ../town/layout { Layout, RoadName }
import ../town/scenery { Prop, scenery_of }
import ../town/traffic { Traffic }
import ../world { World }
import ./city
import ./figures { Figure, figures_in }
import ./film
import ./ground { Ground }
import ./highlight { Highlight }
import ./lens { Lens }
import ./rings { BookedRing, WaitingRing, booked_rings_in, waiting_rings_in }
import ./tiles { Tile, tiles_in }
import ./weave

const moonlight = rgb(0.05, 0.07, 0.14)

// Each of these three remembers what it was made from, to tell when it's out of date.
type Backdrop { layout: Layout, ground: Ground, props: gpu.Buffer<Prop> }
type Threads { edition: Int, tracks: gpu.Buffer<Stitch>, footsteps: gpu.Buffer<Stitch> }
type Floor { tick: Tick, tiles: gpu.Buffer<Tile> }

fn Backdrop.new(junction: Junction) -> Backdrop {
  props = gpu.Buffer.of(scenery_of(junction))
  Backdrop { layout: junction.layout, ground: Ground(junction), props }
}

fn Threads.new(exposure: Exposure) -> Threads {
  (tracks, footsteps) = (gpu.Buffer.of(exposure.tracks), gpu.Buffer.of(exposure.footsteps))
  Threads { edition: exposure.edition, tracks, footsteps }
}

fn Floor.new(traffic: Traffic) -> Floor {
  Floor { tick: traffic.desk.now, tiles: gpu.Buffer.of(tiles_in(traffic)) }
}

// The parts of the world that change too seldom to be worth sending to the GPU for every frame.
pub type Stage { backdrop: Backdrop, threads: Threads, floor: Floor }

pub fn Stage.new(world: World) -> Stage {
  Stage {
    backdrop: Backdrop(world.traffic.junction),
    threads: Threads(world.exposure),
    floor: Floor(world.traffic),
  }
}

pub fn Stage.catch_up(edit self, world: World) {
  junction = world.traffic.junction
  is_new_shape = not @backdrop.layout.has_shape_of(junction.layout)
  if is_new_shape { @backdrop = Backdrop(junction) }
  if @threads.edition != world.exposure.edition { @threads = Threads(world.exposure) }

  // A change of shape voids the bookings without waiting for a tick.
  if is_new_shape or @floor.tick != world.traffic.desk.now { @floor = Floor(world.traffic) }
}

// `reach` is how many meters the window shows around the middle.
pub data Framing { reach: F32, highlighted: RoadName?, shows_squares: Bool }

pub fn Stage.draw(self, world: World, canvas: HTMLCanvasElement, framing: Framing) {
  var frame = g.Frame.new(canvas)
  (lens, now) = (Lens(framing.reach, frame.width, frame.height), world.now())
  everyone = figures_in(world)
  figures = gpu.Buffer.of(everyone)
  light = @draw_light(edit frame, lens, figures)
  threads = @draw_threads(edit frame, lens, now)
  parting = draw_parting(edit frame, lens, everyone.filter(figure => figure.kind == :walker))
  highlight = Highlight.of(world.traffic.junction, framing.highlighted)

  scene = frame.render_to_texture(frame.width, frame.height, transparent, (edit pass) => {
    pass.camera = lens.camera
    @draw_backdrop(edit pass, lens, light, highlight)
    pass.fill_with_alpha(:add, pixel => weave.parted(pixel, threads, parting, lens).opaque())
    if @backdrop.layout.crosswalks_are_on { @draw_crosswalks(edit pass, lens, light, parting) }
    @draw_bookings(edit pass, lens, now, framing.shows_squares)
    draw_travelers(edit pass, lens, light, figures)
    draw_booked_rings(edit pass, lens, booked_rings_in(world))
    draw_waiting_rings(edit pass, lens, now, waiting_rings_in(world))
  })

  film.develop(frame, scene)
}

// The light that falls on each place. It's soft, so half as many pixels each way will do.
fn Stage.draw_light(
  self,
  edit frame: g.Frame,
  lens: Lens,
  figures: gpu.Buffer<Figure>,
) -> g.Texture {
  (width, height) = (max(frame.width / 2, 1), max(frame.height / 2, 1))
  frame.render_to_texture(width, height, moonlight.opaque(), (edit pass) => {
    pass.camera = lens.camera
    pass.draw_quads(
      @backdrop.props,
      :add,
      prop => city.glow_quad(prop),
      (pixel, prop) => city.glow_at(pixel, prop),
    )
    pass.draw_quads(figures, :add, each => each.beam_quad(), (pixel, each) => each.beam_at(pixel))
  })
}

fn Stage.draw_threads(self, edit frame: g.Frame, lens: Lens, now: F32) -> g.Texture {
  frame.render_to_texture(frame.width, frame.height, transparent, (edit pass) => {
    pass.camera = lens.camera
    pass.draw_quads(
      @threads.tracks,
      :add,
      stitch => weave.track_quad(stitch, now, lens),
      (pixel, stitch) => weave.track_color(pixel, stitch, now, lens),
    )
  })
}

fn draw_parting(edit frame: g.Frame, lens: Lens, walkers: [Figure]) -> g.Texture {
  frame.render_to_texture(frame.width, frame.height, transparent, (edit pass) => {
    pass.camera = lens.camera
    pass.draw_quads(
      gpu.Buffer.of(walkers),
      :sum,
      walker => weave.parting_quad(walker),
      (pixel, walker) => weave.parting_at(pixel, walker),
    )
  })
}

fn Stage.draw_backdrop(
  self,
  edit pass: g.RenderPass,
  lens: Lens,
  light: g.Texture,
  highlight: Highlight,
) {
  pass.fill(pixel => {
    @backdrop.ground.color_at(pixel.position_2d(), lens) * lens.read(pixel, light)
      + highlight.light_at(pixel.position_2d(), lens)
  })

  pass.draw_quads(
    @backdrop.props,
    :premultiplied,
    prop => city.quad(prop),
    (pixel, prop) => city.color_at(pixel, prop, moonlight, lens.read(pixel, light), lens),
  )
}

fn Stage.draw_crosswalks(
  self,
  edit pass: g.RenderPass,
  lens: Lens,
  light: g.Texture,
  parting: g.Texture,
) {
  pass.fill_with_alpha(:premultiplied, pixel => {
    near_walker = weave.cleared(pixel, parting)
    @backdrop.ground.crosswalk_at(pixel.position_2d(), lens.read(pixel, light), near_walker, lens)
  })
}

fn Stage.draw_bookings(self, edit pass: g.RenderPass, lens: Lens, now: F32, shows_squares: Bool) {
  if shows_squares {
    pass.draw_quads(
      @floor.tiles,
      :add,
      tile => tile.quad(),
      (pixel, tile) => tile.color_at(pixel, now, lens),
    )
  }

  pass.draw_quads(
    @threads.footsteps,
    :add,
    step => weave.footstep_quad(step),
    (pixel, step) => weave.footstep_color(pixel, step, now, lens),
  )
}

fn draw_travelers(
  edit pass: g.RenderPass,
  lens: Lens,
  light: g.Texture,
  figures: gpu.Buffer<Figure>,
) {
  pass.draw_quads(
    figures,
    :premultiplied,
    each => each.quad(),
    (pixel, each) => each.color_at(pixel, lens.read(pixel, light), lens),
  )
}

fn draw_waiting_rings(edit pass: g.RenderPass, lens: Lens, now: F32, rings: [WaitingRing]) {
  pass.draw_quads(
    gpu.Buffer.of(rings),
    :alpha,
    ring => ring.quad(),
    (pixel, ring) => ring.color_at(pixel, now, lens),
  )
}

fn draw_booked_rings(edit pass: g.RenderPass, lens: Lens, rings: [BookedRing]) {
  pass.draw_quads(
    gpu.Buffer.of(rings),
    :alpha,
    ring => ring.quad(),
    (pixel, ring) => ring.color_at(pixel, lens),
  )
}
