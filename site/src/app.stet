// The page. It runs the world in real time, and draws it on each frame.
import browser
import gpu
import graphics
import widgets/toasts
import widgets/tooltips
import ./camera
import ./controls
import ./panels/road_card { RoadCard }
import ./panels/title_card { TitleCard }
import ./panels/toolbar
import ./picture/stage { Framing, Stage }
import ./pointer
import ./tally { Report }
import ./town/errands { Errand }
import ./town/layout { Layout }
import ./world { World }

// A hidden tab gets no frames, and the town sleeps through a gap that's longer than this.
const longest_frame_seconds = 0.25

var screen: HTMLCanvasElement? = none
var has_gpu: Bool? = none
var gpus_found = 0
var report: Report? = none

// A browser may take its GPU away, as after a long sleep, and then have none for a while.
task find_gpu {
  loop {
    @has_gpu = await gpu.start()
    if @has_gpu == true {
      @gpus_found += 1
      await gpu.lost()
      @has_gpu = none
    }

    await sleep(2s)
  }
}

// The town outlasts any one GPU, and sleeps while there's none.
task play {
  run while @gpus_found > 0 and @screen is some(canvas)

  var world = World(controls.layout, controls.wait_limit)
  loop {
    while @has_gpu != true { _ = await Window.next_frame() }
    await play_until_gpu_is_lost(edit world, canvas)
  }
}

fn play_until_gpu_is_lost(edit world: World, canvas: HTMLCanvasElement) {
  gpu_number = @gpus_found
  var stage = Stage(world)
  var last_frame = await Window.next_frame()
  loop {
    now = await Window.next_frame()

    // A hidden tab may lose one GPU and find another between two frames.
    if @has_gpu != true or @gpus_found != gpu_number { return }
    seconds = F32(min((now - last_frame) / 1000.0, longest_frame_seconds))
    last_frame = now
    follow_controls(edit world, seconds)
    @report = world.report()

    camera.glide(seconds)
    graphics.resize_to_display(canvas)
    stage.catch_up(world)
    stage.draw(world, canvas, framing())
  }
}

fn follow_controls(edit world: World, seconds: F32) {
  world.arrange(controls.layout, controls.wait_limit, pointer.is_holding_road)
  for errand in controls.take_errands() {
    if not world.send(errand) { toasts.show(why_nobody_set_out(errand, controls.layout)) }
  }

  // Nothing fades in a paused town, so an old junction's picture would lie across the new one.
  if controls.is_paused { world.finish_fading() }
  world.run_for(seconds * controls.pace)
}

fn why_nobody_set_out(errand: Errand, layout: Layout) -> Str {
  if errand is not :bus(_) and layout.crosswalks_are_on and layout.open_crosswalks().is_empty() {
    "Every crosswalk is closed, so no walker can get across."
  } else if errand == :crowd and layout.cuts_walkers_off() {
    "Nobody in that crowd had both room to set out and an open way around."
  } else {
    "There's no room for anyone else to set out just now."
  }
}

fn framing() -> Framing {
  highlighted = pointer.hovered else controls.chosen
  Framing { reach: camera.reach, highlighted, shows_squares: controls.shows_squares }
}

view Page() {
  <main class="dark" on.keydown={toolbar.hear_key(event)}>
    <canvas
      role="img"
      aria-label="A junction at night, seen from above, where driverless cars thread through each other's streams."
      on.mount={@screen = element}
      class.over-road={pointer.hovered is not none}
      class.holding={pointer.is_holding_road}
      on.pointerdown={pointer.press(event)}
      on.pointermove={pointer.move(event)}
      on.pointerup={pointer.lift(event)}
      on.pointercancel={pointer.cancel(event)}
      on.pointerleave={pointer.leave()}
      // Or else the browser follows a finger's tap with a click, on the card that it has opened.
      on.touchend={event.prevent_default()}
      on.wheel={pointer.turn_wheel(event)}
    ></canvas>
    if @has_gpu == false {
      <p class="notice glass">"This page needs WebGPU."</p>
    } else {
      <TitleCard report={@report}/>
      if controls.chosen is some(name) and controls.layout.road(name) is some(road) {
        <RoadCard road={road}/>
      }
      <toolbar.Toolbar/>
    }
    <tooltips.Tooltips/>
    <toasts.ToastList/>
  </main>
}
