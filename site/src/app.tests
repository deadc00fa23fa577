// These tests open the page with a GPU and look at its picture. The town always starts the same
// way, so a second copy of it says where to look.
import shading { Vec2, vec2 }
import test_tabs { BrowserTab, TestColor, css, open_blank_tab, open_tab, wait }
import ./picture/figures { Figure }
import ./picture/lens { Lens }
import ./town/junction { place_on }

const width = 960
const height = 600

fn open_town() -> BrowserTab {
  tab = open_blank_tab()
  tab.add_gpu()
  tab.resize(width, height)
  tab.visit("/")
  wait(40ms)
  tab
}

fn first_world() -> World { World(Preset.five_ways.layout(), 60, 1) }

// Where a place on the ground is in the window.
fn on_screen(world: World, at: Vec2) -> Vec2 {
  Lens(world.traffic.junction.radius + 20, width, height).uv(at) * vec2(F32(width), F32(height))
}

fn color_on(tab: BrowserTab, world: World, at: Vec2) -> TestColor {
  spot = on_screen(world, at)
  tab.color_at(css("canvas"), F64(spot.x), F64(spot.y))
}

fn brightness(color: TestColor) -> Int { color.r + color.g + color.b }

fn figures_in_view(world: World) -> List<Figure> {
  world.traffic.travelers
    .map(traveler => Figure.of(traveler, world.share))
    .filter(figure => figure.center.x.abs() < 65 and figure.center.y.abs() < 38)
}

test "the picture has the roads, and the cars and buses on them" with test_tabs {
  set_time_limit(3m)
  (tab, world) = (open_town(), first_world())
  figures = figures_in_view(world)
  expect figures.any(figure => figure.kind == :car) and figures.any(figure => figure.kind == :bus)
  for figure in figures.filter(figure => figure.kind != :walker) {
    expect brightness(color_on(tab, world, figure.center)) > 330
  }

  lime = world.traffic.junction.road(:lime)
  stop_line = color_on(tab, world, place_on(lime, world.traffic.junction.radius + 2.55, -5))
  expect stop_line.g > stop_line.b + 40
  expect brightness(color_on(tab, world, place_on(lime, 36, 9)))
    > brightness(color_on(tab, world, place_on(lime, 36, 6)))
}

test "a browser without a GPU is told why there's no picture" with test_tabs {
  expect open_tab("/").is_visible("This page needs WebGPU.")
}
