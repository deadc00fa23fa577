// Pause and slow motion, which are all that should affect the town's clock.
import test_tabs { wait }
import ./helpers/events { every_event, undergo }
import ./helpers/picture { Picture, brightness, skip }
import ./helpers/twin { figures_in_view, first_world }
import ./helpers/viewer {
  canvas, figures_on_card, hold_azure_aside, longest_wait, on_azure, open_page, open_paused_crowd,
}

with test_tabs

test "the town holds still while it's paused" {
  set_time_limit(12m)
  (tab, world) = (open_page(is_drawn: true), first_world())
  tab.click("Pause")
  skip(tab, 2s)
  cars = figures_in_view(world).filter(figure => figure.kind == :car).map(figure => figure.center)
  expect Picture(tab).average(cars, brightness) > 550
}

test "swinging a road doesn't run a paused town" {
  set_time_limit(12m)
  tab = open_paused_crowd()
  before = figures_on_card(tab)
  tab.click("Rose Road")
  tab.type("Bearing", "51")
  wait(2s)
  expect figures_on_card(tab)[..2] == before[..2]
}

// The first two figures are of recent bookings, so they change whenever the town runs.
test "nothing moves a paused town's clock" {
  set_time_limit(12m)
  tab = open_paused_crowd()
  before = figures_on_card(tab)
  for happening in every_event() {
    undergo(tab, happening)
    wait(4s)
    expect figures_on_card(tab)[..2] == before[..2]
  }
}

test "slow motion runs the town at a fifth of its speed" {
  set_time_limit(12m)
  var world = first_world()
  tab = open_page(is_paused: true, is_drawn: true)
  tab.click("Slow motion")
  tab.click("Pause")
  skip(tab, 5s)
  world.run_for(1)
  cars = figures_in_view(world).filter(figure => figure.kind == :car).map(figure => figure.center)
  expect Picture(tab).average(cars, brightness) > 550
}

test "slow motion stays slow while a road is being dragged" {
  set_time_limit(12m)
  tab = open_paused_crowd()
  hold_azure_aside(tab, pixels_down: 20)
  before = longest_wait(tab)
  tab.press("m")
  tab.press("p")
  for k in 0..10 {
    tab.point_at(canvas, F64(on_azure.x), F64(on_azure.y) + F64(k % 2) * 20)
    wait(1s)
  }

  expect (longest_wait(tab) - before).is_near(2, 0.15)
}
