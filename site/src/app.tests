// How the page stands up to the browser and the viewer. Its other tests are in page_tests/.
import test_tabs { open_tab, wait }
import ./page_tests/helpers/picture { Picture, brightness, skip }
import ./page_tests/helpers/twin { figures_in_view, first_world }
import ./page_tests/helpers/viewer {
  catch_up, figures_on_card, longest_wait, open_page, open_paused_crowd, usual_window,
}

with test_tabs

test "a browser without a GPU is told why there's no picture" {
  expect open_tab("/").is_visible("This page needs WebGPU.")
}

// Things that a browser may do to a page.
type Mishap = hide | resize | lose_gpu | lose_gpu_while_hidden

test "whatever the browser does, the town goes on from where it was" {
  set_time_limit(12m)
  (tab, mishap) = (open_paused_crowd(), each(Mishap.all))
  before = figures_on_card(tab)
  if mishap is :hide | :lose_gpu_while_hidden { tab.hide() }
  if mishap is :lose_gpu | :lose_gpu_while_hidden { tab.lose_gpu(missing_for: 1s) }
  if mishap == :resize { tab.resize(1, 1) }
  wait(6s)
  expect figures_on_card(tab) == before

  tab.resize(usual_window.0, usual_window.1)
  tab.show()
  catch_up()
  expect figures_on_card(tab) == before

  waited = longest_wait(tab)
  tab.click("Pause")
  wait(400ms)
  expect (longest_wait(tab) - waited).is_near(0.4, 0.15)
}

test "the picture comes back after the GPU is lost" {
  set_time_limit(12m)
  (tab, world) = (open_page(is_paused: true, is_drawn: true), first_world())
  is_hidden = each(false, true)
  if is_hidden { tab.hide() }
  tab.lose_gpu(missing_for: 1s)
  skip(tab, 5s)
  if is_hidden {
    tab.show()
    wait(80ms)
  }

  beacons = figures_in_view(world)
    .filter(figure => figure.kind == :car)
    .map(figure => figure.center - figure.heading * 0.3)
  expect Picture(tab).average(beacons, brightness) > 550
}

test "nothing that a viewer presses breaks the page" {
  set_time_limit(12m)
  tab = open_page()
  tab.run_random_steps(40)
  expect tab.is_visible("The Crossing Without Lights")
}
