// Zooming, by the wheel, the keys and a pinch.
import test_tabs { BrowserTab, css, wait }
import ../picture/figures { figures_in }
import ../town/junction { Junction, place_on }
import ./helpers/picture { Picture, brightness, five_ways, skip }
import ./helpers/twin { figures_after, first_world }
import ./helpers/viewer {
  canvas, catch_up, figures_on_card, hold_key, open_page, run_town, turn_wheel,
}

with test_tabs

// Lets the camera settle, and checks where Azure Way begins for a pointer that hovers over it.
fn expect_zoom(tab: BrowserTab, zoom: F32) {
  wait(2s)
  (junction, picture) = (Junction(five_ways), Picture(tab, zoom: zoom))
  for share in [F32(0.98), 1.02] {
    spot = picture.spot_of(place_on(junction.road(:azure), junction.radius * share, 0))
    tab.point_at(canvas, F64(spot.x), F64(spot.y))
    expect tab.is_visible(css("canvas.over-road")) == (share > 1)
  }
}

test "the wheel zooms out a little, and in up to three times" {
  set_time_limit(12m)
  tab = open_page()
  expect_zoom(tab, 1)
  turn_wheel(tab, 100.0)
  expect_zoom(tab, 0.85)
  turn_wheel(tab, -100.0)
  expect_zoom(tab, 3)
}

test "the picture is drawn larger once it's zoomed" {
  set_time_limit(12m)
  (tab, world) = (open_page(is_paused: true, is_drawn: true), first_world())
  tab.set_gpu_drawing(false)
  turn_wheel(tab, -100.0)
  skip(tab, 2s)
  beacons = figures_in(world)
    .filter(figure => figure.kind == :car)
    .map(figure => figure.center - figure.heading * 0.3)
    .filter(at => 3 * at.x.abs() < 65 and 3 * at.y.abs() < 40)
  expect beacons.size >= 4
  for at in beacons { expect brightness(Picture(tab, zoom: 3).color_at(at)) > 550 }
}

test "the keys zoom as far as the wheel does" {
  set_time_limit(12m)
  tab = open_page()
  tab.key_down("+")
  tab.key_up("+")
  expect_zoom(tab, 1.25)
  for key in ["shift", "+"] { tab.key_down(key) }
  for key in ["+", "shift"] { tab.key_up(key) }
  expect_zoom(tab, 1.25 * 1.25)
  for (key, presses, zoom) in [("-", 5, F32(0.85)), ("=", 10, 3)] {
    for _ in 0..presses { tab.press(key) }
    expect_zoom(tab, zoom)
  }
}

test "the zoom keys, and the arrow keys on a slider, repeat while they're held" {
  set_time_limit(12m)
  tab = open_page(is_paused: true)
  for (key, zoom) in [("+", F32(3)), ("-", 0.85), ("=", 3)] {
    hold_key(tab, key)
    expect_zoom(tab, zoom)
  }

  tab.click("Amber Avenue")
  for slider in ["Bearing", "Cars a minute"] {
    tab.focus(slider)
    hold_key(tab, "right", repeats: 4)
  }

  expect tab.texts(css(".road-card b")) == ["29", "1", "2", "2", "267°"]
}

// The first finger starts on Azure Way or on open ground, where by itself it would move a road.
test "a pinch zooms as far as the fingers spread, and leaves the roads alone" {
  set_time_limit(12m)
  (tab, x, y) = (open_page(), 760.0, each(390.0, 270.0))
  catch_up()
  tab.finger_down(canvas, x, y)
  tab.finger_down(canvas, x, y + 60, finger: 2)
  tab.finger_move(canvas, x, y - 30)
  tab.finger_move(canvas, x, y + 90, finger: 2)
  catch_up()
  expect tab.texts(css(".mood")) == ["Taking requests from everyone."]

  // The finger that's left doesn't turn into a drag, or a tap.
  tab.finger_up(finger: 2)
  tab.finger_move(canvas, x, y + 40)
  tab.finger_up()
  expect_zoom(tab, 2)
  expect tab.value("Junction") == "five_ways" and not tab.is_visible(css(".road-card"))

  tab.finger_down(canvas, x, y)
  tab.finger_down(canvas, x, y + 120, finger: 2)
  tab.finger_move(canvas, x, y + 90, finger: 2)
  tab.finger_up(finger: 2)
  tab.finger_up()
  expect_zoom(tab, 1.5)
}

test "a pinch on the junction only zooms, even if its first finger has slipped" {
  set_time_limit(12m)
  tab = open_page(is_paused: true)
  tab.finger_down(canvas, 540.0, 240.0)
  tab.finger_move(canvas, 540.0, 270.0)
  tab.finger_down(canvas, 540.0, 330.0, finger: 2)
  tab.finger_move(canvas, 540.0, 390.0, finger: 2)
  for finger in each([1, 2], [2, 1]) { tab.finger_up(finger: finger) }
  expect tab.value("Junction") == "five_ways"
  expect_zoom(tab, 2)
  run_town(tab, 20s)
  expect figures_on_card(tab) == figures_after([], 20)
}
