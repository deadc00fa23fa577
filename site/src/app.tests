// These tests open the page with a GPU and look at its picture. The town always starts the same
// way, so a second copy of it says where to look.
import shading { Vec2, direction, vec2 }
import test_tabs { BoundingBox, BrowserTab, TestColor, css, open_blank_tab, open_tab, wait }
import ./page_tests/helpers/picture { brightness, skip }
import ./page_tests/helpers/twin { figures_after, figures_in_view, figures_of, first_world }
import ./page_tests/helpers/viewer {
  card_title, choose_junction, figures_on_card, hold_key, longest_wait, open_paused_crowd, run_town,
  stroke, turn_wheel,
}
import ./picture/figures { figures_in }
import ./picture/lens { Lens }
import ./town/junction { Junction, outward, place_on, plaza_width }
import ./town/layout { Road }
import ./town/presets { Preset }

const width = 960
const height = 600

// The page starts paused for someone who has asked for less motion.
fn open_town(is_paused: Bool = false) -> BrowserTab {
  tab = open_blank_tab()
  tab.set_reduced_motion(is_paused)
  tab.add_gpu()
  tab.resize(width, height)
  tab.visit("/")
  wait(40ms)
  tab
}

// Where a place on the ground is in the window.
fn on_screen(world: World, at: Vec2) -> Vec2 {
  Lens(pointer.resting_reach(world.traffic.junction), width, height).uv(at)
    * vec2(F32(width), F32(height))
}

fn color_on(tab: BrowserTab, world: World, at: Vec2) -> TestColor {
  spot = on_screen(world, at)
  tab.color_at(css("canvas"), F64(spot.x), F64(spot.y))
}

test "a browser without a GPU is told why there's no picture" with test_tabs {
  expect open_tab("/").is_visible("This page needs WebGPU.")
}

// The average of a measure over about twenty of these places.
fn average(tab: BrowserTab, world: World, places: [Vec2], measure: fn(TestColor) -> Int) -> Int {
  sample = places.chunks(places.size / 20 + 1).map(chunk => chunk[0])
  sample.sum(at => measure(color_on(tab, world, at))) / sample.size
}

// The panels work without drawing, so their tests leave that off.
fn open_panels(
  is_paused: Bool = false,
  size: (Int, Int) = (width, height),
  has_touch_screen: Bool = false,
) -> BrowserTab {
  tab = open_blank_tab()
  tab.set_reduced_motion(is_paused)
  if has_touch_screen { tab.add_touch_screen() }
  tab.add_gpu()
  tab.resize(size.0, size.1)
  tab.set_gpu_drawing(false)
  tab.set_frame_rate(5)
  tab.visit("/")
  tab
}

// Things that a browser may do to a page.
type Mishap = hide | resize | lose_gpu | lose_gpu_while_hidden

fn suffer(tab: BrowserTab, mishap: Mishap) {
  if mishap is :hide | :lose_gpu_while_hidden { tab.hide() }
  if mishap is :lose_gpu | :lose_gpu_while_hidden { tab.lose_gpu(missing_for: 1s) }
  if mishap == :resize { tab.resize(1, 1) }
  wait(6s)
  tab.resize(width, height)
  tab.show()
  wait(400ms)
}

test "whatever the browser does, the town goes on from where it was" with test_tabs {
  set_time_limit(12m)
  tab = open_paused_crowd()
  before = figures_on_card(tab)
  suffer(tab, each(Mishap.all))
  expect figures_on_card(tab) == before

  waited = longest_wait(tab)
  tab.click("Pause")
  wait(400ms)
  expect (longest_wait(tab) - waited).is_near(0.4, 0.15)
}

fn open_paused_panels() -> BrowserTab {
  tab = open_panels(is_paused: true)
  wait(400ms)
  tab
}

test "the picture comes back after the GPU is lost" with test_tabs {
  set_time_limit(12m)
  (tab, world) = (open_town(is_paused: true), first_world())
  is_hidden = each(false, true)
  if is_hidden { tab.hide() }
  tab.lose_gpu(missing_for: 1s)
  skip(tab, 5s)
  if is_hidden {
    tab.show()
    wait(80ms)
  }

  beacons = figures_in_view(world)
    .filter(figure => figure.kind == :car)
    .map(figure => figure.center - figure.heading * 0.3)
  expect average(tab, world, beacons, brightness) > 550
}

test "the town is as it was left after the GPU is lost" with test_tabs {
  set_time_limit(12m)
  tab = open_paused_crowd()
  before = figures_on_card(tab)
  tab.lose_gpu(missing_for: 1s)
  wait(6s)
  expect figures_on_card(tab) == before
}

// Lets the camera settle, and checks where Azure Way begins for a pointer that hovers over it.
fn expect_zoom(tab: BrowserTab, zoom: F32) {
  wait(2s)
  junction = Junction(Preset.five_ways.layout())
  lens = Lens(pointer.resting_reach(junction), width, height)
  for share in [F32(0.98), 1.02] {
    spot = lens.uv(place_on(junction.road(:azure), junction.radius * share * zoom, 0))
    tab.point_at(css("canvas"), F64(spot.x) * width, F64(spot.y) * height)
    expect tab.is_visible(css("canvas.over-road")) == (share > 1)
  }
}

test "the wheel zooms out a little, and in up to three times" with test_tabs {
  set_time_limit(12m)
  tab = open_panels()
  expect_zoom(tab, 1)
  turn_wheel(tab, 100.0)
  expect_zoom(tab, 0.85)
  turn_wheel(tab, -100.0)
  expect_zoom(tab, 3)
}

test "the keys zoom as far as the wheel does" with test_tabs {
  set_time_limit(12m)
  tab = open_panels()
  tab.key_down("+")
  tab.key_up("+")
  expect_zoom(tab, 1.25)
  for key in ["shift", "+"] { tab.key_down(key) }
  for key in ["+", "shift"] { tab.key_up(key) }
  expect_zoom(tab, 1.25 * 1.25)
  for (key, presses, zoom) in [("-", 5, F32(0.85)), ("=", 10, 3)] {
    for _ in 0..presses { tab.press(key) }
    expect_zoom(tab, zoom)
  }
}

test "the zoom keys, and the arrow keys on a slider, repeat while they're held" with test_tabs {
  set_time_limit(12m)
  tab = open_paused_panels()
  for (key, zoom) in [("+", F32(3)), ("-", 0.85), ("=", 3)] {
    hold_key(tab, key)
    expect_zoom(tab, zoom)
  }

  tab.click("Amber Avenue")
  for slider in ["Bearing", "Cars a minute"] {
    tab.focus(slider)
    hold_key(tab, "right", repeats: 4)
  }

  expect tab.texts(css(".road-card b")) == ["29", "1", "2", "2", "267°"]
}

test "the picture is drawn larger once it's zoomed" with test_tabs {
  set_time_limit(12m)
  (tab, world) = (open_town(is_paused: true), first_world())
  tab.set_gpu_drawing(false)
  turn_wheel(tab, -100.0)
  skip(tab, 2s)
  beacons = figures_in(world)
    .filter(figure => figure.kind == :car)
    .map(figure => (figure.center - figure.heading * 0.3) * 3)
    .filter(at => at.x.abs() < 65 and at.y.abs() < 40)
  expect beacons.size >= 4
  for at in beacons { expect brightness(color_on(tab, world, at)) > 550 }
}

// The first finger starts on Azure Way or on open ground, where by itself it would move a road.
test "a pinch zooms as far as the fingers spread, and leaves the roads alone" with test_tabs {
  set_time_limit(12m)
  (tab, canvas, x, y) = (open_panels(), css("canvas"), 760.0, each(390.0, 270.0))
  wait(400ms)
  tab.finger_down(canvas, x, y)
  tab.finger_down(canvas, x, y + 60, finger: 2)
  tab.finger_move(canvas, x, y - 30)
  tab.finger_move(canvas, x, y + 90, finger: 2)
  wait(400ms)
  expect tab.texts(css(".mood")) == ["Taking requests from everyone."]

  // The finger that's left doesn't turn into a drag, or a tap.
  tab.finger_up(finger: 2)
  tab.finger_move(canvas, x, y + 40)
  tab.finger_up()
  expect_zoom(tab, 2)
  expect tab.value("Junction") == "five_ways" and not tab.is_visible(css(".road-card"))

  tab.finger_down(canvas, x, y)
  tab.finger_down(canvas, x, y + 120, finger: 2)
  tab.finger_move(canvas, x, y + 90, finger: 2)
  tab.finger_up(finger: 2)
  tab.finger_up()
  expect_zoom(tab, 1.5)
}

test "the junction opens again if the touch that holds a road is interrupted" with test_tabs {
  set_time_limit(12m)
  tab = open_panels()
  wait(400ms)
  tab.finger_down(css("canvas"), 800.0, 400.0)
  tab.finger_move(css("canvas"), 800.0, 440.0)
  wait(400ms)
  expect tab.texts(css(".mood")) == ["Closed until you let go of the road."]
  tab.cancel_touch()
  wait(400ms)
  expect not tab.has_text(css(".mood"), "Closed")
}

fn open_device(size: (Int, Int), has_touch_screen: Bool = true) -> BrowserTab {
  tab = open_panels(is_paused: true, size: size, has_touch_screen: has_touch_screen)
  wait(400ms)
  tab
}

fn touch(tab: BrowserTab, spot: Vec2) {
  tab.finger_down(css("canvas"), F64(spot.x), F64(spot.y))
  tab.finger_up()
}

test "a finger that taps a road doesn't swing or remove it, and the next touch works"
    with test_tabs {
  set_time_limit(12m)
  tab = open_device((390, 780))
  touch(tab, vec2(150, 620))
  expect card_title(tab) == ["Lime Lane"] and tab.value("Bearing") == "194"
  expect tab.value("Junction") == "five_ways"

  choose_junction(tab, "Star")
  touch(tab, vec2(315, 530))
  expect card_title(tab) == ["Rose Road"] and tab.count(css(".swatch")) == 7
  tab.tap("Remove this road")
  expect tab.count(css(".swatch")) == 6
}

test "a finger that taps a preset's road doesn't cost the viewer their own junction"
    with test_tabs {
  set_time_limit(12m)
  tab = open_device((390, 780))
  for _ in 0..2 { tab.tap("Road") }
  choose_junction(tab, "Crossroads")
  touch(tab, vec2(195, 585))
  expect card_title(tab) == ["Azure Way"] and tab.value("Buses a minute") == "1"
  expect tab.value("Junction") == "crossroads"

  for title in ["Star", "Your own"] { choose_junction(tab, title) }
  expect tab.count(css(".swatch")) == 7 and tab.value("Junction") == ""
}

test "a finger that taps a road doesn't close its crosswalk" with test_tabs {
  set_time_limit(12m)
  tab = open_device((375, 667))
  tab.tap("Crosswalks")
  choose_junction(tab, "Star")
  touch(tab, vec2(335, 505))
  expect card_title(tab) == ["Rose Road"] and tab.is_checked("Crosswalk here")
}

// The place on the ground that's drawn at this spot, once the camera has settled.
fn ground_at(junction: Junction, size: (Int, Int), spot: Vec2) -> Vec2 {
  lens = Lens(pointer.resting_reach(junction), size.0, size.1)
  lens.camera.top_left + spot * lens.pixel
}

// Spots all over a box, `spacing` pixels apart.
fn spots_in(box: BoundingBox, spacing: Int) -> List<Vec2> {
  var spots = List<Vec2>()
  for y in spacing / 2..box.height.to_int_clamped() by spacing {
    for x in spacing / 2..box.width.to_int_clamped() by spacing {
      spots.push(vec2(F32(box.x) + F32(x), F32(box.y) + F32(y)))
    }
  }

  spots
}

test "wherever a finger taps a road, the page is just as if its dot had been pressed"
    with test_tabs {
  set_time_limit(12m)
  size = each((390, 780), (844, 390), (768, 1024))
  (tab, junction) = (open_device(size), Junction(Preset.star.layout()))
  tab.tap("Crosswalks")
  choose_junction(tab, "Star")
  var taps = 0
  for road in junction.layout.roads {
    tab.tap(road.name.title)
    (wanted, card) = (tab.screen(), tab.bounding_box(css(".road-card")))
    for spot in spots_in(card, 36) {
      if junction.road_at(ground_at(junction, size, spot)) != road { continue }
      tab.tap("Close")

      // Any sooner, the next tap on Close would be dropped as the second half of a double tap.
      wait(600ms)
      touch(tab, spot)
      expect tab.screen() == wanted
      taps += 1
    }
  }

  expect taps > 10
}

test "a tap on the junction that slips sends its walker, and lays no road" with test_tabs {
  set_time_limit(12m)
  (size, from, to, is_finger) = each(
    ((1280, 800), vec2(740, 460), vec2(750, 460), false),
    ((390, 780), vec2(240, 420), vec2(253, 420), true),
  )
  tab = open_device(size, has_touch_screen: is_finger)
  stroke(tab, [from, to], is_finger: is_finger)
  expect tab.value("Junction") == "five_ways"

  run_town(tab, 20s)
  place = ground_at(Junction(Preset.five_ways.layout()), size, from)
  expect figures_on_card(tab) == figures_after([:walker_through(place)], 20)
  expect figures_on_card(tab) != figures_after([], 20)
}

test "a drag out of the junction, or on open ground, lays a road and sends nobody" with test_tabs {
  set_time_limit(12m)
  spots = each(
    [vec2(740, 460), vec2(860, 680)][..],
    [vec2(860, 680), vec2(860, 660)][..],
    [vec2(740, 460), vec2(860, 680), vec2(740, 460)][..],
  )
  tab = open_device((1280, 800), has_touch_screen: false)
  stroke(tab, spots)
  expect card_title(tab) == ["Violet Drive"] and tab.value("Bearing") == "148"

  var world = first_world(), layout = Preset.five_ways.layout()
  expect layout.add(148) == :violet
  world.arrange(layout, 60, false)
  world.run_for(20)
  run_town(tab, 20s)
  expect figures_on_card(tab) == figures_of(world)
}

// Where these places on the ground are in the window.
fn spots_of(world: World, places: [Vec2]) -> List<Vec2> { places.map(at => on_screen(world, at)) }

test "a press that stays in the junction is a tap where it began, wherever it wanders"
    with test_tabs {
  set_time_limit(12m)
  var world = first_world()
  (tab, is_finger) = (open_paused_panels(), each(false, true))
  junction = copy world.traffic.junction
  places = List
    .filled_by(20, k => direction(F32(k) * 2.4) * ((junction.radius + plaza_width) * F32(k) / 19.2))
    .filter(at => junction.road_at(at) is none)
  for i, place in places {
    stroke(
      tab,
      spots_of(world, [place, places[(i + 5) % places.size], places[i / 2]]),
      is_finger: is_finger,
    )
    run_town(tab, 3s)
    expect world.send(:walker_through(place))
    world.run_for(3)
    expect tab.value("Junction") == "five_ways" and figures_on_card(tab) == figures_of(world)
  }
}

test "a tap that slips over the junction's edge, either way, counts where it began" with test_tabs {
  set_time_limit(12m)
  var world = first_world()
  (tab, is_finger) = (open_paused_panels(), each(false, true))
  junction = copy world.traffic.junction
  (azure, grass) = (outward(junction.road(:azure)), outward(Road { name: :violet, bearing: 151 }))
  edges: List<(Vec2, List<Text>)> = [
    (azure * junction.radius, ["Azure Way"]),
    (grass * (junction.radius + plaza_width), []),
  ]
  for (edge, card) in edges {
    // These are 3 pixels apart, which is too little for a drag.
    [inside, outside] = [F32(-0.2), 0.2].map(offset => edge + edge.normalize_or_zero() * offset)
      else panic("there are two")
    stroke(tab, spots_of(world, [outside, inside]), is_finger: is_finger)
    expect card_title(tab) == card
    stroke(tab, spots_of(world, [inside, outside]), is_finger: is_finger)
    expect card_title(tab) == card and world.send(:walker_through(inside))
  }

  run_town(tab, 30s)
  world.run_for(30)
  expect tab.value("Junction") == "five_ways" and figures_on_card(tab) == figures_of(world)
}

test "a pinch on the junction only zooms, even if its first finger has slipped" with test_tabs {
  set_time_limit(12m)
  (tab, canvas) = (open_paused_panels(), css("canvas"))
  tab.finger_down(canvas, 540.0, 240.0)
  tab.finger_move(canvas, 540.0, 270.0)
  tab.finger_down(canvas, 540.0, 330.0, finger: 2)
  tab.finger_move(canvas, 540.0, 390.0, finger: 2)
  for finger in each([1, 2], [2, 1]) { tab.finger_up(finger: finger) }
  expect tab.value("Junction") == "five_ways"
  expect_zoom(tab, 2)
  run_town(tab, 20s)
  expect figures_on_card(tab) == figures_after([], 20)
}

test "nothing that a viewer presses breaks the page" with test_tabs {
  set_time_limit(12m)
  tab = open_panels()
  tab.run_random_steps(40)
  expect tab.is_visible("The Crossing Without Lights")
}
