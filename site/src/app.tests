// These tests open the page with a GPU and look at its picture. The town always starts the same
// way, so a second copy of it says where to look.
import shading { Vec2, direction, vec2 }
import test_tabs { BoundingBox, BrowserTab, TestColor, css, open_blank_tab, open_tab, wait }
import ./page_tests/helpers/picture { brightness, skip }
import ./page_tests/helpers/twin {
  distance_to_nearest, figures_after, figures_in_view, figures_of, first_world, sent_into,
}
import ./page_tests/helpers/viewer {
  card_title, choose_junction, figures_on_card, longest_wait, open_paused_crowd, press_keys,
  run_town, stroke, switch_crosswalk, turn_wheel,
}
import ./picture/figures { figures_in }
import ./picture/lens { Lens }
import ./picture/tiles { tiles_in }
import ./town/crosswalks { surface_at }
import ./town/junction { Junction, crosswalk_width, half_width, outward, place_on, plaza_width }
import ./town/layout { Road, RoadName }
import ./town/presets { Preset }
import ./town/samples { closing }

const width = 960
const height = 600

// The page starts paused for someone who has asked for less motion.
fn open_town(is_paused: Bool = false) -> BrowserTab {
  tab = open_blank_tab()
  tab.set_reduced_motion(is_paused)
  tab.add_gpu()
  tab.resize(width, height)
  tab.visit("/")
  wait(40ms)
  tab
}

// Where a place on the ground is in the window.
fn on_screen(world: World, at: Vec2) -> Vec2 {
  Lens(pointer.resting_reach(world.traffic.junction), width, height).uv(at)
    * vec2(F32(width), F32(height))
}

fn color_on(tab: BrowserTab, world: World, at: Vec2) -> TestColor {
  spot = on_screen(world, at)
  tab.color_at(css("canvas"), F64(spot.x), F64(spot.y))
}

test "a browser without a GPU is told why there's no picture" with test_tabs {
  expect open_tab("/").is_visible("This page needs WebGPU.")
}

// The average of a measure over about twenty of these places.
fn average(tab: BrowserTab, world: World, places: [Vec2], measure: fn(TestColor) -> Int) -> Int {
  sample = places.chunks(places.size / 20 + 1).map(chunk => chunk[0])
  sample.sum(at => measure(color_on(tab, world, at))) / sample.size
}

// The color at a place, once the camera has settled on this junction.
fn settled_color(tab: BrowserTab, junction: Junction, at: Vec2) -> TestColor {
  spot = Lens(pointer.resting_reach(junction), width, height).uv(at)
  tab.color_at(css("canvas"), F64(spot.x) * width, F64(spot.y) * height)
}

// The panels work without drawing, so their tests leave that off.
fn open_panels(
  is_paused: Bool = false,
  size: (Int, Int) = (width, height),
  has_touch_screen: Bool = false,
) -> BrowserTab {
  tab = open_blank_tab()
  tab.set_reduced_motion(is_paused)
  if has_touch_screen { tab.add_touch_screen() }
  tab.add_gpu()
  tab.resize(size.0, size.1)
  tab.set_gpu_drawing(false)
  tab.set_frame_rate(5)
  tab.visit("/")
  tab
}

test "the key for a bus doesn't choose Boulevard from the list of junctions" with test_tabs {
  set_time_limit(12m)
  tab = open_panels()
  tab.type("Junction", "Fork")
  tab.press_in("Junction", "b")
  expect tab.value("Junction") == "fork"
}

test "the keys work wherever the focus is, and leave the junction alone" with test_tabs {
  set_time_limit(12m)
  tab = open_panels()
  tab.click("Rose Road")
  wait(400ms)
  for control in ["Waiting limit", "Close", "Cars a minute", "Crowd", "Rose Road", "Junction"] {
    for (key, button) in [
      ("p", "Pause"), ("m", "Slow motion"), ("s", "Squares"), ("x", "Crosswalks"),
    ] {
      before = tab.attribute(button, "aria-pressed")
      tab.press_in(control, key)
      expect tab.attribute(button, "aria-pressed") != before
    }

    for key in ["b", "c"] { tab.press_in(control, key) }
    expect tab.value("Junction") == "five_ways"
  }
}

// Things that a browser may do to a page.
type Mishap = hide | resize | lose_gpu | lose_gpu_while_hidden

fn suffer(tab: BrowserTab, mishap: Mishap) {
  if mishap is :hide | :lose_gpu_while_hidden { tab.hide() }
  if mishap is :lose_gpu | :lose_gpu_while_hidden { tab.lose_gpu(missing_for: 1s) }
  if mishap == :resize { tab.resize(1, 1) }
  wait(6s)
  tab.resize(width, height)
  tab.show()
  wait(400ms)
}

test "whatever the browser does, the town goes on from where it was" with test_tabs {
  set_time_limit(12m)
  tab = open_paused_crowd()
  before = figures_on_card(tab)
  suffer(tab, each(Mishap.all))
  expect figures_on_card(tab) == before

  waited = longest_wait(tab)
  tab.click("Pause")
  wait(400ms)
  expect (longest_wait(tab) - waited).is_near(0.4, 0.15)
}

fn open_paused_panels() -> BrowserTab {
  tab = open_panels(is_paused: true)
  wait(400ms)
  tab
}

test "the picture comes back after the GPU is lost" with test_tabs {
  set_time_limit(12m)
  (tab, world) = (open_town(is_paused: true), first_world())
  is_hidden = each(false, true)
  if is_hidden { tab.hide() }
  tab.lose_gpu(missing_for: 1s)
  skip(tab, 5s)
  if is_hidden {
    tab.show()
    wait(80ms)
  }

  beacons = figures_in_view(world)
    .filter(figure => figure.kind == :car)
    .map(figure => figure.center - figure.heading * 0.3)
  expect average(tab, world, beacons, brightness) > 550
}

test "the town is as it was left after the GPU is lost" with test_tabs {
  set_time_limit(12m)
  tab = open_paused_crowd()
  before = figures_on_card(tab)
  tab.lose_gpu(missing_for: 1s)
  wait(6s)
  expect figures_on_card(tab) == before
}

// Lets the camera settle, and checks where Azure Way begins for a pointer that hovers over it.
fn expect_zoom(tab: BrowserTab, zoom: F32) {
  wait(2s)
  junction = Junction(Preset.five_ways.layout())
  lens = Lens(pointer.resting_reach(junction), width, height)
  for share in [F32(0.98), 1.02] {
    spot = lens.uv(place_on(junction.road(:azure), junction.radius * share * zoom, 0))
    tab.point_at(css("canvas"), F64(spot.x) * width, F64(spot.y) * height)
    expect tab.is_visible(css("canvas.over-road")) == (share > 1)
  }
}

test "the wheel zooms out a little, and in up to three times" with test_tabs {
  set_time_limit(12m)
  tab = open_panels()
  expect_zoom(tab, 1)
  turn_wheel(tab, 100.0)
  expect_zoom(tab, 0.85)
  turn_wheel(tab, -100.0)
  expect_zoom(tab, 3)
}

test "the keys zoom as far as the wheel does" with test_tabs {
  set_time_limit(12m)
  tab = open_panels()
  tab.key_down("+")
  tab.key_up("+")
  expect_zoom(tab, 1.25)
  for key in ["shift", "+"] { tab.key_down(key) }
  for key in ["+", "shift"] { tab.key_up(key) }
  expect_zoom(tab, 1.25 * 1.25)
  for (key, presses, zoom) in [("-", 5, F32(0.85)), ("=", 10, 3)] {
    for _ in 0..presses { tab.press(key) }
    expect_zoom(tab, zoom)
  }
}

fn hold_key(tab: BrowserTab, key: Str, repeats: Int = 15) {
  tab.key_down(key)
  for _ in 0..repeats { tab.key_repeat(key) }
  tab.key_up(key)
}

fn is_on(tab: BrowserTab, button: Str) -> Bool { tab.attribute(button, "aria-pressed") == "true" }

test "a held P, M or S switches once, as the key goes down" with test_tabs {
  set_time_limit(12m)
  tab = open_paused_panels()
  for (key, button) in [("p", "Pause"), ("m", "Slow motion"), ("s", "Squares")] {
    for _ in 0..2 {
      was_on = is_on(tab, button)
      tab.key_down(key)
      for _ in 0..15 {
        expect is_on(tab, button) != was_on
        tab.key_repeat(key)
      }

      tab.key_up(key)
      expect is_on(tab, button) != was_on
    }
  }
}

fn crosswalks_painted(tab: BrowserTab, preset: Preset) -> Int {
  striped_roads(tab, preset.layout()).size
}

// The roads that have stripes from curb to curb.
fn striped_roads(tab: BrowserTab, layout: Layout) -> List<RoadName> {
  junction = Junction(layout)
  skip(tab, 2s)
  tab.set_gpu_drawing(false)
  striped = layout.roads.filter(road => {
    [0, 3.6, -3.6, half_width(road) - 1.2, 1.2 - half_width(road)].all(middle => {
      [stripe, between] = [middle, middle + 0.6].map(across => {
        at = place_on(road, junction.radius - crosswalk_width / 2, across)
        brightness(settled_color(tab, junction, at))
      }) else panic("there are two")

      stripe > between + 20
    })
  })

  striped.map(road => road.name)
}

test "X paints a crosswalk on every road, in whichever junction is chosen" with test_tabs {
  set_time_limit(12m)
  tab = open_paused_panels()
  expect not is_on(tab, "Crosswalks") and crosswalks_painted(tab, :five_ways) == 0
  hold_key(tab, "x")
  expect is_on(tab, "Crosswalks") and crosswalks_painted(tab, :five_ways) == 5
  expect figures_on_card(tab) == ["134", "0.3 s", "8.7 s", "11.0 s", "15.3 s"]
  expect tab.value("Junction") == "five_ways" and tab.count(css("option")) == 5

  tab.type("Junction", "Star")
  expect is_on(tab, "Crosswalks") and crosswalks_painted(tab, :star) == 7
  tab.press("x")
  expect crosswalks_painted(tab, :star) == 0 and tab.value("Junction") == "star"
}

// The town takes up each change on its next frame.
fn press_x(tab: BrowserTab) {
  tab.press("x")
  wait(400ms)
}

test "a road's card closes its crosswalk and reopens it, while crosswalks are on" with test_tabs {
  set_time_limit(12m)
  tab = open_paused_panels()
  tab.click("Amber Avenue")
  expect not tab.is_visible("Crosswalk here")
  press_x(tab)
  expect tab.is_visible("Crosswalk here") and tab.is_checked("Crosswalk here")

  switch_crosswalk(tab, :amber)
  expect striped_roads(tab, Preset.five_ways.layout()) == [:teal, :rose, :azure, :lime]
  expect not tab.is_checked("Crosswalk here") and tab.value("Junction") == ""
  tab.click("Teal Street")
  expect tab.is_checked("Crosswalk here")

  switch_crosswalk(tab, :amber)
  expect crosswalks_painted(tab, :five_ways) == 5 and tab.value("Junction") == "five_ways"
}

test "a closed crosswalk stays with its road and its junction" with test_tabs {
  set_time_limit(12m)
  tab = open_paused_panels()
  press_x(tab)
  switch_crosswalk(tab, :amber)
  tab.type("Bearing", "250")
  tab.type("Lanes each way", "3")
  expect not tab.is_checked("Crosswalk here")

  var layout = Preset.five_ways.layout()
  layout.put(Road { name: :amber, bearing: 250, lanes: 3 })
  expect layout.add(layout.roomiest_bearing()) == :violet
  open: List<RoadName> = [:teal, :rose, :azure, :lime, :violet]
  tab.press("r")
  expect tab.is_checked("Crosswalk here") and striped_roads(tab, layout) == open
  for _ in 0..2 { press_x(tab) }
  expect striped_roads(tab, layout) == open

  tab.type("Junction", "Star")
  expect crosswalks_painted(tab, :star) == 7
  tab.type("Junction", "Your own")
  expect striped_roads(tab, layout) == open
}

fn color_through(tab: BrowserTab, lens: Lens, at: Vec2) -> TestColor {
  spot = (at - lens.camera.top_left) / lens.pixel
  tab.color_at(css("canvas"), F64(spot.x), F64(spot.y))
}

test "every crosswalk is plain to see under the paths, and so is a walker on one" with test_tabs {
  set_time_limit(12m)
  (tab, (across, down)) = (open_paused_panels(), each((1280, 800), (390, 780)))
  tab.resize(across, down)
  press_x(tab)
  run_town(tab, 30s)
  expect figures_on_card(tab)[..2] == ["152", "1.0 s"]
  expect figures_on_card(tab)[3..] == ["11.8 s", "20.6 s"]
  skip(tab, 400ms)
  tab.set_gpu_drawing(false)

  var world = first_world()
  world.arrange(Preset.five_ways.layout().with_crosswalks(true), 60, false)
  world.run_for(30)
  junction = world.traffic.junction
  lens = Lens(pointer.resting_reach(junction), across, down)
  for road in junction.layout.roads {
    // Travelers and their booked squares are drawn on top of the stripes.
    uncovered = List
      .filled_by(12, k => place_on(road, junction.radius - crosswalk_width / 2, F32(k - 6) * 1.2))
      .filter(at => distance_to_nearest(figures_in(world), at) > 3.2)
      .filter(at => tiles_in(world.traffic).all(tile => (tile.center - at).length() > 1))
    expect uncovered.size >= 3
    for at in uncovered {
      gap = at + outward(road).perpendicular() * 0.6
      expect brightness(color_through(tab, lens, at))
        > brightness(color_through(tab, lens, gap)) + 120
    }
  }

  walker = figures_in(world).first_where(each => {
    each.kind == :walker
      and surface_at(junction, junction.curbs(), each.center) == :crosswalk(:lime)
  }) else panic("the ticket has one there")

  // Its lantern is warm and bright, and the stripes beside it are cool and dimmer.
  glow = color_through(tab, lens, walker.center + walker.heading)
  lime = junction.road(:lime)
  stripe = color_through(tab, lens, place_on(lime, junction.radius - crosswalk_width / 2, 7.2))
  expect glow.r > glow.b + 30 and stripe.b > stripe.r + 15 and glow.r > stripe.r + 40
}

test "a closed crosswalk makes no difference to the figures while they're off" with test_tabs {
  set_time_limit(12m)
  tab = open_paused_panels()
  press_x(tab)
  if each(false, true) { switch_crosswalk(tab, :amber) }
  press_x(tab)
  run_town(tab, 30s)
  expect figures_on_card(tab)[..2] == ["158", "1.3 s"]
  expect figures_on_card(tab)[3..] == ["12.3 s", "18.8 s"]
}

test "the page says when walkers are cut off, and why none can be sent" with test_tabs {
  set_time_limit(12m)
  tab = open_paused_panels()
  cut_off = "Some walkers now have no way around. They stay away, and aren't in the figures."
  press_x(tab)
  tab.type("Junction", "Fork")
  switch_crosswalk(tab, :amber)
  expect not tab.is_visible(cut_off)
  switch_crosswalk(tab, :teal)
  expect tab.is_visible(cut_off)

  // The sidewalks of a paused town soon fill up.
  for _ in 0..20 { tab.press("c") }
  wait(400ms)
  expect tab.is_visible("Nobody in that crowd had both room to set out and an open way around.")

  switch_crosswalk(tab, :rose)
  tab.press("w")
  wait(400ms)
  expect tab.is_visible("Every crosswalk is closed, so no walker can get across.")
}

test "a held R lays one road" with test_tabs {
  set_time_limit(12m)
  tab = open_paused_panels()
  notice = "Seven roads are as many as the junction can take."
  for roads in [6, 7] {
    hold_key(tab, "r")
    expect tab.count(css(".swatch")) == roads and not tab.is_visible(notice)
  }

  hold_key(tab, "r")
  expect tab.is_visible(notice) and tab.count(css("[data-kind]")) == 1
}

fn errand_keys() -> List<(Text, Errand)> {
  [("b", :bus(none)), ("w", :walker_through(vec2(0, 0))), ("c", :crowd)]
}

test "a held B, W or C sends one bus, walker or crowd" with test_tabs {
  set_time_limit(12m)
  (key, errand) = each(errand_keys())
  tab = open_paused_panels()
  tab.press("p")
  tab.key_down(key)
  for _ in 0..5 {
    wait(200ms)
    for _ in 0..3 { tab.key_repeat(key) }
  }

  tab.key_up(key)
  wait(19s)
  expect figures_on_card(tab) == figures_after([errand], 20)
  expect figures_on_card(tab) != figures_after([], 20)
}

test "separate presses all count, even within one frame" with test_tabs {
  set_time_limit(12m)
  (key, errand) = each(errand_keys())
  tab = open_paused_panels()
  for _ in 0..2 { tab.press(key) }
  run_town(tab, 20s)
  expect figures_on_card(tab) == figures_after([errand, errand], 20)
  expect figures_on_card(tab) != figures_after([errand], 20)
}

test "B, C and S act once when they're held in the list of junctions" with test_tabs {
  set_time_limit(12m)
  tab = open_paused_panels()
  tab.focus("Junction")
  for key in ["b", "c", "s"] { hold_key(tab, key) }
  expect not is_on(tab, "Squares") and tab.value("Junction") == "five_ways"
  run_town(tab, 20s)
  expect figures_on_card(tab) == figures_after([:bus(none), :crowd], 20)
}

test "F chooses one junction when it's held in the list, and doesn't go round" with test_tabs {
  set_time_limit(12m)
  tab = open_paused_panels()
  tab.focus("Junction")
  hold_key(tab, "f")
  expect tab.value("Junction") == "fork"
}

test "a held B doesn't choose Boulevard when Shift goes down too" with test_tabs {
  set_time_limit(12m)
  tab = open_paused_panels()
  tab.focus("Junction")
  for key in ["b", "shift"] { tab.key_down(key) }
  tab.key_repeat("b")
  expect tab.value("Junction") == "five_ways"
}

// What the page shows after each letter, and once the town has run with all who were sent.
fn screens_after_letters(control: Str, repeats: Int) -> List<Text> {
  tab = open_paused_panels()
  tab.press_in("Rose Road", "enter")
  var screens = List<Text>()
  for is_shifted in [false, true] {
    if is_shifted { tab.key_down("shift") }
    for letter in "abcdefghijklmnopqrstuvwxyz".chars {
      // Until it loses the focus, the list would take the letters for one word.
      tab.focus("Waiting limit")
      tab.focus(control)
      hold_key(tab, "{letter}", repeats)
      screens.push(tab.screen())
    }
  }

  wait(10s)
  screens.push(tab.screen())
  tab.close()
  screens
}

test "holding any letter does just what one press does, wherever the focus is" with test_tabs {
  set_time_limit(12m)
  control = each("Junction", "Bearing", "Crowd")
  pressed = screens_after_letters(control, 0)
  for i, held in screens_after_letters(control, 1) { expect held == pressed[i] }
}

test "the zoom keys, and the arrow keys on a slider, repeat while they're held" with test_tabs {
  set_time_limit(12m)
  tab = open_paused_panels()
  for (key, zoom) in [("+", F32(3)), ("-", 0.85), ("=", 3)] {
    hold_key(tab, key)
    expect_zoom(tab, zoom)
  }

  tab.click("Amber Avenue")
  for slider in ["Bearing", "Cars a minute"] {
    tab.focus(slider)
    hold_key(tab, "right", repeats: 4)
  }

  expect tab.texts(css(".road-card b")) == ["29", "1", "2", "2", "267°"]
}

test "the picture is drawn larger once it's zoomed" with test_tabs {
  set_time_limit(12m)
  (tab, world) = (open_town(is_paused: true), first_world())
  tab.set_gpu_drawing(false)
  turn_wheel(tab, -100.0)
  skip(tab, 2s)
  beacons = figures_in(world)
    .filter(figure => figure.kind == :car)
    .map(figure => (figure.center - figure.heading * 0.3) * 3)
    .filter(at => at.x.abs() < 65 and at.y.abs() < 40)
  expect beacons.size >= 4
  for at in beacons { expect brightness(color_on(tab, world, at)) > 550 }
}

// The first finger starts on Azure Way or on open ground, where by itself it would move a road.
test "a pinch zooms as far as the fingers spread, and leaves the roads alone" with test_tabs {
  set_time_limit(12m)
  (tab, canvas, x, y) = (open_panels(), css("canvas"), 760.0, each(390.0, 270.0))
  wait(400ms)
  tab.finger_down(canvas, x, y)
  tab.finger_down(canvas, x, y + 60, finger: 2)
  tab.finger_move(canvas, x, y - 30)
  tab.finger_move(canvas, x, y + 90, finger: 2)
  wait(400ms)
  expect tab.texts(css(".mood")) == ["Taking requests from everyone."]

  // The finger that's left doesn't turn into a drag, or a tap.
  tab.finger_up(finger: 2)
  tab.finger_move(canvas, x, y + 40)
  tab.finger_up()
  expect_zoom(tab, 2)
  expect tab.value("Junction") == "five_ways" and not tab.is_visible(css(".road-card"))

  tab.finger_down(canvas, x, y)
  tab.finger_down(canvas, x, y + 120, finger: 2)
  tab.finger_move(canvas, x, y + 90, finger: 2)
  tab.finger_up(finger: 2)
  tab.finger_up()
  expect_zoom(tab, 1.5)
}

test "the junction opens again if the touch that holds a road is interrupted" with test_tabs {
  set_time_limit(12m)
  tab = open_panels()
  wait(400ms)
  tab.finger_down(css("canvas"), 800.0, 400.0)
  tab.finger_move(css("canvas"), 800.0, 440.0)
  wait(400ms)
  expect tab.texts(css(".mood")) == ["Closed until you let go of the road."]
  tab.cancel_touch()
  wait(400ms)
  expect not tab.has_text(css(".mood"), "Closed")
}

fn open_device(size: (Int, Int), has_touch_screen: Bool = true) -> BrowserTab {
  tab = open_panels(is_paused: true, size: size, has_touch_screen: has_touch_screen)
  wait(400ms)
  tab
}

fn touch(tab: BrowserTab, spot: Vec2) {
  tab.finger_down(css("canvas"), F64(spot.x), F64(spot.y))
  tab.finger_up()
}

test "a finger that taps a road doesn't swing or remove it, and the next touch works"
    with test_tabs {
  set_time_limit(12m)
  tab = open_device((390, 780))
  touch(tab, vec2(150, 620))
  expect card_title(tab) == ["Lime Lane"] and tab.value("Bearing") == "194"
  expect tab.value("Junction") == "five_ways"

  choose_junction(tab, "Star")
  touch(tab, vec2(315, 530))
  expect card_title(tab) == ["Rose Road"] and tab.count(css(".swatch")) == 7
  tab.tap("Remove this road")
  expect tab.count(css(".swatch")) == 6
}

test "a finger that taps a preset's road doesn't cost the viewer their own junction"
    with test_tabs {
  set_time_limit(12m)
  tab = open_device((390, 780))
  for _ in 0..2 { tab.tap("Road") }
  choose_junction(tab, "Crossroads")
  touch(tab, vec2(195, 585))
  expect card_title(tab) == ["Azure Way"] and tab.value("Buses a minute") == "1"
  expect tab.value("Junction") == "crossroads"

  for title in ["Star", "Your own"] { choose_junction(tab, title) }
  expect tab.count(css(".swatch")) == 7 and tab.value("Junction") == ""
}

test "a finger that taps a road doesn't close its crosswalk" with test_tabs {
  set_time_limit(12m)
  tab = open_device((375, 667))
  tab.tap("Crosswalks")
  choose_junction(tab, "Star")
  touch(tab, vec2(335, 505))
  expect card_title(tab) == ["Rose Road"] and tab.is_checked("Crosswalk here")
}

// The place on the ground that's drawn at this spot, once the camera has settled.
fn ground_at(junction: Junction, size: (Int, Int), spot: Vec2) -> Vec2 {
  lens = Lens(pointer.resting_reach(junction), size.0, size.1)
  lens.camera.top_left + spot * lens.pixel
}

// Spots all over a box, `spacing` pixels apart.
fn spots_in(box: BoundingBox, spacing: Int) -> List<Vec2> {
  var spots = List<Vec2>()
  for y in spacing / 2..box.height.to_int_clamped() by spacing {
    for x in spacing / 2..box.width.to_int_clamped() by spacing {
      spots.push(vec2(F32(box.x) + F32(x), F32(box.y) + F32(y)))
    }
  }

  spots
}

test "wherever a finger taps a road, the page is just as if its dot had been pressed"
    with test_tabs {
  set_time_limit(12m)
  size = each((390, 780), (844, 390), (768, 1024))
  (tab, junction) = (open_device(size), Junction(Preset.star.layout()))
  tab.tap("Crosswalks")
  choose_junction(tab, "Star")
  var taps = 0
  for road in junction.layout.roads {
    tab.tap(road.name.title)
    (wanted, card) = (tab.screen(), tab.bounding_box(css(".road-card")))
    for spot in spots_in(card, 36) {
      if junction.road_at(ground_at(junction, size, spot)) != road { continue }
      tab.tap("Close")

      // Any sooner, the next tap on Close would be dropped as the second half of a double tap.
      wait(600ms)
      touch(tab, spot)
      expect tab.screen() == wanted
      taps += 1
    }
  }

  expect taps > 10
}

test "a tap on the junction that slips sends its walker, and lays no road" with test_tabs {
  set_time_limit(12m)
  (size, from, to, is_finger) = each(
    ((1280, 800), vec2(740, 460), vec2(750, 460), false),
    ((390, 780), vec2(240, 420), vec2(253, 420), true),
  )
  tab = open_device(size, has_touch_screen: is_finger)
  stroke(tab, [from, to], is_finger: is_finger)
  expect tab.value("Junction") == "five_ways"

  run_town(tab, 20s)
  place = ground_at(Junction(Preset.five_ways.layout()), size, from)
  expect figures_on_card(tab) == figures_after([:walker_through(place)], 20)
  expect figures_on_card(tab) != figures_after([], 20)
}

test "a drag out of the junction, or on open ground, lays a road and sends nobody" with test_tabs {
  set_time_limit(12m)
  spots = each(
    [vec2(740, 460), vec2(860, 680)][..],
    [vec2(860, 680), vec2(860, 660)][..],
    [vec2(740, 460), vec2(860, 680), vec2(740, 460)][..],
  )
  tab = open_device((1280, 800), has_touch_screen: false)
  stroke(tab, spots)
  expect card_title(tab) == ["Violet Drive"] and tab.value("Bearing") == "148"

  var world = first_world(), layout = Preset.five_ways.layout()
  expect layout.add(148) == :violet
  world.arrange(layout, 60, false)
  world.run_for(20)
  run_town(tab, 20s)
  expect figures_on_card(tab) == figures_of(world)
}

// Where these places on the ground are in the window.
fn spots_of(world: World, places: [Vec2]) -> List<Vec2> { places.map(at => on_screen(world, at)) }

test "a press that stays in the junction is a tap where it began, wherever it wanders"
    with test_tabs {
  set_time_limit(12m)
  var world = first_world()
  (tab, is_finger) = (open_paused_panels(), each(false, true))
  junction = copy world.traffic.junction
  places = List
    .filled_by(20, k => direction(F32(k) * 2.4) * ((junction.radius + plaza_width) * F32(k) / 19.2))
    .filter(at => junction.road_at(at) is none)
  for i, place in places {
    stroke(
      tab,
      spots_of(world, [place, places[(i + 5) % places.size], places[i / 2]]),
      is_finger: is_finger,
    )
    run_town(tab, 3s)
    expect world.send(:walker_through(place))
    world.run_for(3)
    expect tab.value("Junction") == "five_ways" and figures_on_card(tab) == figures_of(world)
  }
}

test "a tap that slips over the junction's edge, either way, counts where it began" with test_tabs {
  set_time_limit(12m)
  var world = first_world()
  (tab, is_finger) = (open_paused_panels(), each(false, true))
  junction = copy world.traffic.junction
  (azure, grass) = (outward(junction.road(:azure)), outward(Road { name: :violet, bearing: 151 }))
  edges: List<(Vec2, List<Text>)> = [
    (azure * junction.radius, ["Azure Way"]),
    (grass * (junction.radius + plaza_width), []),
  ]
  for (edge, card) in edges {
    // These are 3 pixels apart, which is too little for a drag.
    [inside, outside] = [F32(-0.2), 0.2].map(offset => edge + edge.normalize_or_zero() * offset)
      else panic("there are two")
    stroke(tab, spots_of(world, [outside, inside]), is_finger: is_finger)
    expect card_title(tab) == card
    stroke(tab, spots_of(world, [inside, outside]), is_finger: is_finger)
    expect card_title(tab) == card and world.send(:walker_through(inside))
  }

  run_town(tab, 30s)
  world.run_for(30)
  expect tab.value("Junction") == "five_ways" and figures_on_card(tab) == figures_of(world)
}

test "a pinch on the junction only zooms, even if its first finger has slipped" with test_tabs {
  set_time_limit(12m)
  (tab, canvas) = (open_paused_panels(), css("canvas"))
  tab.finger_down(canvas, 540.0, 240.0)
  tab.finger_move(canvas, 540.0, 270.0)
  tab.finger_down(canvas, 540.0, 330.0, finger: 2)
  tab.finger_move(canvas, 540.0, 390.0, finger: 2)
  for finger in each([1, 2], [2, 1]) { tab.finger_up(finger: finger) }
  expect tab.value("Junction") == "five_ways"
  expect_zoom(tab, 2)
  run_town(tab, 20s)
  expect figures_on_card(tab) == figures_after([], 20)
}

test "nothing that a viewer presses breaks the page" with test_tabs {
  set_time_limit(12m)
  tab = open_panels()
  tab.run_random_steps(40)
  expect tab.is_visible("The Crossing Without Lights")
}

fn open_desktop() -> BrowserTab { open_device((1280, 800), has_touch_screen: false) }

test "a crowd goes around one closed crosswalk, and two keep some of it away" with test_tabs {
  set_time_limit(12m)
  tab = open_desktop()
  press_x(tab)
  switch_crosswalk(tab, :amber)
  press_keys(tab, ["c"])
  run_town(tab, 60s)
  expect figures_on_card(tab) == ["142", "2.6 s", "1.5 s", "18.0 s", "29.6 s"]
  switch_crosswalk(tab, :rose)
  press_keys(tab, ["c"])
  run_town(tab, 30s)
  expect figures_on_card(tab) == ["200", "5.2 s", "5.2 s", "20.6 s", "23.6 s"]

  var world = first_world()
  for closed in [RoadName.all[..0], [:amber]] {
    world.arrange(closing(Preset.five_ways.layout(), closed), 60, false)
  }

  expect world.send(:crowd)
  world.run_for(60)
  world.arrange(closing(Preset.five_ways.layout(), [:amber, :rose]), 60, false)
  expect sent_into(edit world, :crowd).size == 7
  world.run_for(30)
  expect figures_on_card(tab) == figures_of(world)
}
