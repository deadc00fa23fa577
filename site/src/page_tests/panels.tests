// Where the panels lie, in windows of many sizes.
import shading { vec2 }
import test_tabs { BoundingBox, BrowserTab, css, role }
import ../town/junction { Junction, half_width, line_setback, place_on }
import ../town/layout { RoadName }
import ../town/presets { Preset }
import ./helpers/picture { Picture, five_ways }
import ./helpers/viewer {
  canvas, desktop, figures_on_card, open_page, press_keys, resize, switch_crosswalk,
}

with test_tabs

fn is_inside(inner: BoundingBox, outer: BoundingBox) -> Bool {
  outer.x <= inner.x
    and inner.x + inner.width <= outer.x + outer.width
    and outer.y <= inner.y
    and inner.y + inner.height <= outer.y + outer.height
}

// Whether all of these show in their panel, without scrolling it.
fn are_in_sight(tab: BrowserTab, panel: Str, parts: Str) -> Bool {
  frame = tab.bounding_box(css(panel))
  tab.bounding_boxes(css("{panel} :is({parts})")).all(part => is_inside(part, frame))
}

fn expect_panels_apart(tab: BrowserTab) {
  (window, boxes) = (tab.bounding_box(canvas), tab.bounding_boxes(css(".glass")))
  expect boxes.size == 3
  for i, box in boxes {
    expect is_inside(box, window) and not boxes[..i].any(other => other.overlaps(box))
  }

  expect are_in_sight(tab, ".toolbar", "button, select")
}

// How many meters there are from the middle of the junction to the nearest panel.
fn clear_reach(tab: BrowserTab, picture: Picture) -> F32 {
  reaches = tab.bounding_boxes(css(".glass")).map(box => {
    top_left = picture.place_at(vec2(F32(box.x), F32(box.y)))
    bottom_right = picture.place_at(vec2(F32(box.x + box.width), F32(box.y + box.height)))
    vec2(0, 0).max(top_left).min(bottom_right).length()
  })

  reaches.min() else panic("there are panels")
}

// The crosswalks' outer corners are the farthest that they or the asphalt between them reach.
fn expect_five_ways_clear(tab: BrowserTab, size: (Int, Int)) {
  (clear, radius) = (clear_reach(tab, Picture(tab, size: size)), Junction(five_ways).radius)
  expect five_ways.roads.all(road => clear > place_on(road, radius, half_width(road)).length())
}

// A browser's own bars take some of a phone's height, so these go well below any screen's.
fn phone_sizes(is_sideways: Bool) -> List<(Int, Int)> {
  if not is_sideways {
    return [280, 320, 360, 390, 440].flat_map(
      across => [450, 568, 667, 956].map(down => (across, down))
    )
  }

  [
    (480, 320), (533, 320), (568, 270), (568, 320), (640, 360), (653, 280), (667, 375), (844, 390),
  ][..]
    + [720, 740, 800, 844, 956].flat_map(across => [290, 330, 360, 440].map(down => (across, down)))
}

// Presses each of these buttons, with a finger or else with the mouse.
fn press_buttons(tab: BrowserTab, buttons: [Str], is_finger: Bool) {
  for button in buttons {
    if is_finger { tab.tap(button) } else { tab.click(button) }
  }
}

test "on any phone the panels stay apart, and sideways they leave Five ways clear" {
  set_time_limit(12m)
  (has_touch_screen, is_sideways) = (each(true, false), each(true, false))
  tab = open_page(is_paused: true, has_touch_screen: has_touch_screen)
  press_buttons(tab, ["Crosswalks", "Amber Avenue"], has_touch_screen)
  for has_seven_roads in [false, true] {
    if has_seven_roads { press_buttons(tab, ["Road", "Road"], has_touch_screen) }
    for size in phone_sizes(is_sideways) {
      resize(tab, size)
      expect_panels_apart(tab)
      expect figures_on_card(tab).size == 5 and are_in_sight(tab, ".title-card", "dt, dd, .slider")
      if is_sideways { expect_five_ways_clear(tab, size) }
      if is_sideways and size.1 >= 360 {
        expect are_in_sight(tab, ".road-card", "h2, button, .slider, label, input")
      }
    }
  }
}

// Phones either way up, and then larger windows, among them some just past the style sheet's
// limits.
const common_sizes = [
  (320, 568), (360, 640), (390, 800), (568, 320), (640, 360), (667, 330), (667, 375), (800, 360),
  (844, 390), (932, 400), (601, 460), (721, 340), (768, 1024), (801, 360), (1041, 461), (1181, 461),
  (1920, 1080),
]

test "at any common size, Star's panels are inside the window and clear of each other" {
  set_time_limit(12m)
  (has_touch_screen, is_paused) = each((false, false), (true, true))
  tab = open_page(is_paused: is_paused, has_touch_screen: has_touch_screen)
  tab.type("Junction", "Star")
  for buttons in [["Coral Row"][..], ["Crosswalks", "Amber Avenue"][..]] {
    press_buttons(tab, buttons, has_touch_screen)
    for size in common_sizes {
      resize(tab, size)
      expect_panels_apart(tab)
    }
  }
}

test "on a phone, either way up, the panels leave Star in view" {
  set_time_limit(12m)
  (tab, star) = (open_page(), Preset.star.layout())
  tab.type("Junction", "Star")

  // A tall phone has room for a road's card too.
  tab.click("Coral Row")
  resize(tab, (390, 800))
  expect tab.bounding_boxes(css(".glass")).all(box => box.y + box.height < 260 or box.y > 540)

  for button in ["Close", "Crosswalks"] { tab.click(button) }
  for size in [(360, 640), (375, 667), (390, 664), (412, 915), (844, 390), (932, 400)] {
    resize(tab, size)
    expect clear_reach(tab, Picture(tab, star, size)) > Junction(star).radius + line_setback
  }
}

test "on a phone that's held sideways, the toolbar doesn't cover a road's bearing" {
  set_time_limit(12m)
  tab = open_page()
  tab.resize(800, 360)
  tab.click("Rose Road")
  tab.focus("Bearing")
  expect not tab.bounding_box("Bearing").overlaps(tab.bounding_box(css(".toolbar")))
}

test "on a phone, either way up, the switch makes a road's card no larger" {
  set_time_limit(12m)
  tab = open_page(has_touch_screen: each(false, true))
  tab.click("Amber Avenue")
  upright = [(320, 568), (360, 640), (375, 667), (390, 780), (412, 915), (440, 956)]
  for size in upright + upright.map(((short, long)) => (long, short)) {
    resize(tab, size)
    before = tab.bounding_box(css(".road-card"))
    press_keys(tab, ["x"])
    tab.focus("Crosswalk here")
    (card, switch) = (tab.bounding_box(css(".road-card")), tab.bounding_box(role(:switch)))
    expect card.x == before.x and card.width == before.width
    expect card.y >= before.y and card.y + card.height <= before.y + before.height
    expect card.y < switch.y and switch.y + switch.height <= card.y + card.height
    press_keys(tab, ["x"])
  }
}

test "on a phone, the notice about walkers doesn't cover the switch" {
  set_time_limit(12m)
  tab = open_page(is_paused: true)
  resize(tab, each((390, 780), (844, 390)))
  press_keys(tab, ["x"])
  for name in [RoadName.amber, :rose] { switch_crosswalk(tab, name) }
  expect not tab.bounding_box(css("[data-kind]")).overlaps(tab.bounding_box(css(".road-card")))
}

test "a short window shortens the hint, and a shorter one leaves it out" {
  set_time_limit(12m)
  tab = open_page(is_paused: true, size: desktop)
  resize(tab, (568, 320))
  expect tab.texts(css(".hint"))
    == ["Drag a road to swing it. Tap a road to set its traffic, or the junction to send a walker."]
  expect are_in_sight(tab, ".title-card", ".hint")
  resize(tab, (568, 300))
  expect not tab.is_visible(css(".hint"))
  resize(tab, (667, 375))
  expect tab.texts(css(".hint")) == [
    "Drag a road to swing it, or open ground to lay another. Tap a road to set its traffic, or "
      + "the junction to send a walker. Scroll, pinch, + or − to zoom.",
  ]
  expect are_in_sight(tab, ".title-card", ".hint")
}
