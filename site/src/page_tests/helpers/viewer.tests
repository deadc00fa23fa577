// What a viewer does to the page, and reads on it. A spot is in pixels from the window's top left.
import shading { Vec2, vec2 }
import test_tabs { BrowserTab, css, open_blank_tab, wait }
import ../../town/layout { RoadName }

// The size of the window, unless a test asks for another.
pub const usual_window = (960, 600)
pub const desktop = (1280, 800)

pub const canvas: Text = css("canvas")

// The page starts paused for someone who has asked for less motion. Drawing is slow in a test and
// the panels work without it, so unless the page `is_drawn`, it has five blank frames a second.
// This waits for the first frames, except where that would run the town on by whole ticks.
pub fn open_page(
  is_paused: Bool = false,
  is_drawn: Bool = false,
  size: (Int, Int) = usual_window,
  has_touch_screen: Bool = false,
) -> BrowserTab {
  tab = open_blank_tab()
  tab.set_reduced_motion(is_paused)
  if has_touch_screen { tab.add_touch_screen() }
  tab.add_gpu()
  tab.resize(size.0, size.1)
  if not is_drawn {
    tab.set_gpu_drawing(false)
    tab.set_frame_rate(5)
  }

  tab.visit("/")
  if is_drawn { wait(40ms) } else if is_paused { catch_up() }
  tab
}

// Waits for two slow frames, in which the town takes up what was done and the panels show it.
pub fn catch_up() { wait(400ms) }

pub fn resize(tab: BrowserTab, size: (Int, Int)) {
  tab.resize(size.0, size.1)
  catch_up()
}

// Lets the town take up each key before the next.
pub fn press_keys(tab: BrowserTab, keys: [Str]) {
  for key in keys {
    tab.press(key)
    catch_up()
  }
}

// Chooses a junction from the list, and lets the camera settle on it.
pub fn choose_junction(tab: BrowserTab, title: Str) {
  tab.type("Junction", title)
  wait(2s)
}

// Closes a road's crosswalk or reopens it, and leaves its card open.
pub fn switch_crosswalk(tab: BrowserTab, name: RoadName) {
  if card_title(tab) != [name.title] { tab.click(name.title) }
  tab.click("Crosswalk here")
  catch_up()
}

// It's empty if no road's card is open.
pub fn card_title(tab: BrowserTab) -> List<Text> { tab.texts(css(".road-card h2")) }

// The five figures, in the title card's order.
pub fn figures_on_card(tab: BrowserTab) -> List<Text> { tab.texts(css(".title-card dd")) }

// Presses at the first of these spots, moves through the rest, and holds on.
pub fn press_along(tab: BrowserTab, spots: [Vec2], is_finger: Bool = false) {
  for i, spot in spots {
    (x, y) = (F64(spot.x), F64(spot.y))
    if not is_finger {
      tab.point_at(canvas, x, y)
      if i == 0 { tab.pointer_down() }
    } else if i == 0 {
      tab.finger_down(canvas, x, y)
    } else {
      tab.finger_move(canvas, x, y)
    }
  }
}

// The same, and then lets go. With one spot, that's a tap.
pub fn stroke(tab: BrowserTab, spots: [Vec2], is_finger: Bool = false) {
  press_along(tab, spots, is_finger)
  if is_finger { tab.finger_up() } else { tab.pointer_up() }
}

// In the usual window, this spot is on Azure Way, which leaves Five ways to the right.
pub const on_azure: Vec2 = vec2(800, 400)

// Swings Azure Way by a few degrees and holds on, so that nobody is booked.
pub fn hold_azure_aside(tab: BrowserTab, pixels_down: F32 = 40, is_finger: Bool = false) {
  press_along(tab, [on_azure, on_azure + vec2(0, pixels_down)], is_finger)
  catch_up()
}

pub fn turn_wheel(tab: BrowserTab, pixels_down: F64) {
  for _ in 0..20 { tab.scroll_by(canvas, 0.0, pixels_down) }
}

// Runs a paused town, and pauses it again.
pub fn run_town(tab: BrowserTab, time: Duration) {
  tab.press("p")
  wait(time)
  tab.press("p")
  catch_up()
}

pub fn longest_wait(tab: BrowserTab) -> F64 {
  figures_on_card(tab)[2].strip_suffix(" s")?.to_float() else panic("it's in seconds")
}

// Opens the page, and pauses it some way into a crowd, when it's no longer as it began.
pub fn open_paused_crowd() -> BrowserTab {
  tab = open_page()
  tab.click("Crowd")
  wait(10s)
  tab.click("Pause")
  catch_up()
  expect longest_wait(tab) > 0
  tab
}

pub fn hold_key(tab: BrowserTab, key: Str, repeats: Int = 15) {
  tab.key_down(key)
  for _ in 0..repeats { tab.key_repeat(key) }
  tab.key_up(key)
}

pub fn is_on(tab: BrowserTab, button: Str) -> Bool {
  tab.attribute(button, "aria-pressed") == "true"
}
