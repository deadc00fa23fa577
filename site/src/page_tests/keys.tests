// The letter keys: they work wherever the focus is, and a held one acts once.
import shading { vec2 }
import test_tabs { css, wait }
import ../town/errands { Errand }
import ./helpers/twin { figures_after }
import ./helpers/viewer { catch_up, figures_on_card, hold_key, is_on, open_page, run_town }

with test_tabs

test "the keys work wherever the focus is, and leave the junction alone" {
  set_time_limit(12m)
  tab = open_page()
  tab.click("Rose Road")
  catch_up()
  for control in ["Waiting limit", "Close", "Cars a minute", "Crowd", "Rose Road", "Junction"] {
    for (key, button) in [
      ("p", "Pause"), ("m", "Slow motion"), ("s", "Squares"), ("x", "Crosswalks"),
    ] {
      before = tab.attribute(button, "aria-pressed")
      tab.press_in(control, key)
      expect tab.attribute(button, "aria-pressed") != before
    }

    for key in ["b", "c"] { tab.press_in(control, key) }
    expect tab.value("Junction") == "five_ways"
  }
}

test "the key for a bus doesn't choose Boulevard from the list of junctions" {
  set_time_limit(12m)
  tab = open_page()
  tab.type("Junction", "Fork")
  tab.press_in("Junction", "b")
  expect tab.value("Junction") == "fork"
}

test "a held P, M or S switches once, as the key goes down" {
  set_time_limit(12m)
  tab = open_page(is_paused: true)
  for (key, button) in [("p", "Pause"), ("m", "Slow motion"), ("s", "Squares")] {
    for _ in 0..2 {
      was_on = is_on(tab, button)
      tab.key_down(key)
      for _ in 0..15 {
        expect is_on(tab, button) != was_on
        tab.key_repeat(key)
      }

      tab.key_up(key)
      expect is_on(tab, button) != was_on
    }
  }
}

test "a held R lays one road" {
  set_time_limit(12m)
  tab = open_page(is_paused: true)
  notice = "Seven roads are as many as the junction can take."
  for roads in [6, 7] {
    hold_key(tab, "r")
    expect tab.count(css(".swatch")) == roads and not tab.is_visible(notice)
  }

  hold_key(tab, "r")
  expect tab.is_visible(notice) and tab.count(css("[data-kind]")) == 1
}

fn errand_keys() -> List<(Text, Errand)> {
  [("b", :bus(none)), ("w", :walker_through(vec2(0, 0))), ("c", :crowd)]
}

test "a held B, W or C sends one bus, walker or crowd" {
  set_time_limit(12m)
  (key, errand) = each(errand_keys())
  tab = open_page(is_paused: true)
  tab.press("p")
  tab.key_down(key)
  for _ in 0..5 {
    wait(200ms)
    for _ in 0..3 { tab.key_repeat(key) }
  }

  tab.key_up(key)
  wait(19s)
  expect figures_on_card(tab) == figures_after([errand], 20)
  expect figures_on_card(tab) != figures_after([], 20)
}

test "separate presses all count, even within one frame" {
  set_time_limit(12m)
  (key, errand) = each(errand_keys())
  tab = open_page(is_paused: true)
  for _ in 0..2 { tab.press(key) }
  run_town(tab, 20s)
  expect figures_on_card(tab) == figures_after([errand, errand], 20)
  expect figures_on_card(tab) != figures_after([errand], 20)
}

test "B, C and S act once when they're held in the list of junctions" {
  set_time_limit(12m)
  tab = open_page(is_paused: true)
  tab.focus("Junction")
  for key in ["b", "c", "s"] { hold_key(tab, key) }
  expect not is_on(tab, "Squares") and tab.value("Junction") == "five_ways"
  run_town(tab, 20s)
  expect figures_on_card(tab) == figures_after([:bus(none), :crowd], 20)
}

test "F chooses one junction when it's held in the list, and doesn't go round" {
  set_time_limit(12m)
  tab = open_page(is_paused: true)
  tab.focus("Junction")
  hold_key(tab, "f")
  expect tab.value("Junction") == "fork"
}

test "a held B doesn't choose Boulevard when Shift goes down too" {
  set_time_limit(12m)
  tab = open_page(is_paused: true)
  tab.focus("Junction")
  for key in ["b", "shift"] { tab.key_down(key) }
  tab.key_repeat("b")
  expect tab.value("Junction") == "five_ways"
}

// What the page shows after each letter, and once the town has run with all who were sent.
fn screens_after_letters(control: Str, repeats: Int) -> List<Text> {
  tab = open_page(is_paused: true)
  tab.press_in("Rose Road", "enter")
  var screens = List<Text>()
  for is_shifted in [false, true] {
    if is_shifted { tab.key_down("shift") }
    for letter in "abcdefghijklmnopqrstuvwxyz".chars {
      // Until it loses the focus, the list would take the letters for one word.
      tab.focus("Waiting limit")
      tab.focus(control)
      hold_key(tab, "{letter}", repeats)
      screens.push(tab.screen())
    }
  }

  wait(10s)
  screens.push(tab.screen())
  tab.close()
  screens
}

test "holding any letter does just what one press does, wherever the focus is" {
  set_time_limit(12m)
  control = each("Junction", "Bearing", "Crowd")
  pressed = screens_after_letters(control, 0)
  for i, held in screens_after_letters(control, 1) { expect held == pressed[i] }
}
