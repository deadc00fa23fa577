// What the title card says of the junction: its five figures, and what the desk is doing.
import test_tabs { BrowserTab, becomes_true, css, wait }
import ../town/junction { place_on }
import ../town/layout { Bearing, Road }
import ./helpers/picture { Picture }
import ./helpers/twin { figures_after, first_world }
import ./helpers/viewer {
  catch_up, desktop, figures_on_card, hold_azure_aside, longest_wait, open_page, press_along,
  press_keys, run_town,
}

with test_tabs

test "the title card gives the junction's figures" {
  set_time_limit(12m)
  tab = open_page()
  tab.click("Pause")
  wait(1s)
  expect first_world().report().bookings_a_minute > 100
  expect figures_on_card(tab) == figures_after([], 0)
}

test "the figures follow a town that's left alone" {
  set_time_limit(12m)
  tab = open_page(is_paused: true)
  expect tab.texts(css(".title-card dt"))[3..] == ["a vehicle crosses in", "a walker crosses in"]
  expect figures_on_card(tab) == ["134", "0.3 s", "0.0 s", "11.0 s", "15.3 s"]
  run_town(tab, 10s)
  expect figures_on_card(tab)[..2] == ["126", "0.4 s"]
  expect figures_on_card(tab)[3..] == ["11.8 s", "21.0 s"]
}

test "the waiting limit changes how a crowd is served" {
  set_time_limit(12m)
  cases: List<(Text, List<Text>)> = [
    ("0", ["172", "0.1 s", "0.0 s", "13.9 s", "20.5 s"]),
    ("20", ["148", "2.6 s", "16.7 s", "14.1 s", "19.8 s"]),
  ]
  (limit, figures) = each(cases)
  tab = open_page(is_paused: true, size: desktop)
  tab.type("Waiting limit", limit)
  catch_up()
  press_keys(tab, ["c"])
  run_town(tab, 30s)
  expect figures_on_card(tab) == figures
}

fn swing_amber(tab: BrowserTab, bearing: Int) {
  if not tab.is_visible(css(".road-card")) { tab.click("Amber Avenue") }
  tab.type("Bearing", "{bearing}")
  catch_up()
}

test "the times to cross follow a swung road, and are dashes once nobody has left" {
  set_time_limit(12m)
  tab = open_page(is_paused: true)
  swing_amber(tab, 263)
  run_town(tab, 30s)
  expect figures_on_card(tab)[3..] == ["12.2 s", "18.9 s"]

  places = [Bearing(263), 250].map(bearing => place_on(Road { name: :amber, bearing }, 35, 0))
  press_along(tab, Picture(tab).spots_of(places))
  run_town(tab, 31s)
  expect tab.texts(css(".mood")) == ["Closed until you let go of the road."]
  expect figures_on_card(tab)[3..] == ["–", "–"]
}

test "those who book again after a road is swung count once in the figures" {
  set_time_limit(12m)
  tab = open_page(is_paused: true)
  swing_amber(tab, 263)
  expect figures_on_card(tab)[..2] == ["134", "0.3 s"]
  run_town(tab, 1s)
  expect figures_on_card(tab)[..2] == ["132", "0.9 s"]
}

test "swinging a road again and again doesn't inflate the figures" {
  set_time_limit(12m)
  tab = open_page(is_paused: true)
  for bearing in 263..=272 {
    swing_amber(tab, bearing)
    run_town(tab, 1s)
  }

  expect figures_on_card(tab)[..2] == ["126", "2.0 s"]
  run_town(tab, 30s)
  expect figures_on_card(tab)[..2] == ["120", "0.2 s"]
}

test "the title card says when the desk is holding for someone, and when a road is held" {
  set_time_limit(12m)
  tab = open_page()
  catch_up()
  expect tab.texts(css(".mood")) == ["Taking requests from everyone."]
  tab.type("Waiting limit", "0")
  tab.click("Crowd")
  expect becomes_true(3s, () => tab.has_text(css(".mood"), "Holding for a "))
  expect tab.texts(css(".title-card b")) == ["0 s"]

  hold_azure_aside(tab)
  expect tab.texts(css(".mood")) == ["Closed until you let go of the road."]
  tab.pointer_up()
  catch_up()
  expect not tab.has_text(css(".mood"), "Closed")
}

test "the title card's waits last when a road is swung, and run while it's held" {
  set_time_limit(12m)
  tab = open_page()
  for _ in 0..5 {
    tab.click("Crowd")
    wait(2s)
  }

  expect becomes_true(30s, () => longest_wait(tab) > 7)
  tab.click("Pause")
  catch_up()
  before = longest_wait(tab)
  expect before > 6

  hold_azure_aside(tab)
  expect longest_wait(tab) >= before
  tab.press("p")
  wait(10s)
  expect longest_wait(tab) >= before + 10
  expect tab.texts(css(".mood")) == ["Closed until you let go of the road."]
}
