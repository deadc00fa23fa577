// Laying, swinging and removing roads, their cards, and the viewer's own junction.
import shading { vec2 }
import test_tabs { BrowserTab, TestColor, css, wait }
import ../town/junction { Junction, place_on }
import ../town/layout { Layout, Road, RoadName }
import ../town/presets { Preset }
import ./helpers/events { Event, undergo }
import ./helpers/picture { Picture, brightness, five_ways, skip }
import ./helpers/twin { first_world }
import ./helpers/viewer {
  card_title, catch_up, desktop, open_page, open_paused_crowd, press_along, press_keys, stroke,
}

with test_tabs

fn stop_line_color(tab: BrowserTab, layout: Layout, road: Road) -> TestColor {
  Picture(tab, layout).color_at(place_on(road, Junction(layout).radius + 2.55, -3.6))
}

test "a road follows the pointer that drags it, and a drag on open ground lays a new one" {
  set_time_limit(12m)
  tab = open_page(is_drawn: true)
  (before, unswung) = (Picture(tab), Junction(five_ways).road(:lime))
  (lime, violet) = (Road { name: :lime, bearing: 210 }, Road { name: :violet, bearing: 160 })
  tab.set_gpu_drawing(false)
  stroke(tab, before.spots_of([place_on(unswung, 30, 0), place_on(lime, 30, 0)]))
  press_along(tab, before.spots_of([place_on(violet, 20, 0), place_on(violet, 36, 0)]))
  skip(tab, 2s)

  var layout = five_ways
  for road in [lime, violet] { layout.put(road) }
  (green, purple) = (stop_line_color(tab, layout, lime), stop_line_color(tab, layout, violet))
  expect green.g > green.b + 30 and purple.b > purple.g + 30

  // A road is held and the junction is bare, so the curbs of its new corners are plain to see.
  (junction, after) = (Junction(layout), Picture(tab, layout))
  corners = junction.curbs().filter(curb => curb.to.length() < junction.radius - 2)
  sides = [F32(-0.5), 0.9].map(offset => {
    corners.chunks(9).list().sum(chunk => {
      inland = (chunk[0].to - chunk[0].from).normalize_or_zero().perpendicular()
      brightness(after.color_at(chunk[0].to + inland * offset))
    }) / corners.size.ceil_div(9)
  })

  expect sides[1] > sides[0] + 35
}

test "tapping a road opens its card and lights its curbs" {
  set_time_limit(12m)
  (tab, world) = (open_page(is_paused: true, is_drawn: true), first_world())
  picture = Picture(tab)
  azure = world.traffic.junction.road(:azure)
  curb = List.filled_by(8, k => place_on(azure, 36 + F32(k) * 3, 7.2))
  before = picture.average(curb, color => color.b)
  stroke(tab, picture.spots_of([place_on(azure, 45, 0)]))
  wait(40ms)
  expect card_title(tab) == ["Azure Way"]
  expect picture.average(curb, color => color.b) > before + 50
}

test "a card outlasts a tap on the junction, and open ground or its road's dot closes it" {
  set_time_limit(12m)
  tab = open_page(is_paused: true, size: desktop)
  tab.click("Rose Road")
  stroke(tab, [vec2(640, 400)])
  catch_up()
  expect card_title(tab) == ["Rose Road"]
  stroke(tab, [vec2(860, 680)])
  catch_up()
  expect card_title(tab).is_empty()

  tab.click("Rose Road")
  catch_up()
  expect card_title(tab) == ["Rose Road"]
  tab.click("Rose Road")
  catch_up()
  expect card_title(tab).is_empty() and tab.value("Junction") == "five_ways"
}

test "a road's card shows its settings and changes them" {
  set_time_limit(12m)
  tab = open_page()
  expect tab.value("Junction") == "five_ways"
  tab.click("Rose Road")
  expect card_title(tab) == ["Rose Road"]
  expect tab.texts(css(".road-card b")) == ["24", "1", "2", "2", "50°"]

  for (label, amount) in [("Cars", "50"), ("Buses", "7"), ("Walkers", "9")] {
    tab.type("{label} a minute", amount)
  }

  tab.type("Lanes each way", "3")
  tab.type("Bearing", "90")
  expect tab.texts(css(".road-card b")) == ["50", "7", "9", "3", "68°"]
  expect tab.value("Junction") == ""
}

test "an arrow key swings a road past its neighbor, as a drag does" {
  set_time_limit(12m)
  tab = open_page()
  tab.click("Rose Road")
  tab.type("Bearing", "68")
  tab.press_in("Bearing", "right")
  expect tab.value("Bearing") == "148"
}

test "each arrow key takes a road through every bearing where it fits" {
  set_time_limit(12m)
  (key, step) = each(("right", 1), ("up", 1), ("left", -1), ("down", -1))
  tab = open_page()
  tab.click("Rose Road")

  // It starts at 50°, and has to keep 40° from the roads at 108°, 194°, 262° and 322°.
  bearings = List
    .filled_by(360, k => (50 + (k + 1) * step).floor_mod(360))
    .filter(bearing => bearing is 2..=68 | 148..=154)
  for bearing in bearings {
    tab.press_in("Bearing", key)
    expect tab.texts(css(".road-card b"))[4] == "{bearing}°"
  }
}

test "roads can be added up to seven, and removed down to three" {
  set_time_limit(12m)
  tab = open_page()
  tab.press("r")
  tab.click("Road")
  expect tab.count(css(".swatch")) == 7
  tab.click("Road")
  expect tab.is_visible("Seven roads are as many as the junction can take.")

  tab.type("Junction", "Crossroads")
  tab.click("Teal Street")
  tab.click("Remove this road")
  tab.click("Rose Road")
  expect tab.count(css(".swatch")) == 3 and tab.is_disabled("Remove this road")
}

test "with no gap wide enough, R lays no road and says why" {
  set_time_limit(12m)
  tab = open_page(is_paused: true, size: desktop)
  for (name, bearing) in [(RoadName.teal, 334), (:rose, 46), (:azure, 118), (:lime, 190)] {
    tab.click(name.title)
    tab.type("Bearing", "{bearing}")
    catch_up()
  }

  press_keys(tab, ["r"])
  expect tab.count(css(".swatch")) == 5 and card_title(tab) == ["Lime Lane"]
  expect tab.is_visible("There's no gap wide enough for another road. Swing two roads apart first.")
}

test "a road that's removed and laid again has a new road's settings" {
  set_time_limit(12m)
  tab = open_page(is_paused: true, size: desktop)
  tab.click("Rose Road")
  tab.type("Cars a minute", "60")
  catch_up()
  tab.click("Remove this road")
  catch_up()
  expect tab.count(css(".swatch")) == 4 and card_title(tab).is_empty()

  press_keys(tab, ["r"])
  expect card_title(tab) == ["Rose Road"]
  expect tab.texts(css(".road-card b")) == ["24", "1", "2", "2", "35°"]
  expect tab.value("Junction") == "" and tab.texts(css("option"))[0] == "Your own"
}

test "a look at another junction doesn't cost the viewer their own" {
  set_time_limit(12m)
  tab = open_page()
  tab.click("Road")
  tab.press_in("Junction", "down")
  expect tab.value("Junction") == "five_ways"
  tab.type("Junction", "Your own")
  expect tab.count(css(".swatch")) == 6
}

// Every road's name and settings.
fn roads_on_cards(tab: BrowserTab) -> List<Text> {
  if tab.is_visible(css(".road-card")) { tab.click("Close") }
  RoadName.all.filter(name => tab.is_visible(name.title)).flat_map(name => {
    tab.click(name.title)
    tab.texts(css(".road-card :is(h2, b)"))
  })
}

test "however the viewer made their junction, it's still in the list after all the others" {
  set_time_limit(12m)
  tab = open_paused_crowd()
  changes: List<Event> = [
    :slide(:cars), :slide(:lanes), :slide(:bearing), :press(:r), :drag, :remove_road,
  ]
  for change in changes {
    tab.type("Junction", "Five ways")
    undergo(tab, change)
    made = roads_on_cards(tab)
    for preset in Preset.all.reversed() { tab.type("Junction", preset.title) }
    expect roads_on_cards(tab) != made
    tab.type("Junction", "Your own")
    expect roads_on_cards(tab) == made and tab.value("Junction") == ""
  }
}
