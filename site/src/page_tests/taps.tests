// Telling a tap from a drag, with a finger and with a mouse. A tap should do one thing only.
import shading { Vec2, direction, vec2 }
import test_tabs { BoundingBox, css, wait }
import ../town/junction { Junction, outward, plaza_width }
import ../town/layout { Road }
import ../town/presets { Preset }
import ./helpers/picture { Picture, five_ways }
import ./helpers/twin { figures_after, figures_of, first_world }
import ./helpers/viewer {
  card_title, catch_up, choose_junction, desktop, figures_on_card, hold_azure_aside, open_page,
  run_town, stroke,
}

with test_tabs

test "a finger that taps a road doesn't swing or remove it, and the next touch works" {
  set_time_limit(12m)
  tab = open_page(is_paused: true, size: (390, 780), has_touch_screen: true)
  stroke(tab, [vec2(150, 620)], is_finger: true)
  expect card_title(tab) == ["Lime Lane"] and tab.value("Bearing") == "194"
  expect tab.value("Junction") == "five_ways"

  choose_junction(tab, "Star")
  stroke(tab, [vec2(315, 530)], is_finger: true)
  expect card_title(tab) == ["Rose Road"] and tab.count(css(".swatch")) == 7
  tab.tap("Remove this road")
  expect tab.count(css(".swatch")) == 6
}

test "a finger that taps a preset's road doesn't cost the viewer their own junction" {
  set_time_limit(12m)
  tab = open_page(is_paused: true, size: (390, 780), has_touch_screen: true)
  for _ in 0..2 { tab.tap("Road") }
  choose_junction(tab, "Crossroads")
  stroke(tab, [vec2(195, 585)], is_finger: true)
  expect card_title(tab) == ["Azure Way"] and tab.value("Buses a minute") == "1"
  expect tab.value("Junction") == "crossroads"

  for title in ["Star", "Your own"] { choose_junction(tab, title) }
  expect tab.count(css(".swatch")) == 7 and tab.value("Junction") == ""
}

test "a finger that taps a road doesn't close its crosswalk" {
  set_time_limit(12m)
  tab = open_page(is_paused: true, size: (375, 667), has_touch_screen: true)
  tab.tap("Crosswalks")
  choose_junction(tab, "Star")
  stroke(tab, [vec2(335, 505)], is_finger: true)
  expect card_title(tab) == ["Rose Road"] and tab.is_checked("Crosswalk here")
}

// Spots all over a box, `spacing` pixels apart.
fn spots_in(box: BoundingBox, spacing: Int) -> List<Vec2> {
  var spots = List<Vec2>()
  for y in spacing / 2..box.height.to_int_clamped() by spacing {
    for x in spacing / 2..box.width.to_int_clamped() by spacing {
      spots.push(vec2(F32(box.x) + F32(x), F32(box.y) + F32(y)))
    }
  }

  spots
}

test "wherever a finger taps a road, the page is just as if its dot had been pressed" {
  set_time_limit(12m)
  size = each((390, 780), (844, 390), (768, 1024))
  tab = open_page(is_paused: true, size: size, has_touch_screen: true)
  junction = Junction(Preset.star.layout())
  tab.tap("Crosswalks")
  choose_junction(tab, "Star")
  picture = Picture(tab, junction.layout, size)
  var taps = 0
  for road in junction.layout.roads {
    tab.tap(road.name.title)
    (wanted, card) = (tab.screen(), tab.bounding_box(css(".road-card")))
    for spot in spots_in(card, 36) {
      if junction.road_at(picture.place_at(spot)) != road { continue }
      tab.tap("Close")

      // Any sooner, the next tap on Close would be dropped as the second half of a double tap.
      wait(600ms)
      stroke(tab, [spot], is_finger: true)
      expect tab.screen() == wanted
      taps += 1
    }
  }

  expect taps > 10
}

test "a tap on the junction that slips sends its walker, and lays no road" {
  set_time_limit(12m)
  (size, from, to, is_finger) = each(
    ((1280, 800), vec2(740, 460), vec2(750, 460), false),
    ((390, 780), vec2(240, 420), vec2(253, 420), true),
  )
  tab = open_page(is_paused: true, size: size, has_touch_screen: is_finger)
  stroke(tab, [from, to], is_finger: is_finger)
  expect tab.value("Junction") == "five_ways"

  run_town(tab, 20s)
  place = Picture(tab, size: size).place_at(from)
  expect figures_on_card(tab) == figures_after([:walker_through(place)], 20)
  expect figures_on_card(tab) != figures_after([], 20)
}

test "a press that stays in the junction is a tap where it began, wherever it wanders" {
  set_time_limit(12m)
  var world = first_world()
  (tab, is_finger) = (open_page(is_paused: true), each(false, true))
  junction = copy world.traffic.junction
  places = List
    .filled_by(20, k => direction(F32(k) * 2.4) * ((junction.radius + plaza_width) * F32(k) / 19.2))
    .filter(at => junction.road_at(at) is none)
  for i, place in places {
    stroke(
      tab,
      Picture(tab).spots_of([place, places[(i + 5) % places.size], places[i / 2]]),
      is_finger: is_finger,
    )
    run_town(tab, 3s)
    expect world.send(:walker_through(place))
    world.run_for(3)
    expect tab.value("Junction") == "five_ways" and figures_on_card(tab) == figures_of(world)
  }
}

test "a tap that slips over the junction's edge, either way, counts where it began" {
  set_time_limit(12m)
  var world = first_world()
  (tab, is_finger) = (open_page(is_paused: true), each(false, true))
  junction = copy world.traffic.junction
  (azure, grass) = (outward(junction.road(:azure)), outward(Road { name: :violet, bearing: 151 }))
  edges: List<(Vec2, List<Text>)> = [
    (azure * junction.radius, ["Azure Way"]),
    (grass * (junction.radius + plaza_width), []),
  ]
  for (edge, card) in edges {
    // These are 3 pixels apart, which is too little for a drag.
    [inside, outside] = [F32(-0.2), 0.2].map(offset => edge + edge.normalize_or_zero() * offset)
      else panic("there are two")
    stroke(tab, Picture(tab).spots_of([outside, inside]), is_finger: is_finger)
    expect card_title(tab) == card
    stroke(tab, Picture(tab).spots_of([inside, outside]), is_finger: is_finger)
    expect card_title(tab) == card and world.send(:walker_through(inside))
  }

  run_town(tab, 30s)
  world.run_for(30)
  expect tab.value("Junction") == "five_ways" and figures_on_card(tab) == figures_of(world)
}

test "a drag out of the junction, or on open ground, lays a road and sends nobody" {
  set_time_limit(12m)
  spots = each(
    [vec2(740, 460), vec2(860, 680)][..],
    [vec2(860, 680), vec2(860, 660)][..],
    [vec2(740, 460), vec2(860, 680), vec2(740, 460)][..],
  )
  tab = open_page(is_paused: true, size: desktop)
  stroke(tab, spots)
  expect card_title(tab) == ["Violet Drive"] and tab.value("Bearing") == "148"

  var world = first_world(), layout = five_ways
  expect layout.add(148) == :violet
  world.arrange(layout, 60, false)
  world.run_for(20)
  run_town(tab, 20s)
  expect figures_on_card(tab) == figures_of(world)
}

test "bookings resume if the touch that holds a road is interrupted" {
  set_time_limit(12m)
  tab = open_page()
  catch_up()
  hold_azure_aside(tab, is_finger: true)
  expect tab.texts(css(".mood")) == ["Closed until you let go of the road."]
  tab.cancel_touch()
  catch_up()
  expect not tab.has_text(css(".mood"), "Closed")
}
