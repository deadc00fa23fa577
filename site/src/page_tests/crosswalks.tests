// The Crosswalks switch, and the switch on a road's card that closes its crosswalk.
import test_tabs { BrowserTab, css }
import ../picture/figures { figures_in }
import ../picture/tiles { tiles_in }
import ../town/junction { Junction, crosswalk_width, half_width, outward, place_on }
import ../town/layout { Layout, Road, RoadName }
import ../town/presets { Preset }
import ../town/samples { closing, surface_at }
import ./helpers/picture { Picture, brightness, five_ways, skip }
import ./helpers/twin { distance_to_nearest, figures_of, first_world, sent_into }
import ./helpers/viewer {
  catch_up, desktop, figures_on_card, hold_key, is_on, open_page, press_keys, run_town,
  switch_crosswalk,
}

with test_tabs

// The roads that have stripes from curb to curb.
fn striped_roads(tab: BrowserTab, layout: Layout) -> List<RoadName> {
  (junction, picture) = (Junction(layout), Picture(tab, layout))
  skip(tab, 2s)
  tab.set_gpu_drawing(false)
  striped = layout.roads.filter(road => {
    [0, 3.6, -3.6, half_width(road) - 1.2, 1.2 - half_width(road)].all(middle => {
      [stripe, between] = [middle, middle + 0.6].map(across => {
        at = place_on(road, junction.radius - crosswalk_width / 2, across)
        brightness(picture.color_at(at))
      }) else panic("there are two")

      stripe > between + 20
    })
  })

  striped.map(road => road.name)
}

fn crosswalks_painted(tab: BrowserTab, preset: Preset) -> Int {
  striped_roads(tab, preset.layout()).size
}

test "X paints a crosswalk on every road, in whichever junction is chosen" {
  set_time_limit(12m)
  tab = open_page(is_paused: true)
  expect not is_on(tab, "Crosswalks") and crosswalks_painted(tab, :five_ways) == 0
  hold_key(tab, "x")
  expect is_on(tab, "Crosswalks") and crosswalks_painted(tab, :five_ways) == 5
  expect figures_on_card(tab) == ["134", "0.3 s", "8.7 s", "11.0 s", "15.3 s"]
  expect tab.value("Junction") == "five_ways" and tab.count(css("option")) == 5

  tab.type("Junction", "Star")
  expect is_on(tab, "Crosswalks") and crosswalks_painted(tab, :star) == 7
  tab.press("x")
  expect crosswalks_painted(tab, :star) == 0 and tab.value("Junction") == "star"
}

test "the viewer's own junction comes back with the switch as it's set by then" {
  set_time_limit(12m)
  tab = open_page(is_paused: true)
  tab.click("Road")
  for is_now_on in [true, false] {
    tab.type("Junction", "Star")
    press_keys(tab, ["x"])
    tab.type("Junction", "Your own")
    expect is_on(tab, "Crosswalks") == is_now_on and tab.count(css(".swatch")) == 6
  }
}

test "every crosswalk is plain to see under the paths, and so is a walker on one" {
  set_time_limit(12m)
  (tab, size) = (open_page(is_paused: true), each((1280, 800), (390, 780)))
  tab.resize(size.0, size.1)
  press_keys(tab, ["x"])
  run_town(tab, 30s)
  expect figures_on_card(tab)[..2] == ["152", "1.0 s"]
  expect figures_on_card(tab)[3..] == ["11.8 s", "20.6 s"]
  skip(tab, 400ms)
  tab.set_gpu_drawing(false)

  var world = first_world()
  world.arrange(five_ways.with_crosswalks(true), 60, false)
  world.run_for(30)
  (junction, picture) = (world.traffic.junction, Picture(tab, size: size))
  for road in junction.layout.roads {
    // Travelers and their booked squares are drawn on top of the stripes.
    uncovered = List
      .filled_by(12, k => place_on(road, junction.radius - crosswalk_width / 2, F32(k - 6) * 1.2))
      .filter(at => distance_to_nearest(figures_in(world), at) > 3.2)
      .filter(at => tiles_in(world.traffic).all(tile => (tile.center - at).length() > 1))
    expect uncovered.size >= 3
    for at in uncovered {
      gap = at + outward(road).perpendicular() * 0.6
      expect brightness(picture.color_at(at)) > brightness(picture.color_at(gap)) + 120
    }
  }

  walker = figures_in(world).first_where(each => {
    each.kind == :walker
      and surface_at(junction, junction.curbs(), each.center) == :crosswalk(:lime)
  }) else panic("a walker is on Lime's crosswalk by now")

  // Its lantern is warm and bright, and the stripes beside it are cool and dimmer.
  glow = picture.color_at(walker.center + walker.heading)
  lime = junction.road(:lime)
  stripe = picture.color_at(place_on(lime, junction.radius - crosswalk_width / 2, 7.2))
  expect glow.r > glow.b + 30 and stripe.b > stripe.r + 15 and glow.r > stripe.r + 40
}

test "a road's card closes its crosswalk and reopens it, while crosswalks are on" {
  set_time_limit(12m)
  tab = open_page(is_paused: true)
  tab.click("Amber Avenue")
  expect not tab.is_visible("Crosswalk here")
  press_keys(tab, ["x"])
  expect tab.is_visible("Crosswalk here") and tab.is_checked("Crosswalk here")

  switch_crosswalk(tab, :amber)
  expect striped_roads(tab, five_ways) == [:teal, :rose, :azure, :lime]
  expect not tab.is_checked("Crosswalk here") and tab.value("Junction") == ""
  tab.click("Teal Street")
  expect tab.is_checked("Crosswalk here")

  switch_crosswalk(tab, :amber)
  expect crosswalks_painted(tab, :five_ways) == 5 and tab.value("Junction") == "five_ways"
}

test "a closed crosswalk stays with its road and its junction" {
  set_time_limit(12m)
  tab = open_page(is_paused: true)
  press_keys(tab, ["x"])
  switch_crosswalk(tab, :amber)
  tab.type("Bearing", "250")
  tab.type("Lanes each way", "3")
  expect not tab.is_checked("Crosswalk here")

  var layout = five_ways
  layout.put(Road { name: :amber, bearing: 250, lanes: 3 })
  expect layout.add(layout.roomiest_bearing()) == :violet
  open: List<RoadName> = [:teal, :rose, :azure, :lime, :violet]
  tab.press("r")
  expect tab.is_checked("Crosswalk here") and striped_roads(tab, layout) == open
  for _ in 0..2 { press_keys(tab, ["x"]) }
  expect striped_roads(tab, layout) == open

  tab.type("Junction", "Star")
  expect crosswalks_painted(tab, :star) == 7
  tab.type("Junction", "Your own")
  expect striped_roads(tab, layout) == open
}

test "a closed crosswalk makes no difference to the figures while they're off" {
  set_time_limit(12m)
  tab = open_page(is_paused: true)
  press_keys(tab, ["x"])
  if each(false, true) { switch_crosswalk(tab, :amber) }
  press_keys(tab, ["x"])
  run_town(tab, 30s)
  expect figures_on_card(tab)[..2] == ["158", "1.3 s"]
  expect figures_on_card(tab)[3..] == ["12.3 s", "18.8 s"]
}

test "a crowd goes around one closed crosswalk, and two keep some of it away" {
  set_time_limit(12m)
  tab = open_page(is_paused: true, size: desktop)
  press_keys(tab, ["x"])
  switch_crosswalk(tab, :amber)
  press_keys(tab, ["c"])
  run_town(tab, 60s)
  expect figures_on_card(tab) == ["142", "2.6 s", "1.5 s", "18.0 s", "29.6 s"]
  switch_crosswalk(tab, :rose)
  press_keys(tab, ["c"])
  run_town(tab, 30s)
  expect figures_on_card(tab) == ["200", "5.2 s", "5.2 s", "20.6 s", "23.6 s"]

  var world = first_world()
  for closed in [RoadName.all[..0], [:amber]] {
    world.arrange(closing(five_ways, closed), 60, false)
  }

  expect world.send(:crowd)
  world.run_for(60)
  world.arrange(closing(five_ways, [:amber, :rose]), 60, false)
  expect sent_into(edit world, :crowd).size == 7
  world.run_for(30)
  expect figures_on_card(tab) == figures_of(world)
}

test "the page says when walkers are cut off, and why none can be sent" {
  set_time_limit(12m)
  tab = open_page(is_paused: true)
  cut_off = "Some walkers now have no way around. They stay away, and aren't in the figures."
  press_keys(tab, ["x"])
  tab.type("Junction", "Fork")
  switch_crosswalk(tab, :amber)
  expect not tab.is_visible(cut_off)
  switch_crosswalk(tab, :teal)
  expect tab.is_visible(cut_off)

  // The sidewalks of a paused town soon fill up.
  for _ in 0..20 { tab.press("c") }
  catch_up()
  expect tab.is_visible("Nobody in that crowd had both room to set out and an open way around.")

  switch_crosswalk(tab, :rose)
  tab.press("w")
  catch_up()
  expect tab.is_visible("Every crosswalk is closed, so no walker can get across.")
}
