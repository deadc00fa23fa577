// Sending buses, walkers and crowds, and what the page says when there is no room.
import shading { srgb, vec2 }
import test_tabs { BrowserTab, TestColor, css, wait }
import ../picture/figures { figures_in }
import ../rules/ledger { TravelerId }
import ../town/errands { Errand }
import ../town/junction { Junction, Side, Way, place_on }
import ../town/layout { RoadName }
import ../town/presets { Preset }
import ../town/samples { surface_at }
import ../town/squares { Body }
import ../town/traveler { Traveler }
import ../world { World }
import ./helpers/picture { Picture, brightness, five_ways, skip }
import ./helpers/twin { figures_of, first_world, sent_into }
import ./helpers/viewer {
  card_title, catch_up, choose_junction, desktop, figures_on_card, open_page, press_keys, run_town,
  stroke,
}

with test_tabs

fn send_one(edit world: World, errand: Errand) -> TravelerId {
  [traveler] = sent_into(edit world, errand) else panic("it sends one traveler")
  traveler.id()
}

// Where this traveler is by now.
fn body_of(world: World, id: TravelerId) -> Body {
  traveler = world.traffic.travelers.first_where(each => each.id() == id) else panic("it has gone")
  traveler.course.body_at(traveler.along(world.share))
}

fn expect_lantern_beside(picture: Picture, walker: Body) {
  glow = picture.color_at(walker.center + vec2(1, 0))
  expect glow.r > 110 and glow.r > glow.b + 20
}

fn coat_color(picture: Picture, walker: Body) -> TestColor {
  picture.color_at(walker.center + walker.heading.perpendicular() * 0.33)
}

test "a tap on the junction sends a walker across it" {
  set_time_limit(12m)
  var world = first_world()
  (tab, place) = (open_page(is_drawn: true), vec2(8, -14))
  stroke(tab, Picture(tab).spots_of([place]))
  id = send_one(edit world, :walker_through(place))
  skip(tab, 1s)
  world.run_for(1.06)
  expect_lantern_beside(Picture(tab), body_of(world, id))
}

test "a key sends a walker across the chosen road, or else through the middle" {
  set_time_limit(12m)
  var world = first_world()
  (tab, junction) = (open_page(is_paused: true, is_drawn: true), Junction(five_ways))
  tab.set_gpu_drawing(false)
  tab.press("w")
  tab.click("Rose Road")
  tab.press("w")
  tab.press("p")
  places = [vec2(0, 0), place_on(junction.road(:rose), junction.radius, 0)]
  ids = places.map(place => send_one(edit world, :walker_through(place)))

  skip(tab, 1s)
  world.run_for(1.04)
  for id in ids { expect_lantern_beside(Picture(tab), body_of(world, id)) }
}

test "with crosswalks on, a tap and W send walkers over them" {
  set_time_limit(12m)
  var world = first_world()
  tab = open_page(is_paused: true)
  tab.click("Crosswalks")
  catch_up()
  choose_junction(tab, "Crossroads")
  for preset in [Preset.five_ways, :crossroads] {
    world.arrange(preset.layout().with_crosswalks(true), 60, false)
  }

  picture = Picture(tab, Preset.crossroads.layout())
  stroke(tab, picture.spots_of([vec2(3, -10)]))
  for button in ["Rose Road", "Close"] {
    tab.click(button)
    tab.press("w")
  }

  sent = [Errand.walker_through(vec2(3, -10)), :walker(RoadName.rose), :walker(none)]
  ids = sent.map(errand => send_one(edit world, errand))

  // By now, each is out on its crosswalk.
  run_town(tab, 12s)
  world.run_for(12)
  skip(tab, 400ms)
  junction = world.traffic.junction
  for i, road in [RoadName.teal, :rose, :amber] {
    walker = body_of(world, ids[i])
    expect surface_at(junction, junction.curbs(), walker.center) == :crosswalk(road)
    coat = coat_color(picture, walker)
    expect brightness(coat) > 540 and coat.r > coat.b + 20
  }
}

fn shows_walker(picture: Picture, world: World, walker: Traveler) -> Bool {
  brightness(coat_color(picture, body_of(world, walker.id()))) > 540
}

test "walkers who are sent into a paused town show at once, and stay as it runs" {
  set_time_limit(12m)
  var world = first_world()
  tab = open_page(is_paused: true)
  picture = Picture(tab)
  press_keys(tab, ["x"])
  world.arrange(five_ways.with_crosswalks(true), 60, false)
  [walker] = sent_into(edit world, :walker(none)) else panic("W sends one")
  expect walker.course.trip.from == Way { road: :amber, track: :sidewalk(:right) }
  expect walker.at() == -100

  skip(tab, 400ms)
  expect not shows_walker(picture, world, walker)
  tab.press("w")
  wait(40ms)
  expect shows_walker(picture, world, walker)

  tab.press("c")
  sent = [walker][..] + sent_into(edit world, :crowd)
  skip(tab, 1s)
  in_view = sent.filter(each => each.course.point_at(each.along(0)).y.abs() < 40)
  expect in_view.size > 10 and in_view.all(each => shows_walker(picture, world, each))

  // They move 4 cm in this time.
  tab.press("p")
  wait(20ms)
  expect in_view.all(each => shows_walker(picture, world, each))
}

test "a bus that's sent comes down the chosen road" {
  set_time_limit(12m)
  var world = first_world()
  tab = open_page(is_paused: true, is_drawn: true)
  tab.click("Azure Way")
  tab.click("Bus")
  tab.click("Pause")
  skip(tab, 4s)
  expect world.send(:bus(RoadName.azure))
  world.run_for(4)

  bus = figures_in(world).last_where(each => each.kind == :bus and each.color == srgb(0x3d9bff))
    else panic("one was sent")
  roof = List.filled_by(9, k => bus.center + bus.heading * (F32(k) - 4))
  expect Picture(tab).average(roof, brightness) > 430
}

// The way that each of those who set out comes down, and its place in centimeters from the line.
fn starts_of(edit world: World, errand: Errand) -> List<(Way, Int)> {
  sent_into(edit world, errand).map(each => (each.course.trip.from, each.at()))
}

test "a crowd, a bus and a walker each start where there's room, and show in the figures" {
  set_time_limit(12m)
  var world = first_world()
  expect starts_of(edit world, :crowd).size == 15
  expect starts_of(edit world, :bus(none)) is [(Way { road: :lime, track: :lane(_) }, -9300)]
  expect starts_of(edit world, :walker(none)) is [(Way { road: :lime, track: :sidewalk(_) }, -900)]

  tab = open_page(is_paused: true, size: desktop)
  press_keys(tab, ["c", "b", "w"])
  run_town(tab, 30s)
  expect figures_on_card(tab) == ["156", "1.7 s", "5.7 s", "14.1 s", "20.2 s"]
}

// Presses a key this many times with no notice, and once more to be told that there's no room.
fn expect_room_for(tab: BrowserTab, key: Str, presses: Int) {
  for _ in 0..presses { press_keys(tab, [key]) }
  expect tab.count(css("[data-kind]")) == 0
  press_keys(tab, [key])
  expect tab.is_visible("There's no room for anyone else to set out just now.")
}

test "a crosswalk's two sidewalks have room for six walkers, and the page says so at the seventh" {
  set_time_limit(12m)
  var world = first_world()
  world.arrange(five_ways.with_crosswalks(true), 60, false)
  for side in [Side.right, :left] {
    for at in [-100, -500, -900] {
      expect starts_of(edit world, :walker(none))
        == [(Way { road: :amber, track: :sidewalk(side) }, at)]
    }
  }

  expect starts_of(edit world, :walker(none)).is_empty()
  tab = open_page(is_paused: true, size: desktop)
  press_keys(tab, ["x"])
  expect_room_for(tab, "w", 6)
}

test "Rose Road has room for eleven buses, and the page says so at the twelfth" {
  set_time_limit(12m)
  var world = first_world(), farthest = 0
  for _ in 0..11 {
    [(way, at)] = starts_of(edit world, :bus(RoadName.rose)) else panic("one sets out")
    expect way.road == :rose
    farthest = min(farthest, at)
  }

  expect farthest == -18_100 and starts_of(edit world, :bus(RoadName.rose)).is_empty()
  tab = open_page(is_paused: true, size: desktop)
  tab.click("Rose Road")
  expect_room_for(tab, "b", 11)
}

test "README.md's example runs as shown, however long the viewer has watched first" {
  set_time_limit(12m)
  var world = first_world()
  (tab, seconds) = (open_page(is_paused: true), each(1, 7, 30))
  run_town(tab, 1s * seconds)
  world.run_for(F32(seconds))
  press_keys(tab, ["x", "w"])
  world.arrange(five_ways.with_crosswalks(true), 60, false)
  [walker] = sent_into(edit world, :walker(none)) else panic("W sends one")
  expect walker.course.trip.from.road == :amber and walker.course.trip.to.road == :amber
  tab.set_gpu_drawing(true)
  catch_up()
  expect shows_walker(Picture(tab), world, walker)

  tab.set_gpu_drawing(false)
  run_town(tab, 10s)
  world.run_for(10)
  expect world.traffic.desk.served.has(walker.id()) and figures_on_card(tab) == figures_of(world)

  press_keys(tab, ["r"])
  expect card_title(tab) == ["Violet Drive"] and tab.value("Bearing") == "6"
  expect tab.count(css(".swatch")) == 6 and tab.value("Junction") == ""
}
