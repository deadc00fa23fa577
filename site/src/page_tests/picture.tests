// What the GPU draws: the town, its travelers, their paths and squares, and their rings.
import shading { Vec2, direction, vec2 }
import test_tabs { BrowserTab, TestColor, wait }
import ../exposure { Stitch }
import ../picture/figures { figures_in }
import ../picture/rings { WaitingRing, booked_rings_in, waiting_rings_in }
import ../town/junction { place_on }
import ../town/scenery { scenery_of }
import ../town/squares { center_of }
import ../world { World }
import ./helpers/picture { Picture, brightness, skip }
import ./helpers/twin { distance_to_nearest, figures_in_view, first_world }
import ./helpers/viewer { open_page, press_along }

with test_tabs

test "the picture has the roads, and the cars and buses on them" {
  set_time_limit(12m)
  (tab, world) = (open_page(is_drawn: true), first_world())
  picture = Picture(tab)
  figures = figures_in_view(world)
  expect figures.any(figure => figure.kind == :car) and figures.any(figure => figure.kind == :bus)
  for figure in figures.filter(figure => figure.kind != :walker) {
    expect brightness(picture.color_at(figure.center)) > 330
  }

  lime = world.traffic.junction.road(:lime)
  stop_line = picture.color_at(place_on(lime, world.traffic.junction.radius + 2.55, -5))
  expect stop_line.g > stop_line.b + 40

  // The sidewalk is paler than the asphalt on one side of it, and than the land on the other.
  azure = world.traffic.junction.road(:azure)
  [asphalt, sidewalk, land] = [F32(-6.95), -9, -12].map(across => {
    picture.average(List.filled_by(6, k => place_on(azure, 44 + F32(k) * 4, across)), brightness)
  }) else panic("there are three")

  expect sidewalk > asphalt + 15 and sidewalk > land + 15
}

test "the town has tiled roofs, trees and streetlamps" {
  set_time_limit(12m)
  (picture, world) = (Picture(open_page(is_drawn: true)), first_world())
  props = scenery_of(world.traffic.junction)
    .filter(prop => prop.body.center.x.abs() < 65 and prop.body.center.y.abs() < 40)
  roofs =
    props.filter(prop => prop.kind == :building and prop.seed < 0.2).map(prop => prop.body.center)
  lamps = props.filter(prop => prop.kind == :lamp).map(prop => prop.body.center)
  expect picture.average(roofs, color => color.r - color.g) > 8
  expect picture.average(lamps, brightness) > 450

  // The moon lights one side of a tree.
  trees = props.filter(prop => prop.kind == :tree).map(prop => prop.body.center)
  lit = picture.average(trees.map(at => at - vec2(0.8, 1)), color => color.g)
  expect lit > picture.average(trees.map(at => at + vec2(0.8, 1)), color => color.g) + 8
}

// How much more blue or green there is than red. A walker's lantern gives none.
fn coolness(color: TestColor) -> Int { max(color.g, color.b) - color.r }

fn is_cool(stitch: Stitch) -> Bool { stitch.color.r < 0.1 }

test "paths shine ahead of the cars, linger behind them, and open around a walker" {
  set_time_limit(12m)
  (picture, world) = (Picture(open_page(is_drawn: true)), first_world())
  (figures, now) = (figures_in_view(world), world.now())
  walkers = figures.filter(figure => figure.kind == :walker)
  tracks = world.exposure.tracks.filter(stitch => is_cool(stitch) and stitch.to.length() < 24)
  in_the_open = tracks.filter(stitch => {
    distance_to_nearest(walkers, stitch.to) > 9 and distance_to_nearest(figures, stitch.to) > 3
  })

  ahead = in_the_open.filter(stitch => now + 1 < stitch.to_tick < now + 10).map(stitch => stitch.to)
  behind =
    in_the_open.filter(stitch => now - 200 < stitch.to_tick < now - 50).map(stitch => stitch.to)
  underfoot = tracks.map(stitch => stitch.to).filter(at => distance_to_nearest(walkers, at) < 2.2)
  glow_ahead = picture.average(ahead, color => max(color.g, color.b))
  expect glow_ahead > 210
  expect 110 < picture.average(behind, color => max(color.g, color.b)) < glow_ahead - 40
  expect picture.average(behind, coolness) > 50
  expect picture.average(underfoot, coolness) < 10
}

test "walkers shine, and so do the steps that they've booked" {
  set_time_limit(12m)
  (picture, world) = (Picture(open_page(is_drawn: true)), first_world())
  walkers = figures_in_view(world).filter(figure => figure.kind == :walker)
  shoulders = walkers.map(walker => walker.center + walker.heading.perpendicular() * 0.33)
  expect picture.average(shoulders, brightness) > 540

  steps = world.exposure.footsteps
    .filter(step => 10 < step.to_tick - world.now() < 60)
    .map(step => step.to)
  expect picture.average(steps, color => color.r) > 170
  expect picture.average(steps.map(at => at + vec2(0.3, 0.3)), color => color.r) < 130
}

test "the squares that are booked light up, and no others" {
  set_time_limit(12m)
  (tab, world) = (open_page(is_paused: true, is_drawn: true), first_world())
  picture = Picture(tab)
  figures = figures_in_view(world)
  holds = world.traffic.travelers.flat_map(traveler => traveler.journey.booking?.holds else [])
  now = world.traffic.desk.now - 1
  booked = holds
    .filter(hold => hold.from <= now < hold.until)
    .map(hold => center_of(hold.square))
    .filter(at => at.length() < 38 and distance_to_nearest(figures, at) > 3)
  soon = holds.filter(hold => hold.from < now + 10).map(hold => center_of(hold.square))
  free = List
    .filled_by(200, k => direction(F32(k) * 2.4) * (F32(k) / 6))
    .filter(at => soon.all(held => (held - at).length() > 3))
  lit = [booked, free].map(places => picture.average(places, brightness))
  tab.press("s")
  wait(40ms)
  unlit = [booked, free].map(places => picture.average(places, brightness))
  expect lit[0] > unlit[0] + 40 and (lit[1] - unlit[1]).abs() < 5
}

test "a paused town shows no paths or squares from before its shape changed" {
  set_time_limit(12m)
  (tab, world) = (open_page(is_paused: true, is_drawn: true), first_world())
  picture = Picture(tab)
  now = world.traffic.desk.now - 1
  booked = world.traffic.travelers
    .flat_map(traveler => traveler.journey.booking?.holds else [])
    .filter(hold => hold.from <= now < hold.until)
    .map(hold => center_of(hold.square))
    .filter(at => at.length() < 15)
  expect picture.average(booked, brightness) > 330

  // This leaves the junction's radius, and so the camera, as they are.
  tab.set_gpu_drawing(false)
  tab.click("Lime Lane")
  tab.type("Bearing", "195")
  skip(tab, 400ms)
  expect booked.chunks(10).list().all(chunk => brightness(picture.color_at(chunk[0])) < 150)
}

// The places around a ring, from one share of a clockwise turn to another.
fn arc(center: Vec2, radius: F32, from: F32, to: F32) -> List<Vec2> {
  List.filled_by(
    8,
    k => center + direction((from + (to - from) * F32(k) / 7 - 0.25) * 6.283) * radius,
  )
}

// Runs the page and its twin until a ring like this is in view.
fn run_until_ring(
  tab: BrowserTab,
  edit world: World,
  is_wanted: fn(WaitingRing) -> Bool,
) -> WaitingRing {
  for tenths in 1..3000 {
    world.run_for(0.1)
    ring = waiting_rings_in(world)
        .first_where(each => each.center.length() < 38 and is_wanted(each))
      else continue
    skip(tab, 100ms * tenths - 40ms)
    return ring
  }

  panic("nobody waited like that in five minutes")
}

// Drags Azure Way along itself, which leaves it where it is.
fn hold_azure(tab: BrowserTab, edit world: World) {
  azure = world.traffic.junction.road(:azure)
  press_along(tab, Picture(tab).spots_of([place_on(azure, 45, 0), place_on(azure, 55, 0)]))
  world.arrange(copy world.traffic.junction.layout, 60, true)
}

test "a ring fills around whoever waits, and turns red at the limit" {
  set_time_limit(12m)
  var world = first_world()
  tab = open_page(is_paused: true, is_drawn: true)
  picture = Picture(tab)

  // A crowd soon gives someone a long wait.
  tab.click("Crowd")
  tab.click("Pause")
  expect world.send(:crowd)
  half = run_until_ring(tab, edit world, ring => 0.5 < ring.waited < 0.55)
  filled = picture.average(arc(half.center, half.radius, 0.05, 0.45), brightness)
  expect filled > picture.average(arc(half.center, half.radius, 0.6, 0.95), brightness) + 100

  // Most are booked as soon as they pass the limit, so this suspends bookings.
  hold_azure(tab, edit world)
  red = run_until_ring(tab, edit world, ring => ring.waited > 1.05)
  expect picture.average(arc(red.center, red.radius, 0, 0.9), color => color.r - color.b) > 80
}

test "a car that stands with a booking wears a draining ring in its road's color" {
  set_time_limit(12m)
  var world = first_world()
  tab = open_page(is_paused: true, is_drawn: true)
  picture = Picture(tab)
  for _ in 0..3 {
    tab.click("Crowd")
    expect world.send(:crowd)
  }

  tab.click("Pause")
  for tenths in 1..600 {
    world.run_for(0.1)

    // A bus is longer than its ring, so its roof would be taken for part of it.
    cars = figures_in(world).filter(figure => figure.kind == :car)
    found = booked_rings_in(world).first_where(each => {
      each.color.r < 0.1
        and each.center.length() < 38
        and 0.45 < each.left < 0.5
        and distance_to_nearest(cars, each.center) < 1
    })

    ring = found else continue
    skip(tab, 100ms * tenths - 40ms)
    car = cars.min_by(each => (each.center - ring.center).length()) else panic("it wears the ring")

    // Its own path shines in that color too, so this looks only to either side of it.
    [left, drained] = [(F32(0.03), F32(0.42)), (0.55, 0.94)].map(((from, to)) => {
      places = arc(ring.center, ring.radius, from, to)
      picture.average(places.filter(at => car.heading.cross(at - car.center).abs() > 2), coolness)
    }) else panic("there are two")

    expect left > drained + 30
    return
  }

  panic("no blue or teal car stood for long")
}
