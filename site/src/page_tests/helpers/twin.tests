// The town always starts the same way, so a twin of it says what the page should show, and where.
import shading { Vec2 }
import ../../picture/figures { Figure, figures_in }
import ../../town/errands { Errand }
import ../../town/traveler { Traveler }
import ../../world { World }
import ./picture { five_ways }

pub fn first_world() -> World { World(five_ways, 60) }

pub fn figures_in_view(world: World) -> List<Figure> {
  figures_in(world).filter(figure => figure.center.x.abs() < 65 and figure.center.y.abs() < 38)
}

pub fn distance_to_nearest(figures: [Figure], at: Vec2) -> F32 {
  figures.map(figure => (figure.center - at).length()).min() else 1000
}

// What the title card should say of this town.
pub fn figures_of(world: World) -> List<Text> {
  figures = world.report()
  [
    "{figures.bookings_a_minute}",
    "{figures.average_wait.to_fixed(1)} s",
    "{figures.longest_wait.to_fixed(1)} s",
  ]
    + [figures.vehicle_crosses_in, figures.walker_crosses_in].map(time => {
      time.map(mean => "{mean.to_fixed(1)} s") else "–"
    })
}

// What the card should say if these are sent as the page opens, and the town then runs.
pub fn figures_after(sent: [Errand], seconds: F32) -> List<Text> {
  var world = first_world()
  for errand in sent { expect world.send(errand) }
  world.run_for(seconds)
  figures_of(world)
}

// Returns those who set out, as they are at that moment.
pub fn sent_into(edit world: World, errand: Errand) -> List<Traveler> {
  before = world.traffic.travelers.size
  expect world.send(errand) == (world.traffic.travelers.size > before)
  world.traffic.travelers[before..]
}
