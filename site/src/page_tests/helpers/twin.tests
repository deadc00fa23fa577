// The town always starts the same way, so a twin of it says what the page should show, and where.
import shading { Vec2 }
import ../../picture/figures { Figure, figures_in }
import ../../world { World }
import ./picture { five_ways }

pub fn first_world() -> World { World(five_ways, 60) }

pub fn figures_in_view(world: World) -> List<Figure> {
  figures_in(world).filter(figure => figure.center.x.abs() < 65 and figure.center.y.abs() < 38)
}

pub fn distance_to_nearest(figures: [Figure], at: Vec2) -> F32 {
  figures.map(figure => (figure.center - at).length()).min() else 1000
}
