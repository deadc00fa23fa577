// The settings of the road that the viewer has chosen.
import icons { Icon }
import widgets/shortcuts
import ../controls
import ../town/layout { Demand, Road, fewest_roads }
import ./slider { Slider }

pub view RoadCard(road: Road) {
  fn set_demand(demand: Demand) { controls.change(Road { ..road, demand }) }

  // Left to the slider, an arrow key would never get a road past its neighbor.
  fn nudge(event: KeyEvent) {
    match shortcuts.keys_of(event) else "" {
      "right" | "up" => controls.nudge(road.name, true)
      "left" | "down" => controls.nudge(road.name, false)
      else => return
    }

    event.prevent_default()
  }

  <section class="road-card glass" aria-label="Road settings" style.--primary={road.name.css}>
    <header>
      <h2 style.color={road.name.css}>{road.name.title}</h2>
      <button
        class="ghost icon small"
        aria-label="Remove this road"
        data-tip="Remove this road"
        disabled={controls.layout.roads.size <= fewest_roads}
        on.click={controls.remove_road(road.name)}
      >
        <Icon name={icons.trash_2}/>
      </button>
      <button class="ghost icon small" aria-label="Close" on.click={controls.choose(none)}>
        <Icon name={icons.x}/>
      </button>
    </header>
    <Slider
      label="Cars a minute"
      amount={road.demand.cars}
      most={60}
      on.slide={set_demand(Demand { ..road.demand, cars: value })}
    />
    <Slider
      label="Buses a minute"
      amount={road.demand.buses}
      most={12}
      on.slide={set_demand(Demand { ..road.demand, buses: value })}
    />
    <Slider
      label="Walkers a minute"
      amount={road.demand.walkers}
      most={15}
      on.slide={set_demand(Demand { ..road.demand, walkers: value })}
    />
    <Slider
      label="Lanes each way"
      amount={road.lanes}
      least={1}
      most={3}
      on.slide={controls.change(Road { ..road, lanes: value.clamp(1, 3) })}
    />
    <Slider
      label="Bearing"
      amount={road.bearing}
      unit="°"
      most={359}
      on.slide={controls.swing(road.name, value % 360)}
      on.keydown={nudge(event)}
    />
    if controls.layout.crosswalks_are_on {
      <label class="crosswalk-here">
        "Crosswalk here"
        <input
          type="checkbox"
          role="switch"
          checked={road.wants_crosswalk}
          on.change={controls.set_crosswalk(road, checked)}
        />
      </label>
    }
  </section>
}
