import ./course { Course }
import ./junction { Junction }
import ./presets { Preset }
import ./samples { drive }

fn cruising(at: Int) -> Motion { Motion { at, speed: Kind.car.cruise } }

test "nobody starts on top of the one ahead" {
  course = Course(Junction(Preset.crossroads.layout()), drive(:teal, :azure))
  leader = Traveler(1, course, cruising(-11_800), :sent)
  expect not is_clear(cruising(-12_000), leader) and is_clear(cruising(-13_000), leader)
}
