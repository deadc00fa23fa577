import ./course { Course }
import ./junction { Junction }
import ./presets { Preset }

test "nobody starts on top of the one ahead" {
  trip = Trip {
    kind: :car,
    from: Way { road: :teal, track: :lane(0) },
    to: Way { road: :azure, track: :lane(0) },
  }

  [ahead, too_near, far_enough] = [-11_800, -12_000, -13_000].map(at => Motion {
    at,
    speed: Kind.car.cruise,
  }) else panic("there are three")

  leader = Traveler(1, Course(Junction(Preset.crossroads.layout()), trip), ahead, :sent)
  expect not is_clear(too_near, leader) and is_clear(far_enough, leader)
}
