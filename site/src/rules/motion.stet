// How a traveler moves along its way. Everything here is in whole numbers: distances are in
// centimeters, and time is in ticks.

pub const ticks_per_second = 10

// A speed is in centimeters a tick, so the top speed is about 50 km/h. It can change by no more
// than `acceleration` or `braking` in one tick.
pub const top_speed = 140
pub const acceleration = 4
pub const braking = 6

// Every way is measured from its stop line, so a place before the junction is negative.
pub const stop_line = 0

pub type Speed = Int where 0 <= it <= top_speed

// `at` is where the traveler's nose is.
pub data Motion { at: Int, speed: Speed }

// Whether a real vehicle could go from one motion to the other in a tick.
pub spec fn is_possible(before: Motion, after: Motion) -> Bool {
  -braking <= after.speed - before.speed <= acceleration and after.at == before.at + after.speed
}

// How far something goes if it brakes as hard as it can, worked out a tick at a time.
spec fn rolled(speed: Int) -> Int {
  claim result >= 0

  if speed <= braking { 0 } else { speed - braking + rolled(speed - braking) }
}

pub spec fn can_stop_by(motion: Motion, limit: Int) -> Bool {
  motion.at + rolled(motion.speed) <= limit
}

fn stopping_distance(speed: Speed) -> Int {
  claim result == rolled(speed)

  ticks = speed / braking
  ticks * speed - braking / 2 * ticks * (ticks + 1)
}

// Where the nose would come to rest, if the traveler braked from now on.
pub fn Motion.stop_point(self) -> Int {
  claim result == @at + rolled(@speed)

  @at + stopping_distance(@speed)
}

// The motion a tick later, at the nearest speed to `wish` that can be reached.
pub fn Motion.toward(self, wish: Speed) -> Motion {
  claim is_possible(self, result)
  claim result.speed == min(max(wish, @speed - braking), @speed + acceleration)

  speed = wish.clamp(@speed - braking, @speed + acceleration)
  Motion { at: @at + speed, speed }
}

// The same, but slowed as much as it takes to stay able to stop by `limit`.
pub fn Motion.short_of(self, limit: Int, wish: Speed) -> Motion {
  claim is_possible(self, result)
  claim if can_stop_by(self, limit) { can_stop_by(result, limit) }
  claim if can_stop_by(@toward(wish), limit) { result == @toward(wish) }

  slowest = @toward(0)
  var next = @toward(wish)
  while next.speed > slowest.speed and next.stop_point() > limit {
    next = Motion { at: next.at - 1, speed: next.speed - 1 }
  }

  next
}
