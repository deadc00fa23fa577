test stopping_distance {
  0   => 0
  6   => 0
  7   => 1
  20  => 24
  140 => 1564
}

test "a car that's held short of the line rolls right up to it" (speed: Speed) {
  var motion = Motion { at: -3000, speed }
  for _ in 0..100 {
    motion = motion.short_of(stop_line, top_speed)
    expect motion.at <= stop_line
  }

  expect motion == Motion { at: stop_line, speed: 0 }
}

test "a car reaches its top speed in three and a half seconds" {
  var motion = Motion { at: 0, speed: 0 }
  for _ in 0..35 { motion = motion.toward(top_speed) }
  expect motion == Motion { at: 2520, speed: top_speed }
}
