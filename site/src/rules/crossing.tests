fn is_accepted(spans: [(Int, Int)], end: Int) -> Bool {
  patches = spans.map(((enter, leave)) => Patch { square: 1, enter, leave })
  Crossing.of(patches, end) is not none
}

test is_accepted {
  [(1, 500), (501, 900)], 900           => true
  [(1, 900), (20, 30), (901, 950)], 950 => true
  [], 900                               => false
  [], 0                                 => false
  [(2, 900)], 900                       => false
  [(1, 500), (502, 900)], 900           => false
  [(1, 500), (501, 899)], 900           => false
}
