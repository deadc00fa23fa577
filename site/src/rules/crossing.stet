// The ground that a traveler has to book in order to get across.
import ./motion { stop_line }
import ./plan { Patch }

// Whether the body is over some patch wherever its nose is, from just past the line up to `end`.
pub spec fn has_no_gap(patches: [Patch], end: Int) -> Bool {
  every nose in stop_line + 1..=end {
    any patch in patches { patch.enter <= nose <= patch.leave }
  }
}

// A traveler is clear of the junction once its nose is past `end`.
pub type Crossing { pub readonly patches: List<Patch>, pub readonly end: Int }
  claim @end > stop_line and has_no_gap(@patches, @end)

// Takes the patches in the order that they're entered. Returns none if they leave a gap.
pub fn Crossing.of(take patches: List<Patch>, end: Int) -> Crossing? {
  claim if result is some(crossing) { crossing.patches == old patches and crossing.end == end }

  var reached = stop_line
  for patch in patches {
    invariant has_no_gap(patches, reached)

    if patch.enter <= reached + 1 { reached = max(reached, patch.leave) }
  }

  if not stop_line < end <= reached { return none }
  Crossing { patches, end }
}
