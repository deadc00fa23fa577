import ./layout { Bearing, Lanes }
import ./presets { Preset }
import ./samples { layout_of, overlap }

test "the first junction has buildings, trees and lamps near it" {
  near =
    scenery_of(Junction(Preset.five_ways.layout())).filter(prop => prop.body.center.length() < 70)
  expect PropKind.all.all(kind => near.count(prop => prop.kind == kind) > 10)
}

test "no building stands on a road, a sidewalk or another building" (
  shapes: List<(Bearing, Lanes)>,
) {
  junction = Junction(layout_of(shapes))
  curbs = junction.curbs()
  bodies = scenery_of(junction)
    .filter(prop => prop.kind == :building and prop.body.center.length() < 80)
    .map(prop => prop.body)
  for j, body in bodies {
    expect body.outline().all(at => distance_past(curbs, at) > sidewalk_width)
    expect not bodies[..j].any(other => overlap(body, other))
  }
}
