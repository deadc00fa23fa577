// How much of the town the window shows. The camera stays on the middle of the junction.
import shading { Vec2, vec2 }
import ./controls
import ./picture/lens { camera_for }
import ./town/junction { Junction }

// The window shows this many meters of each road, until the viewer zooms. That sets how large Five
// ways looks, so change it only along with the `58dvh` that style.css leaves between the cards.
const road_in_view: F32 = 20

var zoom: F32 = 1

// How many meters the window shows around the middle.
pub var reach: F32 = 0

pub fn resting_reach(shown: Junction) -> F32 { shown.radius + road_in_view }

// The camera glides as the junction grows and shrinks.
pub fn glide(seconds: F32) {
  goal = resting_reach(controls.junction) / @zoom
  @reach = if @reach == 0 { goal } else { goal + (@reach - goal) * (-6 * seconds).exp() }
}

pub fn zoom_by(scale: F64) { @zoom = (@zoom * F32(scale)).clamp(0.85, 3) }

// The place on the ground that's under the pointer.
pub fn place_of(event: PointerEvent) -> Vec2 {
  size = vec2(F32(max(event.width, 1.0)), F32(max(event.height, 1.0)))
  shown = camera_for(@reach, size.x, size.y)
  shown.top_left + shown.size * vec2(F32(event.x), F32(event.y)) / size
}
