// What dragging, tapping and pinching the picture do.
import shading { Vec2, vec2 }
import extra/gestures
import ./camera
import ./controls
import ./town/junction { bearing_of, plaza_width }
import ./town/layout { RoadName }

// Any nearer to the middle than this, a small move of the pointer would spin a road right around.
const dead_zone: F32 = 6

// A press grips the junction for as long as it stays where a tap sends a walker. A road is held
// `offset` degrees from its center line.
type Grip = nothing | junction | open_ground | road(name: RoadName, offset: Int)

var pointers = gestures.Pointers.new()
var grip = Grip.nothing
var pressed_at = vec2(0, 0)
pub var hovered: RoadName? = none
pub var is_holding_road = false

// A tap here sends a walker.
fn is_in_junction(at: Vec2) -> Bool {
  controls.junction.road_at(at) is none and at.length() < controls.junction.radius + plaza_width
}

pub fn press(event: PointerEvent) {
  if event.button != 0 { return }
  @pointers.press(event)
  @pressed_at = camera.place_of(event)
  @grip = match controls.junction.road_at(@pressed_at) {
    _ if @pointers.count() > 1 => :nothing
    some(road) => :road(road.name, bearing_of(@pressed_at) - road.bearing)
    none if is_in_junction(@pressed_at) => :junction
    none => :open_ground
  }
}

pub fn move(event: PointerEvent) {
  at = camera.place_of(event)
  if @pointers.count() == 0 { @hovered = controls.junction.road_at(at)?.name }
  motion = @pointers.move(event) else return
  if motion.pointer_count > 1 {
    camera.zoom_by(motion.scale)
  } else if at.length() > dead_zone {
    drag(at)
  }
}

// A drag across open ground, or out of the junction, lays a new road. That then follows the pointer
// like any other.
fn drag(at: Vec2) {
  if @grip == :open_ground or (@grip == :junction and not is_in_junction(at)) {
    @grip = if controls.add_road(bearing_of(at)) is some(name) { :road(name, 0) } else { :nothing }
  }

  :road(name, offset) = @grip else return
  @is_holding_road = true
  controls.swing(name, (bearing_of(at) - offset).floor_mod(360))
}

pub fn lift(event: PointerEvent) {
  if @pointers.lift(event) or @grip == :junction { tap(@pressed_at) }
  let_go()
}

pub fn cancel(event: PointerEvent) {
  @pointers.cancel(event)
  let_go()
}

pub fn leave() { @hovered = none }

fn let_go() { (@grip, @is_holding_road) = (Grip.nothing, false) }

fn tap(at: Vec2) {
  if is_in_junction(at) {
    controls.send(:walker_through(at))
  } else {
    controls.choose(controls.junction.road_at(at)?.name)
  }
}

pub fn turn_wheel(event: PointerEvent) {
  event.prevent_default()
  camera.zoom_by(gestures.wheel(event, always_zooms: true).scale)
}
