// The picture on the canvas. A place is on the ground, in meters, and a spot is in the window.
import shading { Vec2 }
import test_tabs { BrowserTab, TestColor, wait }
import ../../camera
import ../../picture/lens { Lens }
import ../../town/junction { Junction }
import ../../town/layout { Layout }
import ../../town/presets { Preset }
import ./viewer { canvas, usual_window }

pub const five_ways: Layout = Preset.five_ways.layout()

pub type Picture { tab: BrowserTab, lens: Lens }

// The picture once the camera has settled on this layout.
pub fn Picture.new(
  tab: BrowserTab,
  layout: Layout = five_ways,
  size: (Int, Int) = usual_window,
  zoom: F32 = 1,
) -> Picture {
  Picture { tab, lens: Lens(camera.resting_reach(Junction(layout)) / zoom, size.0, size.1) }
}

pub fn Picture.spot_of(self, place: Vec2) -> Vec2 { (place - @lens.camera.top_left) / @lens.pixel }

pub fn Picture.place_at(self, spot: Vec2) -> Vec2 { @lens.camera.top_left + spot * @lens.pixel }

pub fn Picture.spots_of(self, places: [Vec2]) -> List<Vec2> { places.map(at => @spot_of(at)) }

pub fn Picture.color_at(self, place: Vec2) -> TestColor {
  spot = @spot_of(place)
  @tab.color_at(canvas, F64(spot.x), F64(spot.y))
}

// The average of a measure over about twenty of these places.
pub fn Picture.average(self, places: [Vec2], measure: fn(TestColor) -> Int) -> Int {
  sample = places.chunks(places.size / 20 + 1).map(chunk => chunk[0])
  sample.sum(at => measure(@color_at(at))) / sample.size
}

pub fn brightness(color: TestColor) -> Int { color.r + color.g + color.b }

// Lets time pass without drawing, which is slow in a test, and then draws again.
pub fn skip(tab: BrowserTab, time: Duration) {
  tab.set_gpu_drawing(false)
  tab.set_frame_rate(10)
  wait(time - 200ms)
  tab.set_frame_rate(60)
  wait(200ms)
  tab.set_gpu_drawing(true)
  wait(40ms)
}
