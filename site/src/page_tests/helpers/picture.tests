// The picture on the canvas. A place is on the ground, in meters, and a spot is in the window.
import shading { Vec2 }
import test_tabs { BrowserTab }
import ../../picture/lens { Lens }
import ../../pointer
import ../../town/junction { Junction }
import ../../town/layout { Layout }
import ../../town/presets { Preset }
import ./viewer { usual_window }

pub const five_ways: Layout = Preset.five_ways.layout()

pub type Picture { tab: BrowserTab, lens: Lens }

// The picture once the camera has settled on this layout.
pub fn Picture.new(
  tab: BrowserTab,
  layout: Layout = five_ways,
  size: (Int, Int) = usual_window,
  zoom: F32 = 1,
) -> Picture {
  Picture { tab, lens: Lens(pointer.resting_reach(Junction(layout)) / zoom, size.0, size.1) }
}

pub fn Picture.spot_of(self, place: Vec2) -> Vec2 { (place - @lens.camera.top_left) / @lens.pixel }

pub fn Picture.place_at(self, spot: Vec2) -> Vec2 { @lens.camera.top_left + spot * @lens.pixel }
