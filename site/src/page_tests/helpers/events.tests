// One of each kind of thing that a viewer can do to the town.
import shading { vec2 }
import test_tabs { BrowserTab }
import ./viewer { card_title, stroke, turn_wheel }

pub type Event = press(Key) | slide(Setting) | choose_junction | remove_road | drag | tap | zoom
pub type Key = b | c | r | s | w | x
pub type Setting = cars | lanes | bearing | limit

pub fn every_event() -> List<Event> {
  Key.all.map(key => Event.press(key))
    + Setting.all.map(setting => Event.slide(setting))
    + [:drag, :tap, :zoom, :choose_junction, :remove_road]
}

pub fn undergo(tab: BrowserTab, happening: Event) {
  if card_title(tab) != ["Rose Road"] { tab.click("Rose Road") }
  match happening {
    :press(key) => tab.press(key.name)
    :slide(:cars) => tab.type("Cars a minute", "60")
    :slide(:lanes) => tab.type("Lanes each way", "3")
    :slide(:bearing) => tab.type("Bearing", "55")
    :slide(:limit) => tab.type("Waiting limit", "1")
    :choose_junction => tab.type("Junction", "Star")
    :remove_road => tab.click("Remove this road")
    :zoom => turn_wheel(tab, -100.0)
    // The tap is on the middle of the junction, and the drag is below it, on Lime Lane.
    :tap => stroke(tab, [vec2(480, 300)])
    :drag => stroke(tab, [vec2(480, 500), vec2(440, 500)])
  }
}
