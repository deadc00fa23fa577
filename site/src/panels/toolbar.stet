// The buttons along the bottom of the window, and the keys that do the same.
import icons { Drawing, Icon }
import widgets/shortcuts
import ../camera
import ../controls
import ../town/presets { Preset }

const zoom_step = 1.25

table Action  | label: Str    | keys: Str {
  pause       | "Pause"       | "p"
  slow_motion | "Slow motion" | "m"
  squares     | "Squares"     | "s"
  crosswalks  | "Crosswalks"  | "x"
  bus         | "Bus"         | "b"
  walker      | "Walker"      | "w"
  crowd       | "Crowd"       | "c"
  road        | "Road"        | "r"
  zoom_in     | "Zoom in"     | "plus"
  zoom_out    | "Zoom out"    | "-"
}

var listener = shortcuts.Listener()

// On many keyboards, + takes Shift, and is = without it.
live commands = Action.all.map(each => command(each, each.keys))
  + ["shift+plus", "="].map(keys => command(:zoom_in, keys))

fn command(does: Action, keys: Str) -> shortcuts.Command<Action> {
  shortcuts.Command { id: does, label: does.label, keys }
}

// Nothing on the page takes typing. The list of junctions counts as a text field, and left to
// itself, it would take B for Boulevard.
pub fn hear_key(event: KeyEvent) {
  // A held letter acts once. Its repeats are kept from the browser too, or the list would use them.
  if event.repeat and is_letter(event) {
    event.prevent_default()
    return
  }

  key = KeyEvent { ..event, in_text_field: false }
  if @listener.press(key, @commands) is some(pressed) { perform(pressed) }
}

// With Ctrl, Alt or ⌘, a letter is one of the browser's own shortcuts.
fn is_letter(key: KeyEvent) -> Bool {
  key.key.lower_ascii().bytes is ['a'..='z'] and not (key.ctrl or key.alt or key.meta)
}

fn perform(chosen: Action) {
  match chosen {
    :pause => controls.toggle_pause()
    :slow_motion => controls.toggle_slow_motion()
    :squares => controls.toggle_squares()
    :crosswalks => controls.toggle_crosswalks()
    :bus => controls.send(:bus(controls.chosen))
    :walker => controls.send(:walker(controls.chosen))
    :crowd => controls.send(:crowd)
    :road => controls.add_road(controls.layout.roomiest_bearing())
    :zoom_in => camera.zoom_by(zoom_step)
    :zoom_out => camera.zoom_by(1 / zoom_step)
  }
}

pub view Toolbar() {
  <div class="toolbar glass">
    <div role="group" aria-label="View">
      <Tool does={:pause} icon={icons.pause} tip="Stop the clock" is_on={controls.is_paused}/>
      <Tool
        does={:slow_motion}
        icon={icons.snail}
        tip="Watch the near misses"
        is_on={controls.is_slow}
      />
      <Tool
        does={:squares}
        icon={icons.grid_3x3}
        tip="Show the booked squares"
        is_on={controls.shows_squares}
      />
      <Tool
        does={:crosswalks}
        icon={icons.tally_4}
        tip="Keep walkers to crosswalks"
        is_on={controls.layout.crosswalks_are_on}
      />
    </div>
    <div role="group" aria-label="Add">
      <Tool does={:bus} icon={icons.bus} tip="Send a bus"/>
      <Tool
        does={:walker}
        icon={icons.person_standing}
        tip={
          if controls.layout.crosswalks_are_on {
            "Send a walker over the chosen or first road's crosswalk, or the next open one"
          } else {
            "Send a walker across the chosen road, or the middle"
          }
        }
      />
      <Tool does={:crowd} icon={icons.footprints} tip="Send walkers from every road"/>
      <Tool does={:road} icon={icons.plus} tip="Lay a road in the widest gap"/>
    </div>
    <div role="group" aria-label="Roads">
      for road in controls.layout.roads {
        <button
          class="plain swatch"
          style.color={road.name.css}
          aria-label={road.name.title}
          aria-pressed={controls.chosen == road.name}
          data-tip={road.name.title}
          on.click={controls.choose(if controls.chosen == road.name { none } else { road.name })}
        ></button>
      }
      <PresetPicker/>
    </div>
  </div>
}

view Tool(does: Action, icon: Drawing, tip: Str, is_on: Bool? = none) {
  <button
    class="ghost"
    aria-label={does.label}
    aria-pressed={is_on}
    data-tip={tip}
    data-tip-keys={does.keys}
    on.click={perform(does)}
  >
    <Icon name={icon}/>
    <span class="caption">{does.label}</span>
  </button>
}

view PresetPicker() {
  fn choose(name: Str) {
    match Preset.from_name(name) {
      some(preset) => controls.start_from(preset)
      none => controls.return_to_own_layout()
    }
  }

  <select aria-label="Junction" value={controls.preset?.name else ""} on.change={choose(value)}>
    if controls.has_own_layout { <option value="">"Your own"</option> }
    for preset in Preset.all { <option value={preset.name}>{preset.title}</option> }
  </select>
}
