// The roads that meet at the junction, as the viewer has arranged them.

pub const fewest_roads = 3

// Roads that were any closer than this would take a junction too large for the window.
pub const narrowest_angle = 40

// Each road is named for the color of the light that its traffic leaves.
pub table RoadName | title: Str     | css: Literal | hex: u32 {
  amber            | "Amber Avenue" | "#ffa62e"    | 0xffa62e
  teal             | "Teal Street"  | "#1fe0c4"    | 0x1fe0c4
  rose             | "Rose Road"    | "#ff4f93"    | 0xff4f93
  azure            | "Azure Way"    | "#3d9bff"    | 0x3d9bff
  lime             | "Lime Lane"    | "#a6e83a"    | 0xa6e83a
  violet           | "Violet Drive" | "#a875ff"    | 0xa875ff
  coral            | "Coral Row"    | "#ff6242"    | 0xff6242
}

// The direction from the junction, in degrees clockwise from the top of the picture.
pub type Bearing = Int where 0 <= it < 360

// The number of lanes in each direction.
pub type Lanes = Int where 1 <= it <= 3

// How many of each come down a road in a minute.
pub data Demand { cars: Size = 24, buses: Size = 1, walkers: Size = 2 }

// `wants_crosswalk` is the setting on the road's card, which is remembered while crosswalks are
// off. To tell whether one is there, ask `Layout.has_crosswalk_on`.
pub data Road {
  key name: RoadName,
  bearing: Bearing,
  lanes: Lanes = 2,
  demand: Demand = Demand {},
  wants_crosswalk: Bool = true,
}

pub fn angle_between(a: Bearing, b: Bearing) -> Int {
  // It's the shorter turn that takes one bearing to the other.
  claim 0 <= result <= 180 and ((a + result) % 360 == b or (b + result) % 360 == a)

  min((a - b).abs(), 360 - (a - b).abs())
}

// `crosswalks_are_on` is the toolbar's Crosswalks switch.
pub type Layout { pub readonly roads: List<Road>, pub readonly crosswalks_are_on: Bool = false }
  claim @roads.size >= fewest_roads
  claim every j in 0..@roads.size {
    every i in 0..j { can_meet(@roads[i], @roads[j]) }
  }

fn can_meet(a: Road, b: Road) -> Bool {
  a.name != b.name and angle_between(a.bearing, b.bearing) >= narrowest_angle
}

// Returns none if there are too few roads, or two of them have one name or are too close.
pub fn Layout.of(roads: [Road]) -> Layout? {
  if roads.size < fewest_roads { return none }
  for j in 0..roads.size {
    if not roads[..j].all(other => can_meet(other, roads[j])) { return none }
  }

  Layout { roads }
}

pub fn Layout.with_crosswalks(self, crosswalks_are_on: Bool) -> Layout {
  Layout { ..self, crosswalks_are_on }
}

pub fn Layout.road(self, name: RoadName) -> Road? { @roads.first_where(road => road.name == name) }

// Whether a crosswalk is there, painted and in use. One that isn't, while they're on, is closed.
pub fn Layout.has_crosswalk_on(self, road: Road) -> Bool {
  @crosswalks_are_on and road.wants_crosswalk
}

pub fn Layout.open_crosswalks(self) -> List<Road> { @roads.filter(road => @has_crosswalk_on(road)) }

// One closed crosswalk can be walked around, but two split the sidewalks into separate parts.
pub fn Layout.cuts_walkers_off(self) -> Bool {
  @crosswalks_are_on and @roads.count(road => not @has_crosswalk_on(road)) >= 2
}

// Whether the two layouts differ in nothing but their demand, and the settings of crosswalks that
// are switched off.
pub fn Layout.has_shape_of(self, other: Layout) -> Bool {
  claim result
    == (@crosswalks_are_on == other.crosswalks_are_on
      and @roads.size == other.roads.size
      and every i, road in @roads {
        road.name == other.roads[i].name
          and road.bearing == other.roads[i].bearing
          and road.lanes == other.roads[i].lanes
          and if @crosswalks_are_on { road.wants_crosswalk == other.roads[i].wants_crosswalk }
      })

  @crosswalks_are_on == other.crosswalks_are_on and @shape() == other.shape()
}

fn Layout.shape(self) -> List<Road> {
  @roads.map(road => Road { ..road, demand: Demand {}, wants_crosswalk: @has_crosswalk_on(road) })
}

// Adds a road or replaces the one of that name. If its bearing is too close to another road's, it
// takes the nearest that isn't. Returns false if there's none.
pub fn Layout.put(edit self, road: Road) -> ignorable Bool {
  for turn in 0..=180 {
    if @put_turned(road, turn) or @put_turned(road, -turn) { return true }
  }

  false
}

// Swings a road to the next bearing where it fits, which may be on the far side of a neighbor.
pub fn Layout.nudge(edit self, name: RoadName, is_clockwise: Bool) {
  road = @road(name) else return
  for turn in 1..360 {
    if @put_turned(road, if is_clockwise { turn } else { -turn }) { return }
  }
}

// Returns false if the road doesn't fit once it's been turned clockwise by this many degrees.
fn Layout.put_turned(edit self, road: Road, degrees: Int) -> Bool {
  place = @roads.find_where(other => other.name == road.name) else @roads.size
  turned = Road { ..road, bearing: (road.bearing + degrees).floor_mod(360) }
  roads = @roads[..place] + [turned] + @roads[min(place + 1, @roads.size)..]
  self = Layout.of(roads)?.with_crosswalks(@crosswalks_are_on) else return false
  true
}

// Lays a new road as near to this bearing as it fits. Returns none if the junction is full.
pub fn Layout.add(edit self, bearing: Bearing) -> RoadName? {
  name = try RoadName.all.first_where(unused => @road(unused) is none)
  if @put(Road { name, bearing }) { name } else { none }
}

// Does nothing if it would leave too few roads.
pub fn Layout.remove(edit self, name: RoadName) {
  roads = @roads.filter(road => road.name != name)
  self = Layout.of(roads)?.with_crosswalks(@crosswalks_are_on) else return
}

// The bearing that's farthest from every road.
pub fn Layout.roomiest_bearing(self) -> Bearing {
  room = List.filled_by(360, bearing => {
    @roads.map(road => angle_between(road.bearing, bearing)).min() else 0
  })

  room.find(room.max() else 0) else 0
}
