// How a car, a bus or a walker chooses its speed, and searches for a crossing that it can book.
// The rules check any speed or plan that it proposes. But two of README.md's rules are defined
// here, and the proofs take them on trust: `has_to_wait` says when a wait starts, and `can_stay`
// who outlasts a change of shape.
import ../rules/crossing { Crossing }
import ../rules/desk { Desk }
import ../rules/journey { Journey }
import ../rules/ledger { Tick, TravelerId, has_run_out }
import ../rules/motion { Motion, Speed, can_stop_by, stop_line, ticks_per_second }
import ../rules/plan { Plan }
import ./course { Course, Kind, covers, meters }
import ./junction { Junction, has_way }
import ./layout { Layout }

// Until it has a booking, a traveler loses this much speed in each tick, down to a crawl. It's
// better to roll up slowly than to stop and start again.
const easing = 4
const crawl = 32

// A plan may hang back for this many ticks before it goes. One that needs longer isn't proposed,
// so bookings are only a few moments ahead. One who's past the limit holds up everyone until it's
// booked, so it may hang back for much longer.
const longest_hesitation = 56
const longest_overdue_hesitation = 30 * ticks_per_second
const hesitation_step = 2

// A follower leaves this much room in centimeters, and as far again as it goes in `headway` ticks.
pub const standing_gap = 140
const headway = 3

// Once a leader's tail is this far past the line, its squares protect it from its follower.
const following_ends = 600

// A traveler comes by itself, as its road's demand has it, or else the viewer sends it.
pub type Origin = by_itself | sent

// `crossing` is none until `survey` is called. `was_at` is where it was a tick ago, and
// `age` is how many ticks it has been on its way.
pub type Traveler {
  pub readonly journey: Journey,
  pub readonly course: Course,
  pub readonly was_at: Int,
  pub readonly age: Int = 0,
  pub readonly origin: Origin,
  pub readonly is_braking: Bool = false,
  crossing: Frozen<Crossing>? = none,
}
  // What it asks for, and what it has booked, are the squares of its own course.
  claim if @crossing is some(crossing) { covers(crossing, @course) }
  claim if @journey.booking is some(booking) { covers(booking.crossing, @course) }

pub fn Traveler.new(id: TravelerId, course: Course, start: Motion, origin: Origin) -> Traveler {
  proved require can_stop_by(start, stop_line)

  journey = Journey.start(id, start) else panic("it can stop for the line")
  Traveler { journey, course, was_at: start.at - start.speed, origin }
}

// Whether it could still stop for the line, and this layout has both of its ways, and a way
// between.
pub spec fn can_stay(traveler: Traveler, layout: Layout) -> Bool {
  can_stop_by(traveler.journey.motion, stop_line)
    and has_way(layout, traveler.course.trip.from)
    and has_way(layout, traveler.course.trip.to)
    and not traveler.course.trip.is_cut_off(layout)
}

pub spec fn is_unbooked_twin(before: Traveler, after: Traveler) -> Bool {
  after.id() == before.id()
    and after.journey.motion == before.journey.motion
    and identical(after.course.trip, before.course.trip)
    and not after.is_booked()
}

// The same traveler in a junction of another shape, with no booking.
pub fn Traveler.moved_to(self, junction: Junction) -> Traveler? {
  claim (result is none) == not can_stay(self, junction.layout)
  claim if result is some(moved) { is_unbooked_twin(self, moved) }

  journey = try Journey.start(@id(), @journey.motion)
  if not junction.has(@course.trip.from) or not junction.has(@course.trip.to) { return none }
  if @course.trip.is_cut_off(junction.layout) { return none }
  Traveler {
    journey,
    course: Course(junction, @course.trip),
    was_at: @was_at,
    age: @age,
    origin: @origin,
  }
}

pub fn Traveler.id(self) -> TravelerId { @journey.traveler }

pub fn Traveler.kind(self) -> Kind { @course.trip.kind }

pub fn Traveler.at(self) -> Int { @journey.motion.at }

pub fn Traveler.tail(self) -> Int { @at() - @kind().length }

pub fn Traveler.is_booked(self) -> Bool { @journey.booking is not none }

// Whether its last move took it out of the junction.
pub fn Traveler.has_just_left(self) -> Bool { @was_at <= @course.booked_end < @at() }

pub fn Traveler.is_gone(self) -> Bool {
  claim if result { @is_booked() and @at() > @course.booked_end }

  @at() > @course.curve_end + @kind().departure
}

// Its wait starts once this is true, and lasts until it's booked. That's when it comes near the
// junction, or for a walker, when it stands still in a queue, however far back.
pub fn Traveler.has_to_wait(self) -> Bool {
  // The distances are README.md's.
  claim result
    == (not @is_booked()
      and if @kind() == :walker {
        @at() >= -200 or @journey.motion.speed == 0
      } else {
        @at() >= -5400
      })

  is_queuing = @kind() == :walker and @journey.motion.speed == 0
  not @is_booked() and (@at() >= -@kind().asks_from or is_queuing)
}

// Where it will be in this many ticks. For one without a booking, that's only known of tick 0.
fn Traveler.motion_in(self, ticks: Int) -> Motion {
  booking = @journey.booking else return @journey.motion
  booking.plan.motions.get(booking.step + ticks) else booking.plan.last()
}

// The nearest speed to `wish` that keeps a safe distance from the leader, this many ticks from now.
pub fn behind(leader: read Traveler?, ticks: Int, motion: Motion, wish: Speed) -> Speed {
  ahead = leader else return wish
  its_motion = ahead.motion_in(ticks)
  if its_motion.at - ahead.kind().length > following_ends { return wish }

  room = ahead.kind().length + standing_gap + motion.speed * headway
  motion.short_of(its_motion.stop_point() - room, wish).speed
}

// The speed for one who isn't going through yet.
fn Traveler.hanging_back(self, motion: Motion) -> Speed {
  is_near = motion.at >= -@kind().asks_from
  eased = if is_near { max(motion.speed - easing, crawl) } else { @kind().cruise }
  motion.short_of(stop_line, min(eased, @course.speed_limit(motion.at))).speed
}

// Adds a tick to a plan, in which it hangs back or else goes as fast as it comfortably can.
fn Traveler.extend(self, edit plan: Plan, is_hanging_back: Bool, leader: read Traveler?) {
  claim plan.start == old plan.start

  (ticks, motion) = (plan.motions.size - 1, plan.last())
  wish = if is_hanging_back { @hanging_back(motion) } else { @course.speed_limit(motion.at) }
  plan.extend(behind(leader, ticks, motion, wish))
}

fn Traveler.go_past(self, edit plan: Plan, place: Int, leader: read Traveler?) {
  claim plan.start == old plan.start and plan.last().at > place

  while plan.last().at <= place { @extend(edit plan, false, leader) }
}

// A traveler can't say when it would arrive until its leader has a booking.
pub fn is_predictable(leader: read Traveler?) -> Bool { leader?.is_booked() != false }

// The earliest plan whose squares are all free. Each hangs back for a while, and then goes.
pub fn Traveler.search(self, desk: Desk, leader: read Traveler?) -> Plan? {
  require is_predictable(leader)
  claim if result is some(plan) {
    plan.start == desk.now and plan.last().at > @course.booked_end
  }

  claim if has_run_out(desk.ledger, desk.now) { result is not none }

  patches = @surveyed().patches
  is_overdue = desk.waited(@id()) > desk.wait_limit
  longest = if is_overdue { longest_overdue_hesitation } else { longest_hesitation }
  var hesitation = Plan(desk.now, @journey.motion), obstacle = patches[0]
  for _ in 0..=longest by hesitation_step {
    // What was in the last plan's way is likely to be in this one's, so it goes that far first.
    var plan = copy hesitation
    @go_past(edit plan, min(obstacle.leave, @course.booked_end), leader)
    if desk.ledger.is_free(plan.hold_on(obstacle), @id()) {
      @go_past(edit plan, @course.booked_end, leader)
      obstacle = patches.first_where(patch => not desk.ledger.is_free(plan.hold_on(patch), @id()))
        else return plan
    }

    for _ in 0..hesitation_step { @extend(edit hesitation, true, leader) }
  }

  none
}

// Works out which squares to ask for. That's slow, so it's put off until they're needed.
pub fn Traveler.survey(edit self) {
  if @crossing is none { @crossing = Frozen.of(@course.sweep()) }
}

fn Traveler.surveyed(self) -> Frozen<Crossing> { @crossing else panic("it hasn't been surveyed") }

pub fn Traveler.ask(edit self, edit desk: Desk, take plan: Plan) -> Bool {
  proved require plan.last().at > @course.booked_end

  @journey.ask(edit desk, plan, @surveyed())
}

// The speed that it would like next, if it has no plan to follow.
pub fn Traveler.wish(self, leader: read Traveler?) -> Speed {
  if @is_booked() { return @kind().cruise }
  behind(leader, 0, @journey.motion, @hanging_back(@journey.motion))
}

pub fn Traveler.advance(edit self, wish: Speed) {
  before = @journey.motion
  @journey.advance(wish)
  @was_at = before.at
  @age += 1
  @is_braking = @journey.motion.speed < max(before.speed, 1)
}

// How many meters past the line its nose is, when `share` of the last tick had gone by.
pub fn Traveler.along(self, share: F32) -> F32 { meters(@was_at) + meters(@at() - @was_at) * share }
