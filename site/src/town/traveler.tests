import ../rules/ledger { Hold }
import ./errands
import ./layout { RoadName }
import ./presets { Preset }
import ./queues { leaders_of }
import ./samples { drive }
import ./traffic { Traffic }

fn car(id: TravelerId, from: RoadName, to: RoadName, at: Int) -> Traveler {
  course = Course(Junction(Preset.crossroads.layout()), drive(from, to))
  Traveler(id, course, Motion { at, speed: Kind.car.cruise }, :sent)
}

fn book(edit traveler: Traveler, edit desk: Desk) -> Plan? {
  traveler.survey()
  plan = try traveler.search(desk, none)
  if traveler.ask(edit desk, plan) { plan } else { none }
}

fn slowest(plan: Plan?) -> Int? { (try plan).motions.map(motion => Int(motion.speed)).min() }

test "two cars that would meet in the middle both get through without stopping" {
  var desk = Desk(0, 50), south = car(1, :teal, :azure, -3640), east = car(2, :amber, :rose, -4000)
  expect slowest(book(edit south, edit desk)) == 140
  expect slowest(book(edit east, edit desk)) is some(speed) and crawl < speed < 140
}

test "a car that can get no booking eases off, and stops at the line" {
  var desk = Desk(0, 50), blocked = car(1, :teal, :azure, -4000)
  square = blocked.course.sweep().patches[200].square
  expect desk.request(2, [Hold { square, from: 0, until: 1000 }])
  expect book(edit blocked, edit desk) is none

  for _ in 0..10 { blocked.advance(blocked.wish(none)) }
  expect blocked.journey.motion.speed == 100
  for _ in 0..90 { blocked.advance(blocked.wish(none)) }
  expect blocked.journey.motion == Motion { at: stop_line, speed: 0 }
}

test "a follower pulls up behind its leader, and has no plan before the leader is booked" {
  var leader = car(1, :teal, :azure, -4000), follower = car(2, :teal, :azure, -6000)
  for _ in 0..200 {
    leader.advance(leader.wish(none))
    follower.advance(follower.wish(leader))
  }

  expect follower.at() == -440 - standing_gap
  expect leader.has_to_wait() and follower.has_to_wait()
  expect is_predictable(none) and not is_predictable(leader)
}

// Works out each plan from the start, and tries all of its squares.
fn plain_search(traveler: Traveler, desk: Desk, leader: read Traveler?) -> Plan? {
  longest = if desk.waited(traveler.id()) > desk.wait_limit { 300 } else { 56 }
  for hesitation in 0..=longest by 2 {
    var plan = Plan(desk.now, traveler.journey.motion)
    while plan.last().at <= traveler.course.booked_end {
      traveler.extend(edit plan, plan.motions.size <= hesitation, leader)
    }

    holds = traveler.surveyed().patches.map(patch => plan.hold_on(patch))
    if holds.all(hold => desk.ledger.is_free(hold, traveler.id())) { return plan }
  }

  none
}

test "in a crowd, the search finds the plan that a plain one does" {
  set_time_limit(5m)
  var traffic = Traffic(Preset.star.layout().with_crosswalks(each(false, true)), 20, 1)
  var far_gaps = 0, refusals = 0
  for now in 0..400 {
    if now % 20 == 0 { _ = errands.run(edit traffic, :crowd) }
    traffic.tick()
    if now % 7 != 0 { continue }
    for i, ahead in leaders_of(traffic.travelers) {
      var traveler = copy traffic.travelers[i]
      leader = ahead.map(k => traffic.travelers[k])
      if not traveler.has_to_wait() or not is_predictable(leader) { continue }
      traveler.survey()
      plan = traveler.search(traffic.desk, leader)
      expect plan == plain_search(traveler, traffic.desk, leader)
      match plan {
        some(found) => if found.motions.count(motion => motion.at <= 0) > 150 { far_gaps += 1 }
        none => refusals += 1
      }
    }
  }

  expect far_gaps > 10 and refusals > 10
}
