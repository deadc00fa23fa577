// A traveler's proposal for how it will move, and the squares that it needs in order to do so.
import ./ledger { Hold, Square, Tick }
import ./motion { Motion, Speed, is_possible }

// The traveler's body is over this square while its nose is between `enter` and `leave`.
pub data Patch { square: Square, enter: Int, leave: Int }

// The motion at each tick from `start` on. Only a plan that can really be driven can be written.
pub type Plan { pub readonly start: Tick, pub readonly motions: List<Motion> }
  where motions.size >= 1
  claim every i in 1..@motions.size { is_possible(@motions[i - 1], @motions[i]) }
  claim every j in 0..@motions.size {
    every i in 0..j { @motions[i].at <= @motions[j].at }
  }

pub fn Plan.new(start: Tick, motion: Motion) -> Plan { Plan { start, motions: [motion] } }

pub fn Plan.last(self) -> Motion { @motions[@motions.size - 1] }

// Adds a tick, at the nearest speed to `wish` that can be reached.
pub fn Plan.extend(edit self, wish: Speed) { @motions.push(@last().toward(wish)) }

// Whether the body is over the patch at any time between one step of the plan and the next.
pub spec fn is_over(plan: Plan, step: Int, patch: Patch) -> Bool {
  plan.motions[step].at <= patch.leave and plan.motions[step + 1].at >= patch.enter
}

// Whether the hold has the patch's square in exactly the ticks in which the body is over it.
pub spec fn is_hold_for(plan: Plan, patch: Patch, hold: Hold) -> Bool {
  hold.square == patch.square and every step in 0..plan.motions.size - 1 {
    is_over(plan, step, patch) == (hold.from <= plan.start + step < hold.until)
  }
}

// The hold that this plan needs on a patch.
pub fn Plan.hold_on(self, patch: Patch) -> Hold {
  claim is_hold_for(self, patch, result) and result.from >= @start - 1

  arrived = @motions.partition_point(motion => motion.at < patch.enter)
  gone = @motions.partition_point(motion => motion.at <= patch.leave)
  Hold { square: patch.square, from: @start + arrived - 1, until: @start + gone }
}
