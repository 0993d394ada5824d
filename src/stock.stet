// Says whether an approved plan's stock is the least that its pattern allows, plus its spares.
part proofs/stock

import ./approval { Approved }
import ./plain_machine { State, outcome, state_at }
import ./plan { Chute, Plan, Spare }
import ./score { Score }
import ./timetable { Mix, Trip }

// No mix takes a chute below `spare`, and each gets down to that when the marbles are all late.
// Then, with one more than its spares left out of any chute, some pin finds its chute empty.
pub spec fn has_spares(song: Score, plan: Plan, spare: Spare) -> Bool {
  (every mix: Mix {
    every low in outcome(song, plan, mix).lowest { low >= spare }
  })
    and gets_down_to(song, plan, spare)
    and needs_the_rest(song, plan, spare)
}

spec fn gets_down_to(song: Score, plan: Plan, spare: Spare) -> Bool {
  lowest = outcome(song, plan, :all(:latest)).lowest
  lowest.size == plan.chutes.size and every low in lowest { low == spare }
}

spec fn needs_the_rest(song: Score, plan: Plan, spare: Spare) -> Bool {
  every index, chute in plan.chutes {
    chute.stock <= spare
      or outcome(song, short_by(plan, index, spare + 1), :all(:latest)).empty_drops > 0
  }
}

spec fn short_by(plan: Plan, index: Int, count: Int) -> Plan {
  require 0 <= index < plan.chutes.size, 0 < count <= plan.chutes[index].stock

  chute = plan.chutes[index]
  Plan {
    ..plan,
    chutes: plan.chutes.with_item_at(index, Chute { ..chute, stock: u32(chute.stock - count) }),
  }
}

// A chute that's down to its spares at some point has needed all its other marbles.
pub fn is_exact(approved: Approved, spare: Spare) -> Bool {
  claim if result { has_spares(approved.song, approved.plan, spare) }

  proof only_spares_can_go(approved.song, approved.plan, spare)
  approved.run.extremes.all(extremes => extremes.lowest == spare)
}
