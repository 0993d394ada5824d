// Says whether an approved plan's stock is the least that its pattern allows.
part proofs/stock

import ./approval { Approved }
import ./plain_machine { State, outcome, state_at }
import ./plan { Chute, Plan }
import ./score { Score }
import ./timetable { Mix, Trip }

// Whichever marble is left out of the stock, some pin finds its chute empty when they're all late.
pub spec fn has_no_spare(song: Score, plan: Plan) -> Bool {
  every index, chute in plan.chutes {
    chute.stock == 0 or outcome(song, one_short(plan, index), :all(:latest)).empty_drops > 0
  }
}

spec fn one_short(plan: Plan, index: Int) -> Plan {
  require 0 <= index < plan.chutes.size, plan.chutes[index].stock > 0

  chute = plan.chutes[index]
  Plan {
    ..plan,
    chutes: plan.chutes.with_item_at(index, Chute { ..chute, stock: u16(chute.stock - 1) }),
  }
}

// A chute that's down to nothing at some point has needed all its marbles.
pub fn is_all_needed(approved: Approved) -> Bool {
  claim if result { has_no_spare(approved.song, approved.plan) }

  proof emptied_chutes_have_no_spare(approved.song, approved.plan)
  approved.run.extremes.all(extremes => extremes.lowest == 0)
}
