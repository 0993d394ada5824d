// Says whether an approved plan's stock is the least that its pattern allows, plus its spares.
part proofs/stock

import ./approval { Approved }
import ./plain_machine { State, outcome, state_at }
import ./plan { Chute, Plan, Spare }
import ./score { Score }
import ./timetable { Mix, Trip }

// Whichever marble is left out of the stock, some pin finds its chute empty when they're all late.
pub spec fn has_no_spare(song: Score, plan: Plan) -> Bool {
  every index, chute in plan.chutes {
    chute.stock == 0 or outcome(song, one_short(plan, index), :all(:latest)).empty_drops > 0
  }
}

spec fn one_short(plan: Plan, index: Int) -> Plan {
  require 0 <= index < plan.chutes.size, plan.chutes[index].stock > 0

  chute = plan.chutes[index]
  Plan {
    ..plan,
    chutes: plan.chutes.with_item_at(index, Chute { ..chute, stock: chute.stock - 1 }),
  }
}

// A chute that's down to its spares at some point has needed all its other marbles.
pub fn is_exact(approved: Approved, spare: Spare) -> Bool {
  claim if result and spare == 0 { has_no_spare(approved.song, approved.plan) }

  proof emptied_chutes_have_no_spare(approved.song, approved.plan)
  approved.run.extremes.all(extremes => extremes.lowest == spare)
}
