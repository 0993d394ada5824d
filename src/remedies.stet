// Finds the least change that would give a plan to a score whose chutes came out too deep.
import ./plan { Spare }
import ./planner { NoPlan }
import ./score { Count, Score }
import ./survey { Survey, max_capacity }

pub data Remedies { capacity: Count? = none }

pub fn find(song: Score, spare: Spare, reason: NoPlan) -> Remedies {
  if reason is not :too_deep(_, _) { return Remedies {} }
  var searches = Survey.new(song)
  Remedies { capacity: least_capacity(edit searches, song.hardware.capacity, spare) }
}

fn least_capacity(edit searches: Survey, capacity: Count, spare: Spare) -> Count? {
  for deeper in capacity + 1..=max_capacity {
    if searches.choose(deeper, spare) is not none { return deeper }
  }

  none
}
