// Finds the least changes that would give a plan to a score whose chutes came out too deep.
import ./plan { Spare }
import ./planner
import ./score { Count, Score }
import ./search { NoPlan }
import ./survey { Survey }

// Either is enough by itself.
pub data Remedies { capacity: Count? = none, spare: Spare? = none }

pub fn find(song: Score, spare: Spare, reason: NoPlan) -> Remedies {
  if reason is not :too_deep(_, _) { return Remedies {} }

  capacity = song.hardware.capacity
  var survey = Survey.new(song)
  Remedies {
    capacity: least_capacity(edit survey, capacity, spare),
    spare: most_spares(edit survey, capacity, spare),
  }
}

fn least_capacity(edit survey: Survey, capacity: Count, spare: Spare) -> Count? {
  for deeper in capacity + 1..=planner.max_fallback_capacity {
    if planner.has_plan(edit survey, deeper, spare) { return deeper }
  }

  none
}

fn most_spares(edit survey: Survey, capacity: Count, spare: Spare) -> Spare? {
  for fewer in reverse 0..spare {
    if planner.has_plan(edit survey, capacity, fewer) { return fewer }
  }

  none
}
