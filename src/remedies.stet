// Finds the least changes that would give a plan to a score whose chutes came out too deep.
import ./plan { Spare }
import ./search { NoPlan }
import ./score { Count, Score }
import ./survey { Survey, max_capacity }

// Either is enough by itself.
pub data Remedies { capacity: Count? = none, spare: Spare? = none }

pub fn find(song: Score, spare: Spare, reason: NoPlan) -> Remedies {
  if reason is not :too_deep(_, _) { return Remedies {} }

  capacity = song.hardware.capacity
  var searches = Survey.new(song)
  Remedies {
    capacity: least_capacity(edit searches, capacity, spare),
    spare: most_spares(edit searches, capacity, spare),
  }
}

fn least_capacity(edit searches: Survey, capacity: Count, spare: Spare) -> Count? {
  for deeper in capacity + 1..=max_capacity {
    if searches.has_plan(deeper, spare) { return deeper }
  }

  none
}

fn most_spares(edit searches: Survey, capacity: Count, spare: Spare) -> Spare? {
  for fewer in reverse 0..spare {
    if searches.has_plan(capacity, fewer) { return fewer }
  }

  none
}
