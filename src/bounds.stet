// Says which searches can't find a plan, however the parts are divided. Skipping those saves time,
// and changes no answer.
import ./score { Count, Score }
import ./search
import ./shares
import ./swings { Swings }

// The swings take too long to work out for longer patterns.
const max_swing_length = 256

pub type Bounds {
  drops: List<Int>,  // each part's, in the whole run
  chutes: Count,
  most_slots: Int,
  too_shallow: Int = 0,        // more marbles are away than chutes this deep could hold
  first_turn: Swings? = none,  // none until the bounds are tightened

  // The least that the deepest chute can be with up to 1, 2, 3... slots, as far as it's been
  // needed.
  least_depths: List<Int> = [],
}

pub fn Bounds.new(song: Score) -> Bounds {
  Bounds {
    drops: song.parts.map(part => part.notes.size * song.turns),
    chutes: song.hardware.chutes,
    most_slots: search.most_slots(song),
  }
}

// Allows for the parts' rests as well as their drift, and covers the score's own slots too. That
// can take longer than a few searches would.
pub fn Bounds.tighten(edit self, song: Score) {
  if @first_turn is not none { return }
  @first_turn = Swings.new(song)
  @least_depths.clear()
}

// Notes that chutes this deep can't hold all the marbles that are away.
pub fn Bounds.rule_out_depth(edit self, depth: Int) { @too_shallow = max(@too_shallow, depth) }

// Returns true only if every plan with up to this many slots has a chute deeper than `depth`.
pub fn Bounds.rules_out(edit self, slots: Int, depth: Int) -> Bool {
  require 1 <= slots <= @most_slots

  if depth <= @too_shallow { return true }
  if slots == @most_slots and @first_turn is none { return false }

  var least = @least_depths.first_items(slots).last() else Int.max_value()
  while least > depth and @least_depths.size < slots {
    least = min(least, @least_depth(@least_depths.size + 1))
    @least_depths.push(least)
  }

  least > depth
}

// Returns the least that the deepest chute can be, with a pattern of just this length.
fn Bounds.least_depth(self, length: Int) -> Int {
  var total = shares.least_imbalance(@drops, length)
  if length <= max_swing_length and @first_turn is some(swings) {
    total = max(total, swings.least_total_depth(length))
  }

  total.ceil_div(@chutes)
}
