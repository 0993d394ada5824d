// Chooses the lengths of pattern that are worth trying, and each chute's share of the slots.
import cpu/simd512
import sorted/numbers

// These bound the search, which has to follow each candidate through the whole run.
const max_candidates = 32
const max_candidate_slots = 8192

// A length, and the most marbles that any chute gains or loses with it in an average turn.
data Drift { per_turn: F64, length: Int }

// Returns the most promising ways to share out up to `max_length` slots, each as a number of slots
// for each chute. `pins` has each chute's drops in one turn.
pub fn candidates(pins: [Int], turns: Int, max_length: Int, capacity: Int) -> List<List<Int>> {
  longest = Int(min(i128(pins.sum()) * turns, max_length))
  var chosen = List<List<Int>>(), slots = 0
  for drift in least_drifts(pins, longest) {
    // In a long run, all but the exact shares are hopeless. The best is tried even so, since the
    // maker will want to know how far off it is.
    is_hopeless = drift.per_turn * F64(turns) > F64(capacity + drift.length)
    if not chosen.is_empty() and (is_hopeless or slots + drift.length > max_candidate_slots) {
      continue
    }

    chosen.push(apportion(pins, drift.length))
    slots += drift.length
  }

  chosen
}

// Shares out slots in proportion to the pins, and gives what's left to the largest remainders.
pub fn apportion(pins: [Int], length: Int) -> List<Int> {
  total = pins.sum()
  var shares = pins.map(count => count * length / total)

  // On a tie, the earlier chute comes first.
  var order = List.filled_by(pins.size, chute => chute - pins[chute] * length % total * pins.size)
  numbers.sort_ints(edit order)
  for key in order[..length - shares.sum()] { shares[key.floor_mod(pins.size)] += 1 }
  shares
}

// Returns how many marbles the parts have gained or lost between them by the end of a run, at the
// least, with any chutes and any pattern of this length. `drops` has each part's in the whole run.
pub fn least_imbalance(drops: [Int], length: Int) -> Int {
  require 1 <= length <= drops.sum()

  // Each slot gets this many marbles, or one more. A part's best share is just under its drops, or
  // just over.
  cycles = drops.sum() / length
  drops.sum(count => {
    (share, rest) = (count / cycles, count % cycles)
    min(max(rest - share, 0), cycles - rest)
  })
}

// Returns the lengths that drift least, in order, and the shorter first on a tie. Long patterns
// tend to win, so it starts with those, and a quick count then rules out nearly all of the rest.
simd fn least_drifts(pins: [Int], longest: Int) -> List<Drift> {
  simd512.enable()

  total = pins.sum()
  var best = List<Drift>(), scratch = List.filled(pins.size, 0)

  // Chutes with no pins fill the last vector. They change nothing.
  var counts = pins.map(count => Size(count))
  counts.grow_to(pins.size.round_up(8), 0)
  var remainders = counts.map(count => Size(count * (longest + 1) % total))
  var round_ups = remainders.sum() / total
  for length in reverse 1..=longest {
    bound = if best.size < max_candidates { total } else { error_bound(best, length) }
    (borrows, must_round_up, may_round_up) = shorten(edit remainders, counts, total, bound)
    round_ups += borrows - 1
    if not (must_round_up <= round_ups <= may_round_up) { continue }

    for i in 0..pins.size { scratch[i] = remainders[i] }
    per_turn = F64(worst_error(edit scratch, round_ups, total)) / F64(length)
    best.insert(best.partition_point(other => other.per_turn < per_turn), Drift {
      per_turn,
      length,
    })

    best.truncate(max_candidates)
  }

  best
}

// Returns an error above which this length would drift more than any of the best.
fn error_bound(best: [Drift], length: Int) -> Int {
  worst = best[best.size - 1].per_turn * F64(length)
  1 + (worst.to_int() else panic("an error is less than a turn's notes"))
}

// Takes a slot off the length that the remainders are for. Remainders and errors are in slots times
// `total`. Returns how many whole shares that lowered, how many shares then have to be rounded up
// if no error is to be above `bound`, and how many may be.
inline fn shorten(
  edit remainders: [Size],
  pins: [Size],
  total: Size,
  bound: Size,
) -> (Int, Int, Int) {
  require remainders.size == pins.size

  var borrows = 0, must_round_up = 0, may_round_up = 0
  for i in 0..pins.size {
    lowered = remainders[i] - pins[i]
    remainder = if lowered < 0 { lowered + total } else { lowered }
    remainders[i] = remainder
    borrows += Int(lowered < 0)
    must_round_up += Int(remainder > bound)
    may_round_up += Int(remainder >= total - bound)
  }

  (borrows, must_round_up, may_round_up)
}

// The largest remainders are rounded up, and the rest down.
fn worst_error(edit remainders: [Int], round_ups: Int, total: Int) -> Int {
  numbers.sort_ints(edit remainders)
  first_up = remainders.size - round_ups
  below = remainders[first_up - 1]
  if round_ups == 0 { below } else { max(below, total - remainders[first_up]) }
}
