import random { Rng }
import ./shares { apportion }

// The chutes drop in this order, and each marble comes up `lag` drops after it fell.
fn demands_of(drops: [Int], lag: Int, shares: [Int]) -> List<Demand> {
  var demands = shares.map(share => Demand.new(shares.sum(), share))
  for i, chute in drops { demands[chute].add_drops([max(i + 1 - lag, 0)]) }
  for edit demand in demands { demand.finish(drops.size) }
  demands
}

test spread {
  [2, 1, 1] => [0, 1, 2, 0]
  [3, 0, 2] => [0, 2, 0, 2, 0]
}

test "a chute that plays in bursts is refilled in bursts" {
  drops = List.filled_by(64, i => i / 4 % 2)
  demands = demands_of(drops, 1, [4, 4])
  expect measure(spread([4, 4]), demands).cost(9) == (0, 3, 8)
  expect arrange(demands, 9).cost(9) == (0, 1, 8)
}

test "a tight capacity comes before a small stock" {
  demands = demands_of(List.filled_by(64, i => i / 4 % 2), 1, [4, 4])
  expect arrange(demands, 1).needs.all(need => need.depth() == 1)
}

fn is_within(needs: [Need], allowed: [Need]) -> Bool {
  every i in 0..needs.size {
    needs[i].stock <= allowed[i].stock and needs[i].room <= allowed[i].room
  }
}

test "a schedule is found exactly when one of all the patterns would do" (seed: u64) {
  var rng = random.new(seed)
  drops = List.filled_by(rng.between(5, 15), _ => rng.below(3))
  shares = apportion(List.filled_by(3, chute => drops.count(drop => drop == chute)), 5)
  demands = demands_of(drops, rng.between(1, 4), shares)
  allowed = List.filled_by(3, _ => Need { stock: rng.below(5), room: rng.below(4) })

  var exists = false
  for code in 0..3.pow(5) {
    pattern = List.filled_by(5, slot => u16(code / 3.pow(slot) % 3))
    if List.filled_by(3, chute => pattern.count(slot => slot == chute)) != shares { continue }
    if is_within(measure(pattern, demands).needs, allowed) { exists = true }
  }

  found = schedule(demands, allowed)
  expect (found is not none) == exists
  if found is some(pattern) { expect is_within(measure(pattern, demands).needs, allowed) }
}
