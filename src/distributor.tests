import random { Rng }
import ./demand { Demand }
import ./shares { apportion }

// The chutes drop in this order, and each marble comes up `lag` drops after it fell.
fn windows_of(drops: [Int], lag: Int, shares: [Int]) -> Windows {
  var demand = Demand.new(shares)
  for i, chute in drops { demand.add_drops(chute, max(i + 1 - lag, 0), [0]) }
  demand.finish(drops.size)
  Windows.new(demand)
}

test spread {
  [2, 1, 1] => [0, 1, 2, 0]
  [3, 0, 2] => [0, 2, 0, 2, 0]
}

test "a chute that plays in bursts is refilled in bursts" {
  drops = List.filled_by(64, i => i / 4 % 2)
  windows = windows_of(drops, 1, [4, 4])
  expect measure(spread([4, 4]), windows).cost(9) == Cost { excess: 0, stock: 3, slots: 8 }
  expect arrange(windows, 9).cost(9) == Cost { excess: 0, stock: 1, slots: 8 }
}

test "a tight capacity comes before a small stock" {
  windows = windows_of(List.filled_by(64, i => i / 4 % 2), 1, [4, 4])
  expect arrange(windows, 1).needs.all(need => need.depth() == 1)
}

fn is_within(needs: [Need], allowed: [Need]) -> Bool {
  every i in 0..needs.size {
    needs[i].stock <= allowed[i].stock and needs[i].rise <= allowed[i].rise
  }
}

test "a schedule is found exactly when one of all the patterns would do" (seed: u64) {
  var rng = random.new(seed)
  drops = List.filled_by(rng.between(5, 15), _ => rng.below(3))
  shares = apportion(List.filled_by(3, chute => drops.count(drop => drop == chute)), 5)
  windows = windows_of(drops, rng.between(1, 4), shares)
  lanes = windows.lanes
  allowed = lanes.map(_ => Need { stock: rng.below(5), rise: rng.below(4) })

  var exists = false
  for code in 0..3.pow(5) {
    pattern = List.filled_by(5, slot => u16(code / 3.pow(slot) % 3))
    counts = List.filled_by(lanes.size, lane => pattern.count(slot => slot == lane))
    if counts != shares.filter(share => share > 0) { continue }
    if is_within(measure(pattern, windows).needs, allowed) { exists = true }
  }

  var scheduler = Scheduler.new(5)
  is_found =
    is_within(lanes.map(lane => lane.least), allowed) and scheduler.schedule(windows, allowed)
  expect is_found == exists
  if is_found {
    expect is_within(windows.measure(scheduler.pattern), allowed)
  }
}

test "no pattern costs less than the least cost" (seed: u64) {
  var rng = random.new(seed)
  drops = List.filled_by(rng.between(6, 30), _ => rng.below(3))
  shares = apportion(List.filled_by(3, chute => drops.count(drop => drop == chute)), 6)
  windows = windows_of(drops, rng.between(1, 6), shares)
  capacity = rng.between(1, 5)
  least = windows.least_cost(capacity)
  var pattern = spread(shares.filter(share => share > 0))
  for _ in 0..100 {
    rng.shuffle(edit pattern)
    var needs = copy windows.least
    for i, need in windows.measure(pattern) { needs[windows.lanes[i].chute] = need }
    cost = Arrangement { pattern, needs }.cost(capacity)
    expect cost.excess >= least.excess and cost.stock >= least.stock
  }
}
