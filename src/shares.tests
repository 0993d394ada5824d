import random
import ./plain_planner

test apportion {
  [8, 4, 4], 4 => [2, 1, 1]
  [5, 3, 2], 4 => [2, 1, 1]
  [99, 1], 10  => [10, 0]
  [1, 1, 1], 2 => [1, 1, 0]
}

test "a long run keeps only exact shares, or else the nearest" {
  expect candidates([16, 8, 4], 1_000_000, 20, 10) == [[4, 2, 1], [8, 4, 2]]
  expect candidates([16, 8, 4], 1_000_000, 6, 10) == [[3, 2, 1]]
}

test "a pattern is no longer than the run" {
  expect candidates([1, 1], 1, 64, 10) == [[1, 1], [1, 0]]
}

test "the candidates are the plain planner's" (seed: u64) {
  var rng = random.new(seed)
  most_pins = rng.between(1, 400)
  pins = List.filled_by(rng.between(1, 20), _ => rng.between(1, most_pins))
  (turns, slots, capacity) = (rng.between(1, 30), rng.between(1, 600), rng.between(1, 50))
  expect candidates(pins, turns, slots, capacity)
    == plain_planner.candidates(pins, turns, slots, capacity)
}

test least_imbalance {
  [200, 100], 3 => 0
  [200, 100], 2 => 99
  [200, 100], 1 => 200
}

test "no pattern leaves the parts with less than the least imbalance" (seed: u64) {
  var rng = random.new(seed)
  drops = List.filled_by(rng.between(1, 3), _ => rng.between(1, 40))
  length = rng.between(1, min(drops.sum(), 12))
  for _ in 0..50 {
    pattern = List.filled_by(length, _ => rng.below(drops.size))
    var losses = copy drops
    for marble in 0..drops.sum() { losses[pattern[marble % length]] -= 1 }
    expect losses.sum(loss => loss.abs()) >= least_imbalance(drops, length)
  }
}
