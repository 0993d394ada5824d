import random { Rng }
import ./demand { Lifted }

data Case { length: Int, slots: List<Int>, lifted: List<Int>, all_lifted: Int, batch_size: Int }

fn random_case(edit rng: Rng) -> Case {
  length = rng.between(1, 20)
  slots = rng.sample(List.filled_by(length, slot => slot), rng.between(0, length)).sorted()
  var lifted = List<Int>(), count = 0
  for _ in 0..slots.size + rng.below(60) {
    count += rng.below(5)
    lifted.push(count)
  }

  Case { length, slots, lifted, all_lifted: count + rng.below(9), batch_size: rng.between(1, 60) }
}

// A second chute has the other slots.
fn Case.windows(self) -> Windows {
  var demand = Demand.new([@slots.size, @length - @slots.size])
  for batch in @lifted.chunks(@batch_size) {
    demand.add_drops(0, batch[0], batch.map(count => Lifted(i32(count - batch[0]))))
  }

  demand.add_drops(1, 0, List.filled(@length, Lifted(0)))
  demand.finish(@all_lifted)
  Windows.new(demand)
}

fn Case.need(self) -> Need {
  if @slots.is_empty() { return @windows().least[0] }
  @windows().measure(List.filled_by(@length, slot => u16(not @slots.has(slot))))[0]
}

// Follows the chute's level through the whole run, a marble at a time.
fn Case.plain_need(self) -> Need {
  var level = 0, need = Need { stock: 0, rise: 0 }
  for marble in 0..=@all_lifted {
    level -= @lifted.count(count => count == marble)
    need.stock = max(need.stock, -level)
    if marble < @all_lifted and @slots.has(marble % @length) { level += 1 }
    need.rise = max(need.rise, level)
  }

  need
}

test "the folded table gives the same need as following every marble" (seed: u64) {
  var rng = random.new(seed)
  case = random_case(edit rng)
  expect case.need() == case.plain_need()
}

test "slots are in their windows exactly when they need no more than is allowed" (seed: u64) {
  var rng = random.new(seed)
  case = random_case(edit rng)
  if case.slots.is_empty() { return }

  need = case.plain_need()
  windows = case.windows()
  lane = windows.lanes[0]
  for stock in max(need.stock - 2, 0)..need.stock + 2 {
    for rise in max(need.rise - 2, 0)..need.rise + 2 {
      var all_fit = windows.is_open(lane, Need { stock, rise })
      for i, slot in case.slots {
        all_fit = all_fit and windows.starts(lane, rise)[i] <= slot < windows.ends(lane, stock)[i]
      }

      expect all_fit == (stock >= need.stock and rise >= need.rise)
    }
  }
}

test "repeats that are skipped give the same demand as ones that are written out" (seed: u64) {
  var rng = random.new(seed)
  gain = rng.between(1, 30)
  lifted = List.filled_by(rng.between(1, 12), _ => Lifted(i32(rng.below(gain)))).sorted()
  shares = [rng.between(0, 10), 1]
  count = rng.between(10, 500)
  var skipped = Demand.new(shares)
  skipped.add_drops(0, 0, lifted)
  skipped.add_drops(1, 0, [0])

  var written = copy skipped
  skipped.add_repeats(0, 0, lifted, gain, count)
  for i in 0..count {
    written.add_drops(0, (1 + i / lifted.size) * gain, [lifted[i % lifted.size]])
  }

  expect skipped == written
}
