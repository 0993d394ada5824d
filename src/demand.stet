// What one chute asks of the distributor over a whole run, in a table no longer than its share of
// the pattern.
//
// If no drop is empty, the marbles reach the top of the lift at the same times whatever the pattern
// is. So all that matters about a drop is how many had come up by then. And if a chute has 3 of 10
// slots, then 3 drops and 10 marbles later it's in the same position. So a run of any length folds
// into 3 entries, which keep only the worst cases.

// The marbles that a chute starts with, and how far above that it rises.
pub data Need { stock: Int, room: Int }

pub fn Need.depth(self) -> Int { @stock + @room }

// The slots, from `first` up to but not including `end`, where one of a chute's refills may go.
pub data Window { first: Int, end: Int }

pub type Demand {
  length: Int,        // of the pattern
  fewest: List<Int>,  // for each drop in a cycle, the fewest marbles that had come up in that cycle
  most: List<Int>,
  drops: Int,
}

// The run has to have at least `share` drops from this chute.
pub fn Demand.new(length: Int, share: Size) -> Demand {
  Demand {
    length,
    fewest: List.filled(share, Int.max_value()),
    most: List.filled(share, Int.min_value()),
    drops: 0,
  }
}

pub fn Demand.share(self) -> Size { @most.size }

// Takes the chute's next drops, each as the number of marbles that had come up the lift before it.
pub fn Demand.add_drops(edit self, lifted: [Int]) {
  share = @share()
  if share > 0 {
    var entry = @drops % share, cycle_start = @drops / share * @length
    for count in lifted {
      @fewest[entry] = min(@fewest[entry], count - cycle_start)
      @most[entry] = max(@most[entry], count - cycle_start)
      entry += 1
      if entry == share {
        entry = 0
        cycle_start += @length
      }
    }
  }

  @drops += lifted.size
}

// The chute also has to have room for the marbles that come after its last drop.
pub fn Demand.finish(edit self, all_lifted: Int) {
  share = @share()
  if share == 0 { return }
  edit most = @most[@drops % share]
  most = max(most, all_lifted - @drops / share * @length)
}

// Returns exactly what the chute needs if it has these slots, which are in order.
pub fn Demand.need(self, slots: [Int]) -> Need {
  require slots.size == @share()

  if slots.is_empty() { return Need { stock: @drops, room: 0 } }
  var need = Need { stock: 0, room: 0 }
  for entry in 0..slots.size {
    need.stock = max(need.stock, entry + 1 - @refills(slots, @fewest[entry]))
    need.room = max(need.room, @refills(slots, @most[entry]) - entry)
  }

  need
}

fn Demand.refills(self, slots: [Int], lifted: Int) -> Int {
  rest = lifted.floor_mod(@length)
  lifted.floor_div(@length) * slots.size + slots.partition_point(slot => slot < rest)
}

// Returns where each of the chute's slots has to be if it's to need no more than `allowed`.
pub fn Demand.windows(self, allowed: Need) -> List<Window> {
  var windows = List<Window>(), first = 0
  for refill in 0..@share() {
    // A refill has to come before the drop that uses it, and after the one that makes room for it.
    first = max(first, @unfold(@most, refill - allowed.room))
    windows.push(Window { first, end: min(@unfold(@fewest, refill + allowed.stock), @length) })
  }

  windows
}

// Looks up a drop of any cycle.
fn Demand.unfold(self, entries: [Int], drop: Int) -> Int {
  entries[drop.floor_mod(entries.size)] + drop.floor_div(entries.size) * @length
}
