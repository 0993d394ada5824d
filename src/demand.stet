// What one chute asks of the distributor over a whole run, in a table no longer than its share of
// the pattern.
//
// If no drop is empty, the marbles reach the top of the lift at the same times whatever the pattern
// is. So all that matters about a drop is how many had come up by then. And if a chute has 3 of 10
// slots, then 3 drops and 10 marbles later it's in the same position. So a run of any length folds
// into 3 entries, which keep only the worst cases.

// The marbles that a chute starts with, and how far above that it rises.
pub data Need { stock: Int, room: Int }

pub fn Need.depth(self) -> Int { @stock + @room }

pub type Demand {
  length: Int,        // of the pattern
  fewest: List<Int>,  // for each drop in a cycle, the fewest marbles that had come up in that cycle
  most: List<Int>,
  drops: Int,
}

// The run has to have at least `share` drops from this chute.
pub fn Demand.new(length: Int, share: Size) -> Demand {
  Demand {
    length,
    fewest: List.filled(share, Int.max_value()),
    most: List.filled(share, Int.min_value()),
    drops: 0,
  }
}

pub fn Demand.share(self) -> Size { @most.size }

// Takes the chute's next drops, each as the number of marbles that had come up the lift before it.
pub fn Demand.add_drops(edit self, lifted: [Int]) {
  share = @share()
  if share > 0 {
    var entry = @drops % share, cycle_start = @drops / share * @length
    for count in lifted {
      @fewest[entry] = min(@fewest[entry], count - cycle_start)
      @most[entry] = max(@most[entry], count - cycle_start)
      entry += 1
      if entry == share {
        entry = 0
        cycle_start += @length
      }
    }
  }

  @drops += lifted.size
}

// The chute also has to have room for the marbles that come after its last drop.
pub fn Demand.finish(edit self, all_lifted: Int) {
  share = @share()
  if share == 0 { return }
  edit most = @most[@drops % share]
  most = max(most, all_lifted - @drops / share * @length)
}

// Returns the least stock that gives the first refill a slot to go in, and the least room that
// gives the last one a slot. A chute with no slots plays from its stock alone.
pub fn Demand.least_need(self) -> Need {
  share = @share()
  if share == 0 { return Need { stock: @drops, room: 0 } }
  var need = Need { stock: 0, room: 0 }
  for entry in 0..share {
    need.stock = max(need.stock, entry + 1 + (-@fewest[entry]).floor_div(@length) * share)
    need.room = max(need.room, @most[entry].floor_div(@length) * share - entry)
  }

  need
}

// Writes where each of the chute's slots has to be if it's to need no more than `least`: from its
// start, up to but not including its end.
pub fn Demand.write_windows(self, least: Need, edit starts: [u16], edit ends: [u16]) {
  var earliest = 0
  @unfold(@most, -least.room, (refill, lifted) => {
    earliest = max(earliest, lifted)
    starts[refill] = u16(earliest)
  })

  @unfold(@fewest, least.stock, (refill, lifted) => { ends[refill] = u16(min(lifted, @length)) })
}

// Looks up a cycle's worth of drops, from a drop of any cycle.
inline fn Demand.unfold(self, entries: [Int], first_drop: Int, visit: fn(Int, Int)) {
  var entry = first_drop.floor_mod(entries.size)
  var cycle_start = first_drop.floor_div(entries.size) * @length
  for i in 0..entries.size {
    visit(i, entries[entry] + cycle_start)
    entry += 1
    if entry == entries.size {
      entry = 0
      cycle_start += @length
    }
  }
}
