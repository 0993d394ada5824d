// A slow, plain machine for the tests to compare with. It follows each marble by itself, a
// millisecond at a time, and calls nothing of the real one's.
import ./machine { Extremes, Fault }
import ./plan { Plan }
import ./score { Part, Score }

type Marble =
  | in_chute(Int)
  | falling(part: Int, until: Int)
  | rolling(until: Int)
  | in_trough
  | riding(until: Int)

pub data Outcome {
  notes: List<(Int, Int)> = [],  // the time and the part of each landing, in order
  levels: List<u32> = [],
  extremes: List<Extremes> = [],
  empty_drops: Int = 0,
  overflows: Int = 0,
  first_fault: Fault? = none,
}

pub fn fall(part: Part) -> Int {
  ((2.0 * F64(part.height) / 9806.65).sqrt() * 1000.0).round().to_int() else panic("it's finite")
}

pub fn lead_in(song: Score) -> Int { song.parts.map(fall).max() else 0 }

fn level(marbles: [Marble], chute: Int) -> u32 {
  u32(marbles.count(marble => marble == :in_chute(chute)))
}

pub fn run(song: Score, plan: Plan) -> Outcome {
  var marbles = List<Marble>(), outcome = Outcome {}, refills = 0, now = 0
  for index, chute in plan.chutes {
    for _ in 0..chute.stock { marbles.push(:in_chute(index)) }
    outcome.extremes.push(Extremes { lowest: chute.stock, highest: chute.stock })
  }

  hardware = song.hardware
  falls = song.parts.map(fall)
  song_starts = lead_in(song)
  song_ends = song_starts + song.turns * song.turn
  while now < song_ends or marbles.any(marble => marble is not :in_chute(_)) {
    for i in 0..marbles.size {
      if marbles[i] is :falling(part, until) and until == now {
        outcome.notes.push((now, part))
        marbles[i] = :rolling(now + song.parts[part].return_time)
      } else if marbles[i] == :rolling(now) {
        marbles[i] = :in_trough
      } else if marbles[i] == :riding(now) {
        chute = plan.pattern[refills % plan.pattern.size]
        refills += 1
        if level(marbles, chute) >= hardware.capacity {
          outcome.overflows += 1
          outcome.first_fault = outcome.first_fault
            else Fault { trouble: :overflow, chute, at: now }
        }

        marbles[i] = :in_chute(chute)
        outcome.extremes[chute].highest =
          max(outcome.extremes[chute].highest, level(marbles, chute))
      }
    }

    if now % hardware.lift == 0 and marbles.find(:in_trough) is some(i) {
      marbles[i] = :riding(now + hardware.ride.round_up(hardware.lift))
    }

    for index, chute in plan.chutes {
      lands_at = now + falls[chute.part]
      if not (song_starts <= lands_at < song_ends and chute.pins.has(now % song.turn)) { continue }
      if marbles.find(:in_chute(index)) is some(i) {
        marbles[i] = :falling(chute.part, lands_at)
        outcome.extremes[index].lowest = min(outcome.extremes[index].lowest, level(marbles, index))
      } else {
        outcome.empty_drops += 1
        fault = Fault { trouble: :empty_drop, chute: u16(index), at: now }
        outcome.first_fault = outcome.first_fault else fault
      }
    }

    now += 1
  }

  outcome.notes.sort()
  outcome.levels = List.filled_by(plan.chutes.size, chute => level(marbles, chute))
  outcome
}
