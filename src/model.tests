// A slow, plain machine for the tests to compare with. It follows each marble by itself, a
// millisecond of the wheel at a time, and calls nothing of the real one's. Falls and returns go by
// a second clock, which keeps real time.
import random { Rng }
import ./machine { Extremes, Fault }
import ./plan { Plan }
import ./score { Part, Score, Timing }

type Marble =
  | in_chute(Int)
  | falling(part: Int, until: Int, note_at: Int)
  | rolling(until: Int)
  | in_trough
  | riding(until: Int)

pub data Outcome {
  notes: List<(Int, Int)> = [],  // each landing's time at the score's tempo, and its part, in order
  levels: List<u32> = [],
  extremes: List<Extremes> = [],
  empty_drops: Int = 0,
  overflows: Int = 0,
  first_fault: Fault? = none,
}

pub fn fall(part: Part) -> Int {
  ((2.0 * F64(part.height) / 9806.65).sqrt() * 1000.0).round().to_int() else panic("it's finite")
}

pub fn lead_in(song: Score) -> Int {
  song.parts.filter(part => part.notes.size > 0).map(fall).max() else 0
}

fn level(marbles: [Marble], chute: Int) -> u32 {
  u32(marbles.count(marble => marble == :in_chute(chute)))
}

pub fn run(song: Score, plan: Plan, timing: Timing) -> Outcome {
  var rng = random.new(0)
  crank = song.hardware.crank
  match timing {
    :latest => play(
      song,
      plan,
      [Int(crank.fastest)],
      song.parts.map(part => List.filled(1, longest(part))),
      edit rng,
    )
    :earliest => play(
      song,
      plan,
      [Int(crank.slowest)],
      song.parts.map(part => List.filled(1, shortest(part))),
      edit rng,
    )
  }
}

// The crank keeps changing its speed, and each marble takes its own time.
pub fn run_unevenly(song: Score, plan: Plan, edit rng: Rng) -> Outcome {
  crank = song.hardware.crank
  speeds = some_between(crank.slowest, crank.fastest, edit rng)
  returns = song.parts.map(part => some_between(shortest(part), longest(part), edit rng))
  play(song, plan, speeds, returns, edit rng)
}

fn shortest(part: Part) -> Int { part.return_time }
fn longest(part: Part) -> Int { part.return_time + part.dawdle }

fn some_between(low: Int, high: Int, edit rng: Rng) -> List<Int> {
  [low, high, rng.between(low, high), rng.between(low, high)]
}

fn pick(choices: [Int], edit rng: Rng) -> Int { choices[rng.below(choices.size)] }

fn play(song: Score, plan: Plan, speeds: [Int], returns: [List<Int>], edit rng: Rng) -> Outcome {
  // Real time is in ticks so short that a millisecond of the wheel is a whole number at any speed.
  var ticks_per_ms = 1, real_now = 0, speed = pick(speeds, edit rng)
  for percent in speeds { ticks_per_ms *= percent }

  var marbles = List<Marble>(), outcome = Outcome {}, refills = 0, now = 0
  for index, chute in plan.chutes {
    for _ in 0..chute.stock { marbles.push(:in_chute(index)) }
    outcome.extremes.push(Extremes { lowest: chute.stock, highest: chute.stock })
  }

  hardware = song.hardware
  falls = song.parts.map(fall)
  song_starts = lead_in(song)
  song_ends = song_starts + song.turns * song.turn
  while now < song_ends or marbles.any(marble => marble is not :in_chute(_)) {
    for i in 0..marbles.size {
      if marbles[i] is :falling(part, until, note_at) and until <= real_now {
        outcome.notes.push((note_at, part))
        marbles[i] = :rolling(until + pick(returns[part], edit rng) * ticks_per_ms)
      }

      if marbles[i] is :rolling(until) and until <= real_now {
        marbles[i] = :in_trough
      } else if marbles[i] == :riding(now) {
        chute = plan.pattern[refills % plan.pattern.size]
        refills += 1
        if level(marbles, chute) >= hardware.capacity {
          outcome.overflows += 1
          outcome.first_fault = outcome.first_fault
            else Fault { trouble: :overflow, chute, at: now }
        }

        marbles[i] = :in_chute(chute)
        outcome.extremes[chute].highest =
          max(outcome.extremes[chute].highest, level(marbles, chute))
      }
    }

    if now % hardware.lift == 0 and marbles.find(:in_trough) is some(i) {
      marbles[i] = :riding(now + hardware.ride.round_up(hardware.lift))
    }

    for index, chute in plan.chutes {
      lands_at = now + falls[chute.part]
      if not (song_starts <= lands_at < song_ends and chute.pins.has(now % song.turn)) { continue }
      if marbles.find(:in_chute(index)) is some(i) {
        marbles[i] = :falling(chute.part, real_now + falls[chute.part] * ticks_per_ms, lands_at)
        outcome.extremes[index].lowest = min(outcome.extremes[index].lowest, level(marbles, index))
      } else {
        outcome.empty_drops += 1
        fault = Fault { trouble: :empty_drop, chute: u16(index), at: now }
        outcome.first_fault = outcome.first_fault else fault
      }
    }

    if rng.below(20) == 0 { speed = pick(speeds, edit rng) }
    real_now += ticks_per_ms * 100 / speed
    now += 1
  }

  outcome.notes.sort()
  outcome.levels = List.filled_by(plan.chutes.size, chute => level(marbles, chute))
  outcome
}
