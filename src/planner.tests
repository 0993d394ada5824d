import random
import ./model
import ./plain_pinning
import ./plain_planner
import ./plan { Plan }
import ./report
import ./samples { full_song, korobeiniki }
import ./score { Crank, Hardware, Part }
import ./score_text

// --- Songs to plan.

// Each marble is back within 500 ms.
fn drum_roll(count: Size, gap: Int, hardware: Hardware, turns: Int = 1) -> Score {
  notes = List.filled_by(count, i => i * gap)
  part = Part { name: "snare", sound: :drum(:snare), height: 500, return_time: 81, notes }
  Score { hardware: Hardware { ..hardware, ride: 100 }, parts: [part], turn: count * gap, turns }
}

fn real_song(file: [u8], slots: Count, turns: Int) -> Score {
  with_slots(Score { ..samples.parse(file), turns }, slots)
}

// Each return may be up to 100 ms longer.
fn wobbly(take song: Score) -> Score {
  song.hardware.crank = Crank { slowest: 95, fastest: 105 }
  for edit part in song.parts { part.dawdle = 100 }
  song
}

fn with_slots(song: Score, slots: Count) -> Score {
  Score { ..song, hardware: Hardware { ..song.hardware, slots } }
}

fn song_with_time_to_reset(varies: Bool, edit rng: random.Rng) -> Score {
  song = samples.song_that(varies, edit rng)
  Score { ..song, turn: max(song.turn, plain_gap(song)) }
}

// Counts the milliseconds of the wheel that it takes, at the fastest crank, to outlast a reset.
fn plain_gap(song: Score) -> Int {
  var gap = 1
  while gap * 100 < song.hardware.reset * song.hardware.crank.fastest { gap += 1 }
  gap
}

// The chutes are few and shallow, so that whether there's a plan often turns on the slots.
fn tight_song(varies: Bool, edit rng: random.Rng) -> Score {
  var song = samples.song_that(varies, edit rng)
  song.turns = rng.between(2, 12)
  song.hardware.chutes = rng.between(6, 12)
  song.hardware.capacity = rng.between(3, 8)
  song.hardware.reset = min(song.hardware.reset, 4)
  song.hardware.lift = 1
  song
}

// A busy loop with few slots, whose chutes drift unless the search happens on the right number.
fn drum_loop(varies: Bool, edit rng: random.Rng) -> Score {
  parts = List.filled_by(2, index => Part {
    name: "part{index}",
    sound: :bar(60 + index),
    height: rng.between(1, 4),
    return_time: rng.between(1, 20),
    notes: rng.sample(List.filled_by(8, step => 5 * step), rng.between(3, 8)).sorted(),
  })

  hardware = Hardware {
    chutes: rng.between(6, 10),
    slots: rng.between(3, 9),
    reset: 8,
    lift: 1,
    ride: 10,
  }

  var song = Score { hardware, parts, turn: 40, turns: rng.between(8, 20) }
  if varies {
    song.hardware.crank = Crank { slowest: rng.between(80, 99), fastest: 110 }
  }

  song
}

// --- Ways to ask the planner.

type Answer = planned(Plan) | refused(NoPlan)

// Returns the plan or the refusal, so that either can be compared.
fn answer(make: fn() -> Plan fails NoPlan) -> Answer {
  made = make() catch reason { return :refused(reason) }
  :planned(made)
}

pub fn gets_a_plan(song: Score, spare: Spare) -> Bool {
  answer(() => make_plan(song, spare).plan) is :planned(_)
}

// Falls back on fewer slots, but not on shallower chutes.
fn usual_plan(song: Score) -> Approved {
  var survey = Survey.new(song)
  trial = usual_trial(edit survey, song.hardware.capacity) else fail refusal(edit survey, 0)
  survey.into_plan(trial)
}

fn is_first_step_enough(song: Score, spare: Spare) -> Bool {
  var survey = Survey.new(song)
  for_own_capacity(edit survey, song.hardware.capacity, song.hardware.capacity - spare) is not none
}

fn stocks(song: Score) -> List<u32> { usual_plan(song).plan.chutes.map(chute => chute.stock) }

// --- What its plans are compared with.

fn expect_same_as_plain(song: Score) {
  expect answer(() => usual_plan(song).plan) == answer(() => plain_planner.usual_plan(song))
}

fn expect_plan_of(song: Score, spare: Spare, bare: Approved) {
  expected = (copy bare.plan).with_spares(spare)
  expect make_plan(song, spare).plan == expected
  expect plain_planner.make_plan(song, spare) == expected
}

fn expect_it_works(song: Score, made: Plan, spare: Int, edit rng: random.Rng) {
  var written = List<(Int, Int)>()
  for turn in 0..song.turns {
    for index, part in song.parts {
      for note in part.notes {
        written.push((model.lead_in(song) + turn * song.turn + note, index))
      }
    }
  }

  late = model.run(song, made, :latest)
  for outcome in [
    late,
    model.run(song, made, :earliest),
    model.run_unevenly(song, made, edit rng),
  ] {
    expect outcome.first_fault is none and outcome.notes == written.sorted()
    expect outcome.extremes.all(extremes => extremes.lowest >= spare)
  }

  expect late.extremes.all(extremes => extremes.lowest == spare)

  // A chute can do without all its spares, but not without one marble more.
  for index, chute in made.chutes {
    var poorer = copy made
    poorer.chutes[index].stock -= u32(spare)
    expect approval.judge(song, poorer) is :approved(_)

    if chute.stock == spare { continue }
    poorer.chutes[index].stock -= 1
    expect approval.judge(song, poorer) is :failed_run(run) and run.empty_drops > 0
  }
}

// --- The chutes that a part gets, and the reasons for having no plan.

test "a slow part needs one chute and one marble" {
  expect stocks(drum_roll(8, 500, Hardware {})) == [1]
}

test "a part that's too fast for one gate is divided" {
  expect stocks(drum_roll(8, 100, Hardware {})) == [3, 2]
}

test "a part that's too hungry for one chute is divided" {
  expect stocks(drum_roll(12, 100, Hardware { reset: 50, capacity: 2 })) == [2, 2, 1]
}

test "each reason for having no plan" {
  expect usual_plan(drum_roll(1, 199, Hardware {})) fails :wheel_too_short
  expect usual_plan(drum_roll(8, 50, Hardware { chutes: 3 })) fails :too_few_chutes(4)
  expect usual_plan(drum_roll(8, 100, Hardware { chutes: 2, capacity: 2 })) fails :too_few_marbles(
    400
  )

  // With one slot, the second chute is never refilled.
  one_slot = Hardware { chutes: 2, slots: 1 }
  expect usual_plan(drum_roll(8, 100, one_slot, turns: 100)) fails :too_deep(0, 403)
}

test "the fastest crank governs the fewest chutes and the shortest song" {
  hardware = Hardware { chutes: 2, reset: 250, crank: Crank { fastest: 101 } }
  expect stocks(drum_roll(8, 253, hardware)).size == 1
  expect stocks(drum_roll(8, 252, hardware)).size == 2
  expect usual_plan(drum_roll(9, 125, hardware)) fails :too_few_chutes(3)
  expect usual_plan(drum_roll(1, 253, hardware)) succeeds
  expect usual_plan(drum_roll(1, 252, hardware)) fails :wheel_too_short
}

test "the search gives up when more chutes don't help" {
  hardware = Hardware { chutes: 65_535, slots: 1 }
  expect usual_plan(drum_roll(2000, 100, hardware)) fails :too_deep(0, 1003)
}

test "with enough chutes, and deep enough, there's always a plan" (seed: u64) {
  var rng = random.new(seed)
  var song = song_with_time_to_reset(each(false, true), edit rng)
  song.hardware.chutes = song.notes_per_turn()
  song.hardware.capacity = song.notes_per_turn() * song.turns
  expect usual_plan(song) succeeds
}

test "the gates are said to need more chutes only if no way of sharing the notes would fit" {
  var rng = random.new(1)
  varies = each(false, true)
  for _ in 0..500 {
    var song = song_with_time_to_reset(varies, edit rng)
    fewest =
      song.parts.sum(part => plain_pinning.fewest_chutes(part.notes, song.turn, plain_gap(song)))
    song.hardware.capacity = song.notes_per_turn() * song.turns
    song.hardware.chutes = fewest
    expect usual_plan(song) succeeds

    if fewest == 1 { continue }
    song.hardware.chutes = rng.between(1, fewest - 1)
    expect usual_plan(song) fails :too_few_chutes(needed) and needed == fewest
  }
}

// --- Long runs.

test "a run that's longer than a batch needs no more stock than a short one" {
  expect stocks(drum_roll(8, 100, Hardware {}, turns: 1000)) == [3, 2]
  expect stocks(drum_roll(8, 100, Hardware {}, turns: 1_000_000_000)) == [3, 2]
}

// The circuit's ring has two million steps, and there's a note in every 500 of them.
test "a billion turns are planned quickly, even if the way back is very long" {
  var song = drum_roll(8, 500, Hardware { lift: 1, capacity: 65_535 }, turns: 1_000_000_000)
  song.parts[0].return_time = 1_100_000
  expect stocks(song) == [2201]
}

// The lift and the wheel take 997 turns to meet in the same way again, which is too long to hold.
test "a run with no short period is rehearsed a batch at a time" {
  expect_same_as_plain(drum_roll(1100, 1000, Hardware { lift: 997, reset: 2500 }, turns: 130))
}

test "a lift that's only just too slow is found out after many batches" {
  part = Part { ..drum_roll(100, 10, Hardware {}).parts[0], return_time: 1 }
  hardware = Hardware { chutes: 10, capacity: 100, reset: 10, lift: 10 }
  song = Score { hardware, parts: [part], turn: 999, turns: 100_000 }
  expect usual_plan(song) fails :too_few_marbles(_)
  expect_same_as_plain(song)
}

// --- Plans work on the model.

test "on the model, a plan plays the score and has no marble to spare" (seed: u64) {
  var rng = random.new(seed)
  song = samples.song_that(each(false, true), edit rng)
  approved = usual_plan(song) catch _ { return }
  expect_it_works(song, approved.plan, 0, edit rng)
}

// Otherwise the test above could pass by refusing them all.
test "most of the random songs get a plan" {
  var rng = random.new(1), refused = 0
  varies = each(false, true)
  for _ in 0..100 {
    _ = usual_plan(samples.song_that(varies, edit rng)) catch _ { refused += 1 }
  }

  expect refused < 50
}

test "on the model, a plan plays the score and has just the spares that were asked for" {
  var rng = random.new(1), planned = 0
  varies = each(false, true)
  for _ in 0..100 {
    song = samples.song_that(varies, edit rng)
    spare = rng.between(1, 4)
    approved = make_plan(song, spare) catch _ { continue }
    expect_it_works(song, approved.plan, spare, edit rng)
    planned += 1
  }

  expect planned >= 20
}

// --- The searches give the plain planner's answers.

test "random songs get the plain planner's answer" (seed: u64) {
  var rng = random.new(seed)
  var song = samples.song_that(each(false, true), edit rng)
  expect_same_as_plain(song)

  song.turns = rng.between(1, 300)
  song.hardware.slots = rng.between(1, 150)
  song.hardware.capacity = rng.between(2, 60)
  expect_same_as_plain(song)
}

test "the sample song gets the plain planner's answer" {
  set_time_limit(120s)
  for (slots, turns) in [(64, 1), (64, 3), (64, 10), (588, 2), (588, 150), (500, 40)] {
    expect_same_as_plain(real_song(korobeiniki, slots, turns))
  }
}

test "the sample song is planned with its ranges in mind, and not just topped up" {
  set_time_limit(120s)
  expect usual_plan(wobbly(real_song(korobeiniki, 64, 1))).plan.stock() <= 80
  for (slots, turns) in [(64, 1), (64, 3), (588, 2), (588, 150)] {
    expect_same_as_plain(wobbly(real_song(korobeiniki, slots, turns)))
  }
}

test "the full song gets the plain planner's answer" {
  set_time_limit(120s)
  for (slots, turns) in [(128, 1), (128, 2), (128, 7), (4096, 3)] {
    expect_same_as_plain(real_song(full_song, slots, turns))
  }
}

test "a part that only fits in rounds gets the plain planner's answer" {
  expect_same_as_plain(score_text.parse(samples.hat_in_rounds))
}

// The first cut of a chute makes everything fit, but its second is made from the earlier needs.
test "a search that comes to fit between two cuts gets the plain planner's answer" {
  expect_same_as_plain(score_text.parse("""
    tempo 60
    steps 1
    chutes 8
    capacity 2
    slots 4096
    reset 100ms
    lift 1ms
    ride 957ms
    bar E9 drop 577mm return 1386ms
    drum snare drop 1722mm return 13ms
    bar D4 drop 200mm return 347ms
    section a
    E9 ..x..xxxx....
    D4 x.xx..xx...x.
    play a a a a a a
    turns 200
    """))
}

// --- Room for spares.

test "the pins and the pattern stay the same if the spares just fit" {
  song = drum_roll(8, 100, Hardware { capacity: 103 })
  var expected = copy usual_plan(song).plan
  (expected.chutes[0].stock, expected.chutes[1].stock) = (103, 102)
  expect make_plan(song, 100).plan == expected
}

test "a part gets more chutes if that makes room for its spares" {
  song = drum_roll(12, 100, Hardware { reset: 50, capacity: 5 })
  expect stocks(song) == [5]
  expect make_plan(song, 3).plan.chutes.map(chute => chute.stock) == [5, 5, 4]
}

test "a refusal's depth counts the spares" {
  song = drum_roll(8, 100, Hardware { chutes: 2, capacity: 4 })
  expect make_plan(song, 2) fails :too_deep(0, 5)
  expect make_plan(song, 4) fails :too_deep(0, 7)
  expect make_plan(song, 100) fails :too_deep(0, 103)

  one_slot = Hardware { chutes: 2, slots: 1 }
  expect make_plan(drum_roll(8, 100, one_slot, turns: 100), 2) fails :too_deep(0, 405)
}

// --- Falling back on fewer slots.

fn fallback_slots(song: Score) -> List<Int> {
  var survey = Survey.new(song), tried = List<Int>(), slots = next_slots(search.most_slots(song))
  while slots > 0 and not survey.rules_out(slots, song.hardware.capacity) {
    tried.push(slots)
    slots = next_slots(slots)
  }

  tried
}

test "the fallback starts below the score's slots, and leaves out those that drift too far" {
  expect fallback_slots(drum_roll(8, 100, Hardware { slots: 1 })) == []
  expect fallback_slots(drum_roll(8, 100, Hardware { slots: 4 })) == [3, 2, 1]
  expect fallback_slots(drum_roll(3, 100, Hardware { slots: 64 })) == [2, 1]
  expect fallback_slots(real_song(full_song, 4096, 5)).first() == 256
  expect fallback_slots(real_song(full_song, 4096, 1_000_000_000)) == []
}

test "a song that has a plan has one with any more slots, and it's the plain planner's" {
  set_time_limit(120s)
  var rng = random.new(1), turned_on_slots = 0
  varies = each(false, true)
  for _ in 0..150 {
    var song = tight_song(varies, edit rng), is_planned = List<Bool>()
    for slots in 1..=30 {
      song.hardware.slots = slots
      found = answer(() => usual_plan(song).plan)
      expect found == answer(() => plain_planner.usual_plan(song))
      is_planned.push(found is :planned(_))
    }

    expect is_planned.is_sorted()
    if is_planned.first() != is_planned.last() { turned_on_slots += 1 }
  }

  expect turned_on_slots >= 50
}

test "a song that has a plan with spares has one with any more slots, and it's the plain planner's" {
  set_time_limit(120s)
  var rng = random.new(1), turned_on_slots = 0
  varies = each(false, true)
  for _ in 0..40 {
    var song = tight_song(varies, edit rng), is_planned = List<Bool>()
    spare = rng.between(1, 3)
    for slots in 1..=20 {
      song.hardware.slots = slots
      found = answer(() => make_plan(song, spare).plan)
      expect found == answer(() => plain_planner.make_plan(song, spare))
      is_planned.push(found is :planned(_))
    }

    expect is_planned.is_sorted()
    if is_planned.first() != is_planned.last() { turned_on_slots += 1 }
  }

  expect turned_on_slots >= 5
}

// With 9 slots, the usual plan has no room for a spare, and none is found for chutes that hold 3.
test "a plan that has room for its spares isn't lost with one more slot" {
  song = score_text.parse("""
    turns 2
    chutes 9
    capacity 4
    slots 9
    ride 1s
    drum kick drop 80cm return 400ms
    drum snare drop 60cm return 600ms
    drum hat drop 20cm return 500ms
    section a
    kick  x.x...xx.......x
    snare x........x.....x
    hat   x..x..x.x..x..x.
    play a a
    """)

  expect search.deepest_chute(usual_plan(song)).depth == 4
  expect usual_plan(song.with_capacity(3)) fails :too_deep(_, _)

  expect_plan_of(song, 1, usual_plan(with_slots(song, 8)))
  expect make_plan(song, 1).plan == make_plan(with_slots(song, 8), 1).plan
}

test "the sample song keeps its plan for 5 turns when it's given one more slot" {
  song = real_song(korobeiniki, 65, 5)
  expect report.approved(song, usual_plan(song)) == """
    Korobeiniki: approved
    2,940 notes in 5 turns of 51.2s, with no empty drop and no overflow

    chute  plays   pins  slots  stock  lowest  highest  left
        1  kick      23      2      1       0        5     4
        2  kick      22      2      2       0       10    10
        3  kick      22      2      1       0        9     9
        4  snare     22      2      1       0        9     9
        5  snare     22      2      1       0        8     8
        6  snare     22      2      2       0        9     9
        7  hat      108      9     19       0       19     9
        8  hat      108      9     19       0       19     9
        9  cymbal     3      0     15       0       15     0
       10  C3        15      1     18       0       18     1
       11  D3        12      1      4       0        5     3
       12  E3        48      4     12       0       12     8
       13  A3        34      3      5       0       11    11
       14  G#4        2      0     10       0       10     0
       15  A4        20      2      2       0       20    20
       16  B4        10      1      2       0       10    10
       17  B4         9      1      1       0       14    14
       18  C5        34      3      4       0       11    11
       19  D5        20      2      2       0       19    19
       20  E5        20      2      2       0       19    19
       21  F5         3      0     15       0       15     0
       22  F5         3      0     15       0       15     0
       23  G5         3      0     15       0       15     0
       24  A5         3      0     15       0       15     0

    distributor: 3 7 1 4 8 7 18 8 19 7 8 7 20 5 8 2 7 18 1 8 11 12 6 7 13 15 8 3 12 15 13 7 18 8 7 4 12 8 12 2 19 10 7 13 8 5 6 16 17 20
    stock: 183 marbles

    """
}

test "the full song keeps its plan for 3 turns when it's given more slots" {
  expect usual_plan(real_song(full_song, each(142, 170), 3)).plan
    == usual_plan(real_song(full_song, 141, 3)).plan
}

test "a machine with over 256 slots falls back on 256 or fewer, and on none between" {
  expect usual_plan(real_song(full_song, 315, 5)).plan
    == usual_plan(real_song(full_song, 253, 5)).plan

  expect usual_plan(real_song(full_song, 323, 6)) succeeds
  expect usual_plan(real_song(full_song, 324, 6)) fails :too_deep(_, _)
}

// --- Falling back on shallower chutes.

// Returns whether there's a plan with each number of spares up to 5, from the most down to none.
fn plans_by_spares(song: Score) -> List<Bool> { List.filled_by(6, i => gets_a_plan(song, 5 - i)) }

test "a song that has a plan has one with any deeper chutes, fewer spares or more slots" {
  set_time_limit(120s)
  var rng = random.new(1), turned_on_capacity = 0
  varies = each(false, true)
  for _ in 0..25 {
    var song = drum_loop(varies, edit rng), shallower = List.filled(6, false)
    for capacity in 1..=16 {
      song.hardware.capacity = capacity
      is_planned = plans_by_spares(song)
      with_more_slots = plans_by_spares(with_slots(song, song.hardware.slots + 1))

      expect is_planned.is_sorted()
      for i in 0..6 {
        expect shallower[i] <= is_planned[i] and is_planned[i] <= with_more_slots[i]
      }

      if is_planned != shallower { turned_on_capacity += 1 }
      shallower = is_planned
    }
  }

  expect turned_on_capacity >= 50
}

test "a plan for shallower chutes is the plain planner's, and works on the model" {
  set_time_limit(120s)
  var rng = random.new(1), rescued = 0
  varies = each(false, true)
  for _ in 0..60 {
    song = drum_loop(varies, edit rng)
    for capacity in 1..=16 {
      for spare in 0..=5 {
        tight = song.with_capacity(capacity)
        if is_first_step_enough(tight, spare) { continue }
        found = make_plan(tight, spare) catch _ { continue }
        expect found.plan == plain_planner.make_plan(tight, spare)
        expect_it_works(tight, found.plan, spare, edit rng)
        rescued += 1
      }
    }
  }

  expect rescued >= 20
}

test "a plan for shallower chutes that has room for its spares isn't lost with more slots" {
  song = score_text.parse("""
    turns 8
    chutes 9
    capacity 10
    slots 16
    ride 1s
    drum kick drop 40cm return 300ms
    drum snare drop 90cm return 800ms
    section a
    kick  xxxxxxx.xxxxxxxx
    snare xx.xxxxxxxxxx..x
    play a
    """)

  expect not is_first_step_enough(song, 3)
  expect_plan_of(song, 3, search.find_plan(song.with_capacity(9), 15))
}

test "the plan that a smaller capacity gives comes before a greater one's with fewer slots" {
  song = score_text.parse("""
    turns 20
    chutes 12
    capacity 15
    slots 14
    ride 1s
    drum kick drop 70cm return 300ms
    drum snare drop 90cm return 500ms
    section a
    kick  xxx.x...xxx.xx.x
    snare xxx......x.xxxx.
    play a
    """)

  expect not is_first_step_enough(song, 10)
  expect_plan_of(song, 10, usual_plan(song.with_capacity(6)))
}

test "the advice is told of a plan just when the planner makes one, past a capacity of 64 too" {
  set_time_limit(120s)
  var rng = random.new(1), planned = 0, refused = 0
  varies = each(false, true)
  for _ in 0..30 {
    song = Score { ..drum_loop(varies, edit rng), turns: rng.between(8, 30) * rng.between(1, 10) }
    var survey = Survey.new(song)
    for _ in 0..6 {
      (capacity, spare) = (rng.between(1, 100), rng.below(3) * rng.below(40))
      expected = gets_a_plan(song.with_capacity(capacity), spare)
      expect has_plan(edit survey, capacity, spare) == expected
      if expected { planned += 1 } else { refused += 1 }
    }
  }

  expect planned >= 20 and refused >= 20
}
