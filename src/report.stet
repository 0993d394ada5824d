// Words the verdict for the maker. Chutes are numbered from 1.
import unicode
import ./approval { Approved, Misfit }
import ./machine { Machine }
import ./plan { Plan }
import ./remedies { Remedies }
import ./score { Score, Timing, max_count }
import ./search { NoPlan }

type Seconds = Decimal(3)

pub fn approved(song: Score, result: Approved) -> Text {
  proved require identical(result.song, song)

  var text = "{song.title}: approved\n"
  text.add("{counted(result.run.landings, "note")} in {counted(song.turns, "turn")}")
  text.add(" of {seconds(song.turn)}, with no empty drop and no overflow\n")
  if song.varies() {
    text.add("It holds for every return in range, with the crank at ")
    text.add("{song.hardware.crank.slowest}% to {song.hardware.crank.fastest}%.\n")
  }

  text.add("\n{chute_table(song, result.plan, result.run, result.highest)}")
  text.add("\ndistributor:")
  for chute in result.plan.pattern { text.add(" {chute + 1}") }
  text.add("\nstock: {counted(result.plan.stock(), "marble")}\n")
  text
}

pub fn failed_run(song: Score, plan: Plan, run: Machine) -> Text {
  fault = run.first_fault else panic("a run fails only with a fault")
  faults = "{counted(run.empty_drops, "empty drop")} and {counted(run.overflows, "overflow")}"
  what = match fault.trouble {
    :empty_drop => "is empty when its pin comes"
    :overflow => "overflows"
  }

  """
    {song.title}: refused
    {faults}, so {run.landings.with_commas()} of {counted(run.trips, "note")} sounded
    First, {chute_name(song, plan, fault.chute)} {what}, {seconds(fault.at)} after the wheel starts.
    {if song.varies() { which_run(run.timing) } else { "" }}
    {chute_table(song, plan, run, run.highest_levels())}
    """
}

table which_run(timing: Timing) -> Str {
  :latest   => "That is with the longest returns and the fastest crank.\n"
  :earliest => "That is with the shortest returns and the slowest crank.\n"
}

pub fn misfit(song: Score, plan: Plan, reason: Misfit) -> Text {
  hardware = song.hardware
  why = match reason {
    :wrong_wheel(turn) => return wrong_wheel(song, turn)
    :too_many_chutes => "It has {plan.chutes.size} chutes, but there's room for {hardware.chutes}."
    :too_many_slots =>
      "It takes {plan.pattern.size} slots, but the distributor has {hardware.slots}."
    :overloaded(chute) => {
      "The stock of {chute_name(song, plan, chute)} is more than the {hardware.capacity} that it holds."
    }
    :gate_too_slow(chute) => {
      "Two pins of {chute_name(song, plan, chute)} are less than {hardware.pin_gap()}ms apart."
    }
    :wheel_too_short => wheel_too_short(song)
    :wrong_notes(part) => "The pins for {song.parts[part].name} don't play its notes in the score."
  }

  refused(song, why)
}

pub fn wrong_wheel(song: Score, turn: Int) -> Text {
  drilled = "The wheel was drilled for a turn of {seconds(turn)}"
  refused(song, "{drilled}, but the song takes {seconds(song.turn)}.")
}

fn refused(song: Score, why: Str) -> Text { "{song.title}: refused\n{why}\n" }

pub fn no_plan(song: Score, reason: NoPlan, remedies: Remedies) -> Text {
  hardware = song.hardware
  why = match reason {
    :wheel_too_short => wheel_too_short(song)
    :too_few_chutes(needed) => {
      "It took {needed} chutes to let every gate reset, but there's room for {hardware.chutes}."
    }
    :too_few_marbles(at) => {
      chutes = counted(hardware.chutes, "chute")
      "By {seconds(at)}, more marbles are away than {chutes} of {hardware.capacity} can hold."
    }
    :too_deep(_, _) if remedies.capacity is some(least) => {
      "It has a plan with capacity {least}, but each chute holds {hardware.capacity}."
    }
    :too_deep(part, depth) => {
      "In the nearest plan, a chute for {song.parts[part].name} has to hold "
        + "{depth.with_commas()} marbles, but it holds {hardware.capacity}."
    }
  }

  what_to_try = if remedies.spare is some(most) {
    "Try deeper chutes, or fewer spares. It has a plan with --spare {most}."
  } else {
    advice(song, reason)
  }

  "{song.title}: no plan found\n{why}\n{what_to_try}\n"
}

fn wheel_too_short(song: Score) -> Text {
  "A gate can't reset in one turn of the wheel, which takes {seconds(song.turn)}."
}

fn advice(song: Score, reason: NoPlan) -> Text {
  notes = song.notes_per_turn()
  match reason {
    :wheel_too_short => "Make the song longer, or the gates quicker."
    :too_few_chutes(_) => "Try more chutes, or quicker gates."
    :too_few_marbles(_) | :too_deep(_, _) if song.hardware.lift * notes > song.turn => {
      "The lift can't keep up. It raises a marble every {song.hardware.lift}ms, "
        + "and the song drops one every {(F64(song.turn) / F64(notes)).to_fixed(1)}ms."
    }
    :too_deep(_, _) if song.hardware.slots < min(notes, max_count) => {
      more = "Try more or deeper chutes, or more slots."
      if notes > max_count { return more }
      "{more} With {notes}, each chute can get back just what it drops."
    }
    :too_few_marbles(_) | :too_deep(_, _) => "Try more or deeper chutes, or a quicker way back."
  }
}

fn chute_name(song: Score, plan: Plan, chute: Int) -> Text {
  "chute {chute + 1} ({song.parts[plan.chutes[chute].part].name})"
}

fn chute_table(song: Score, plan: Plan, run: Machine, highest: [u32]) -> Text {
  var slots = List.filled(plan.chutes.size, 0)
  for chute in plan.pattern { slots[chute] += 1 }

  var rows: List<List<Text>> = [
    ["chute", "plays", "pins", "slots", "stock", "lowest", "highest", "left"],
  ]
  for index, chute in plan.chutes {
    rows.push([
      "{index + 1}",
      song.parts[chute.part].name,
      "{chute.pins.size}",
      "{slots[index]}",
      "{chute.stock}",
      "{run.extremes[index].lowest}",
      "{highest[index]}",
      "{run.levels[index]}",
    ])
  }

  unicode.format_table(rows, [:right, :left, :right, :right, :right, :right, :right, :right])
}

pub fn counted(count: Int, noun: Str) -> Text {
  "{count.with_commas()} {noun}{if count == 1 { "" } else { "s" }}"
}

pub fn seconds(milliseconds: Int) -> Text {
  "{Seconds.units(milliseconds).text().without_trailing_zeros()}s"
}
