// Puts the rules' answers into words.
import unicode
import ./rules/braking
import ./rules/clues { Clue, Sign }
import ./rules/diagnosis { Suspect }
import ./rules/editing { Change }
import ./rules/effect
import ./rules/fraction { Fraction }
import ./rules/jobs { Unreadable }
import ./rules/losses { Losses }
import ./rules/motion { Verdict }
import ./rules/transmission { End, Gear, Link, Part, Transmission }
import ./rules/wear

pub fn headline(verdict: Verdict) -> Text {
  match verdict {
    :ratio(ratio) => "{ratio.to_fixed(3)} : 1"
    :input_locked => "Input locked"
    :output_free => "Output free"
    :output_held => "Output held"
  }
}

pub fn explanation(verdict: Verdict) -> Text {
  match verdict {
    :ratio(ratio) => describe_ratio(ratio)
    :input_locked => "The parts that are holding fight each other, so the input can't turn forward."
    :output_free => "Nothing ties the output to the input, so no power gets through."
    :output_held => "The input can spin, but the output is held still, as it is in park."
  }
}

fn describe_ratio(ratio: Fraction) -> Text {
  if ratio.top == ratio.bottom { return "Direct drive: the output turns with the input." }
  kind = if ratio.top < 0 {
    "Reverse"
  } else if ratio.top > ratio.bottom {
    "Reduction"
  } else {
    "Overdrive"
  }

  turns = ratio.top.abs().with_noun("turn", "turns")
  "{kind}: exactly {turns} of the input for {ratio.bottom.with_commas()} of the output."
}

// What the failure of these parts would do to each gear.
pub fn consequences(unit: Transmission, failed: [Part]) -> Text {
  var lost = List<Gear>(), sentences = List<Text>()
  coasting = unit.gears.filter(gear => braking.is_lost(unit, gear, failed))
  for gear in unit.gears {
    match effect.of(unit, gear, failed) {
      :no_ratio => lost.push(gear)
      :drops(ratio) => {
        also = if coasting.has(gear) { ", and lose its engine braking" } else { "" }
        sentences.push("{gear.name} would drop to {named_ratio(unit, ratio)}{also}.")
      }
      :unchanged => if coasting.has(gear) {
        sentences.push("{gear.name} would keep its ratio, but lose its engine braking.")
      }
    }
  }

  if lost.is_empty() {
    return if sentences.is_empty() { "No gear would be lost." } else { sentences.join(" ") }
  }

  braked = lost.filter(gear => coasting.has(gear))
  also = if braked.is_empty() { "" } else { ", and the engine braking in {gear_names(braked)}" }
  sentences.insert(0, "That would lose {gear_names(lost)}{also}.")
  sentences.join(" ")
}

fn named_ratio(unit: Transmission, ratio: Fraction) -> Text {
  same = unit.gears.first_where(gear => motion.verdict(unit, gear, []) == :ratio(ratio))
    else return "{ratio}"
  "{ratio}, which is {same.name}"
}

// Why a suspect is on the list.
pub fn reason(unit: Transmission, suspect: Suspect, complaints: [Clue]) -> Text {
  if suspect.fault == :worn {
    return reason_for_wear(unit, suspect.parts[0], suspect.explains.map(clue => clue.gear))
  }

  harm = phrases(suspect.explains, (sign, gears) => match sign {
    :lower_gear => "drop {gears} to a lower gear"
    :freewheels => "take away engine braking in {gears}"
    else => "lose {gears}"
  })

  if suspect.parts.size > 1 { return "If both failed, that would {harm}." }
  others = complaints.filter(clue => not suspect.explains.has(clue))
  if others.is_empty() { return "Its failure would {harm}." }
  rest = phrases(others, (sign, gears) => match sign {
    :lower_gear => "the lower gear in {gears}"
    :freewheels => "the freewheeling in {gears}"
    else => gears
  })

  "Its failure would {harm}, but wouldn't explain {rest}."
}

// What shows that a part hasn't failed.
pub fn alibi(clearing: [Clue]) -> Text {
  needed = phrases(clearing, (sign, gears) => match sign {
    :lower_gear => "for the pull in {gears}"
    :brakes => "for engine braking in {gears}"
    else => "in {gears}"
  })

  "is needed {needed}"
}

// Has a phrase for each sign among the clues, which names all the gears that show it.
fn phrases(found: [Clue], phrase: fn(Sign, Str) -> Text) -> Text {
  var said = List<Text>()
  for sign in Sign.all {
    gears = found.filter(clue => clue.sign == sign).map(clue => clue.gear)
    if not gears.is_empty() { said.push(phrase(sign, gear_names(gears))) }
  }

  said.join(", and ")
}

fn reason_for_wear(unit: Transmission, part: Part, slipping: [Gear]) -> Text {
  asked = wear.least_load_by_gear(unit, slipping, part).min_by(it => it.to_float())
    else panic("a worn part slips in some gear")
  working = diagnosis.needing(unit, [part])
  held = wear.least_load_by_gear(unit, working, part).max_by(it => it.to_float())
    else return "It still holds the light load of engine braking, "
      + "but has to hold {asked.to_fixed(2)} × the input's torque or more in {gear_names(slipping)}."
  "It still holds up to {held.to_fixed(2)} × the input's torque in {gear_names(working)}, "
    + "but has to hold {asked.to_fixed(2)} × or more in {gear_names(slipping)}."
}

// Names the first few suspects, and counts the rest.
pub fn alternatives(unit: Transmission, suspects: [Suspect]) -> Text {
  var names = suspects.map(it => it.parts.map(part => unit.part_name(part)).join(" with "))
  if names.size > 3 { names = names[..2] + ["{names.size - 2} others"] }
  names.join(" or ")
}

pub fn direction(unit: Transmission, link: Link, ahead: End) -> Text {
  (from, to) = (unit.point_name(link.from), unit.point_name(link.to))
  if ahead == :from { "{from} may run ahead of {to}" } else { "{to} may run ahead of {from}" }
}

pub fn no_direction(links: [Link]) -> Text {
  (has, each_one) = if links.size == 1 { ("has", "it") } else { ("have", "each") }
  "{listed(links.map(link => link.name))} {has} no direction, so {each_one} holds both ways wherever it's ticked. "
    + "Until every one-way has a direction, engine braking is left out, and Lower gear counts as Slips."
}

// What else a change removed, if anything.
pub fn also_lost(lost: Losses, change: Change) -> Text? {
  gears = gear_names(lost.gears)
  is_one = lost.removed.size + lost.gears.size == 1
  remedy = "Undo brings {if is_one { "it" } else { "them" }} back."
  if not lost.removed.is_empty() {
    parts = listed(lost.removed.map(link => link.name))
    ticks = if lost.gears.is_empty() { "" } else { ", and so cleared ticks in {gears}" }
    return "That also removed {parts}{ticks}. {remedy}"
  }

  link = try lost.unticked.first()
  cause = if change is :set_direction(_, _) { "now has a direction" } else { "is now a shaft" }
  ticks = if is_one { "tick" } else { "ticks" }
  "{link.name} {cause}, so it lost its {ticks} in {gears}. {remedy}"
}

pub fn unreadable(kept: [Unreadable]) -> Text {
  count = kept.sum(it => match it.extent {
    :one_job => 1
    :at_least(jobs) => Int(jobs)
    :all => 0
  })

  var sentences = List<Text>()
  if count > 0 {
    sentences.push("{count.with_noun("job", "jobs")} couldn't be read.")
  }

  if kept.any(it => it.extent is :at_least(_)) {
    sentences.push("The saved text was broken, so other jobs may be missing.")
  }

  if kept.any(it => it.extent == :all) {
    sentences.push("What was saved couldn't be read, so none of its jobs could be opened.")
  }

  sentences.join(" ")
}

pub fn part_names(unit: Transmission, parts: [Part]) -> Text {
  listed(parts.map(part => unit.part_name(part)))
}

pub fn gear_names(gears: [Gear]) -> Text { listed(gears.map(gear => gear.name)) }

fn listed(names: [Text]) -> Text {
  if names.size < 2 { return names.join("") }
  "{names[..names.size - 1].join(", ")} and {names[names.size - 1]}"
}

// Fits a name into a label of two lines.
pub fn two_lines(name: Str, width: Int) -> List<Text> {
  var lines = List<Text>()
  for word in name.words() {
    if edit lines.last() is some(line)
        and (lines.size == 2 or unicode.display_width("{line} {word}") <= width) {
      line.add(" {word}")
    } else {
      lines.push(word)
    }
  }

  lines.map(line => unicode.truncate(line, width))
}

expect two_lines("Low-reverse brake", 12) == ["Low-reverse", "brake"]
expect two_lines("2-4 band", 12) == ["2-4 band"]
expect two_lines("Intermediate overrun roller clutch", 12) == ["Intermediate", "overrun rol…"]
expect two_lines("Муфта свободного хода", 12) == ["Муфта", "свободного …"]
expect two_lines("Überholkupplung", 12) == ["Überholkupp…"]
expect two_lines("フォワードクラッチ", 12) == ["フォワード…"]
