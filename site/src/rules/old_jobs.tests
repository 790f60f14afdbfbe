// A drawing with no directions, or no flags, gets the answers that it did before there were any.
import codec
import sha256
import ./diagnosis
import ./drawings { overapplied, scrambled, with_one_ways }
import ./motion
import ./report
import ./torque
import ./transmission { Transmission }

fn answers(unit: Transmission) -> Text {
  var text = ""
  for gear in unit.gears {
    text.add("{motion.verdict(unit, gear, [])} {motion.member_speeds(unit, gear, [])}")
    for load in torque.loads(unit, gear, []) { text.add("{load.part} {load.sample.to_fixed(6)}") }
  }

  for suspect in diagnosis.suspects(unit) {
    text.add("{suspect.parts} {suspect.fault} {suspect.explains.map(it => it.gear.name)}")
  }

  text
}

// The digests were taken from the last version that had no directions.
test "the ratios, speeds, loads and suspects of 340 random drawings haven't changed" {
  set_time_limit(2m)
  plain = List.filled_by(300, seed => answers(scrambled(u64(seed))))
  looped = List.filled_by(40, seed => answers(overapplied(u64(seed))))
  expect [plain, looped].map(it => codec.hex(sha256.sha256(it.join("\n"))[..8]))
    == ["6a43bfb6a769a45a", "07ebdd019f73b70d"]
}

fn places(unit: Transmission) -> Text {
  found = report.of(unit)
  var lines = List<Text>()
  for at, it in found.suspects { lines.push("{found.places[at]} {it.parts} {it.fault}") }
  lines.join(", ")
}

// The digest was taken from the last version that had no weak spots.
test "with nothing flagged, 200 random jobs have the same suspects in the same places" {
  set_time_limit(2m)
  lists = List.filled_by(200, seed => places(with_one_ways(u64(seed))))
  expect codec.hex(sha256.sha256(lists.join("\n"))[..8]) == "2880191b6e7a9a25"
}
