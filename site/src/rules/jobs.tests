import ./drawings { Recipe }
import ./examples

fn saved(units: List<Transmission>) -> Text { "\{\"units\":{json.encode(units)},\"open\":0}" }

test "whatever is drawn reads back as it was saved" (recipe: Recipe) {
  units: List<Transmission> = [examples.simpson(), recipe.drawing()]
  expect Jobs.read(saved(units))?.units == units
}

test "a job with a blank name or a repeated tick is tidied, and the others are kept" {
  var untidy = examples.four_speed(), tidied = examples.four_speed()
  (untidy.name, tidied.name) = (" 2", "2")
  (untidy.gearsets[0].name, tidied.gearsets[0].name) = ("", "Unnamed")
  (untidy.gears[1].name, tidied.gears[1].name) = ("\u{a0}", "Unnamed")
  untidy.drums[0].name.add(" ")
  untidy.links[0].name.add("\n")
  untidy.gears[0].applied.push(0)
  expect Jobs.read(saved([examples.simpson(), untidy]))?.units == [examples.simpson(), tidied]
}

test "a job with a loose end isn't guessed at" {
  var broken = examples.simpson()
  broken.gearsets.truncate(1)
  expect Jobs.read(saved([examples.simpson(), broken])) is none
}
