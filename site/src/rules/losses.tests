import ./drawings { Recipe }
import ./examples

const nothing = Losses { removed: [], unticked: [], gears: [] }

fn losses_by(unit: Transmission, change: Change) -> Losses {
  of(unit, change, editing.changed(unit, change))
}

test "unticking, or removing a gear or a link, loses only what was asked" {
  change = each(Change.apply(0, 0, false), :remove(:gear(0)), :remove(:link(0)))
  expect losses_by(examples.simpson(), change) == nothing
}

// Losses has no place for anything else, and its wording knows no other cause.
test "only links and ticks are lost, to a removal, a new shaft or a direction" (
  recipe: Recipe,
  change: Change,
) {
  before = recipe.drawing()
  after = editing.changed(before, change) catch _ { return }
  for it in before.gearsets {
    expect after.gearset(it.id) is not none or change == :remove(:gearset(it.id))
  }

  for it in before.drums {
    expect after.drum(it.id) is not none or change == :remove(:drum(it.id))
  }

  for it in before.gears {
    expect after.gear(it.id) is not none or change == :remove(:gear(it.id))
  }

  lost = of(before, change, after)
  if change is :set_direction(id, some(_)) {
    expect lost.removed.is_empty() and lost.unticked.all(it => it.id == id)
    return
  }

  expect lost.unticked.all(it => lost.removed.has(it) or after.link(it.id)?.kind == some(:shaft))
  expect lost == nothing or change is :remove(:gearset(_) | :drum(_)) | :rewire(_, _, _, _)
}
