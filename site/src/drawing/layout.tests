import random
import ../rules/editing
import ../rules/drawings { Recipe }
import ../rules/examples
import ./pictures

// Checks the wires themselves, and doesn't take the router's word that they're apart.
fn expect_faithful(unit: Transmission) {
  layout = of(unit)
  wires = layout.nets.flat_map(net => net.wires)
  for link in unit.links {
    legs = wires.filter(wire => wire.link == link.id)
    expect legs.any(leg => leg.cells.first() == layout.placed.pins[link.from].cell)
    expect link.to == :case or legs.any(leg => leg.cells.last() == layout.placed.pins[link.to].cell)
  }

  // A shaft's second leg starts where its first ends.
  second_legs = pictures.bare_shafts(unit).map(shaft => {
    steps = pictures.course(layout, shaft)
    for at in 1..steps.size { expect steps[at].from == steps[at - 1].to }
    (shaft.id, shaft.to)
  })

  // In any other cell, only one net may run across, and only one may run down.
  var users = Map<(Cell, Bool), Int>()
  for number, net in layout.nets {
    for wire in net.wires {
      for at in 1..wire.cells.size {
        (a, b) = (wire.cells[at - 1], wire.cells[at])
        expect 0 < b.x < layout.placed.width
        expect (a.x - b.x).abs() + (a.y - b.y).abs() == 1
        for cell in [a, b] {
          if cell == wire.cells[0] and second_legs.has((wire.link, wire.point)) { continue }
          expect users.get_or_insert((cell, a.y == b.y), number) == number
        }
      }
    }
  }

  expect_own_spans(unit, layout)
}

// Each shaft has a span of its own, and no wire leads around it.
fn expect_own_spans(unit: Transmission, layout: Layout) {
  spans = pictures.bare_shafts(unit).map(shaft => pictures.own_span(layout, shaft))
  expect spans.all(span => span.length >= pictures.member_width / 2)
  cut = Set.of(spans.flat_map(span => span.steps))
  for net in layout.nets {
    steps = net.wires.flat_map(wire => pictures.steps_of(wire.cells)).filter(it => not cut.has(it))
    pins = layout.placed.pins.values().map(pin => pin.cell)
    for pin in pins {
      expect reached_from(pin, steps).count(cell => pins.has(cell)) == 1
    }
  }
}

fn reached_from(start: Cell, steps: [pictures.Step]) -> Set<Cell> {
  var reached = Set.of([start])
  while steps.first_where(it => reached.has(it.from) != reached.has(it.to)) is some(step) {
    reached.add(step.from)
    reached.add(step.to)
  }

  reached
}

test "each example is drawn as it's wired" { expect_faithful(examples.all()[each(0..4)]) }

test "any drawing is drawn as it's wired" (recipe: Recipe) { expect_faithful(recipe.drawing()) }

test "only the wires of one point are in one net" {
  unit = examples.simpson()
  nets = of(unit).nets.map(net => net.wires.map(wire => wire.link).sorted())
  expect nets.sorted() == [[0], [0, 1], [1, 2, 5], [3, 4], [5], [6], [6, 7], [7]]
}

test "a tangle with as many links as there's room for is drawn as it's wired" {
  var rng = random.new(each(0..40))
  wires = List.filled_by(30, _ => drawings.Wire {
    kind: transmission.Kind.all[rng.below(5)],
    from: u8(rng.below(256)),
    to: u8(rng.below(256)),
  })

  changes: List<editing.Change> = [:add_gearset, :add_drum, :add_drum, :add_drum, :add_drum]
  expect_faithful(Recipe { example: u8(rng.below(4)), changes, wires }.drawing())
}

test "a tangle that's nearly all shafts is drawn as it's wired" {
  expect_faithful(drawings.shaft_tangle(u64(each(0..40))))
}
