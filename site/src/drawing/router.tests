fn pin(x: Int, y: Int) -> Pin { Pin { cell: Cell { x, y } } }

test "a wire goes round an obstacle, and straight across another net" {
  var grid = Grid(5, 5)
  grid.block(pin(2, 0))
  expect grid.route(0, pin(0, 0), pin(4, 0)).size == 7
  expect grid.route(1, pin(0, 3), pin(4, 3)).size == 5
  expect grid.route(2, pin(2, 2), pin(2, 4)).size == 3 and not grid.has_clash
}

test "two nets that have to share a track are a clash" {
  var grid = Grid(5, 1)
  _ = grid.route(0, pin(0, 0), pin(3, 0))
  _ = grid.route(1, pin(1, 0), pin(4, 0))
  expect grid.has_clash
}

test "a wire from one net to another has a span that a third goes round" {
  var grid = Grid(6, 3)
  for x in [0, 5] { grid.block(pin(x, 1)) }
  (first, second) =
    grid.connect(Terminal { net: 0, pin: pin(0, 1) }, Terminal { net: 1, pin: pin(5, 1) })
  expect first.map(it => it.x) == [0, 1, 2] and second.map(it => it.x) == [2, 3, 4, 5]
  expect grid.route(2, pin(3, 0), pin(3, 2)).has(Cell { x: 4, y: 1 }) and not grid.has_clash
}
