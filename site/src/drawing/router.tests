fn pin(x: Int, y: Int) -> Pin { Pin { cell: Cell { x, y } } }

test "a wire goes round an obstacle, and straight across another net" {
  var grid = Grid(5, 5)
  grid.block(pin(2, 0))
  expect grid.route(0, pin(0, 0), pin(4, 0)).size == 7
  expect grid.route(1, pin(0, 3), pin(4, 3)).size == 5
  expect grid.route(2, pin(2, 2), pin(2, 4)).size == 3 and not grid.has_clash
}

test "two nets that have to share a track are a clash" {
  var grid = Grid(5, 1)
  _ = grid.route(0, pin(0, 0), pin(3, 0))
  _ = grid.route(1, pin(1, 0), pin(4, 0))
  expect grid.has_clash
}
