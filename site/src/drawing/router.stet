// Finds tidy paths for wires on a grid. Wires of one net may run together. Those of different nets
// should only ever cross at a right angle, since anything else would look like a joint.

pub data Cell { x: Int, y: Int }

// Where a wire can end. No other wire may enter the cells within `reach` to its left and right.
pub data Pin { cell: Cell, reach: Int = 0 }

const shared_step_cost = 4
const step_cost = 10
const crowding_cost = 14
const bend_cost = 25
const crossing_cost = 60
const clash_cost = 100_000

type Axis = across | down

// `right` and `below` are the nets on the edges to those neighbors.
data Square { is_blocked: Bool = false, net: Int? = none, right: Int? = none, below: Int? = none }

data Step { cell: Cell, axis: Axis, cost: Int, previous: Int? }

pub type Grid {
  width: Int,
  height: Int,
  squares: List<Square>,
  pub readonly has_clash: Bool = false,
}

pub fn Grid.new(width: Int, height: Int) -> Grid {
  Grid { width, height, squares: List.filled(width * height, Square {}) }
}

pub fn Grid.block(edit self, pin: Pin) {
  for x in pin.cell.x - pin.reach..=pin.cell.x + pin.reach {
    @squares[@index(Cell { x, y: pin.cell.y })].is_blocked = true
  }
}

// Stops other nets from turning in this cell, which could wall in the pin beside it.
pub fn Grid.reserve(edit self, cell: Cell, net: Int) { @squares[@index(cell)].net = net }

// Lays the cheapest wire between two pins, and returns each cell on it.
pub fn Grid.route(edit self, net: Int, from: Pin, to: Pin) -> List<Cell> {
  steps = @search(net, from, to)
  if steps.any(step => step.cost >= clash_cost) { @has_clash = true }
  cells = steps.map(step => step.cell)
  for at in 1..cells.size {
    @reserve(cells[at], net)
    edit square = @squares[min(@index(cells[at - 1]), @index(cells[at]))]
    if steps[at].axis == :across { square.right = net } else { square.below = net }
  }

  cells
}

fn Grid.index(self, cell: Cell) -> Int { cell.y * @width + cell.x }

fn Grid.state(self, cell: Cell, axis: Axis) -> Int { @index(cell) * 2 + Int(axis) }

// Dijkstra's search, over each cell and the axis along which it's entered.
fn Grid.search(self, net: Int, from: Pin, to: Pin) -> List<Step> {
  var reached = List<Step?>.filled(@squares.size * 2, none)
  var open = Heap.of(
    Axis.all.map(axis => Step { cell: from.cell, axis, cost: 0, previous: none }),
    is_cheaper,
  )
  loop {
    step = open.pop(is_cheaper) else panic("a pin is walled in")
    state = @state(step.cell, step.axis)
    if reached[state] is not none { continue }
    reached[state] = step
    if step.cell == to.cell { return trail(reached, step) }
    for (dx, dy) in [(1, 0), (-1, 0), (0, 1), (0, -1)] {
      cell = Cell { x: step.cell.x + dx, y: step.cell.y + dy }
      axis = if dy == 0 { Axis.across } else { Axis.down }
      if not [step.cell, cell].all(
        it => @is_open(it) or from.admits(it, axis) or to.admits(it, axis)
      ) {
        continue
      }

      if reached[@state(cell, axis)] is not none { continue }
      cost = step.cost + @cost(net, step, cell, axis)
      open.push(Step { cell, axis, cost, previous: state }, is_cheaper)
    }
  }
}

fn is_cheaper(a: Step, b: Step) -> Bool { a.cost < b.cost }

// A wire comes straight to the middle of a pin, from its side or from above or below.
fn Pin.admits(self, cell: Cell, axis: Axis) -> Bool {
  cell.y == @cell.y and (cell.x - @cell.x).abs() <= (if axis == :across { @reach } else { 0 })
}

// Whether there's an obstacle right below the cell, or right above it.
fn Grid.is_crowded(self, cell: Cell) -> Bool {
  [-1, 1].any(dy => @squares.get(@index(cell) + dy * @width)?.is_blocked == true)
}

fn Grid.is_open(self, cell: Cell) -> Bool {
  0 <= cell.x < @width and 0 <= cell.y < @height and not @squares[@index(cell)].is_blocked
}

fn Grid.cost(self, net: Int, step: Step, next: Cell, axis: Axis) -> Int {
  (here, there) = (@index(step.cell), @index(next))
  owner = @squares[min(here, there)]
  edge = if axis == :across { owner.right } else { owner.below }
  is_bend = axis != step.axis
  if is_foreign(edge, net) or (is_bend and is_foreign(@squares[here].net, net)) {
    return clash_cost
  }

  if edge == net { return shared_step_cost }
  var cost = step_cost
  if is_bend { cost += bend_cost }
  if axis == :across and @is_crowded(next) { cost += crowding_cost }
  if is_foreign(@squares[there].net, net) { cost += crossing_cost }
  cost
}

fn is_foreign(found: Int?, net: Int) -> Bool { found is some(other) and other != net }

fn trail(reached: [Step?], last: Step) -> List<Step> {
  var steps: List<Step> = [last]
  while steps[steps.size - 1].previous is some(state) {
    steps.push(reached[state] else panic("a step follows one that was reached"))
  }

  steps.reversed()
}
