// Finds tidy paths for wires on a grid. Wires of one net may run together. Those of different nets
// should only ever cross at a right angle, since anything else would look like a joint.
//
// A wire that leads from one net to another does so in its *place*, which is a straight run that no
// other wire may join or cross between its ends.

pub data Cell { x: Int, y: Int }

// Where a wire can end. No other wire may enter the cells within `reach` to its left and right.
pub data Pin { cell: Cell, reach: Int = 0 }

// One end of a wire. `link_count` is how many links end at the same pin.
pub data Terminal { net: Int, pin: Pin, link_count: Int = 0 }

// Two steps would be too short, since a dot or a crossing can hide a third of one at each end.
const place_steps = 3

// What a place has for a net. It's foreign to every wire.
const no_net = -1

const quiet_side_cost = 1
const shared_step_cost = 4
const step_cost = 10
const crowding_cost = 14
const bend_cost = 25
const crossing_cost = 60
const clash_cost = 100_000

type Axis = across | down

// `right` and `below` are the nets on the edges to those neighbors.
data Square { is_blocked: Bool = false, net: Int? = none, right: Int? = none, below: Int? = none }

data Trip { from: Terminal, to: Terminal }

// `stage` is how many steps of its place the wire has behind it. One that needs none has them all.
data Step { cell: Cell, axis: Axis, stage: Int, cost: Int = 0, previous: Int? = none }

pub type Grid {
  width: Int,
  height: Int,
  squares: List<Square>,
  pub readonly has_clash: Bool = false,
}

pub fn Grid.new(width: Int, height: Int) -> Grid {
  Grid { width, height, squares: List.filled(width * height, Square {}) }
}

pub fn Grid.block(edit self, pin: Pin) {
  for x in pin.cell.x - pin.reach..=pin.cell.x + pin.reach {
    @squares[@index(Cell { x, y: pin.cell.y })].is_blocked = true
  }
}

// Stops other nets from turning in this cell, which could wall in the pin beside it.
pub fn Grid.reserve(edit self, cell: Cell, net: Int) { @squares[@index(cell)].net = net }

// Lays the cheapest wire between two pins of a net, and returns each cell on it.
pub fn Grid.route(edit self, net: Int, from: Pin, to: Pin) -> List<Cell> {
  trip = Trip { from: Terminal { net, pin: from }, to: Terminal { net, pin: to } }
  @lay(trip).map(step => step.cell)
}

// Lays the cheapest wire from one net to another, and returns the cells on each one's side. The two
// sides meet inside its place.
pub fn Grid.connect(edit self, from: Terminal, to: Terminal) -> (List<Cell>, List<Cell>) {
  require from.net != to.net

  steps = @lay(Trip { from, to })
  cells = steps.map(step => step.cell)
  meeting = steps.count(step => step.stage == 0)
  (cells[..meeting + 1], cells[meeting..])
}

fn Grid.lay(edit self, trip: Trip) -> List<Step> {
  steps = @search(trip)
  for at in 1..steps.size {
    (step, next) = (steps[at - 1], steps[at])

    // This is asked again, since the search can't see whether a wire gets in its own way.
    if @cost(trip, step, next) >= clash_cost { @has_clash = true }
    @reserve(step.cell, trip.net_at(step))
    edit square = @squares[min(@index(step.cell), @index(next.cell))]
    net = trip.net_between(step, next)
    if next.axis == :across { square.right = net } else { square.below = net }
  }

  steps
}

fn Step.is_in_place(self) -> Bool { 0 < @stage < place_steps }

fn Trip.net_at(self, step: Step) -> Int {
  if step.is_in_place() { return no_net }
  if step.stage == 0 { @from.net } else { @to.net }
}

fn Trip.net_between(self, step: Step, next: Step) -> Int {
  if next.stage == step.stage { @net_at(next) } else { no_net }
}

// Other wires can join this one only on their own side of its place. So that's best put near the
// end that has fewer of them.
fn Trip.is_quiet_side(self, net: Int) -> Bool {
  @from.net != @to.net
    and net == (if @from.link_count <= @to.link_count { @from.net } else { @to.net })
}

fn Grid.index(self, cell: Cell) -> Int { cell.y * @width + cell.x }

fn Grid.state(self, step: Step) -> Int {
  ((place_steps - step.stage) * @squares.size + @index(step.cell)) * 2 + Int(step.axis)
}

// Dijkstra's search, over each cell, the axis along which it's entered, and the stage.
fn Grid.search(self, trip: Trip) -> List<Step> {
  needed = if trip.from.net == trip.to.net { 0 } else { place_steps }
  var reached = List<Step?>.filled((needed + 1) * @squares.size * 2, none)
  var open = Heap.of(
    Axis.all.map(axis => Step { cell: trip.from.pin.cell, axis, stage: place_steps - needed }),
    is_cheaper,
  )
  loop {
    step = open.pop(is_cheaper) else panic("a pin is walled in")
    state = @state(step)
    if reached[state] is not none { continue }
    reached[state] = step
    if step.cell == trip.to.pin.cell { return trail(reached, step) }
    for (dx, dy) in [(1, 0), (-1, 0), (0, 1), (0, -1)] {
      cell = Cell { x: step.cell.x + dx, y: step.cell.y + dy }
      axis = if dy == 0 { Axis.across } else { Axis.down }

      // Turning back would be a cheap way to fit a place in, and would cover it.
      if step.previous is some(behind) and reached[behind]?.cell == cell { continue }
      for stage in step.stage..=min(step.stage + 1, place_steps) {
        var next = Step { cell, axis, stage, previous: state }
        if not @allows(trip, step, next) or reached[@state(next)] is not none { continue }
        next.cost = step.cost + @cost(trip, step, next)
        open.push(next, is_cheaper)
      }
    }
  }
}

// A place is straight and in the open. The rest of a wire may enter the pin that's on its side.
fn Grid.allows(self, trip: Trip, step: Step, next: Step) -> Bool {
  if step.is_in_place() and (next.stage == step.stage or next.axis != step.axis) { return false }
  net = trip.net_between(step, next)
  [step.cell, next.cell].all(
    cell => @is_open(cell)
      or (net == trip.from.net and trip.from.pin.admits(cell, next.axis))
      or (net == trip.to.net and trip.to.pin.admits(cell, next.axis))
  )
}

fn is_cheaper(a: Step, b: Step) -> Bool { a.cost < b.cost }

// A wire comes straight to the middle of a pin, from its side or from above or below.
fn Pin.admits(self, cell: Cell, axis: Axis) -> Bool {
  cell.y == @cell.y and (cell.x - @cell.x).abs() <= (if axis == :across { @reach } else { 0 })
}

// Whether there's an obstacle right beside a wire that runs through the cell along this axis.
fn Grid.is_crowded(self, cell: Cell, axis: Axis) -> Bool {
  aside = if axis == :across { @width } else { 1 }
  [-aside, aside].any(offset => @squares.get(@index(cell) + offset)?.is_blocked == true)
}

fn Grid.is_open(self, cell: Cell) -> Bool {
  0 <= cell.x < @width and 0 <= cell.y < @height and not @squares[@index(cell)].is_blocked
}

fn Grid.cost(self, trip: Trip, step: Step, next: Step) -> Int {
  (here, there) = (@index(step.cell), @index(next.cell))
  owner = @squares[min(here, there)]
  edge = if next.axis == :across { owner.right } else { owner.below }
  net = trip.net_between(step, next)
  is_bend = next.axis != step.axis
  is_crossing = is_foreign(@squares[there].net, trip.net_at(next))
  if is_foreign(edge, net)
      or (is_bend and is_foreign(@squares[here].net, trip.net_at(step)))
      or (is_crossing and (next.is_in_place() or @squares[there].net == no_net)) {
    return clash_cost
  }

  if edge == net { return shared_step_cost }
  var cost = step_cost
  if is_bend { cost += bend_cost }
  if next.axis == :across and @is_crowded(next.cell, :across) { cost += crowding_cost }
  if is_crossing { cost += crossing_cost }

  // The gap at a crossing that's beside a symbol would hide where the other wire goes in.
  if is_crossing and @is_crowded(next.cell, :down) { cost += crossing_cost }
  if trip.is_quiet_side(net) { cost += quiet_side_cost }
  cost
}

fn is_foreign(found: Int?, net: Int) -> Bool {
  found is some(other) and (other != net or other == no_net)
}

fn trail(reached: [Step?], last: Step) -> List<Step> {
  var steps: List<Step> = [last]
  while steps[steps.size - 1].previous is some(state) {
    steps.push(reached[state] else panic("a step follows one that was reached"))
  }

  steps.reversed()
}
