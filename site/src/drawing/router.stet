// Finds tidy paths for wires on a grid. Wires of one net may run together. Those of different nets
// should only ever cross at a right angle, since anything else would look like a joint.
//
// A wire that leads from one net to another does so in its *span*, which is a straight run that no
// other wire may join or cross between its ends.

pub data Cell { x: Int, y: Int }

// Where a wire can end. No other wire may enter the cells within `reach` to its left and right.
pub data Pin { cell: Cell, reach: Int = 0 }

// One end of a wire. `link_count` is how many links end at the same pin.
pub data Terminal { net: Int, pin: Pin, link_count: Int = 0 }

const quiet_side_cost = 1
const shared_step_cost = 4
const step_cost = 10
const crowding_cost = 14
const bend_cost = 25
const crossing_cost = 60
const clash_cost = 100_000

const directions = [(1, 0), (-1, 0), (0, 1), (0, -1)]

type Axis = across | down

// Who has a cell, or the edge between two. A span is in no net, and is foreign to every wire.
type Owner = nobody | net(Int) | span

// `right` and `below` are the edges to those neighbors.
data Square {
  is_blocked: Bool = false,
  owner: Owner = :nobody,
  right: Owner = :nobody,
  below: Owner = :nobody,
}

// How far along its wire a cell is. A span is three steps long, and so has two cells inside it. Two
// steps would be too short, since a dot or a crossing can hide a third of one at each end. A wire
// that needs no span is on its last net all the way.
type Progress = on_last_net | late_in_span | early_in_span | on_first_net

table may_follow(progress: Progress) -> [Progress] {
  :on_first_net  => [:on_first_net, :early_in_span]
  :early_in_span => [:late_in_span]
  :late_in_span  => [:on_last_net]
  :on_last_net   => [:on_last_net]
}

// A pin, and who has the part of a wire that ends there.
data End { owner: Owner, pin: Pin }

// A wire to lay. If it has a span, that's best put near the end that's on `quiet_side`.
data Trip { from: End, to: End, start: Progress, quiet_side: Owner }

// `previous` is the state of the step before it.
data Step { cell: Cell, axis: Axis, progress: Progress, cost: Int = 0, previous: Int? = none }

// A step that clashes would look like a joint, so it's taken only if there's no other way.
type Ruling = allowed | clashes | forbidden

pub type Grid {
  width: Int,
  height: Int,
  squares: List<Square>,
  pub readonly has_clash: Bool = false,
}

pub fn Grid.new(width: Int, height: Int) -> Grid {
  Grid { width, height, squares: List.filled(width * height, Square {}) }
}

pub fn Grid.block(edit self, pin: Pin) {
  for x in pin.cell.x - pin.reach..=pin.cell.x + pin.reach {
    @squares[@index(Cell { x, y: pin.cell.y })].is_blocked = true
  }
}

// Stops other nets from turning in this cell, which could wall in the pin beside it.
pub fn Grid.reserve(edit self, cell: Cell, net: Int) { @squares[@index(cell)].owner = :net(net) }

// Lays the cheapest wire between two pins of a net, and returns each cell on it.
pub fn Grid.route(edit self, net: Int, from: Pin, to: Pin) -> List<Cell> {
  (first, last) = (End { owner: :net(net), pin: from }, End { owner: :net(net), pin: to })
  steps = @lay(Trip { from: first, to: last, start: :on_last_net, quiet_side: :nobody })
  steps.map(step => step.cell)
}

// Lays the cheapest wire from one net to another, and returns the cells on each one's side. The two
// sides meet inside its span.
pub fn Grid.connect(edit self, from: Terminal, to: Terminal) -> (List<Cell>, List<Cell>) {
  require from.net != to.net

  first = End { owner: :net(from.net), pin: from.pin }
  last = End { owner: :net(to.net), pin: to.pin }

  // Other wires can join this one only on their own side of its span, so the side that has fewer of
  // them should be the short one.
  quiet_side = if from.link_count <= to.link_count { first.owner } else { last.owner }
  steps = @lay(Trip { from: first, to: last, start: :on_first_net, quiet_side })
  cells = steps.map(step => step.cell)
  meeting = steps.count(step => step.progress == :on_first_net)
  (cells[..meeting + 1], cells[meeting..])
}

fn Grid.lay(edit self, trip: Trip) -> List<Step> {
  steps = @search(trip)
  for at in 1..steps.size {
    (step, next) = (steps[at - 1], steps[at])

    // This is asked again, since the search can't see whether a wire gets in its own way.
    if @ruling(trip, step, next) == :clashes { @has_clash = true }
    @squares[@index(step.cell)].owner = trip.owner_at(step)
    edit square = @squares[min(@index(step.cell), @index(next.cell))]
    owner = trip.owner_between(step, next)
    if next.axis == :across { square.right = owner } else { square.below = owner }
  }

  steps
}

// Dijkstra's search, over each cell, the axis along which it's entered, and the wire's progress.
fn Grid.search(self, trip: Trip) -> List<Step> {
  var reached = List<Step?>.filled(@state_count(trip), none)
  var open = Heap.of(
    Axis.all.map(axis => Step { cell: trip.from.pin.cell, axis, progress: trip.start }),
    is_cheaper,
  )
  loop {
    step = open.pop(is_cheaper) else panic("a pin is walled in")
    state = @state(step)
    if reached[state] is not none { continue }
    reached[state] = step
    if step.cell == trip.to.pin.cell { return trail(reached, step) }
    for (dx, dy) in directions {
      cell = Cell { x: step.cell.x + dx, y: step.cell.y + dy }
      if not @has(cell) { continue }
      axis = if dy == 0 { Axis.across } else { Axis.down }
      for progress in may_follow(step.progress) {
        var next = Step { cell, axis, progress, previous: state }
        if reached[@state(next)] is not none { continue }
        next.cost = step.cost + match @ruling(trip, step, next) {
          :allowed => @cost(trip, step, next)
          :clashes => clash_cost
          :forbidden => continue
        }

        open.push(next, is_cheaper)
      }
    }
  }
}

// All that a wire mustn't do.
fn Grid.ruling(self, trip: Trip, step: Step, next: Step) -> Ruling {
  // Turning back would be a cheap way to fit a span in, and would cover it.
  if step.previous is some(state) and @cell_index_in(state) == @index(next.cell) {
    return :forbidden
  }

  // A span is straight and in the open. The rest of a wire may enter the pin that's on its side.
  is_bend = next.axis != step.axis
  if is_bend and step.is_in_span() { return :forbidden }
  owner = trip.owner_between(step, next)
  (here, there) = (@squares[@index(step.cell)], @squares[@index(next.cell)])
  if here.is_blocked and not trip.may_enter(owner, step.cell, next.axis) { return :forbidden }
  if there.is_blocked and not trip.may_enter(owner, next.cell, next.axis) { return :forbidden }

  // A wire mustn't run along another net or turn on it, and nothing may cross in a span.
  if @edge(step, next).is_foreign_to(owner) { return :clashes }
  if is_bend and here.owner.is_foreign_to(trip.owner_at(step)) { return :clashes }
  if there.owner == :span or (next.is_in_span() and there.owner != :nobody) { return :clashes }
  :allowed
}

// The matters of taste, for a step that's allowed.
fn Grid.cost(self, trip: Trip, step: Step, next: Step) -> Int {
  owner = trip.owner_between(step, next)
  if @edge(step, next) == owner { return shared_step_cost }
  var cost = step_cost
  if next.axis != step.axis { cost += bend_cost }
  if next.axis == :across and @is_crowded(next.cell, :across) { cost += crowding_cost }
  if @squares[@index(next.cell)].owner.is_foreign_to(trip.owner_at(next)) {
    cost += crossing_cost

    // The gap at a crossing that's beside a symbol would hide where the other wire goes in.
    if @is_crowded(next.cell, :down) { cost += crossing_cost }
  }

  if owner == trip.quiet_side { cost += quiet_side_cost }
  cost
}

fn Step.is_in_span(self) -> Bool { @progress is :early_in_span | :late_in_span }

fn Trip.owner_at(self, step: Step) -> Owner {
  match step.progress {
    :on_first_net => @from.owner
    :early_in_span | :late_in_span => :span
    :on_last_net => @to.owner
  }
}

fn Trip.owner_between(self, step: Step, next: Step) -> Owner {
  if step.is_in_span() { :span } else { @owner_at(next) }
}

// Whether a part of the wire that has this owner may be in a cell that's blocked.
fn Trip.may_enter(self, owner: Owner, cell: Cell, axis: Axis) -> Bool {
  (owner == @from.owner and @from.pin.admits(cell, axis))
    or (owner == @to.owner and @to.pin.admits(cell, axis))
}

// A wire comes straight to the middle of a pin, from its side or from above or below.
fn Pin.admits(self, cell: Cell, axis: Axis) -> Bool {
  cell.y == @cell.y and (cell.x - @cell.x).abs() <= (if axis == :across { @reach } else { 0 })
}

fn Owner.is_foreign_to(self, newcomer: Owner) -> Bool {
  match self {
    :nobody => false
    :net(_) => self != newcomer
    :span => true
  }
}

fn Grid.edge(self, step: Step, next: Step) -> Owner {
  square = @squares[min(@index(step.cell), @index(next.cell))]
  if next.axis == :across { square.right } else { square.below }
}

// Whether there's an obstacle right beside a wire that runs through the cell along this axis.
fn Grid.is_crowded(self, cell: Cell, axis: Axis) -> Bool {
  aside = if axis == :across { @width } else { 1 }
  at = @index(cell)
  @squares.get(at - aside)?.is_blocked == true or @squares.get(at + aside)?.is_blocked == true
}

fn Grid.has(self, cell: Cell) -> Bool { 0 <= cell.x < @width and 0 <= cell.y < @height }

fn Grid.index(self, cell: Cell) -> Int { cell.y * @width + cell.x }

// A state is a number for a step's progress, cell and axis.
fn Grid.state(self, step: Step) -> Int {
  (Int(step.progress) * @squares.size + @index(step.cell)) * 2 + Int(step.axis)
}

fn Grid.cell_index_in(self, state: Int) -> Int { state / 2 % @squares.size }

// Progress is listed from a wire's end back to its start, so one with no span needs few states.
fn Grid.state_count(self, trip: Trip) -> Int { (Int(trip.start) + 1) * @squares.size * 2 }

fn is_cheaper(a: Step, b: Step) -> Bool { a.cost < b.cost }

fn trail(reached: [Step?], last: Step) -> List<Step> {
  var steps: List<Step> = [last]
  while steps[steps.size - 1].previous is some(state) {
    steps.push(reached[state] else panic("a step follows one that was reached"))
  }

  steps.reversed()
}
