// What a rebuilder has drawn, ticked and marked.
import json { Json }

// These limits let every point and every part have an unknown of its own in the solver. They also
// keep its numbers, which are minors of the equations, below 2 × 400^5, which fits in an Int.
pub const max_gearsets = 5
pub const max_drums = 6
pub const max_links = 24
pub const max_gears = 16
pub const min_teeth = 10
pub const max_teeth = 200

// Each one-way that has a direction can double the solver's work.
pub const max_directions = 4

pub type GearsetId = Int where 0 <= it < max_gearsets
pub type DrumId = Int where 0 <= it < max_drums
pub type LinkId = Int where 0 <= it < max_links
pub type GearId = Int where 0 <= it < max_gears

pub type ToothCount = Int where min_teeth <= it <= max_teeth
pub data Teeth { sun: ToothCount, ring: ToothCount } where sun < ring

// Double planets mesh in pairs, so the ring turns the same way as the sun when the carrier is held.
pub type Planets = single | double
pub type Member = sun | carrier | ring

pub data Gearset {
  key id: GearsetId,
  name: Text,
  teeth: Teeth,
  planets: Planets = :single,
  is_weak: Bool = false,
}

// Something that turns but has no teeth, such as the drum between a clutch and a band.
pub data Drum { key id: DrumId, name: Text }

// Anything that has a speed, and that a link can be joined to.
pub type Point = case | input | output | member(GearsetId, Member) | drum(DrumId)

pub table Kind | label: Str {
  shaft        | "Shaft"
  clutch       | "Clutch"
  brake        | "Brake"
  band         | "Band"
  one_way      | "One-way"
}

pub type End = from | to

// A link makes its two ends turn together. A shaft always does, and the others do when applied.
// But a one-way that has a direction isn't applied: its `ahead` end can run ahead of the other in
// any gear, and can never fall behind.
pub data Link {
  key id: LinkId,
  name: Text,
  kind: Kind,
  from: Point,
  to: Point,
  ahead: End? = none,
  is_weak: Bool = false,
}

// Anything that can fail.
pub type Part = gearset(GearsetId) | link(LinkId)

pub type Mark = untested | works | slips | lower_gear
pub type BrakingMark = untested | brakes | freewheels

pub data Gear {
  key id: GearId,
  name: Text,
  applied: List<LinkId> = [],
  mark: Mark = :untested,
  braking: BrakingMark = :untested,
}

pub data Transmission {
  name: Text,
  gearsets: List<Gearset>,
  drums: List<Drum> = [],
  links: List<Link> = [],
  gears: List<Gear> = [],
}

pub Transmission is Json

pub fn Transmission.gearset(self, id: GearsetId) -> Gearset? {
  @gearsets.first_where(it => it.id == id)
}

pub fn Transmission.drum(self, id: DrumId) -> Drum? { @drums.first_where(it => it.id == id) }
pub fn Transmission.link(self, id: LinkId) -> Link? { @links.first_where(it => it.id == id) }
pub fn Transmission.gear(self, id: GearId) -> Gear? { @gears.first_where(it => it.id == id) }

// The links that have a column in the apply chart.
pub fn Transmission.elements(self) -> List<Link> { @links.filter(link => link.kind != :shaft) }

pub fn Transmission.undirected_one_ways(self) -> List<Link> {
  @links.filter(link => link.kind == :one_way and link.ahead is none)
}

pub fn Transmission.parts(self) -> List<Part> {
  claim every link in @links { result.has(:link(link.id)) }
  claim every gearset in @gearsets { result.has(:gearset(gearset.id)) }

  @links.map(link => Part.link(link.id)) + @gearsets.map(gearset => Part.gearset(gearset.id))
}

pub fn Transmission.has_point(self, point: Point) -> Bool {
  match point {
    :case | :input | :output => true
    :member(id, _) => @gearsets.any(gearset => gearset.id == id)
    :drum(id) => @drums.any(drum => drum.id == id)
  }
}

// Every point but the case, from the front of the transmission to the back.
pub fn Transmission.turning_points(self) -> List<Point> {
  claim every point: Point { result.has(point) == (point != :case and @has_point(point)) }

  drums = @drums.map(drum => Point.drum(drum.id))
  members = @gearsets.flat_map(it => Member.all.map(member => Point.member(it.id, member)))
  [Point.input] + drums + members + [Point.output]
}

pub fn Transmission.point_name(self, point: Point) -> Text {
  match point {
    :case => "Case"
    :input => "Input"
    :output => "Output"
    :member(id, member) => "{@gearset(id)?.name else "Missing"} {member.name}"
    :drum(id) => @drum(id)?.name else "Missing drum"
  }
}

pub fn Transmission.part_name(self, part: Part) -> Text {
  match part {
    :gearset(id) => "{@gearset(id)?.name else "Missing"} gearset"
    :link(id) => @link(id)?.name else "Missing part"
  }
}

// Shafts and gearsets are hard parts, which fail less often than those that are applied.
pub fn Transmission.is_hard_part(self, part: Part) -> Bool {
  match part {
    :gearset(_) => true
    :link(id) => @link(id)?.kind == Kind.shaft
  }
}

// Whether the rebuilder has flagged the part as one that's known to break.
pub fn Transmission.is_weak_spot(self, part: Part) -> Bool {
  match part {
    :gearset(id) => @gearsets.any(it => it.id == id and it.is_weak)
    :link(id) => @links.any(it => it.id == id and it.is_weak)
  }
}

pub fn Transmission.without_flags(self) -> Transmission {
  Transmission {
    ..self,
    gearsets: @gearsets.map(it => Gearset { ..it, is_weak: false }),
    links: @links.map(it => Link { ..it, is_weak: false }),
  }
}

pub spec fn differ_only_in_flags(a: Transmission, b: Transmission) -> Bool {
  (a.name == b.name and a.drums == b.drums and a.gears == b.gears)
    and (a.gearsets.size == b.gearsets.size and a.links.size == b.links.size)
    and (every at, it in a.gearsets { it == Gearset { ..b.gearsets[at], is_weak: it.is_weak } })
    and every at, it in a.links { it == Link { ..b.links[at], is_weak: it.is_weak } }
}

pub fn Link.touches(self, point: Point) -> Bool { @from == point or @to == point }

pub fn Link.takes_ticks(self) -> Bool { @kind != :shaft and @ahead is none }

pub fn Gear.engages(self, link: Link) -> Bool { link.kind == :shaft or @applied.has(link.id) }
