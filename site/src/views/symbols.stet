// The symbols that the diagram is made of.
import unicode
import ../bench
import ../drawing/flow { Duty }
import ../drawing/paths
import ../drawing/router { Cell }
import ../rules/transmission { End, Gearset, Kind, Link, LinkId, Member, Part, Point }
import ../simulation
import ../sketch
import ../wording

// The case is at y = 0, and each leg ends at y = 60, where its wire begins. A one-way's arrow
// points to the end that may run ahead, or both ways if it has no direction.
pub table outline(kind: Kind, is_grounded: Bool, ahead: End?) -> Literal {
  :shaft   | _     | _           => "M0 0V60"
  :clutch  | _     | _           => "M-20 60V18H10V40M0 18V40M-10 18V40M20 60V48H-5V26M5 48V26"
  :brake   | _     | _           => "M-10 0V36M0 0V36M10 0V36M-5 16V44H5V16M0 44V60"
  :band    | _     | _           => "M0 0V18M-15 39A16 16 0 1 1 15 39M0 60V43a9 9 0 0 1 0-18a9 9 0 0 1 0 18"
  :one_way | true  | some(:to)   => "M0 0V23M-11 23H11M0 23L10 41H-10ZM0 41V60"
  :one_way | true  | some(:from) => "M0 0V23M-11 41H11M0 41L10 23H-10ZM0 41V60"
  :one_way | true  | none        => "M0 0V18L10 32L0 46L-10 32L0 18M-10 32H10M0 46V60"
  :one_way | false | some(:to)   => "M-20 60V31H-9M-9 21L9 31L-9 41ZM9 20V42M9 31H20V60"
  :one_way | false | some(:from) => "M-20 60V31H-9M9 21L-9 31L9 41ZM-9 20V42M9 31H20V60"
  :one_way | false | none        => "M-20 60V31H-14L0 21L14 31L0 41L-14 31M0 21V41M14 31H20V60"
}

pub fn is_marked(part: Part) -> Bool { sketch.is_selected(part) or simulation.spotlit.has(part) }

pub fn click_link(id: LinkId) {
  if sketch.is_drawing { sketch.select(:link(id)) } else { simulation.toggle_failure(:link(id)) }
}

pub view LinkSymbol(link: Link, x: Int) {
  <g
    class="element {simulation.power.duty(:link(link.id), link.from).name}"
    class.applied={
      simulation.gear.applied.has(link.id) or simulation.power.load(:link(link.id)) is not none
    }
    class.shaft={link.kind == :shaft}
    class.marked={is_marked(:link(link.id))}
    class.failed={simulation.failed.has(:link(link.id))}
    transform="translate({x} 0)"
    role="button"
    tabindex="0"
    aria-label={link.name}
    on.click={click_link(link.id)}
    on.keydown.enter={click_link(link.id)}
    on.keydown.space.prevent={click_link(link.id)}
  >
    if link.kind == :one_way {
      <title>
        {link.ahead.map(end => wording.direction(bench.unit, link, end)) else "No direction"}
      </title>
    }
    if link.kind != :shaft { <rect x="-28" y="9" width="56" height="46" rx="8"/> }
    <path d={outline(link.kind, link.to == :case, link.ahead)}/>
    lines = wording.two_lines(link.name, 12)
    for at, line in lines key at { <text y={-13 - 14 * (lines.size - at)}>{line}</text> }
  </g>
}

fn duty_of(point: Point) -> Duty {
  links = bench.unit.links.filter(link => link.touches(point))
  duties = links.map(link => simulation.power.duty(:link(link.id), point))
  duties.first_where(duty => duty != :idle) else :idle
}

pub view PointSymbol(point: Point, cell: Cell) {
  <g
    class="point {duty_of(point).name}"
    class.marked={point is :member(id, _) and is_marked(:gearset(id))}
    class.failed={point is :member(id, _) and simulation.failed.has(:gearset(id))}
    transform="translate({paths.position(cell)})"
  >
    match point {
      :member(id, member) => if bench.unit.gearset(id) is some(gearset) {
        <MemberShape gearset={gearset} member={member}/>
      }
      :drum(_) => <Pill width={96} label={unicode.truncate(bench.unit.point_name(point), 13)}/>
      else => <Pill width={62} label={bench.unit.point_name(point)}/>
    }
  </g>
}

view Pill(width: Int, label: Str) {
  <rect x={-width / 2} y="-13" width={width} height="26" rx="13"/>
  <text>{label}</text>
}

view MemberShape(gearset: Gearset, member: Member) {
  if member == :carrier {
    if gearset.planets == :single {
      <rect class="planet" x="-20" y="-43" width="40" height="86" rx="4"/>
    } else {
      <rect class="planet" x="-26" y="-43" width="36" height="42" rx="4"/>
      <rect class="planet" x="-10" y="1" width="36" height="42" rx="4"/>
    }
  }
  <rect x="-32" y="-14" width="64" height="28" rx="5"/>
  <text>
    match member {
      :ring => "Ring {gearset.teeth.ring}"
      :carrier => "Carrier"
      :sun => "Sun {gearset.teeth.sun}"
    }
  </text>
}
