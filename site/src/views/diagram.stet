import unicode
import ../bench
import ../drawing/flow { Duty }
import ../drawing/layout { Net }
import ../drawing/paths { pitch }
import ../drawing/placement
import ../rules/transmission { Link }
import ../simulation
import ../sketch
import ./handles { Handle, RubberBand }
import ./symbols { LinkSymbol, PointSymbol }

const top_margin = 58
const bottom_margin = 38

live plan = layout.of(bench.hardware)

pub view Diagram() {
  var pointer: (F64, F64)? = none
  live width = @plan.placed.width * pitch
  live axis = @plan.placed.axis_row * pitch

  fn follow(event: PointerEvent) {
    @pointer = none
    if sketch.loose_end is none { return }
    scale = F64(@width) / max(event.width, 1.0)
    @pointer = (event.x * scale, event.y * scale - F64(top_margin))
  }

  <svg
    class="diagram"
    viewBox="0 {-top_margin} {@width} {top_margin + @axis + bottom_margin}"
    role="group"
    aria-label="Power flow diagram"
    on.pointermove={follow(event)}
    on.touchmove={
      // The browser would scroll instead, and `touch-action` on a handle doesn't stop it.
      if sketch.is_dragging { event.prevent_default() }
    }
    on.pointerup={sketch.release(none, event.id)}
    on.pointerleave={
      @pointer = none
      sketch.release(none, event.id)
    }
  >
    <Handle point={:case}><Case width={@width}/></Handle>
    <text class="caption" x="34" y="-28">"Case"</text>
    <path class="centerline" d="M0 {@axis}H{@width}"/>
    // The shafts go on top, since one has no symbol to click if its wire is covered.
    for link in bench.hardware.links.sorted_by(it => it.kind == :shaft) { <Halo link={link}/> }
    for number, net in @plan.nets key number { <Wires net={net}/> }
    for link in bench.hardware.links.filter(placement.has_symbol) {
      <LinkSymbol link={link} x={@plan.placed.link_columns[link.id] * pitch}/>
    }
    for point, pin in @plan.placed.pins key point {
      <Handle point={point}><PointSymbol point={point} cell={pin.cell}/></Handle>
    }
    for gearset in bench.hardware.gearsets {
      x = @plan.placed.pins[:member(gearset.id, :sun)].cell.x * pitch
      <text class="caption" x={x} y={@axis + 22}>{unicode.truncate(gearset.name, 14)}</text>
    }
    if @pointer is some((x, y)) { <RubberBand placed={@plan.placed} x={x} y={y}/> }
  </svg>
}

view Case(width: Int) {
  <g class="case">
    <pattern
      id="hatching"
      width="8"
      height="8"
      patternUnits="userSpaceOnUse"
      patternTransform="rotate(45)"
    >
      <path d="M4 0V8"/>
    </pattern>
    <rect x="12" y="-14" width={width - 24} height="14" fill="url(#hatching)"/>
  </g>
}

view Wires(net: Net) {
  live stretches = simulation.power.along(net)

  fn path_for(duty: Duty) -> Text {
    @stretches.filter(it => it.duty == duty).map(it => paths.through([it.from, it.to])).join("")
  }

  <g class="net">
    // This leaves a gap in the nets that are crossed.
    <path class="gap" d={net.crossings.map(cell => paths.through([cell, cell])).join("")}/>
    for at, wire in net.wires key at {
      <path
        class="wire"
        class.failed={simulation.failed.has(:link(wire.link))}
        d={paths.through(wire.cells)}
      />
    }
    <path class="loaded holding" d={path_for(:holding)}/>
    <path class="loaded driving" d={path_for(:driving)}/>
    <path class="current" d={path_for(:driving)}/>
    for cell in net.joints() key cell {
      <circle class="joint" cx={cell.x * pitch} cy={cell.y * pitch} r="4"/>
    }
  </g>
}

// What a link's wires are clicked by. If it has no symbol, the keyboard stops here instead.
view Halo(link: Link) {
  live has_symbol = placement.has_symbol(link)

  <path
    class="halo"
    class.marked={symbols.is_marked(:link(link.id))}
    d={@plan.legs(link.id).map(wire => paths.through(wire.cells)).join("")}
    role={if @has_symbol { "presentation" } else { "button" }}
    tabindex={if @has_symbol { none } else { 0 }}
    aria-label={if @has_symbol { none } else { link.name }}
    on.click={symbols.click_link(link.id)}
    on.keydown.enter={symbols.click_link(link.id)}
    on.keydown.space.prevent={symbols.click_link(link.id)}
  >
    <title>{link.name}</title>
  </path>
}

pub view Legend() {
  <ul class="legend" aria-label="Colors">
    <li class="driving">"Carries power"</li>
    <li class="holding">"Holds still"</li>
    <li class="idle">"No load"</li>
  </ul>
  if bench.hardware.links.any(link => link.ahead is not none) {
    <p class="legend">"A one-way points to the end that may run ahead."</p>
  }
}
