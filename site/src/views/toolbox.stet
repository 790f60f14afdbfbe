// The tools for drawing a transmission.
import icons { Icon }
import ../bench
import ../rules/transmission { Kind }
import ../sketch
import ./symbols

pub view Toolbox() {
  <div class="toolbox">
    <div class="tools" role="group" aria-label="What to draw">
      for kind in Kind.all {
        <button aria-pressed={sketch.tool == kind} on.click={sketch.take_tool(kind)}>
          <svg viewBox="-26 4 52 56" aria-hidden="true">
            <path d={symbols.outline(kind, true, :to)}/>
          </svg>
          {kind.label}
        </button>
      }
    </div>
    <button on.click={bench.make(:add_gearset)}><Icon name={icons.plus}/>"Gearset"</button>
    <button data-tip="Something that turns but has no teeth" on.click={bench.make(:add_drum)}>
      <Icon name={icons.plus}/>"Drum"
    </button>
    <p class="hint" role="status">{hint()}</p>
  </div>
}

fn hint() -> Text {
  if sketch.picked is some(point) {
    return "Now click what {bench.unit.point_name(point)} joins. Escape cancels."
  }

  match sketch.tool {
    :shaft => "Drag between two things that always turn together, or click each."
    :clutch | :one_way => "Drag between the two things that it locks together, or click each."
    :brake | :band => "Click the member that it holds to the case."
  }
}
