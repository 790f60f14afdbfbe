// The list of what's been drawn. The selected row opens, to be renamed, rewired, flagged or
// removed.
import icons { Icon }
import ../bench
import ../rules/editing { Item }
import ../rules/transmission { End, Kind, Link, Part, Point }
import ../saved_jobs
import ../sketch
import ../wording

pub view Parts() {
  live unit = bench.unit

  <label>
    "Transmission"
    <input key={saved_jobs.job_key} value={@unit.name} on.change={bench.make(:set_title(value))}/>
  </label>
  if @unit.elements().is_empty() { <FirstSteps/> }
  <h2>"Parts"</h2>
  <ul class="parts" tabindex="-1">
    for gearset in @unit.gearsets {
      <PartRow
        item={:gearset(gearset.id)}
        part={:gearset(gearset.id)}
        name={gearset.name}
        detail="Gearset, {gearset.teeth.sun} and {gearset.teeth.ring} teeth"
      />
    }
    for drum in @unit.drums {
      <PartRow item={:drum(drum.id)} part={none} name={drum.name} detail="Drum"/>
    }
    for link in @unit.links {
      <PartRow
        item={:link(link.id)}
        part={:link(link.id)}
        name={link.name}
        detail="{@unit.point_name(link.from)} to {@unit.point_name(link.to)}"
      >
        <Wiring link={link}/>
      </PartRow>
    }
  </ul>
}

view FirstSteps() {
  <ol class="first-steps">
    <li>
      "Draw a shaft from the input to a member of a gearset, and from another member to the output."
    </li>
    <li>"Add the clutches and brakes, and give each one-way its direction."</li>
    <li>"Tick what's applied in each gear, in the chart."</li>
  </ol>
}

// A drum has no `part`, since it can't fail.
view PartRow(item: Item, part: Part?, name: Str, detail: Str, children: view()) {
  live is_open = sketch.selected == item
  live is_weak = part is some(it) and bench.unit.is_weak_spot(it)

  <li>
    <button
      class="plain"
      aria-label="Edit {name}"
      aria-description={if @is_weak { "Weak spot" } else { none }}
      aria-expanded={@is_open}
      on.click={sketch.select(if @is_open { none } else { item })}
    >
      <strong>{name}</strong>
      if @is_weak { <span class="badge primary weak-spot">"Weak spot"</span> }
      <small class="muted">{detail}</small>
    </button>
    if @is_open {
      <div class="part-fields" key={saved_jobs.job_key}>
        <label>"Name"<input value={name} on.change={bench.make(:rename(item, value))}/></label>
        children()
        if part is some(it) {
          <label class="flag">
            <input type="checkbox" checked={@is_weak} on.change={bench.make(:flag(it, checked))}/>
            "Weak spot"
          </label>
        }
        <button class="ghost small danger" on.click={remove(item)}>
          <Icon name={icons.trash_2}/>"Remove"
        </button>
      </div>
    }
  </li>
}

fn remove(item: Item) {
  bench.make(:remove(item))
  sketch.select(none)
}

view Wiring(link: Link) {
  // A clutch joins two things that turn, while a brake or a band ends at the case.
  live kinds = Kind.all.filter(kind => if link.to == :case {
    kind != :clutch
  } else {
    kind is not :brake | :band
  })

  <label>
    "Kind"
    <select value={link.kind} on.change={bench.make(:rewire(link.id, value, link.from, link.to))}>
      for kind in @kinds { <option value={kind.name}>{kind.label}</option> }
    </select>
  </label>
  <PointField
    label="From"
    point={link.from}
    on.choose={bench.make(:rewire(link.id, link.kind, value, link.to))}
  />
  <PointField
    label="To"
    point={link.to}
    on.choose={bench.make(:rewire(link.id, link.kind, link.from, value))}
  />
  if link.kind == :one_way { <DirectionField link={link}/> }
}

view DirectionField(link: Link) {
  live chosen: Text = link.ahead?.name else "none"

  <label class="direction">
    "Direction"
    <select
      id="direction"
      value={@chosen}
      on.change={bench.make(:set_direction(link.id, End.from_name(value)))}
    >
      <option value="none">"No direction"</option>
      for end in End.all {
        <option value={end.name}>{wording.direction(bench.unit, link, end)}</option>
      }
    </select>
  </label>
}

view PointField(label: Str, point: Point, on.choose: Point) {
  live points = bench.unit.turning_points() + [:case]
  live chosen: Int = @points.find(point) else panic("a link has no loose end")

  <label>
    {label}
    <select value={@chosen} on.change={on.choose(@points[value])}>
      for at, option in @points key at {
        <option value="{at}">{bench.unit.point_name(option)}</option>
      }
    </select>
  </label>
}
