// The apply chart, which has a row for each gear and a column for each clutch or brake.
import fields
import icons { Icon }
import extra/data_table { Column }
import widgets/menus
import ../bench
import ../rules/braking
import ../rules/motion
import ../rules/torque
import ../rules/transmission { Gear, GearId, Link }
import ../saved_jobs
import ../simulation
import ../wording

data ChartRow { id: GearId, name: Text }
ChartRow is fields.Fields

// This leaves out the names and the marks, so that changing one doesn't solve every gear again.
live ticked =
  bench.unit.gears.map(gear => Gear { ..gear, name: "", mark: :untested, braking: :untested })

live loads = Map.of(@ticked, gear => (gear.id, torque.loads(bench.hardware, gear, [])))

fn field_for(link: Link) -> Text { "link{link.id}" }

fn columns_for(elements: [Link], shows_braking: Bool) -> List<Column> {
  var columns: List<Column> = [data_table.column("name", "Gear", sortable: false)]
  for link in elements {
    columns.push(data_table.column(field_for(link), link.name, cell_class: "tick", has_data: false))
  }

  if shows_braking {
    columns.push(
      data_table.column("braking", "Engine braking", cell_class: "tick", has_data: false)
    )
  }

  columns.push(data_table.column("ratio", "Ratio", numeric: true, has_data: false))
  columns.push(data_table.actions_column("Move or remove"))
  columns
}

pub view Chart() {
  live rows = bench.unit.gears.map(gear => ChartRow { id: gear.id, name: gear.name })
  live columns = columns_for(bench.unit.elements(), braking.is_known(bench.unit))
  live table = data_table.table(@rows, row => "{row.id}", @columns)

  <section class="panel chart">
    <header>
      <hgroup>
        <h2>"Apply chart"</h2>
        if bench.unit.elements().is_empty() {
          <p>"Draw a clutch or a brake, and it gets a column here."</p>
        } else {
          <p>
            "Tick what's applied in each gear."
            if bench.unit.links.any(link => link.ahead is not none) {
              " A dot shows where a one-way carries the load, or could share it."
            }
            if not bench.unit.undirected_one_ways().is_empty() {
              " Tick a one-way that has no direction only where it holds."
            }
          </p>
        }
      </hgroup>
      <button class="small" on.click={bench.make(:add_gear)}>
        <Icon name={icons.plus}/>"Add gear"
      </button>
    </header>
    <data_table.Table
      table={@table}
      label="Apply chart"
      empty="There are no gears yet."
      cards={false}
      class="pin-first"
    >
      view cell(row, field) {
        gear = bench.unit.gear(row.id) else return
        match field {
          "name" => <GearName gear={gear}/>
          "braking" => <Braking gear={gear}/>
          "ratio" => <Ratio gear={gear}/>
          "actions" => <GearMenu gear={gear}/>
          else => if bench.unit.links.first_where(it => field_for(it) == field) is some(link) {
            if link.takes_ticks() {
              <Tick gear={gear} link={link}/>
            } else {
              <Dot gear={gear} link={link}/>
            }
          }
        }
      }
    </data_table.Table>
  </section>
}

view GearName(gear: Gear) {
  <input
    key={saved_jobs.job_key}
    class="gear-name"
    class.shown={gear.id == simulation.gear.id}
    aria-label="Name of {gear.name}"
    value={gear.name}
    on.focus={simulation.shift_to(gear.id)}
    on.change={bench.make(:rename(:gear(gear.id), value))}
  />
}

view Tick(gear: Gear, link: Link) {
  <input
    type="checkbox"
    aria-label="{link.name} in {gear.name}"
    checked={gear.engages(link)}
    on.change={
      bench.make(:apply(gear.id, link.id, checked))
      simulation.shift_to(gear.id)
    }
  />
}

view Dot(gear: Gear, link: Link) {
  if @loads.get(gear.id)?.any(load => load.part == :link(link.id)) == true {
    <span class="dot" role="img" aria-label="{link.name} is loaded in {gear.name}"></span>
  }
}

view Braking(gear: Gear) {
  if braking.is_present(bench.unit, gear) {
    <strong class="braking">"Yes"</strong>
  } else if motion.is_forward(bench.unit, gear) {
    <span class="braking muted">"No"</span>
  }
}

view Ratio(gear: Gear) {
  verdict = motion.verdict(bench.unit, gear, [])

  if verdict is :ratio(ratio) {
    <span class="ratio">
      <strong>"{ratio}"</strong>" "<span class="muted">{ratio.to_fixed(3)}</span>
    </span>
  } else {
    <span
      class="ratio badge"
      class.danger={verdict == :input_locked}
      data-tip={wording.explanation(verdict)}
    >
      {wording.headline(verdict)}
    </span>
  }
}

view GearMenu(gear: Gear) {
  <menus.Menu class="ghost icon small" aria-label="Move or remove {gear.name}">
    view label() { <Icon name={icons.ellipsis}/> }
    <menus.MenuItem
      disabled={bench.unit.gears.first() == gear}
      on.click={bench.make(:move_gear(gear.id, -1))}
    >
      "Move up"
    </menus.MenuItem>
    <menus.MenuItem
      disabled={bench.unit.gears.last() == gear}
      on.click={bench.make(:move_gear(gear.id, 1))}
    >
      "Move down"
    </menus.MenuItem>
    <menus.MenuItem class="danger" on.click={bench.make(:remove(:gear(gear.id)))}>
      "Remove gear"
    </menus.MenuItem>
  </menus.Menu>
}
