// Every member's speed in the gear that's shown.
import fields
import extra/data_table
import ../bench
import ../rules/fraction { Fraction }
import ../simulation
import ../wording

type Rpm = Int where 0 <= it <= 99_999, "Enter a speed from 0 to 99,999."

data SpeedRow { position: Int, name: Text }
SpeedRow is fields.Fields

var input_rpm: Rpm? = 2000

pub view Speeds() {
  live speeds = simulation.power.speeds
  live rows = List.filled_by(@speeds.size, position => SpeedRow {
    position,
    name: bench.unit.point_name(@speeds[position].point),
  })

  live fastest = @speeds.filter_map(it => it.share?.abs().to_float()).max() else 1.0
  live columns = [
    data_table.column("name", "Member", sortable: false),
    data_table.column("share", "Turns per input turn", numeric: true, has_data: false),
    data_table.column("rpm", "rpm", numeric: true, has_data: false),
    data_table.column("bar", "Backward · Forward", has_data: false),
  ]
  live table = data_table.table(@rows, row => "{row.position}", @columns)

  <section class="panel speeds">
    <header>
      <h2>
        "Speeds in {simulation.gear.name}"
        if not simulation.failed.is_empty() {
          ", with {wording.part_names(bench.unit, simulation.failed)} failed"
        }
      </h2>
      <label>"Input rpm"<input type="number" min="0" step="any" value={edit @input_rpm}/></label>
    </header>
    <data_table.Table table={@table} label="Speeds" cards={false}>
      view cell(row, field) {
        speed = @speeds.get(row.position) else return
        match (field, speed.share) {
          ("name", _) => "{row.name}"
          ("share", none) => <span class="muted">
            if simulation.verdict == :input_locked { "not driven" } else { "free" }
          </span>
          ("share", some(share)) => if share.is_zero() {
            <span class="held">"held"</span>
          } else {
            "{share}"
          }
          ("rpm", some(share)) => if @input_rpm is some(rpm) { {share.to_fixed(0, times: rpm)} }
          ("bar", some(share)) => <Bar share={share} fastest={@fastest}/>
          else => {}
        }
      }
    </data_table.Table>
  </section>
}

view Bar(share: Fraction, fastest: F64) {
  <div class="speed-bar" class.backward={share.top < 0}>
    <div style.width="{(share.abs().to_float() / fastest * 50.0).round()}%"></div>
  </div>
}
