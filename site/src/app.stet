import widgets/shortcuts { Command }
import widgets/toasts
import widgets/tooltips
import ./bench
import ./simulation
import ./views/chart { Chart }
import ./views/diagram { Diagram, Legend }
import ./views/gearsets { Gearsets }
import ./views/road_test { RoadTest }
import ./views/shifter { Readout, Shifter }
import ./views/speeds { Speeds }
import ./views/top_bar { TopBar }

type Shortcut = undo | redo

const commands = [
  Command { id: Shortcut.undo, label: "Undo", keys: "mod+z" },
  Command { id: Shortcut.redo, label: "Redo", keys: "mod+shift+z" },
]

fn run(shortcut: Shortcut) {
  match shortcut {
    :undo => bench.step_back()
    :redo => bench.step_forward()
  }
}

view Page() {
  var listener = shortcuts.Listener()

  <div
    class="app"
    on.keydown={if @listener.press(event, commands) is some(shortcut) { run(shortcut) }}
  >
    <TopBar/>
    if bench.is_unreadable {
      <p class="alert warning" role="alert">
        "What was saved in this browser couldn't be read, so this is an example."
      </p>
    }
    <main class.paused={simulation.is_paused}>
      <section class="stage dark" aria-label="Power flow">
        <Shifter>
          <Diagram/>
          <footer><Readout/><Legend/></footer>
        </Shifter>
      </section>
      <aside class="panel"><RoadTest/></aside>
      <Chart/>
      <div class="pair"><Gearsets/><Speeds/></div>
    </main>
    <toasts.ToastList/>
    <tooltips.Tooltips/>
  </div>
}
