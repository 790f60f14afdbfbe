import extra/zoomable { Zoomable }
import widgets/dialog
import widgets/shortcuts { Command }
import widgets/tabs
import widgets/toasts
import widgets/tooltips
import ./bench
import ./hidden_jobs
import ./rules/jobs { Jobs }
import ./simulation
import ./sketch { Mode }
import ./views/chart { Chart }
import ./views/diagram { Diagram, Legend }
import ./views/direction_notice { DirectionNotice }
import ./views/gearsets { Gearsets }
import ./views/parts { Parts }
import ./views/road_test { RoadTest }
import ./views/shifter { Readout, Shifter }
import ./views/speeds { Speeds }
import ./views/toolbox { Toolbox }
import ./views/top_bar { TopBar }
import ./views/unreadable_notice { UnreadableNotice }
import ./views/what_if { WhatIf }

// No control, including one that's added later, deletes a job unless he has just agreed to it.
claim before Jobs.without_open(_) { dialog.confirm returned true }

task bring_back_hidden_jobs { hidden_jobs.bring_back() }

type Shortcut = undo | redo | cancel

// It isn't a const, since the proof of that claim gets stuck on a constant's `keys`.
live commands = [
  Command { id: Shortcut.undo, label: "Undo", keys: "mod+z" },
  Command { id: Shortcut.redo, label: "Redo", keys: "mod+shift+z" },
  Command { id: Shortcut.cancel, label: "Cancel", keys: "escape" },
]

fn run(shortcut: Shortcut) {
  match shortcut {
    :undo => bench.undo()
    :redo => bench.redo()
    :cancel => sketch.cancel()
  }
}

view Page() {
  var listener = shortcuts.Listener()

  <div
    class="app"
    on.keydown={if @listener.press(event, @commands) is some(shortcut) { run(shortcut) }}
  >
    <TopBar/>
    <UnreadableNotice/>
    <main class.paused={simulation.is_paused}>
      <section id="stage" class="stage dark" aria-label="Power flow">
        <Shifter>
          if sketch.is_drawing { <Toolbox/> } else { <WhatIf/> }
          <Zoomable label="Diagram" key={bench.position}>
            <div class="diagram-margin"><Diagram/></div>
          </Zoomable>
          <footer><Readout/><Legend/></footer>
          <Gearsets/>
        </Shifter>
      </section>
      <SidePanel/>
      <Chart/>
      <Speeds/>
    </main>
    <dialog.ConfirmDialog/>
    <toasts.ToastList/>
    <tooltips.Tooltips/>
  </div>
}

view SidePanel() {
  <aside class="panel">
    <tabs.Tabs
      id="modes"
      aria-label="What to do"
      items={Mode.all}
      selected={sketch.mode}
      on.select={sketch.switch_to(value)}
    >
      view label(mode) { {mode.label} }
    </tabs.Tabs>
    <tabs.Panel id="modes">
      <DirectionNotice/>
      if sketch.is_drawing { <Parts/> } else { <RoadTest/> }
    </tabs.Panel>
  </aside>
}
