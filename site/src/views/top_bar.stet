import icons { Icon }
import uploads
import widgets/menus
import ../bench
import ../deleting
import ../history
import ../job_files
import ../rules/examples
import ../rules/jobs
import ../simulation
import ../sketch

const starting_points = examples.all()

pub view TopBar() {
  <header class="top-bar">
    <h1><Icon name={icons.cog}/>"Power Flow"</h1>
    <JobMenu/>
    <NewMenu/>
    <p class="tagline muted">"Find a suspect before you open the transmission."</p>
    <div class="row end">
      <uploads.FileButton
        class="ghost icon"
        aria-label="Open a file"
        data-tip="Open a file"
        accept=".json"
        on.files={for file in value { job_files.open(file) }}
      >
        <Icon name={icons.folder_open}/>
      </uploads.FileButton>
      <button
        class="ghost icon"
        aria-label="Save to a file"
        data-tip="Save to a file"
        on.click={job_files.download()}
      >
        <Icon name={icons.download}/>
      </button>
      <button
        class="ghost icon"
        aria-label="Pause the animation"
        data-tip="Pause the animation"
        aria-pressed={simulation.is_paused}
        on.click={simulation.toggle_pause()}
      >
        <Icon name={icons.pause}/>
      </button>
      <button
        class="ghost icon"
        aria-label="Undo"
        data-tip="Undo"
        disabled={not history.can_undo}
        on.click={bench.undo()}
      >
        <Icon name={icons.undo_2}/>
      </button>
      <button
        class="ghost icon"
        aria-label="Redo"
        data-tip="Redo"
        disabled={not history.can_redo}
        on.click={bench.redo()}
      >
        <Icon name={icons.redo_2}/>
      </button>
    </div>
  </header>
}

view JobMenu() {
  <menus.Menu class="job-menu" popup_label="Your transmissions">
    view label() {
      <span>{bench.unit.name}</span><Icon name={icons.chevron_down}/>
    }
    for at, name in bench.names key at {
      <menus.RadioItem checked={at == bench.position} on.click={bench.open(at)}>
        {name}
      </menus.RadioItem>
    }
    <hr/>
    <menus.MenuItem class="danger" on.click={deleting.ask_and_delete()}>
      <Icon name={icons.trash_2}/>"Delete this transmission"
    </menus.MenuItem>
  </menus.Menu>
}

fn start_drawing() {
  bench.add(jobs.blank())
  sketch.switch_to(:draw)
}

view NewMenu() {
  <menus.Menu class="ghost">
    view label() { <Icon name={icons.plus}/>"New" }
    <menus.MenuItem on.click={start_drawing()}>"Blank drawing"</menus.MenuItem>
    <hr/>
    for example in starting_points key example.name {
      <menus.MenuItem on.click={bench.add(example)}>{example.name}</menus.MenuItem>
    }
  </menus.Menu>
}
