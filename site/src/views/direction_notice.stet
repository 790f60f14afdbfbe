// Points out the one-ways that have no direction, and leads to where it's chosen.
import ../bench
import ../rules/transmission { Link }
import ../sketch
import ../wording
import ../rules/editing

pub view DirectionNotice() {
  live links = bench.unit.undirected_one_ways()

  if @links.is_empty() { return }
  <div class="undirected">
    <p>{wording.no_direction(@links)}</p>
    for link in @links {
      if sketch.selected != editing.Item.link(link.id) {
        <button class="link" on.click={open(link)}>"Give {link.name} a direction"</button>
      }
    }
  </div>
}

fn open(link: Link) {
  sketch.switch_to(:draw)
  sketch.select(:link(link.id))
  Window.focus("direction")
}
