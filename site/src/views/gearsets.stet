// A card for each gearset, where its teeth are entered.
import ../bench
import ../rules/transmission { Gearset, Teeth, ToothCount, max_teeth, min_teeth }
import ../saved_jobs
import ./turning_gears { TurningGears }

pub view Gearsets() {
  <div class="gearsets" key={saved_jobs.job_key}>
    for gearset in bench.unit.gearsets {
      <div class="gearset">
        <TurningGears gearset={gearset}/>
        <div>
          <h2>"{gearset.name} teeth"</h2>
          <TeethFields gearset={gearset}/>
          <select
            aria-label="{gearset.name} planets"
            value={gearset.planets}
            on.change={bench.make(:set_planets(gearset.id, value))}
          >
            <option value="single">"Single planets"</option>
            <option value="double">"Double planets"</option>
          </select>
        </div>
      </div>
    }
  </div>
}

fn teeth_from(sun: Int?, ring: Int?) -> Teeth? {
  (inner, outer) = (try ToothCount.of(try sun), try ToothCount.of(try ring))
  if inner < outer { Teeth { sun: inner, ring: outer } } else { none }
}

// The fields keep what's typed until the two counts make sense together, so that either one can be
// changed first.
view TeethFields(gearset: Gearset) {
  var sun: Int? = gearset.teeth.sun
  var ring: Int? = gearset.teeth.ring
  var is_refused = false
  live saved = gearset.teeth

  task follow_undo {
    restart on @saved

    (@sun, @ring, @is_refused) = (@saved.sun, @saved.ring, false)
  }

  fn commit() {
    typed = teeth_from(@sun, @ring)
    @is_refused = typed is none
    if typed is some(teeth) { bench.make(:set_teeth(gearset.id, teeth)) }
  }

  <div class="teeth">
    <label>
      "Sun"
      <input
        type="number"
        aria-label="{gearset.name} sun teeth"
        value={edit @sun}
        on.change={commit()}
      />
    </label>
    <label>
      "Ring"
      <input
        type="number"
        aria-label="{gearset.name} ring teeth"
        value={edit @ring}
        on.change={commit()}
      />
    </label>
  </div>
  if @is_refused {
    <small class="danger" role="alert">
      "Each needs {min_teeth} to {max_teeth} teeth, and the ring needs more than the sun. "
      "Still using {@saved.sun} and {@saved.ring}."
    </small>
  }
}
