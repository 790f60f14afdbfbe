// Sorts saved text into the jobs that are sound and the text that can't be read.
import json
import ./jobs { Jobs, Unreadable, read_job }
import ./transmission { Transmission }
import ./well_formed { is_well_formed }

// There may be no sound job, and then `open` is 0.
pub data Salvage { units: List<Transmission>, open: Size, unreadable: List<Unreadable> }
  where open < max(units.size, 1)

pub fn of(text: Str) -> Salvage {
  claim every unit in result.units { is_well_formed(unit) }

  // If the jobs can be read all together, nothing is set aside or moved.
  claim if Jobs.read(text) is some(jobs) {
    result.units == jobs.units and result.open == jobs.open and result.unreadable == jobs.unreadable
  }

  if Jobs.read(text) is some(jobs) {
    return Salvage { units: jobs.units, open: jobs.open, unreadable: jobs.unreadable }
  }

  of_list(text) catch _ { of_broken(text) }
}

pub fn Salvage.jobs(self, example: Transmission) -> Jobs {
  Jobs {
    units: if @units.is_empty() { [example] } else { @units },
    open: @open,
    unreadable: @unreadable,
  }
}

// Fails unless the text is JSON that lists some jobs.
fn of_list(text: Str) -> Salvage {
  doc = json.parse(text)
  texts = doc.at("units").list(min_items: 1, item => Text(item.raw().text()))
  earlier = doc.at("unread").opt_list(item => item.decode<Unreadable>()) else []
  found = sorted_out(texts, doc.at("open").as_int())
  Salvage { ..found, unreadable: earlier + found.unreadable }
}

// The page begins each job like this, and nothing else. In a name, the quotes would be escaped.
const job_start = `{"name":`

// Text that's cut off, or has a stray character, may still have whole jobs in it. There's no
// knowing what else it held, so all of it is kept.
fn of_broken(text: Str) -> Salvage {
  texts = text.split_text(job_start)[1..].map(rest => first_value("{job_start}{rest}"))
  open = text.cut_last_text(`"open":`).1?.cut_in(ascii_set(",}")).0.to_int()
  found = sorted_out(texts, open)
  extent = if found.units.is_empty() { jobs.Extent.all } else { :at_least(found.unreadable.size) }
  Salvage { ..found, unreadable: [Unreadable { text, extent }] }
}

// If the text begins with a whole JSON value, the first error is just after that.
fn first_value(text: Str) -> Text {
  text.first_bytes(json.find_error(text, false)?.offset else text.size)
}

fn sorted_out(texts: [Text], open: Int?) -> Salvage {
  // Every sound job is kept, in its order, and so is the text of every other.
  claim result.units == texts.filter_map(text => read_job(text))
  claim result.unreadable.map(it => it.text) == texts.filter(text => read_job(text) is none)
  claim every it in result.unreadable { it.extent == :one_job }

  // The job that was open stays open if it's sound, and otherwise the first one opens.
  claim if texts.get(open else -1).map(text => read_job(text)) is some(some(unit)) {
    result.units.get(result.open) == unit
  } else {
    result.open == 0
  }

  var units = List<Transmission>(), unreadable = List<Unreadable>(), still_open: Size = 0
  for at, text in texts {
    if read_job(text) is some(unit) {
      if at == open { still_open = units.size }
      units.push(unit)
    } else {
      unreadable.push(Unreadable { text, extent: :one_job })
    }
  }

  Salvage { units, open: still_open, unreadable }
}
