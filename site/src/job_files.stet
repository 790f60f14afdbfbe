// Moves a transmission to and from a file, so that it can be kept or passed on.
import browser
import json
import widgets/toasts
import ./bench
import ./rules/transmission { Transmission }
import ./rules/well_formed { is_well_formed }

pub fn download() {
  Files.download(File([json.encode(bench.unit)], "{bench.unit.name}.json"))
}

pub action open(file: File) {
  queue if running

  text = (await Files.read_text(file)) else ""
  if json.try_decode<Transmission>(text) is some(unit) and is_well_formed(unit) {
    bench.add(unit)
  } else {
    toasts.show("That file isn't a transmission that was saved from this page.", kind: :error)
  }
}
