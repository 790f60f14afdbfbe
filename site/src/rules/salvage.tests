import ./examples

const three = examples.all()[..3]

test "wherever the text is cut off, the jobs before the cut open, and all of it is kept" {
  // These names look like the start and the end of a job.
  units =
    [`{"name":"Van"}`, `Taxi\`, `],"open":0}é`].map(name => Transmission { ..jobs.blank(), name })
  text = json.encode(Jobs { units, open: 1 })
  for size in 0..text.size {
    cut_off = text.first_bytes(size)
    found = of(cut_off)
    expect found.units == units.filter(unit => cut_off.contains(json.encode(unit)))
    expect found.unreadable.map(it => it.text) == [cut_off]
  }
}

test "a stray character costs only the job that it's in" (place: u16, stray: Char) {
  text = json.encode(Jobs { units: three, open: 2 })
  at = place % text.size
  damaged = "{text[..at]}{stray}{text[at..]}"
  found = of(damaged)
  expect three.all(unit => found.units.has(unit) or not damaged.contains(json.encode(unit)))
  expect found.units.size == 3 or not found.unreadable.is_empty()
}

test "anything in the list that isn't a job is counted, even if it's there twice" {
  van = json.encode(examples.simpson())
  found = of(json.pretty("\{\"open\":2,\"units\":[null,null,{van},7]}"))
  expect found.units == [examples.simpson()] and found.open == 0
  expect found.unreadable
    == ["null", "null", "7"].map(text => Unreadable { text, extent: :one_job })
}

test "damage to which job is open hides none" {
  found =
    of("\{\"units\":{json.encode(three)}{each("", `,"open":3`, `,"open":-1`, `,"open":"x"`)}}")
  expect found.units == three and found.open == 0 and found.unreadable.is_empty()
}

test "a job that needs tidying opens beside a damaged one" {
  found = of(`{"units":[{},{"name":" Van","gearsets":[],"color":"red"}],"open":1}`)
  expect found.units == [Transmission { name: "Van", gearsets: [] }] and found.unreadable.size == 1
}

test "text that the jobs still carry isn't dropped at later damage" {
  earlier = Unreadable { text: "Taxi", extent: :one_job }
  text = json.encode(Jobs { units: three, open: 0, unreadable: [earlier] })
  found = of(text.replace(`"ring":62`, `"ring":5`))
  expect found.units == three[1..] and found.unreadable.size == 2 and found.unreadable[0] == earlier
}
