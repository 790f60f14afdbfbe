// A gearset as it's seen from the front, with every tooth in mesh. Angles are in turns, and lengths
// are such that a wheel's radius is its number of teeth.
import math { tau }
import ../rules/transmission { Gearset }

// `phase` is the direction in which one of its teeth points.
pub data Wheel { x: F64 = 0.0, y: F64 = 0.0, radius: F64, teeth: Int, phase: F64 = 0.0 }

// `spin` is its speed on its pin, as a multiple of the sun's speed relative to the carrier.
pub data Planet { wheel: Wheel, spin: F64 }

// `ring` is the hole in the ring gear, so its teeth are that gear's gaps.
pub data EndView { sun: Wheel, planets: List<Planet>, ring: Wheel }

pub fn of(gearset: Gearset) -> EndView {
  sun = Wheel { radius: F64(gearset.teeth.sun), teeth: gearset.teeth.sun }
  ring = Wheel { radius: F64(gearset.teeth.ring), teeth: gearset.teeth.ring }
  planets = stations(gearset).flat_map(angle => match gearset.planets {
    :single => single_planet(sun, ring, angle)
    :double => double_planet(sun, ring, angle)
  })

  outer = planets[planets.size - 1].wheel
  contact = direction(ring, outer)
  phase = contact - (contact - outer.phase) * F64(outer.teeth) / F64(ring.teeth)
  EndView { sun, planets, ring: Wheel { ..ring, phase } }
}

// A planet meshes with both the sun and the ring only at certain angles, so these are the nearest
// to an even spacing.
fn stations(gearset: Gearset) -> List<F64> {
  (sun, ring) = (gearset.teeth.sun, gearset.teeth.ring)
  steps = F64(if gearset.planets == :single { ring + sun } else { ring - sun })
  count = if ring > 6 * sun {
    2
  } else if gearset.planets == :double or ring > 4 * sun {
    3
  } else {
    4
  }

  List.filled_by(count, at => (steps * F64(at) / F64(count)).round() / steps)
}

fn single_planet(sun: Wheel, ring: Wheel, angle: F64) -> List<Planet> {
  radius = (ring.radius - sun.radius) / 2.0
  wheel = meshed_with(sun, radius, sun.radius + radius, angle)
  [Planet { wheel, spin: -F64(sun.teeth) / F64(wheel.teeth) }]
}

fn double_planet(sun: Wheel, ring: Wheel, angle: F64) -> List<Planet> {
  radius = (ring.radius - sun.radius) * 0.32
  (near, far) = (sun.radius + radius, ring.radius - radius)

  // The two pins are a planet's diameter apart, so the law of cosines gives the angle between them.
  lead = ((near * near + far * far - 4.0 * radius * radius) / (2.0 * near * far)).acos() / tau
  inner = meshed_with(sun, radius, near, angle)
  outer = meshed_with(inner, radius, far, angle + lead)
  spin = F64(sun.teeth) / F64(inner.teeth)
  [Planet { wheel: inner, spin: -spin }, Planet { wheel: outer, spin }]
}

// A wheel at this distance and angle from the center, with a gap where `other` has a tooth.
fn meshed_with(other: Wheel, radius: F64, distance: F64, angle: F64) -> Wheel {
  (x, y) = polar(distance, angle)
  wheel = Wheel { x, y, radius, teeth: radius.round().to_int_clamped(1, transmission.max_teeth) }
  contact = direction(other, wheel)
  teeth_past = (contact - other.phase) * F64(other.teeth)
  Wheel { ..wheel, phase: contact + 0.5 - (0.5 - teeth_past) / F64(wheel.teeth) }
}

fn direction(from: Wheel, to: Wheel) -> F64 { (to.y - from.y).atan2(to.x - from.x) / tau }

fn polar(distance: F64, angle: F64) -> (F64, F64) {
  (distance * (angle * tau).cos(), distance * (angle * tau).sin())
}

// Each corner's place along the pitch circle, in teeth, and its height above that.
const tooth_corners = [(-0.36, -2.2), (-0.11, 2.0), (0.11, 2.0), (0.36, -2.2)]

// An SVG path around the wheel's own center.
pub fn Wheel.outline(self) -> Text {
  var corners = List<Text>()
  for tooth in 0..@teeth {
    for (along, height) in tooth_corners {
      (x, y) = polar(@radius + height, @phase + (F64(tooth) + along) / F64(@teeth))
      corners.push("{x.to_fixed(1)} {y.to_fixed(1)}")
    }
  }

  "M{corners.join("L")}Z"
}
