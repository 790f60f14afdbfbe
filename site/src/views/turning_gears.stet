// A gearset that turns at its solved speeds, in slow motion.
import ../drawing/end_view
import ../rules/transmission { Gearset, Member }
import ../simulation

const seconds_per_input_turn = 10.0

pub view TurningGears(gearset: Gearset) {
  live shape = end_view.of(gearset)
  live rim = @shape.ring.radius * 1.12 + 3.0
  live known = Member.all.filter_map(member => simulation.power.speed(:member(gearset.id, member)))

  // A gearset with a free member stands still, since any speed for that would be made up.
  live is_settled = @known.size == Member.all.size

  fn speed(member: Member) -> F64 {
    if @is_settled { @known[Int(member)].to_float() } else { 0.0 }
  }

  fn duty(member: Member) -> Literal {
    simulation.power.duty(:gearset(gearset.id), :member(gearset.id, member)).name
  }

  // The key starts all of the animations afresh together, which keeps the teeth in mesh.
  <svg
    class="turning-gears"
    class.unsettled={not @is_settled}
    key="{@known} {gearset.teeth} {gearset.planets}"
    viewBox="{-@rim} {-@rim} {2.0 * @rim} {2.0 * @rim}"
    role="img"
    aria-label="{gearset.name} gearset, from the front"
  >
    <Spin name="ring" speed={speed(:ring)}>
      <circle class={duty(:ring)} r={@rim}/>
      <path class="hole" d={@shape.ring.outline()}/>
      <circle class="hole" cx={(@rim + @shape.ring.radius) / 2.0 + 1.0} r={@rim / 32.0}/>
    </Spin>
    <Spin name="sun" speed={speed(:sun)}>
      <path class={duty(:sun)} d={@shape.sun.outline()}/>
      <circle class="hole" r={@shape.sun.radius * 0.35}/>
      <circle class="hole" cx={@shape.sun.radius * 0.62} r={@rim / 32.0}/>
    </Spin>
    <Spin name="carrier" speed={speed(:carrier)}>
      for at, planet in @shape.planets key at {
        <g transform="translate({planet.wheel.x} {planet.wheel.y})">
          <Spin name="planet" speed={planet.spin * (speed(:sun) - speed(:carrier))}>
            <path d={planet.wheel.outline()}/>
          </Spin>
        </g>
      }
      <g class={duty(:carrier)}>
        <polygon
          stroke-width={@rim / 20.0}
          points={@shape.planets.map(it => "{it.wheel.x},{it.wheel.y}").join(" ")}
        />
        for at, planet in @shape.planets key at {
          <circle cx={planet.wheel.x} cy={planet.wheel.y} r={planet.wheel.radius * 0.35}/>
        }
      </g>
    </Spin>
  </svg>
}

view Spin(name: Literal, speed: F64, children: view()) {
  seconds = if speed == 0.0 { 0.0 } else { seconds_per_input_turn / speed.abs() }

  <g class="spin {name}" class.backward={speed < 0.0} style.animation-duration="{seconds}s">
    children()
  </g>
}
