// The three numbers of an aim.
import icons { Icon }
import ../rules/aim { Aim }
import ../state/aiming
import ../words
import ./slider { Slider }

pub view AimControls() {
  live ball = aiming.current

  <div class="aim">
    <Setting
      name="Tee"
      shown="{@ball.tee} yd"
      number={@ball.tee}
      least={aim.leftmost_tee}
      most={aim.rightmost_tee}
      less="Move the tee left"
      more="Move the tee right"
      on.step={aiming.step(:tee(value))}
      on.set={aiming.set(Aim { ..@ball, tee: value })}
    />
    <Setting
      name="Angle"
      shown={words.angle(@ball.angle)}
      number={@ball.angle}
      least={-aim.widest_angle}
      most={aim.widest_angle}
      less="Turn left"
      more="Turn right"
      on.step={aiming.step(:angle(value))}
      on.set={aiming.set(Aim { ..@ball, angle: value })}
    />
    <Setting
      name="Speed"
      shown="{@ball.speed} yd/s"
      number={@ball.speed}
      least={aim.slowest}
      most={aim.fastest}
      less="Slower"
      more="Faster"
      on.step={aiming.step(:speed(value))}
      on.set={aiming.set(Aim { ..@ball, speed: value })}
    />
  </div>
}

// A slider may have fewer pixels than numbers, so its buttons reach the ones in between.
view Setting(
  name: Str,
  shown: Str,
  number: Int,
  least: Int,
  most: Int,
  less: Str,
  more: Str,
  on.step: Int,
  on.set: Int,
) {
  <div class="setting">
    <p>"{name} " <b>{shown}</b></p>
    <button class="icon" aria-label={less} on.click={on.step(-1)}>
      <Icon name={icons.minus}/>
    </button>
    <Slider
      aria-label={name}
      aria-valuetext={shown}
      min={least}
      max={most}
      number={F64(number)}
      on.set={on.set(value.to_int() else return)}
      on.keydown={if event.key.starts_with("Arrow") { event.stop_propagation() }}
    />
    <button class="icon" aria-label={more} on.click={on.step(1)}><Icon name={icons.plus}/></button>
  </div>
}
