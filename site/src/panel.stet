// The controls beside the picture.
import icons { Icon }
import ./hanging { rail_end, rail_start }
import ./keys { Guide }
import ./pitch { Tuning }
import ./session
import ./setup { Pickup }
import ./slider { Slider }
import ./strumming

pub view Panel() {
  <div class="panel">
    <GuitarControls/>
    <AmpControls/>
    <Guide/>
  </div>
}

view GuitarControls() {
  <section aria-label="Guitar">
    <div class="actions">
      <button disabled={not session.is_playing} on.click={session.strike(:tap)}>
        <Icon name={icons.hand}/>
        "Tap"
      </button>
      <button disabled={not session.is_playing} on.click={strumming.strum()}>
        <Icon name={icons.guitar}/>
        "Strum"
      </button>
      <button on.click={session.shove()}><Icon name={icons.move_horizontal}/> "Swing"</button>
      <button aria-pressed={session.hanging.is_fan_on} on.click={session.toggle_fan()}>
        <Icon name={icons.fan}/>
        "Fan"
      </button>
    </div>
    <Slider
      label="Distance"
      shown="{session.hanging.hook.to_fixed(2)} m"
      range={(rail_start, rail_end)}
      step={0.01}
      amount={session.hanging.hook}
      on.slide={session.slide_to(value)}
    />
    <Slider
      label="Angle"
      shown={describe_angle(session.hanging.turn)}
      range={(-180.0, 180.0)}
      step={1.0}
      amount={session.hanging.turn}
      on.slide={session.turn_to(value)}
    />
    <Choices label="Tuning">
      for tuning in Tuning.all {
        <button aria-pressed={tuning == session.setup.tuning} on.click={session.set_tuning(tuning)}>
          {tuning.label}
        </button>
      }
    </Choices>
    <Choices label="Pickup">
      for pickup in Pickup.all {
        <button aria-pressed={pickup == session.setup.pickup} on.click={session.set_pickup(pickup)}>
          {pickup.label}
        </button>
      }
    </Choices>
  </section>
}

fn describe_angle(degrees: F64) -> Text {
  whole = degrees.round().to_int() else panic("an angle is a number")
  facing = match whole.abs() {
    0..=69 => "facing the amp"
    70..=110 => "edge on"
    else => "back to the amp"
  }

  "{whole}°, {facing}"
}

view AmpControls() {
  <section aria-label="Amplifier">
    <Slider
      label="Gain"
      shown={session.gain.to_fixed(1)}
      range={(0.0, 11.0)}
      step={0.1}
      amount={session.gain}
      on.slide={session.set_gain(value)}
    />
    <Slider
      label="Volume"
      shown="{session.volume}%"
      range={(0.0, 100.0)}
      step={1.0}
      amount={F64(session.volume)}
      on.slide={session.set_volume(value.round().to_int_clamped(0, 100))}
    />
    <p>"Gain feeds the strings. Volume is only what you hear."</p>
  </section>
}

view Choices(label: Str, children: view()) {
  <div class="choices">
    <span aria-hidden="true">{label}</span>
    <div class="segmented" role="group" aria-label={label}>children()</div>
  </div>
}
