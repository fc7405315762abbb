// The controls beside the picture.
import icons { Icon }
import ./hanging { rail_end, rail_start }
import ./keys { Guide }
import ./pitch { Tuning }
import ./power
import ./settings
import ./setup { Pickup }
import ./slider { Slider }
import ./strap
import ./striking
import ./strumming

pub view Panel() {
  <div class="panel">
    <GuitarControls/>
    <AmpControls/>
    <Guide/>
  </div>
}

view GuitarControls() {
  <section aria-label="Guitar">
    <div class="actions">
      <button disabled={not power.is_playing} on.click={striking.strike(:tap)}>
        <Icon name={icons.hand}/>
        "Tap"
      </button>
      <button disabled={not power.is_playing} on.click={strumming.strum()}>
        <Icon name={icons.guitar}/>
        "Strum"
      </button>
      <button on.click={strap.shove()}><Icon name={icons.move_horizontal}/> "Swing"</button>
      <button aria-pressed={strap.hanging.is_fan_on} on.click={strap.toggle_fan()}>
        <Icon name={icons.fan}/>
        "Fan"
      </button>
    </div>
    <Slider
      label="Distance"
      shown="{strap.hanging.hook.to_fixed(2)} m"
      range={(rail_start, rail_end)}
      step={0.01}
      amount={strap.hanging.hook}
      on.slide={strap.slide_to(value)}
    />
    <Slider
      label="Angle"
      shown={describe_angle(strap.hanging.turn)}
      range={(-180.0, 180.0)}
      step={1.0}
      amount={strap.hanging.turn}
      on.slide={strap.turn_to(value)}
    />
    <Choices label="Tuning">
      for tuning in Tuning.all {
        <button
          aria-pressed={tuning == settings.setup.tuning}
          on.click={settings.set_tuning(tuning)}
        >
          {tuning.label}
        </button>
      }
    </Choices>
    <Choices label="Pickup">
      for pickup in Pickup.all {
        <button
          aria-pressed={pickup == settings.setup.pickup}
          on.click={settings.set_pickup(pickup)}
        >
          {pickup.label}
        </button>
      }
    </Choices>
  </section>
}

fn describe_angle(degrees: F64) -> Text {
  whole = degrees.round().to_int() else panic("an angle is a number")
  facing = match whole.abs() {
    0..=69 => "facing the amp"
    70..=110 => "edge on"
    else => "back to the amp"
  }

  "{whole}°, {facing}"
}

view AmpControls() {
  <section aria-label="Amplifier">
    <Slider
      label="Gain"
      shown={settings.gain.to_fixed(1)}
      range={(0.0, 11.0)}
      step={0.1}
      amount={settings.gain}
      on.slide={settings.set_gain(value)}
    />
    <Slider
      label="Volume"
      shown="{settings.volume}%"
      range={(0.0, 100.0)}
      step={1.0}
      amount={F64(settings.volume)}
      on.slide={settings.set_volume(value.round().to_int_clamped(0, 100))}
    />
    <p>"Gain feeds the strings. Volume is only what you hear."</p>
  </section>
}

view Choices(label: Str, children: view()) {
  <div class="choices">
    <span aria-hidden="true">{label}</span>
    <div class="segmented" role="group" aria-label={label}>children()</div>
  </div>
}
