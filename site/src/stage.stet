// The picture of the room, where the guitar hangs and its sound crosses to it.
import icons { Icon }
import ./air { speed_of_sound }
import ./animation
import ./bending
import ./guitar_picture { GuitarPicture }
import ./hands { Handle }
import ./hanging { rail_end, rail_start }
import ./player
import ./power
import ./reading { OvertoneReading }
import ./room_picture { Amplifier, Fan, Room }
import ./scene
import ./session
import ./settings
import ./strap
import ./striking
import ./tape { Tape }
import ./waves

const speaker_y = 322.0
const most_notes_drawn = 3

live guitar = scene.place(strap.pose, strap.hanging.hook_now)
live chord = session.reading.chord()
live loudness = @chord.sum(overtone => overtone.level).tanh()

pub view Stage() {
  <section class="stage" aria-label="The room">
    <svg
      viewBox="0 0 {scene.width} {scene.height}"
      role="img"
      aria-label="A guitar hanging in front of its amplifier"
      class.is-dragging={hands.is_dragging}
      on.pointermove={hands.drag(event)}
      on.pointerup={hands.release(event)}
      on.pointercancel={hands.cancel(event)}
      on.touchstart={hands.let_go_if_coasting(event.handle)}
      // A finger that has begun a drag can't go on to scroll.
      on.touchmove={if hands.is_dragging { event.prevent_default() }}
    >
      <Room/>
      for overtone in @chord[..min(@chord.size, most_notes_drawn)] key overtone.note.number {
        <Sound overtone={overtone}/>
      }
      <Amplifier
        is_on={power.is_on}
        gain={settings.gain}
        volume={settings.volume}
        loudness={@loudness}
      />
      <Lead/>
      <Fan spin={strap.hanging.fan_seconds}/>
      <TurningRing/>
      <Draggable handle={:body} class="guitar" transform={@guitar.transform()}>
        <ellipse class="grip" cy="-20" rx="62" ry="100"/>
        <GuitarPicture
          yaw={scene.yaw(strap.pose)}
          reading={session.reading}
          setup={settings.setup}
          bend={bending.bend}
        />
        if power.is_playing { <circle class="knock" key={striking.taps} r="60"/> }
      </Draggable>
      <Rail/>
      <Ruler/>
    </svg>
    <Tape/>
    <div class="caption">
      if power.is_on { <NowPlaying/> } else { <Welcome/> }
    </div>
  </section>
}

// Stet has an element follow a pointer beyond its edges only if it handles both of these events.
// The moves then bubble up to the picture, which does the dragging.
view Draggable(handle: Handle, children: view(), ...g) {
  <g ... on.pointerdown={hands.press(handle, event)} on.pointermove={}>children()</g>
}

view Welcome() {
  <p>"Dangle a guitar in front of its amp and let it howl, as quietly as you like."</p>
  <button class="primary" on.click={player.switch_on()}>
    <Icon name={icons.power}/>
    "Switch on"
  </button>
}

view NowPlaying() {
  if power.is_loading {
    <p class="howl is-quiet"><b>"Wait"</b> " The sound is loading."</p>
  } else if session.howl is some(howl) {
    <p class="howl" style.--hue={howl.note.hue()}>
      <b>{howl.note.name()}</b>
      " {howl.hertz.to_fixed(0)} Hz"
    </p>
  } else if @chord.first() is some(loudest) {
    <p class="howl is-quiet"><b>{loudest.note.name()}</b> " is fading"</p>
  } else {
    <p class="howl is-quiet"><b>"Hush"</b> " Too little is coming back."</p>
  }
}

// A note lights the room in its color. Its wave is drawn to scale, though far slower than life.
view Sound(overtone: OvertoneReading) {
  live strength = overtone.level.tanh()
  live wavelength = speed_of_sound / overtone.hertz * scene.units_per_meter
  live rise = @guitar.y - speaker_y
  live run = @guitar.x - scene.speaker_x
  live path = waves.ripple(@run, @wavelength, 46.0 * @strength, animation.seconds * 1.2)

  <g class="sound" style.--hue={overtone.note.hue()} opacity={@strength}>
    <radialGradient id="glow-{overtone.note.number}">
      <stop class="glow" stop-opacity="0.5"/>
      <stop class="glow" offset="0.5" stop-opacity="0.16"/>
      <stop class="glow" offset="1" stop-opacity="0"/>
    </radialGradient>
    <ellipse
      cx={@guitar.x - 40.0}
      cy="270"
      rx="420"
      ry="300"
      fill="url(#glow-{overtone.note.number})"
    />
    <g transform="matrix(1 {@rise / @run} 0 1 {scene.speaker_x} {speaker_y})">
      <path class="halo" d={@path}/>
      <path class="wave" d={@path}/>
    </g>
  </g>
}

// The cable from the guitar to the amplifier's input.
view Lead() {
  <path
    class="lead"
    d="M{@guitar.x - 4.0} {@guitar.y + 50.0}C{@guitar.x} 420 {@guitar.x - 70.0} 412 250 416S104 440 109 240"
  />
}

// The bead on the ring shows which way the guitar's strings are facing.
view TurningRing() {
  live angle = strap.pose.degrees.to_radians()

  <Draggable handle={:ring} class="ring" transform="translate({@guitar.x} 392)">
    <ellipse class="grip" rx="96" ry="34"/>
    <ellipse class="track" rx="66" ry="14"/>
    <text y="4">"‹ turn ›"</text>
    <circle class="bead" cx={-66.0 * @angle.cos()} cy={14.0 * @angle.sin()} r="7"/>
  </Draggable>
}

view Ruler() {
  live milliseconds = 1000.0 * strap.pose.distance / speed_of_sound

  <text class="ruler" x="150" y="446">
    "{strap.pose.distance.to_fixed(2)} m, so {@milliseconds.to_fixed(1)} ms late"
  </text>
}

view Rail() {
  <path
    class="rail"
    d="M{scene.x_of(rail_start) - 30.0} 0V{scene.rail_y}H{scene.x_of(rail_end) + 30.0}V0"
  />
  <Draggable
    handle={:hook}
    class="hook"
    transform="translate({scene.x_of(strap.hanging.hook_now)} {scene.rail_y})"
  >
    <circle class="grip" r="46"/>
    <rect x="-22" y="-11" width="44" height="22" rx="8"/>
    <path d="M-9-5l-5 5l5 5M9-5l5 5l-5 5"/>
  </Draggable>
}
