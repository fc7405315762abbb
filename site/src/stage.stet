// The picture of the room, where the guitar hangs and its sound crosses to it.
import icons { Icon }
import ./air { speed_of_sound }
import ./guitar_picture { GuitarPicture }
import ./hanging { rail_end, rail_start }
import ./player
import ./reading { OvertoneReading }
import ./room_picture { Amplifier, Fan, Room }
import ./scene
import ./session
import ./waves

const speaker_y = 322.0
const most_notes_drawn = 3

live guitar = scene.place(session.pose, session.hanging.hook_now)
live chord = session.reading.chord()
live loudness = @chord.sum(overtone => overtone.level).tanh()

pub view Stage() {
  <section class="stage" aria-label="The room">
    <svg
      viewBox="0 0 {scene.width} {scene.height}"
      role="img"
      aria-label="A guitar hanging in front of its amplifier"
    >
      <Room/>
      for overtone in @chord[..min(@chord.size, most_notes_drawn)] key overtone.note.number {
        <Sound overtone={overtone}/>
      }
      <Amplifier is_on={session.is_on} gain={session.gain} loudness={@loudness}/>
      <Lead/>
      <Fan spin={session.hanging.fan_seconds}/>
      <ellipse cx={@guitar.x} cy="404" rx="58" ry="7" fill="#0005"/>
      <g class="guitar" transform={@guitar.transform()}>
        <GuitarPicture
          yaw={scene.yaw(session.pose)}
          reading={session.reading}
          pickup={session.setup.pickup}
        />
      </g>
      <Rail/>
      <Ruler/>
    </svg>
    <div class="caption">
      if session.is_on { <NowPlaying/> } else { <Welcome/> }
    </div>
  </section>
}

view Welcome() {
  <p>"Dangle a guitar in front of its amp and let it howl, as quietly as you like."</p>
  <button class="primary" on.click={player.switch_on()}>
    <Icon name={icons.power}/>
    "Switch on"
  </button>
}

view NowPlaying() {
  if session.howl is some(howl) {
    <p class="howl" style.--hue={howl.note.hue()}>
      <b>{howl.note.name()}</b>
      " {howl.hertz.to_fixed(0)} Hz"
    </p>
  } else if @chord.first() is some(loudest) {
    <p class="howl is-quiet"><b>{loudest.note.name()}</b> " is fading"</p>
  } else {
    <p class="howl is-quiet"><b>"Hush"</b> " Too little is coming back."</p>
  }
}

// A note lights the room in its color. Its wave is drawn to scale, though far slower than life.
view Sound(overtone: OvertoneReading) {
  live strength = overtone.level.tanh()
  live wavelength = speed_of_sound / overtone.hertz * scene.units_per_meter
  live rise = @guitar.y - speaker_y
  live run = @guitar.x - scene.speaker_x
  live path = waves.ripple(@run, @wavelength, 46.0 * @strength, session.seconds * 1.2)

  <g class="sound" style.--hue={overtone.note.hue()} opacity={@strength}>
    <radialGradient id="glow-{overtone.note.number}">
      <stop class="glow" stop-opacity="0.5"/>
      <stop class="glow" offset="0.5" stop-opacity="0.16"/>
      <stop class="glow" offset="1" stop-opacity="0"/>
    </radialGradient>
    <ellipse
      cx={@guitar.x - 40.0}
      cy="270"
      rx="420"
      ry="300"
      fill="url(#glow-{overtone.note.number})"
    />
    <g transform="matrix(1 {@rise / @run} 0 1 {scene.speaker_x} {speaker_y})">
      <path class="halo" d={@path}/>
      <path class="wave" d={@path}/>
    </g>
  </g>
}

// The cable from the guitar to the amplifier's input.
view Lead() {
  <path
    class="lead"
    d="M{@guitar.x - 4.0} {@guitar.y + 50.0}C{@guitar.x} 420 {@guitar.x - 70.0} 412 250 416S104 440 109 240"
  />
}

view Ruler() {
  live milliseconds = 1000.0 * session.pose.distance / speed_of_sound

  <text class="ruler" x="150" y="446">
    "{session.pose.distance.to_fixed(2)} m, so {@milliseconds.to_fixed(1)} ms late"
  </text>
}

view Rail() {
  <path
    class="rail"
    d="M{scene.x_of(rail_start) - 30.0} 0V{scene.rail_y}H{scene.x_of(rail_end) + 30.0}V0"
  />
  <g class="hook" transform="translate({scene.x_of(session.hanging.hook_now)} {scene.rail_y})">
    <rect x="-22" y="-11" width="44" height="22" rx="8"/>
    <path d="M-9-5l-5 5l5 5M9-5l5 5l-5 5"/>
  </g>
}
