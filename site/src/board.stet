// The six strings, close up: how each is moving, which overtones are alive in it, and its mute.
import icons { Icon }
import ./pitch { StringIndex }
import ./power
import ./reading { OvertoneReading, StringReading }
import ./session
import ./settings
import ./striking
import ./strumming
import ./waves

pub view Board() {
  // A click and a strum sound a string in the same way, and in no other.
  claim never uses striking.strike except [striking.pluck]

  <section class="board" class.is-live={power.is_playing} aria-label="Strings">
    <div class="board-head" aria-hidden="true">
      <span>"Mute"</span>
      <span>"Strings " <small>"click to pluck, drag across to strum"</small></span>
      <span class="lamps-head">"Overtones"</span>
    </div>
    <ol>
      for i, string in session.reading.strings key i { <StringRow index={i} string={string}/> }
    </ol>
  </section>
}

view StringRow(index: StringIndex, string: StringReading) {
  live lead = string.lead()
  live is_muted = settings.muted[index]

  <li class="string is-{@lead.activity.name}" style.--hue={@lead.note.hue()}>
    <button
      class="mute"
      aria-label="Mute string {index + 1}"
      aria-pressed={@is_muted}
      on.click={settings.toggle_mute(index)}
    >
      <Icon name={if @is_muted { icons.volume_x } else { icons.volume_2 }}/>
      {session.string_notes[index].name()}
    </button>
    <button
      class="plain wire"
      aria-label="Pluck string {index + 1}"
      disabled={@is_muted or not power.is_playing}
      on.click={strumming.click(index, event)}
      on.pointerdown={strumming.press(index, event)}
      on.pointermove={strumming.drag(index, event)}
      on.pointerup={strumming.release(event)}
      on.lostpointercapture={strumming.cancel(event)}
    >
      <svg viewBox="0 -14 480 28" preserveAspectRatio="none" aria-hidden="true">
        <path class="blur" d={waves.blur(string, 480.0, 13.0)}/>
        <path class="core" d="M0 0H480" stroke-width={1.0 + 0.4 * F64(index)}/>
      </svg>
    </button>
    <div class="lamps" aria-hidden="true">
      for i, overtone in string.overtones key i { <Lamp overtone={overtone}/> }
    </div>
    <span class="activity">
      {@lead.activity.label}
      if @lead.activity == :feeding { " " <b>{@lead.note.name()}</b> }
    </span>
  </li>
}

view Lamp(overtone: OvertoneReading) {
  <span
    class="lamp"
    class.is-lit={overtone.activity == :feeding}
    style.--hue={overtone.note.hue()}
    style.--level={min(overtone.level, 1.0).round_to(2)}
  >
    {overtone.note.name()}
  </span>
}
