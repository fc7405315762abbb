// The keyboard's shortcuts, and the guide that lists them.
import widgets/shortcuts { Command }
import ./bar { Way }
import ./bending
import ./pitch { StringIndex }
import ./player
import ./power
import ./session
import ./settings
import ./strap
import ./striking
import ./strumming

type Action =
  | silence
  | switch_on
  | tap
  | strum
  | swing
  | fan
  | slide(F64)
  | turn(F64)
  | mute(StringIndex)
  | bar(Way)

// The arrow keys are left to the sliders.
const commands: List<Command<Action>> = [
  Command { id: :silence, label: "Silence", keys: "escape" },
  Command { id: :switch_on, label: "Switch on", keys: "o" },
  Command { id: :tap, label: "Tap", keys: "t" },
  Command { id: :strum, label: "Strum", keys: "r" },
  Command { id: :swing, label: "Swing", keys: "s" },
  Command { id: :fan, label: "Fan", keys: "f" },
  Command { id: :slide(-0.02), label: "Nearer", keys: "a" },
  Command { id: :slide(0.02), label: "Further", keys: "d" },
  Command { id: :turn(-5.0), label: "Turn left", keys: "q" },
  Command { id: :turn(5.0), label: "Turn right", keys: "e" },
  Command { id: :bar(:down), label: "Bar down (hold)", keys: "z" },
  Command { id: :bar(:up), label: "Bar up (hold)", keys: "x" },
  Command { id: :mute(0), label: "Mute string 1", keys: "1" },
  Command { id: :mute(1), label: "Mute string 2", keys: "2" },
  Command { id: :mute(2), label: "Mute string 3", keys: "3" },
  Command { id: :mute(3), label: "Mute string 4", keys: "4" },
  Command { id: :mute(4), label: "Mute string 5", keys: "5" },
  Command { id: :mute(5), label: "Mute string 6", keys: "6" },
]

var listener = shortcuts.Listener()

pub fn press(event: KeyEvent) {
  // Escape works whatever other keys are down.
  if event.key == "Escape" { session.silence() }
  action = @listener.press(event, commands) else return
  if event.repeat and action is not (:slide(_) | :turn(_)) { return }
  match action {
    :silence => {}
    :switch_on => if not power.is_on { player.switch_on() }
    :tap => striking.strike(:tap)
    :strum => strumming.strum()
    :swing => strap.shove()
    :fan => strap.toggle_fan()
    :slide(meters) => strap.slide_to(strap.hanging.hook + meters)
    :turn(degrees) => strap.turn_to(strap.hanging.turn + degrees)
    :mute(string) => settings.toggle_mute(string)
    :bar(way) => bending.press_key(event, way)
  }
}

// This isn't a dialog, which would stand between the player and the Silence button.
pub view Guide() {
  <section class="guide" aria-label="How to play">
    <ul>
      <li><b>"Drag the guitar"</b> " to swing it, or click to tap it."</li>
      <li><b>"Drag the hook"</b> " to slide it along the rail."</li>
      <li><b>"Drag the ring"</b> " under it to turn it."</li>
      <li><b>"Click a note"</b> " on a bit of tape to hold it."</li>
      <li>
        <b>"Click a fret"</b> " to hold a string there, or its number for the capo. The higher one "
        "sounds, and Open strings lifts the frets."
      </li>
      <li>
        <b>"Drag across the strings"</b>
        " under the room to strum them, or press Strum or R. Muted "
        "ones stay silent."
      </li>
      <li><b>"Drag the bar"</b> " to bend every string, or hold Z or X. It springs back."</li>
    </ul>
    <details>
      <summary>"Why does it howl?"</summary>
      <p>
        "The amp's sound takes a moment to cross the room. If it arrives in step with one of a "
        "string's overtones, and gives more than that overtone loses, the overtone grows. Move the "
        "guitar, and a different one falls into step."
      </p>
    </details>
    <details class="wide-only">
      <summary>"Keys"</summary>
      <shortcuts.Sheet commands={commands}/>
      <p>"Tab to a string's frets, the capo or the bar, and the arrows move it."</p>
    </details>
  </section>
}
