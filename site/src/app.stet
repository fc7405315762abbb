// An electric guitar that hangs in front of its amplifier, and howls.
import icons { Icon }
import ./board { Board }
import ./keys
import ./panel { Panel }
import ./player { Audio, BrowserAudio }
import ./session
import ./stage { Stage }

with Audio = BrowserAudio {}

view Page() {
  <main on.keydown={keys.press(event)}>
    <header class="masthead">
      <h1>"Guitar Near the Amplifier"</h1>
      <button class="silence" aria-keyshortcuts="Escape" on.click={session.silence()}>
        <Icon name={icons.volume_off}/>
        "Silence"
      </button>
    </header>
    if player.has_no_sound {
      <p class="alert warning" role="alert">
        "This browser wouldn't play the sound, so you can only watch the strings."
      </p>
    }
    <div class="studio">
      <Stage/>
      <Board/>
      <Panel/>
    </div>
  </main>
}
