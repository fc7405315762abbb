// An electric guitar that hangs in front of its amplifier, and howls.
import icons { Icon }
import ./bending
import ./board { Board }
import ./fingers
import ./keys
import ./neck { Neck }
import ./overtone { Overtone }
import ./panel { Panel }
import ./player { Audio, BrowserAudio }
import ./power
import ./rig { Rig }
import ./session
import ./stage { Stage }
import ./striking
import ./whammy { Whammy }

with Audio = BrowserAudio {}

// With sound or without, a rig is told either to switch off or just what the session gave out.
claim before Rig.follow(_, controls, strikes) {
  not controls.is_on or any session.collect_orders() returned orders {
    identical(orders.controls, controls) and orders.strikes == strikes
  }
}

// No string is moved except by the two functions whose claims give the rules.
claim never uses Overtone.displace except [Rig.follow]
claim never uses Overtone.advance except [Rig.fill]

// Only the session starts and stops the sound, so that no part of either is done by itself.
claim never uses power.start_playing except [session.start_playing]
claim never uses power.switch_off except [session.silence]
claim never uses striking.forget except [session.silence]
claim never uses bending.reset except [session.silence]

// Nothing else takes the strikes that are waiting for the rig.
claim never uses striking.collect except [session.collect_orders]

view Page() {
  <main
    on.keydown={keys.press(event)}
    on.keyup={bending.release_key(event)}
    on.touchstart={fingers.begin(event.handle)}
    on.pointercancel={fingers.give_up()}
    on.touchend={fingers.end(event.handle)}
  >
    <header class="masthead">
      <h1>"Guitar Near the Amplifier"</h1>
      // This doesn't wait for a lift, so even a press that slips counts. The click is for keys.
      <button
        class="silence"
        aria-keyshortcuts="Escape"
        on.pointerdown={session.silence()}
        on.click={session.silence()}
      >
        <Icon name={icons.volume_off}/>
        "Silence"
      </button>
    </header>
    if player.has_no_sound {
      <p class="alert warning" role="alert">
        "This browser wouldn't play the sound, so you can only watch the strings."
      </p>
    }
    <div class="studio">
      <div class="instrument">
        <Stage/>
        <Whammy/>
        <Board/>
      </div>
      <div class="controls">
        <Neck/>
        <Panel/>
      </div>
    </div>
  </main>
}
