// Bits of tape on the floor, each of which takes the guitar to where its note howls.
import ./power
import ./scene
import ./session
import ./settings
import ./strap
import ./striking
import ./sweet_spots { SweetSpot, sweet_spots }

// This changes far less often than the rest of the hanging, which changes in every frame.
live turn = strap.hanging.turn

live spots = sweet_spots(settings.setup, settings.muted, settings.gain, @turn)

// A tape is lit while the hook is set to it and the fan is off, wherever the guitar has got to.
live lit_hook = if strap.hanging.is_fan_on { none } else { some(strap.hanging.hook) }

// The guitar is taken to have arrived after this long, without looking at where it is.
const travel_time = 900ms

action hold_note(spot: SweetSpot) {
  restart if running

  spell = power.this_spell()
  strap.park(spot.hook)
  await until not strap.hanging.is_held()
  await sleep(travel_time)
  if spell.is_over() or not strap.hanging.is_parking_at(spot.hook) { return }

  // A howl that began elsewhere can hang on against a better one, so that's stopped by hand.
  if session.howl?.unbent != spot.note { striking.strike_afresh() }
}

pub view Tape() {
  // No tape strikes a guitar that's being held, since that function requires it.
  claim never uses striking.strike except [striking.strike_afresh]

  <div class="tape" role="group" aria-label="Notes to hold">
    for i, spot in @spots key i { <Mark spot={spot}/> }
  </div>
}

view Mark(spot: SweetSpot) {
  <button
    class="plain mark"
    aria-label="Hold {spot.note.name()} at {spot.hook.to_fixed(2)} m"
    aria-current={if @lit_hook == spot.hook { "true" } else { "false" }}
    style.--hue={spot.note.hue()}
    style.--across={scene.x_of(spot.hook) / scene.width}
    on.click={hold_note(spot)}
  >
    {spot.note.name()}
  </button>
}
