# Guitar Near the Amplifier

This page lets people with thin walls play with guitar feedback, as quietly as they like. An
electric guitar hangs by its strap in front of its amplifier. Six strings of eight overtones each
feed the amplifier, whose sound crosses the room at 343 m/s and shakes them again, 48,000 times a
second. Nothing chooses the notes: they're whichever overtones the returning sound is in step with.

## Hold a first howl

You need Stet, and Node 22.15 or later.

1. Run `stet run --watch`, and open http://127.0.0.1:8080.
2. Press **Switch on**. A fan sways the guitar from one howl to the next.
3. Press the first piece of tape on the floor that says **A4**. The fan stops, the guitar goes
   there, and in a second or two the caption reads "A4 440 Hz".
4. Press **Silence**, or Escape, to stop everything.

## Play the rest

- **Drag the guitar** to swing it, and click it to tap its body. Drag the hook to move it, and the
  ring to turn it. Edge on it goes quiet, and with its back turned it finds other notes.
- **Each tape** marks where a note should howl, with the bar at rest.
- **The strings** show their shapes, and light up while they're feeding themselves. Each can be
  muted or plucked. There are four tunings and three pickups.
- **Strum** by dragging up or down from one of those strings. The Strum button, or R, plucks from
  string 6 to string 1, 60 ms apart, and starts over if it's pressed again.
- **The neck** has twelve frets for each string, and their numbers set the capo. A string sounds at
  the higher of its own fret and the capo's, so a fret behind the capo waits. Open strings lifts the
  frets, and leaves the capo. Tab goes from string to string, and the arrows move along one.
- **The bar** bends every string, from 12 semitones down to 2 up. Drag it, or hold Z for down and X
  for up, or the arrows while it has the focus.
- **Both hands play** on a touch screen. The other keys are listed on the page.

## The rules

The *rig* is the simulated guitar, amplifier and room. A *strike* is a tap, a pluck, or the hand
that stops the strings for a tape. Under every rule, these three things are **only tested**:

- Each control asks for the right thing and nothing else, and that reaches the rig once and
  promptly. It's proved only that the rig is sent nothing but what the page has recorded, or an
  order to switch off.
- The physics is true to life in its notes, pitches, gains, losses and delays, a strike moves its
  strings, and the guitar howls at all.
- The picture, the labels, the tape and the notes' names are right.

### The brief's rules

**An overtone grows only when the returning sound reinforces it by more than it loses.** The one
exception is a pluck or a tap, which also comes with switching on or with arriving at a tape.

- **Proved:** In each sample, an overtone gains no more energy than the sound gave it, less what it
  lost, give or take rounding. With nothing coming back it can't grow. The controls add energy only
  to a string that's tapped or plucked, and no other code strikes or shakes one.
- **Proved** of an overtone by itself: Its loss is never negative. It gains no less than that amount
  either, until it swings about six times as wide as in a usual howl, where it may meet the frets.

**Each string can be muted independently, and a muted string feeds nothing back.**

- **Proved:** A muted string is at rest, whatever strikes or shakes it. The amplifier is given just
  the unmuted strings, and adds its own hiss. The rig has the mutes that it was last sent, and
  muting one string leaves the others as they were. The page is told to show a muted string as muted
  and motionless, and never as feeding itself, even before the rig has heard of the mute.

**Output is always limited.**

- **Proved:** Every sample that the rig makes is between -0.5 and 0.5, which is 6 dB under full
  scale. The fader after it is never asked to turn the sound up, and only output.stet uses Web
  Audio.
- **Only tested:** No sample reaches the loudspeakers over the limit, or larger than the rig made
  it.

**One press silences everything.** So does hiding the tab, or an interruption such as a phone call.
The sound fades for about a twentieth of a second, and starts afresh even if Switch on follows at
once.

- **Proved:** A rig that's told that it's off is the same as a new one, with no echo left, and makes
  only silence until it's switched on.
- **Only tested:** Each of those ways tells it so, with sound or without, and calls off a tape's
  tap. Silence takes a second finger, or a press that slips.

### Other rules that are partly proved

**Working a control doesn't click.** The gain, a mute, a pickup, a tuning and a tape are heard to
fade in over a twenty-fifth of a second, as is a tape's tap. The player's own taps and plucks keep
their attack. Frets, the capo and the bar glide instead.

- **Proved:** The fading sound never feeds back, and it's over within that time of the last change.
- **Only tested:** The wave's sharpest corner is at most twice that of the sound before or after. An
  unchanged control starts no fade, and the gain's timing, the attack and a few steady howls are
  right.

**Frets, the capo and the bar change only pitch.** With the bar at rest, a string behaves just as an
open one would at its tuning plus its fret or capo, whatever came before.

- **Proved:** Each step of a slide leaves every overtone's energy as it was, and the proofs above
  hold meanwhile. The rig reaches what it was last sent within a twenty-fifth of a second. With no
  bend, each string is then tuned exactly as a new one at that note would be.
- **Only tested:** A slide goes straight to its goal in small steps, no other holds it up, and a
  howl follows it. Frets and the capo stay through a mute, a new tuning and Silence, and the tape
  follows them and not the bar.

**The bar never stays bent with nothing holding it,** and it's dead while the sound is off. A
cancelled touch, the window losing focus, a drag of selected text and Silence all let go of it, and
it must then be taken afresh. A context menu lets go of its keys. The keys move it 12 semitones a
second, and one that's still down takes over when a pointer lifts.

- **Proved:** A free bar returns at 120 semitones a second or faster, and stops exactly at rest.
  Neither the spring nor a key moves it while a pointer holds it, or while keys push both ways.
  Another pointer's moves don't drag it, and a pointer on it never asks for a strike.
- **Only tested:** The rest of that rule holds, a second finger can't take the bar over, and the
  strings are back in tune within a quarter of a second. A drag across the strings' panel selects no
  text.

**A held guitar stays in the hand: no tape strikes it, and it doesn't jump as it's let go.** A press
holds it only once it has become a drag. A long pull takes the hook along, and a hook that's sent
elsewhere goes only as far as the strap lets it. A tape waits for the hand, and then acts as if it
had just been pressed. A drag meanwhile calls it off, though a tremble of under 5 pixels doesn't.

- **Proved:** A held guitar is at the hand and within its strap's reach, and is still there as it's
  let go. A tape never asks for a strike while it's held.
- **Only tested:** A pointer takes hold and lets go when it should. A throw leaves the hand at under
  a meter a second. A hook or a tape that was held back goes on, unless it was called off.

**A strum plucks each unmuted string once for each time that it passes it, in order, and does
nothing else.** Each pluck sounds as a click would. A pointer reaches a string as it enters that
row, however far it has strayed sideways, and to go beyond string 1 or 6 and come back passes that
string again. The pressed string sounds when the pointer first reaches another, and until then it's
a plain press. Each finger makes its own strum. Letting go, a cancelled touch or the window losing
focus ends it with no further pluck. Silence ends either kind, and neither begins while the sound is
off.

- **Proved:** A click and both kinds of strum strike in one way only, which asks for one pluck, or
  none if the string is muted. Given its row, a pointer's move plucks just the strings that it
  reached, in order, with the pressed one first. The button starts at string 6, and only goes on to
  the next.
- **Only tested:** The row is found rightly, pointers are told apart, and a strum begins and ends as
  above, even while the other hand is busy. It works no other control, and leaves the overtones as
  six clicks do. The button keeps time, gets to string 1 and starts over.

**A string lights only while it's feeding itself.** That means that an overtone is audible, is at
least 30% as strong as the strongest, and has got back 85% of its losses over the last tenth of a
second. It must do so both by itself and together with all that share its note with the bar at rest.
One that's only kept going by others is "ringing along". After a strike that more than doubles its
energy, the count starts again, and it isn't judged for a twentieth of a second.

- **Proved:** The rig reports each overtone's real level, and the pitch that it's tuned to. Given
  the shares that were got back, it's marked exactly when it passes those thresholds. The howl
  that's named is the loudest that's marked, and there's none only if none is.
- **Only tested:** The shares, their timing and the overtones that share a note are worked out
  rightly, and no strike lights a string when the gain is clearly too low to howl. A light could be
  wrong with every proof passing.

### Rules that are only tested

**No strike is saved up while the sound loads,** or while a device is slow to give it back. The
caption says that it's loading, and nothing can be tapped, plucked or strummed. Silence and the
other controls work, and the one tap of switching on comes when it's ready.

**A touch acts once or scrolls, and never both, whatever the other hand is doing.** A finger presses
a button as it lifts, if it's still on it and the button is enabled. Silence alone acts as it's
touched. A finger sets a slider as it lifts from a tap, or once it has gone further along it than up
or down. In the picture, too, a drag has to set off sideways. A drag can't become a scroll. A scroll
presses nothing but Silence and changes no setting, even for a moment, and nor does a finger that
joins it or stops it coasting. The tests touch every button and a few frets, and swipe in five
shapes from each kind of control.

## Limits

### The sound

- Sound needs https or localhost. Without it, the page says so and shows the strings anyway. If it
  fails to download, it takes a reload.
- The volume follows its slider at once, and the loudness in the room depends on the device too.
- A slide retunes the strings every 16 samples, and one that's plucked as it's fretted is heard to
  slide.
- The physics is bent in four places. The strap swings slowly and the strings lose energy fast, so
  that overtones have time to give way. The body levels a howl off more than the amplifier does, so
  that the swell is heard. A pickup hears a fretted string as it would an open one.

### The lights and the tape

- A note that's dying very slowly is lit. A string that was ringing along can light for a tenth of a
  second when the one that drove it is muted.
- A faint howl can grow for some seconds while the caption says "Hush".
- The tape is a forecast. It's tested for every tuning and pickup, but only at a few angles, gains,
  chords and capos. It may be wrong with the gain near 10 or above, as 3 of 1,059 random marks were,
  or at a near tie under a high capo, as 1 of 868 was.

### Touch

- A finger can slide along a button and still press it. So one finger can't pan a zoomed page
  sideways from a button, other than a tape.
- A pinch can't start on the frets or the bar, nor a scroll on the bar. While the sound is on,
  neither can start on a string, though the rest of its row scrolls.
- A finger that stops the page coasting on the bar takes hold of the bar.
- A finger that rests on a disabled button, such as a muted string, presses it if it's enabled
  before the lift.

### The mouse and the keys

- The keys and the slider keep the guitar from 0.5 m to 1.9 m. Only a pointer can hold it beyond,
  from 0.25 m to 2.25 m.
- A second mouse button can add plucks to a strum.
- The keys go by the letter that they type, so some keyboard layouts lack a few.

### The screen

- On a phone, the strings are short, and you scroll down to reach the frets.
- High contrast hides the neck's lines and the bar's handle, and a short window can hide the focus
  under the header.

### The checks

- Only Chromium has been tried, with emulated touch and no real phone. Nobody has judged it by ear.
- The proofs don't show that the rig never fails. Some ranges, such as the amplifier's output and a
  delay's length, are checked as the rig runs, and a failed check would stop the sound. A test plays
  at random to look for one.
- Stet's pages are experimental, and the proofs about the page rest on its model of one.

## The code

The program is in site/src.

| Part | Files |
|-|-|
| The loop, with most of the claims | overtone, guitar_string, guitar, slides, amp, air, body, speakers, fade and seams, which circuit joins |
| What runs the loop | rig, which takes controls; player, which has the audio thread; and output, the fader |
| Other plain rules | pitch, setup, hanging, bar, stroke, reading, sweet_spots, scene, waves |
| State | power, settings, strap and striking, which session joins to the rig; and animation, which runs the frames |
| Input | hands (the picture), fingers (the buttons), strumming, bending (the bar), keys, and pointers, which is shared |
| Views | app, stage, room_picture, guitar_picture, tape, whammy, board, neck, panel, slider |

Tests sit beside what they test, or are named for a rule: silence, loading, scrolling and clicks.
They share page_helpers.tests and rig_helpers.tests. A page test's clock doesn't drive the audio
thread, so it either runs the rig without sound, or counts strikes in one that never moves on. The
scripts in test/ measure what the built page really plays, with the tools in test/support.

    stet prove --thorough              # proves the claims
    stet test --thorough --scripts     # needs Chromium
    stet release                       # writes the site to site/dist

The page uses Stet's look, icons and widgets/shortcuts, and leaves out these parts:

- widgets/dialog would block Silence, and widgets/tooltips isn't needed where every label shows.
- extra/data_table is for data, and the strings are rows of controls.
- widgets/list_keys isn't needed, since the frets are the browser's own radio buttons.
- widgets/range_slider has two thumbs, stays where it's put, and leaves touch to the browser.
- extra/gestures would join a strum's fingers into one pan or pinch.
