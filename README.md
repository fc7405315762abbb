# Guitar Near the Amplifier

An electric guitar hangs by its strap in front of its amplifier, and you play the feedback, as
quietly as you like. The page makes all of its own sound. Six strings of eight overtones each feed
an amplifier, whose sound crosses the room at 343 m/s and shakes them again, 48,000 times a second.
Nothing chooses the notes: they're whichever overtones the returning sound is in step with.

Press **Switch on**, and a fan sways the guitar from one howl to the next.

- **Drag the guitar** to swing it, and **click it** to tap its body. Drag the hook to move it, and
  the ring to turn it. Edge on it goes quiet, and with its back turned it finds other notes.
- **The tape on the floor** marks where a note should howl. Click a piece to go there and hold it.
- **The strings** below show their shapes, and light up while they're feeding themselves. Each can
  be muted or plucked. There are four tunings and three pickups.
- **Strum** by pressing on one of those strings and dragging up or down across the others, with a
  mouse or a finger. The Strum button, or R, plucks from string 6 to string 1, 60 ms apart, and
  starts over if it's pressed again. Both pass over muted strings, and neither begins while the sound
  is off or loading.
- **The neck** has twelve frets for each string, and their numbers set the capo. Press a fret to hold
  it, and the string slides there. It sounds at the higher of its own fret and the capo's, so a fret
  behind the capo waits until the capo leaves. **Open strings** lifts the six frets, and leaves the
  capo. From the keyboard, Tab goes from string to string and the arrows move along one.
- **The bar** bends all six strings, from 12 semitones down to 2 up. Drag it along its scale, or hold
  Z for down and X for up, or the arrows while it has the focus. It springs back when it's let go,
  and it's dead while the sound is off. The tape is for the bar at rest.
- **Both hands play** on a touch screen, so one can steer the guitar while the other damps it.
- **Silence**, or Escape, stops everything. So does hiding the tab, or an interruption of the sound
  such as a phone call. The other keys are on the page.

It's written in Stet, whose pages are experimental. It has been tried only in Chromium. Sound needs
https or localhost, and without it the page says so and shows the strings anyway.

    stet run --watch                   # serves it at http://127.0.0.1:8080, with Node 22.15 or later
    stet prove --thorough
    stet test --thorough --scripts     # some of these need Chromium
    stet release                       # writes the site to site/dist

## Limits

- "Feeding itself" takes 85% of an overtone's losses, averaged over a tenth of a second. So a note
  that's dying very slowly is lit, and a string that was ringing along can light for about that tenth
  when the one that drove it is muted.
- The keys and the slider keep the guitar on the rail, from 0.5 m to 1.9 m. Only a pointer can hold it
  beyond, from 0.25 m to 2.25 m.
- The tape is a forecast, and may now and then be wrong with the gain near 10 or above. In a trial of
  1,059 marks at random settings, 3 settled on another note. So may a near tie under a high capo, as
  1 did of 868 trips between marks with the capo at each fret.
- A finger can slide along a button and still press it. So a page that's zoomed in can't be panned
  sideways by one finger from a button, other than a tape. A pinch can't start on the frets or the
  bar, and nor can a scroll on the bar. While the sound is on, neither can start on a string, where
  a finger strums. The rest of its row still scrolls.
- A slide takes a twenty-fifth of a second, in which the strings are retuned every 16 samples. A
  string that's plucked as it's fretted is heard to slide too.
- On a phone, the frets are below the strings, and are reached by scrolling down. The strings are
  short there.
- A second mouse button can add plucks to a strum.
- A finger that rests on a disabled button presses it if it's enabled before the lift. So one on a
  muted string plucks it if it's unmuted meanwhile.
- A finger that stops the page coasting on the bar takes hold of the bar.
- The volume follows its slider at once.
- The keys go by the letter that they type, so some keyboard layouts lack a few.
- If the sound fails to download, it takes a reload.
- A faint howl can grow for some seconds while the caption says "Hush".
- High contrast hides the neck's lines and the bar's handle, and a short window can hide the focus
  under the header.

## The rules that it keeps

Each rule says which part of it is proved, and which is only tested. The proofs are mostly about
the *rig*, which is the simulated guitar, amplifier and room. A *strike* is a tap on the body, a
pluck, or the hand that stops the strings for a tape.

Three gaps are shared by all of the rules, and are only tested:

- **The controls.** That each button, key and slider asks for the right thing and nothing else, and
  that this reaches the rig once and promptly. It's proved only that the rig is sent nothing but what
  the page has recorded, or an order to switch off.
- **The physics.** That the formulas are true to life: each tuning's notes, the pitch at which a
  string really vibrates, how fast an overtone gains and loses, and how the air delays and weakens the
  sound. Also that a strike moves its strings, and that the guitar howls at all.
- **The picture.** All that's drawn, and the notes' names.

**An overtone grows only when the returning sound reinforces it by more than it loses.** The one
exception is being struck: by a tap, by a pluck, or by the tap that comes with switching on or with
arriving at a piece of tape.

- Proved: in each sample, every overtone gains no more energy than the sound gave it, less what it
  lost, give or take rounding. With nothing coming back it can't grow at all. Whatever the controls
  do, they add energy only to a string that's tapped or plucked.
- Proved, of an overtone by itself: its loss is never negative. It gains no less than that amount
  either, until it swings about six times as wide as in a usual howl, where it may meet the frets.
- The compiler checks that no code gets round these proofs to strike or shake a string, and that a
  pointer on the bar never asks for a strike.

**Each string can be muted independently, and a muted string feeds nothing back.**

- Proved: a muted string is at rest, and stays so whatever strikes or shakes it. The amplifier is
  given just the unmuted strings, and adds its own hiss. The rig's mutes are the ones that it was last
  sent, and muting one string leaves the others exactly as they were.
- Proved: the page is told to show a muted string as muted and motionless, and never as feeding
  itself, even before the rig has heard of the mute.

**Output is always limited.** How loud that is in the room still depends on the device's own volume.

- Proved: every sample that the rig makes is between -0.5 and 0.5, which is 6 dB under full scale,
  whatever the controls are. The fader that follows it is never asked to turn the sound up. The
  compiler checks that only the fader's file, output.stet, uses Web Audio.
- Only tested: the few lines that connect the rig to the fader, and set it. While the built page is
  played hard, a meter checks that no sample reaches the loudspeakers over the limit, or larger than
  the rig made it.

**One press silences everything.** It counts even if Switch on follows at once, and the sound then
starts afresh. The page first fades the sound for about a twentieth of a second, so that it doesn't
click.

- Proved: once the rig is told that it's off, it's the same as a new one, with no string, echo or
  reverberation left. It then makes only silence until it's told to switch on.
- Only tested: that Silence, Escape and hiding the tab tell it so, with sound and without. Also
  that Silence takes a second finger or a press that slips, that it calls off a tape's tap, and that
  an interruption does as Silence does. No real phone has been tried.

**No strike is saved up while the sound loads.** The caption says that it's loading, and nothing can
be tapped, plucked or strummed. The other controls work, and so does Silence. The one tap of switching
on comes when it's ready. It's the same while a device is slow to give back the sound.

- Only tested: each way of striking during a load, and the built page's peak after a slow one.

**Working a control doesn't click.** The gain takes a twenty-fifth of a second to reach a new value.
A mute, a pickup, a tuning or a tape changes the strings at once, and the listener hears the old
sound fade into the new over that same time. A tape's tap fades in with it, and the player's own taps
and plucks keep their attack. Frets, the capo and the bar need no such fade, since they glide.

- Proved: the fading sound never feeds back to the strings, and it's over within a twenty-fifth of a
  second of the last change.
- Only tested: that there's no click. The sharpest corner in the wave (its largest second difference)
  has to be at most twice that of the sound before or after the change. That's tried with random
  settings, and on the built page. Also only tested are that controls which haven't changed start no
  new fade, the gain's timing, the attack, and the notes and loudness of a few steady howls.

**Frets, the capo and the bar change only pitch.** They give no overtone any energy, and a muted
string stays still.

- Proved: each step of a slide leaves every overtone with just the energy that it had. All that's
  proved above of growth, mutes and the limit holds during a slide too.
- Only tested: that a slide goes straight to its goal in small steps, that one fret isn't held up by
  another or by the bar, and that a howl follows it.

**With the bar at rest, each string is exactly at its tuning plus its fret or capo,** whatever came
before. It then behaves as an open string tuned to that note would.

- Proved: the rig reaches the frets, the capo and the bend that it was last sent within a twenty-fifth
  of a second. With no bend, each string is then tuned exactly as a new string at that note would be.
- Only tested: that frets and the capo stay through a mute, a change of tuning and Silence, and that
  the tape follows them and not the bar.

**The bar is sprung, and never stays bent with nothing holding it.** A cancelled touch, the window
losing focus, a drag of selected text and Silence all let go of it, and it must then be taken afresh.
A context menu lets go of its keys. The keys move it 12 semitones a second, unless a pointer holds
it. A key that's still down when the pointer lifts takes over from there.

- Proved: with nothing holding it, the bar returns at 120 semitones a second or faster, and stops
  exactly at rest. Neither the spring nor a key moves it while a pointer holds it, or while keys push
  both ways. Moving another pointer doesn't drag it.
- Only tested: that a second finger can't take it over, that each of those events lets go of it, the
  keys' speed, that it's dead while the sound is off, and that the strings are back in tune within a
  quarter of a second. So is that a drag across the strings' panel selects no text.

**The guitar never jumps as it's let go.** A hand that pulls it further than it can swing takes the
hook along, and a hook that's sent elsewhere meanwhile goes only as far as the strap lets it.

- Proved: a guitar that's held is at the hand and within its strap's reach, and is still there as the
  hand lets go.
- Only tested: the frames after that. A throw leaves the hand at under a meter a second, and a hook
  that was held back glides on.

**No tape strikes a guitar that's being held.** The tape waits, and when the hand lets go, the guitar
travels and arrives as if it had been pressed then. Dragging the guitar meanwhile calls the tape off,
though a tremble of under 5 pixels doesn't, and Silence calls off its tap. A press holds the guitar
only once it has become a drag.

- Proved: a tape never asks for a strike between the guitar being taken hold of and let go.
- Only tested: that a pointer takes hold and lets go when it should, that the tape does go on
  afterward, and what calls it off.

**A strum is nothing but plucks,** and each sounds just as a click on that string would at that
moment. It changes no fret or mute, nor the fan. Silence ends it, even if Switch on follows at once.

- Proved: a click and both kinds of strum share one way of plucking, and strike in no other. It asks
  for one pluck of its own string, or for nothing if that's muted.
- Only tested: that a strum leaves the overtones as six clicks do, that it works no other control,
  that it can't begin with the sound off, and that Silence ends it.

**A strum plucks each unmuted string once for each time that it passes it, in order, and no other.**
A pointer arrives at a string as it enters that string's row, however far it has strayed sideways.
The string that was pressed sounds when the pointer first reaches another, and until then it's a plain
press. To go beyond string 1 or 6 and come back passes that string again. Letting go plucks nothing
more, and each finger makes its own strum. A cancelled touch or the window losing focus lets go too.
A second mouse button is the exception, as the limits say.

- Proved: given the row that a pointer has moved to, the move plucks just the strings that it arrived
  at, once each and in order, with the pressed one first as the strum begins. The button's strum
  starts at string 6, and only ever goes on to the next string along.
- Only tested: finding the row from the pointer, telling one pointer from another, and that letting go
  ends the strum and adds no pluck. So are the button's timing, that it gets as far as string 1, that
  a second press stops the first, and that both kinds work while the other hand is busy.

**One press of a button acts once, whatever the other hand is doing.** A finger acts as it lifts, if
it's still on the button. Silence acts as it's touched.

- Only tested, with touch emulated in Chromium: that a finger does what a click does on each button
  and on a few of the frets, that several hold a chord, that the guitar stays held meanwhile, and
  that a finger presses nothing if it slides off, or if the button stays disabled.

**A scroll changes no setting, even for a moment, and presses nothing but Silence.** A finger sets a
slider as it lifts from a tap, or once it has gone along it further than up or down. In the picture,
too, a finger's drag has to set off sideways. A finger that has begun a drag can't then scroll.

- Only tested, with touch emulated in Chromium: swipes of five shapes from each kind of control, a
  finger that joins a scroll or stops it coasting, and that a finger still sets a slider while the
  other hand is busy.

### What the strings show

"Feeding itself" means that an overtone is audible, is at least 30% as strong as the strongest, and
has lately got back at least 85% of its losses, both by itself and together with all the overtones
that share its note. One that's only kept going by a howl, or by another string that's dying away, is
"ringing along". Which overtones share a note is judged with the bar at rest. A strike that more than
doubles an overtone's energy starts "lately" again, and it isn't judged for the next twentieth of a
second.

- Proved: the rig reports each overtone's real level, and the pitch that it's tuned to. Given the
  shares of its losses that an overtone and its note have got back, it's marked as feeding itself
  exactly when it passes those thresholds. The howl that's named is the loudest that's so marked, and
  there's none only if no overtone is.
- Only tested: working out those shares, and which overtones share a note. So a light could be wrong
  with every proof passing. Tests check the lights in known howls, that "lately" is a tenth of a second
  and the wait a twentieth, and that no strike lights a string when the gain is clearly too low to howl.
- Only tested: the other labels, and the tape. That's a forecast, which tests compare with the real
  rig for every tuning and pickup, though only at a few angles, gains, chords and capos.

### Where the checks stop

The proofs don't show that the rig never fails. Some ranges, such as the amplifier's output and the
length of a delay, are checked as it runs, and a failed check would stop the sound. A test plays the
rig at random to look for one. The proofs about the page itself rest on Stet's experimental model of
a page.

A page test's clock doesn't drive the audio thread. So most of them run the rig without sound, and
those that count strikes send orders to an audible rig that never moves on. The scripts in test/
measure what the built page really plays. Nobody has yet judged it by ear.

## The code

It's all in site/src.

| Part | Files |
|-|-|
| The loop, with the claims | overtone, guitar_string, guitar, slides, amp, air, body, speakers, and rig, which joins them |
| Keeping clicks out | fade, seams |
| Other plain rules | pitch, setup, hanging, bar, stroke, intent, reading, sweet_spots, scene, waves |
| State and input | session, player (the audio thread), output (the fader), hands (the picture), fingers (the buttons), strumming, keys |
| Views | app, stage, room_picture, guitar_picture, tape, whammy, board, neck, panel, slider |

The physics is bent in four places. The strap swings slower than a real one, and the strings lose
their energy faster, so that one overtone has time to give way to the next. It's the guitar's
body that levels a howl off, more than the amplifier, so that the swell can be heard. And a
pickup hears a fretted string as it would an open one, though a real one would be further along it.

It uses Stet's look, icons and widgets/shortcuts. It leaves out widgets/dialog, because a modal guide
would block the Silence button, and widgets/tooltips, because every control has its label showing.
The six strings are a row of controls each and not a table of data, so there's no extra/data_table.
The frets are the browser's own radio buttons, which have their arrow keys without widgets/list_keys.
Neither the bar nor a slider is widgets/range_slider, which has two thumbs, stays where it's put, and
leaves touch to the browser.
A strum doesn't use extra/gestures, which joins several fingers into one pan or pinch.
