# Guitar Near the Amplifier

An electric guitar hangs by its strap in front of its amplifier, and you play the feedback, as
quietly as you like. The page makes all of its own sound. Six strings of eight overtones each feed
an amplifier, whose sound crosses the room at 343 m/s and shakes them again, 48,000 times a second.
Nothing chooses the notes: they're whichever overtones the returning sound is in step with.

Press **Switch on**, and a fan sways the guitar from one howl to the next.

- **Drag the guitar** to swing it, and **click it** to tap its body. Drag the hook to move it, and
  the ring to turn it. Edge on it goes quiet, and with its back turned it finds other notes.
- **The tape on the floor** marks where a note will howl. Click a piece to go there and hold it.
- **The strings** below show their shapes, and light up while they're feeding themselves. Each can
  be muted or plucked. There are four tunings and three pickups.
- **Silence**, or Escape, stops everything. So does hiding the tab. The other keys are on the page.

It's written in Stet, whose pages are experimental. It has been tried only in Chromium. Sound needs
https or localhost, and without it the page says so and shows the strings anyway.

    stet run --watch                   # serves it at http://127.0.0.1:8080, with Node 22.15 or later
    stet prove --thorough
    stet test --thorough --scripts     # some of these need Chromium
    stet release                       # writes the site to site/dist

## The rules that it keeps

**An overtone grows only when the returning sound reinforces it by more than it loses.** The one
exception is being struck: by a tap, by a pluck, or by the tap that comes with switching on or with
arriving at a piece of tape.

- Proved: in each sample, every overtone of every string gains no more energy than the sound gave it,
  less what it lost, give or take 1e-11 for rounding. A howl's energy is near 1. With nothing coming
  back it can't grow at all, and changing a control never adds energy by itself.
- Only tested: that it does gain that much, that the formulas for the gain and the loss give the
  rates that physics expects, and that the sound which reaches it is the amplifier's, delayed by the
  distance.

**Each string can be muted independently, and a muted string feeds nothing back.**

- Proved: a muted string is at rest, and stays so whatever strikes or shakes it. The pickup hears the
  sum of the open strings and nothing else. Muting one string leaves the others exactly as they were,
  and the rig's mutes are the ones that it was last sent.
- Only tested: that each button and key sends the right string.

**Output is always limited.**

- Proved: every sample that the rig makes is between -0.5 and 0.5, which is 6 dB under full scale,
  whatever the controls are and even if the arithmetic before the limiter went wrong.
- Only tested: that the fader between the rig and the loudspeakers doesn't raise it. How loud that is
  in the room still depends on the device's own volume.

**One press silences everything.**

- Proved: once the rig is told that it's off, it's the same as a new one, with no string, echo or
  reverberation left. It then makes only zeros until it's told to switch on.
- Only tested: that Silence, Escape and hiding the tab tell it so. The page first fades the sound for
  about a twentieth of a second, so that it doesn't click.

Everything that the page shows is only tested. "Feeding itself" means that an overtone is audible,
has lately got back at least 85% of its losses, and is at least 30% as strong as the strongest. A
weaker one that a howl keeps going is "ringing along". The tape is a forecast from the loop's gain,
which tests compare with the real rig for every tuning and pickup, though only at a few angles.
The proofs are about calls that return. A panic on the audio thread would stop the sound.

Page tests run the rig without sound, since their clock doesn't drive the audio thread.
test/listen.mjs measures what the built page really plays. Nobody has yet judged it by ear.

## The code

It's all in site/src.

| Part | Files |
|-|-|
| The loop, with the claims | overtone, guitar_string, guitar, amp, air, body, speakers, and rig, which joins them |
| Other plain rules | pitch, setup, hanging, reading, sweet_spots, scene, waves |
| State and input | session, player (the audio thread), hands (the pointer), keys |
| Views | app, stage, room_picture, guitar_picture, tape, board, panel |

The physics is bent in three places. The strap swings slower than a real one, and the strings lose
their energy faster, so that one overtone has time to give way to the next. And it's the guitar's
body that levels a howl off, more than the amplifier, so that the swell can be heard.

It uses Stet's look, icons and widgets/shortcuts. It leaves out widgets/dialog, because a modal guide
would block the Silence button, and widgets/tooltips, because every control has its label showing.
The six strings are a row of controls each and not a table of data, so there's no extra/data_table.
