# Reviews

## 2027-01-09, of 5f298c8

I played the built page in headless Chromium with a mouse, keys and emulated touch, at the sizes of
a laptop, two tablets and a phone. I metered its sound, and logged each strike sent to the strings.

### Bugs, worst first

**1. A scroll that starts on a slider sets that slider, and can turn the volume nearly to full.**

- Input: a touch screen of 390 by 750. Switch on, set the angle to 0, press the A4 tape at 0.80 m,
  and set the volume to 20%. Scroll to the foot of the page. Put one finger on the Volume slider, nine
  tenths of the way along and so far from its thumb, and swipe straight down 150 px to scroll back.
- Right: the page scrolls, and the volume stays at 20%. README.md says that "a scroll presses nothing
  but Silence", and SPEC.md is for people with thin walls.
- Seen: the page scrolls 135 px, and the volume jumps to 92% and stays there. The howl's peak goes
  from 0.026 to 0.404, which is 24 dB louder. Such a scroll also took Gain from 7 to 10.7, Distance
  from 0.80 to 1.79 m and Angle from 15° to 95°. Volume and Gain did the same at 820 by 1100. On a
  phone each slider is 329 px wide, so a scrolling thumb can easily land on one.

**2. A tape stops the howl and taps the guitar while the other hand is holding the guitar away from it.**

- Input: a touch screen of 1180 by 820, with the A4 howl at 0.80 m and angle 0. One finger drags the
  guitar a little, brings it back to 0.80 m and stays still. A second presses the D5 tape at 1.79 m.
- Right: the hand keeps the guitar, so it doesn't arrive, and nothing strikes it. README.md allows a
  tape's tap only on "arriving at a piece of tape".
- Seen: the guitar stays at 0.80 m, but about a second later all six strings are stopped and the body
  is tapped. The caption reads "E4 is fading", and A4 has to grow again. When the finger lifts, the
  guitar doesn't swing but jumps, and is at 1.44 m within 40 ms.

**3. Letting go of a mouse strum adds a pluck if another mouse button is down.**

- Input: the sound is on, and nothing has been strummed since the last plain click. Press the left
  button on string 6 and drag to string 4. Press the middle button too, and let go of the left. Move
  to string 1.
- Right: the plucks are 6, 5 and 4. README.md says that "letting go plucks nothing more", and that a
  string is plucked once for each time that it's passed.
- Seen: 6, 5 and 4, then 6 again as the left button lifts with the pointer on string 4, and then 3, 2
  and 1. The right button did the same here, though a desktop's menu may get in its way.

**4. A finger that lands on a disabled button can still press it.**

- Input: on a touch screen with the sound on, mute string 4. Rest one finger on that string. Unmute it
  with a second finger, and then lift the first.
- Right: no pluck. README.md says that a finger presses nothing if it "lands on a disabled button".
- Seen: string 4 is plucked. This one is slight, and the owner might sooner change the sentence.

### For the owner to decide

- Nothing but the volume slider holds the sound down, and a single press on its far end goes from a
  whisper to within 2 dB of the ceiling at once. That keeps the rule, and it's why bug 1 hurts.
  Should a large rise take longer?
- The keys go by the letter that they type. With a Russian layout, the R key doesn't strum. With a
  French one, the mutes need Shift. Escape is the same on every layout.

### Tried, and found right

- **Strums.** Sixty random mouse strokes with random mutes matched a model of the rule. The rows'
  edges are where they're drawn. A pen, a broad fingertip at a string's edge, a start on a muted
  string, selected text, a held Enter and a strum beside another finger all worked.
- **Silence.** Escape worked with the focus on a button that had just been disabled, and forty times
  in quick turn with Switch on. Minimizing the window and suspending the sound both silenced it.
  Without sound, Escape and O together started it afresh.
- **The proved rules, on the real page.** No sample passed 0.454 at gain 11 and volume 100. Six mutes
  left only hiss. With no gain, no level rose under the bar, frets, capo and pickups. After hard work on
  the bar, A4 came back at 440 Hz, and the sound had kept up with the clock.
- **Clicks.** Jumps of the volume, distance and angle were at most 1.04 times as sharp as the howl.
- **The tape.** Every mark gave its note, from either side, for ten common chord shapes at five
  settings of pickup, gain and angle. That was in a test at 48 kHz, and not on the page.

I didn't try another browser or a real phone, and nobody has listened.
