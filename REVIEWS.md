# Reviews

## 2027-01-09, of 5f298c8

I played the built page in headless Chromium with a mouse, keys and emulated touch, at the sizes of
a laptop, two tablets and a phone. I metered its sound, and logged each strike sent to the strings.

### Bugs, worst first

**1. A scroll that starts on a slider sets that slider, and can turn the volume nearly to full.**

- Input: a touch screen of 390 by 750. Switch on, set the angle to 0, press the A4 tape at 0.80 m,
  and set the volume to 20%. Scroll to the foot of the page. Put one finger on the Volume slider, nine
  tenths of the way along and so far from its thumb, and swipe straight down 150 px to scroll back.
- Right: the page scrolls, and the volume stays at 20%. README.md says that "a scroll presses nothing
  but Silence", and SPEC.md is for people with thin walls.
- Seen: the page scrolls 135 px, and the volume jumps to 92% and stays there. The howl's peak goes
  from 0.026 to 0.404, which is 24 dB louder. Such a scroll also took Gain from 7 to 10.7, Distance
  from 0.80 to 1.79 m and Angle from 15° to 95°. Volume and Gain did the same at 820 by 1100. On a
  phone each slider is 329 px wide, so a scrolling thumb can easily land on one.

**2. A tape stops the howl and taps the guitar while the other hand is holding the guitar away from it.**

- Input: a touch screen of 1180 by 820, with the A4 howl at 0.80 m and angle 0. One finger drags the
  guitar a little, brings it back to 0.80 m and stays still. A second presses the D5 tape at 1.79 m.
- Right: the hand keeps the guitar, so it doesn't arrive, and nothing strikes it. README.md allows a
  tape's tap only on "arriving at a piece of tape".
- Seen: the guitar stays at 0.80 m, but about a second later all six strings are stopped and the body
  is tapped. The caption reads "E4 is fading", and A4 has to grow again. When the finger lifts, the
  guitar doesn't swing but jumps, and is at 1.44 m within 40 ms.

**3. Letting go of a mouse strum adds a pluck if another mouse button is down.**

- Input: the sound is on, and nothing has been strummed since the last plain click. Press the left
  button on string 6 and drag to string 4. Press the middle button too, and let go of the left. Move
  to string 1.
- Right: the plucks are 6, 5 and 4. README.md says that "letting go plucks nothing more", and that a
  string is plucked once for each time that it's passed.
- Seen: 6, 5 and 4, then 6 again as the left button lifts with the pointer on string 4, and then 3, 2
  and 1. The right button did the same here, though a desktop's menu may get in its way.

**4. A finger that lands on a disabled button can still press it.**

- Input: on a touch screen with the sound on, mute string 4. Rest one finger on that string. Unmute it
  with a second finger, and then lift the first.
- Right: no pluck. README.md says that a finger presses nothing if it "lands on a disabled button".
- Seen: string 4 is plucked. This one is slight, and the owner might sooner change the sentence.

### For the owner to decide

- Nothing but the volume slider holds the sound down, and a single press on its far end goes from a
  whisper to within 2 dB of the ceiling at once. That keeps the rule, and it's why bug 1 hurts.
  Should a large rise take longer?
- The keys go by the letter that they type. With a Russian layout, the R key doesn't strum. With a
  French one, the mutes need Shift. Escape is the same on every layout.

### Tried, and found right

- **Strums.** Sixty random mouse strokes with random mutes matched a model of the rule. The rows'
  edges are where they're drawn. A pen, a broad fingertip at a string's edge, a start on a muted
  string, selected text, a held Enter and a strum beside another finger all worked.
- **Silence.** Escape worked with the focus on a button that had just been disabled, and forty times
  in quick turn with Switch on. Minimizing the window and suspending the sound both silenced it.
  Without sound, Escape and O together started it afresh.
- **The proved rules, on the real page.** No sample passed 0.454 at gain 11 and volume 100. Six mutes
  left only hiss. With no gain, no level rose under the bar, frets, capo and pickups. After hard work on
  the bar, A4 came back at 440 Hz, and the sound had kept up with the clock.
- **Clicks.** Jumps of the volume, distance and angle were at most 1.04 times as sharp as the howl.
- **The tape.** Every mark gave its note, from either side, for ten common chord shapes at five
  settings of pickup, gain and angle. That was in a test at 48 kHz, and not on the page.

I didn't try another browser or a real phone, and nobody has listened.

## 2027-01-09, of 62d69e7

I looked where the review above didn't, again in headless Chromium. The code hasn't changed, so that
review's four bugs are still open.

### Bugs, worst first

**1. A thrown guitar jumps backward as it's let go.**

- Input: at 1366 by 768, switch on, turn the fan off and let the guitar hang at 0.60 m. Drag its body
  274 px to the right in half a second, and let go while the mouse is still moving.
- Right: the guitar moves on smoothly from 1.80 m, where the hand left it. It hangs by a strap, and
  swinging it is how SPEC.md says that it's played.
- Seen: in the next frame it's at 1.61 m, which is 44 px back, and then it moves forward again. The
  delay goes by that same distance. Thrown in a quarter of a second it jumps back 0.34 m, and even
  over a whole second 0.10 m. A throw toward the amplifier does the same, and so does a finger at 390
  by 750. A throw of only 0.3 m is smooth. Unlike bug 2 above, this needs no tape and no second hand.

**2. The bar stays bent with nothing holding it, if Z is let go while selected text is being dragged.**

- Input: switch on, and press the A4 tape. Drag the mouse down the overtones' lamps, as a strum that
  just misses the strings would. That selects their text. Hold Z, press on a selected lamp and drag
  down again. Let go of Z, and then of the mouse.
- Right: the bar returns to 0. README.md says that it "springs back when it's let go".
- Seen: three seconds later, with no key or button down, it still reads −12.0 semitones, and the howl
  is B4 at 491 Hz where it was A4. Pressing Z again frees it. Random play ran into this twice, once
  with X. The keys were sent through DevTools, and not from a real keyboard.

**3. What's played while the sound is still loading is saved up, and then sounds all at once.**

- Input: a slow connection, for which I had the server hold back `assets/audio-*.js` for two seconds.
  On a fresh page set the gain to 2, turn the fan off and switch on. Press R three times, about half a
  second apart.
- Right: each pluck sounds at its moment, or isn't taken. README.md says that a strum goes from string
  6 to string 1, 60 ms apart, and that each control reaches the rig promptly.
- Seen: Strum is enabled, nothing sounds, and the caption reads "Hush. Too little is coming back."
  Then, 1.7 seconds after the first press, all eighteen plucks land together. Their peak is 0.103,
  against 0.033 for the same presses with no delay, which is 10 dB louder. A single strum also lands
  as one chord.

### For the owner to decide

- If that same download fails once, the page says that "This browser wouldn't play the sound". It stays
  soundless through Silence and Switch on after the connection is back, and doesn't suggest a reload.
  Should it try again?
- The caption says "Too little is coming back" while a howl is growing. With the fan off, at 0.90 m and
  70°, E4 doubles in size under those words over two seconds. In DADGAD with the neck pickup, the capo
  at 8 and gain 9, at 0.54 m and −96°, F4 swells for over twelve seconds to a peak of 0.033, where a
  usual howl's is 0.12, and every string reads "Still". Should a faint howl be named sooner?
- With forced colors, as in Windows' high contrast, the neck has no strings or frets, and the bar has
  no track or handle. Only their numbers and the chosen frets' rings are left.
- At 1024 by 600, Shift Tab can put the focus on a pickup or a tape that's hidden under the masthead.
- On a phone a string is 122 px long at a width of 390, and 52 px at 320. That's little to strum on.

### Tried, and found right

- **The lights.** At 3,000 random settings, no settled howl was called fading, and no caption flickered.
  That and the next were in a copy of the rig, and not on the page.
- **The tape,** with random frets, capos, mutes, gains and angles, and the guitar's real journey. After
  six seconds, 2 of 2,153 marks had another note, and the same 2 of 2,763 at the rate that's used without
  sound. One had the capo at 7. The other, on the page, gave its note a second or so later.
- **Random play** with the mouse and keys, in 70 rounds with sound and 25 without, found only bug 2.
  Nothing panicked, and Escape left nothing sounding or lit. Escape also held during a slow load.
- **Keys** worked with Caps Lock, and with the focus on a slider, a fret, the bar or a tape. Z was let go
  even when the focused button had been disabled or removed.
- **A second finger** worked the volume while the first held the guitar, the bar, a string or a slider.
- **Back and reload** left the sound off, and the sliders and frets true to what was playing.
- **Nine minutes of play** left the page's size steady. The sound fell behind the clock in runs where
  other browsers loaded the machine, and in one where I can't say why. Repeated, that run lost under 1%,
  about as a bare oscillator did beside it.
- **A processor six times slower** still strummed in order, within 0.3 seconds.
- **Layouts** from 320 to 1366 px wide, and a phone on its side, had nothing spilling out.

I didn't try another browser, a real phone or a screen reader, and nobody has listened.
