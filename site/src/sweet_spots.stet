// Works out where along the rail each note will howl, as guitarists do with tape on a studio floor.
// This is a forecast from the loop's gain. The sound itself never depends on it.
import math { tau }
import ./air { Phasor, Pose }
import ./amp { Gain, amplification }
import ./hanging { Hook, rail_end, rail_start }
import ./overtone { Voice }
import ./pitch { Note, string_count }
import ./setup { Setup, overtone_count, voice_of }

pub data SweetSpot { note: Note, hook: Hook }

// A place is marked only if its note gets back this many times what it loses,
const least_payback = 1.6

// is this many times ahead of every other note,
const least_lead = 1.15

// and stays ahead for this many centimeters.
const least_width = 4

// `responses` are what the amplifier gives out for faint tones, from a little below this overtone's
// pitch to a little above.
data Candidate { note: Note, voice: Voice, responses: List<Phasor> }

pub fn sweet_spots(setup: Setup, muted: [Bool; 6], gain: Gain, degrees: F64) -> List<SweetSpot> {
  contest = candidates(setup, muted, gain)
  centimeters = ((rail_end - rail_start) * 100.0).round().to_int_clamped()
  winners =
    List.filled_by(centimeters + 1, i => winner(contest, Pose { distance: hook_at(i), degrees }))

  var spots = List<SweetSpot>(), start = 0
  for end in 1..=winners.size {
    if end < winners.size and winners[end] == winners[start] { continue }
    if winners[start] is some(note) and end - start >= least_width {
      spots.push(SweetSpot { note, hook: hook_at((start + end - 1) / 2) })
    }

    start = end
  }

  spots
}

fn hook_at(centimeters: Int) -> Hook { (rail_start + F64(centimeters) / 100.0).round_to(2) }

fn candidates(setup: Setup, muted: [Bool; 6], gain: Gain) -> List<Candidate> {
  var voices = List<Voice>()
  for string in 0..string_count {
    if muted[string] { continue }
    for overtone in 0..overtone_count {
      voices.push(voice_of(setup.pitch(string), overtone, setup.pickup))
    }
  }

  voices.map(voice => Candidate {
    note: Note.nearest(voice.hertz),
    voice,
    responses: List.filled_by(21, i => {
      bend = F64(i - 10) / 5.0 * voice.damping / tau
      response_of(voices, voice.hertz + bend) * amplification(gain)
    }),
  })
}

// What the pickup hears while a steady tone drives the strings. Those that share a pitch pull
// together, or against each other, so every overtone has a say.
fn response_of(voices: [Voice], hertz: F64) -> Phasor {
  var total = Phasor {}
  for voice in voices {
    mistuning = tau * (hertz - voice.hertz) / voice.damping
    in_step = voice.pickup * voice.sensitivity / voice.damping / (1.0 + mistuning * mistuning)
    total += Phasor { in_step, behind: in_step * mistuning }
  }

  total
}

// The share of its losses that a faint overtone gets back. A howl bends its pitch until it comes
// round the loop exactly in step, so this looks for that pitch, and takes the loop's gain there.
fn Candidate.payback(self, pose: Pose) -> F64 {
  air = pose.arriving(@voice.hertz)
  var best = 0.0, below = @responses[0].then(air)
  for response in @responses[1..] {
    above = response.then(air)
    if below.behind < 0.0 and above.behind >= 0.0 {
      crossing = below + (above - below) * (below.behind / (below.behind - above.behind))
      best = max(best, crossing.in_step)
    }

    below = above
  }

  best
}

// The quickest note is heard first, and the best paid lasts. A clear winner is both.
fn winner(contest: [Candidate], pose: Pose) -> Note? {
  results = contest.map(candidate => (candidate, candidate.payback(pose)))
  (best, most) = try results.max_by(((_, payback)) => payback)
  (quickest, _) = try results.max_by(((it, payback)) => (payback - 1.0) * it.voice.damping)
  is_clear = results.all(((it, payback)) => it.note == best.note or payback * least_lead <= most)
  if is_clear and most >= least_payback and quickest.note == best.note { best.note } else { none }
}
