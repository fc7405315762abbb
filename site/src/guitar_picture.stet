// The guitar and its strap, drawn around the middle of its body.
import ./pitch { Bend, Fret, StringIndex }
import ./reading { Reading, StringReading }
import ./scene
import ./setup { Pickup, Setup }
import ./waves

const body = "M-11-44C-16-42-22-44-24-54C-25-62-26-73-31-73C-39-72-45-54-43-40C-41-26-33-18-34-6"
  + "C-35 6-51 18-51 39C-51 62-28 68 0 68C28 68 51 62 51 41C51 22 36 12 35 0C34-10 42-20 42-34"
  + "C42-46 38-58 32-58C27-58 27-46 23-38C20-32 14-32 11-34Z"

const scratchplate = "M-14-38C-24-34-21-18-21-4C-21 10-27 22-20 28L16 28C24 30 28 46 37 42"
  + "C44 36 29 16 27 2C26-10 35-22 34-40C30-28 22-25 13-28Z"

const neck = "M-12-30L-9.5-176L-13-184L-8-216C-6-226 12-228 14-216C15-208 8-206 9-200"
  + "C10-194 17-190 15-184L9.5-176L12-30Z"

const bridge_y = 38.0
const nut_y = -176.0
const string_length = bridge_y - nut_y
const thickness = 13.0
const slices = 6

// `depth` is how far a flat slice of the guitar lies in front of its middle.
fn slice(yaw: F64, depth: F64) -> Text {
  "translate({(depth * yaw.sin()).to_fixed(2)} 0) scale({yaw.cos().to_fixed(3)} 1) rotate(24) scale(1.08)"
}

// A stack of flat slices, drawn from the far side to the near one, makes it look solid as it turns.
pub view GuitarPicture(yaw: F64, reading: Reading, setup: Setup, bend: Bend) {
  live is_facing_us = yaw.cos() > 0.0
  live near_side = if @is_facing_us { thickness / 2.0 } else { -thickness / 2.0 }

  <defs>
    <radialGradient id="sunburst" cy="0.58" r="0.6">
      <stop offset="0.3" stop-color="#f0a63c"/>
      <stop offset="0.7" stop-color="#b5401c"/>
      <stop offset="1" stop-color="#3a130c"/>
    </radialGradient>
  </defs>
  <Strap yaw={yaw}/>
  if not @is_facing_us {
    <g transform={slice(yaw, -@near_side)}><Arm bend={bend}/></g>
  }
  for i in 0..slices {
    <g class="edge" transform={slice(yaw, @near_side * (2.0 * F64(i) / F64(slices) - 1.0))}>
      if i >= slices / 2 { <path d={neck} fill="#8a6534" stroke="#8a6534"/> }
      <path d={body} fill="#3d160d" stroke="#3d160d"/>
    </g>
  }
  <g transform={slice(yaw, @near_side)}>
    <path d={body} fill="url(#sunburst)" stroke="#f0a63c55"/>
    <path d={neck} fill="#dcb26e"/>
    if @is_facing_us {
      <Front pickup={setup.pickup}/>
      for i, string in reading.strings key i {
        <Wire index={i} string={string} held={setup.frets[i]} sounding={setup.sounding_fret(i)}/>
      }
      <Arm bend={bend}/>
    } else {
      <rect x="-12" y="-50" width="24" height="26" rx="2" fill="#b9bcc0"/>
      <rect x="-17" y="2" width="34" height="48" rx="3" fill="#e9dfc8"/>
    }
    if setup.capo > 0 {
      <rect class="capo" x="-15" y={stop_y(setup.capo) - 2.5} width="30" height="5" rx="2.5"/>
    }
  </g>
}

view Strap(yaw: F64) {
  live across = yaw.cos()
  live loop_path = "M{2.0 * @across} -84L0 -172Q{-78.0 * @across} -10 {-32.0 * @across} 64"

  <path d="M0 {-scene.drop}V-178" stroke="#a59a8a" stroke-width="2"/>
  <path class="strap" d={@loop_path} stroke="#22494b" stroke-width="9"/>
  <path class="strap" d={@loop_path} stroke="#e3c78d" stroke-width="3" stroke-dasharray="3 6"/>
  <circle cy="-176" r="6" fill="none" stroke="#cfc6b6" stroke-width="2.5"/>
}

view Front(pickup: Pickup) {
  <path d={scratchplate} fill="#efe5cd"/>
  <path d="M-12-30L-9.5-176H9.5L12-30Z" fill="#33201a"/>
  for fret in 0..=19 {
    <path d="M-10.5 {fret_y(F64(fret))}h21" stroke="#9a9288" stroke-width="0.6"/>
  }
  for choice in Pickup.all {
    <rect
      class="coil"
      class.is-chosen={choice == pickup}
      x="-15"
      y={bridge_y - string_length * choice.place - 3.5}
      width="30"
      height="7"
      rx="3.5"
    />
  }
  <rect x="-16" y={bridge_y - 3.0} width="32" height="11" rx="2" fill="#b9bcc0"/>
  <circle cx="24" cy="24" r="3.6" fill="#fffaf0" stroke="#0004"/>
  <circle cx="32" cy="35" r="3.6" fill="#fffaf0" stroke="#0004"/>
  for peg in 0..6 {
    <ellipse cx={-16.0 + F64(peg)} cy={-186.0 - 6.2 * F64(peg)} rx="3.4" ry="2.2" fill="#cfd2d6"/>
  }
}

fn fret_y(fret: F64) -> F64 { bridge_y - string_length * (-fret / 12.0).exp2() }

// A finger or a capo presses just behind its fret.
fn stop_y(fret: Fret) -> F64 { fret_y(F64(fret) - 0.4) }

// The bar swings about the bridge. It reaches past the body, so that it shows from behind too.
view Arm(bend: Bend) {
  <g class="arm" transform="translate(14 {bridge_y + 3.0}) rotate({(-3.5 * bend).to_fixed(1)})">
    <path d="M0 0L14-5L38-46"/>
    <path class="tip" d="M38-46L45-58"/>
  </g>
}

// Each string is drawn along the x axis, and then stood up between the bridge and the nut.
view Wire(index: StringIndex, string: StringReading, held: Fret, sounding: Fret) {
  live lead = string.lead()
  live side = 2.5 - F64(index)

  <g
    class="wire is-{@lead.activity.name}"
    style.--hue={@lead.note.hue()}
    transform="translate({@side * 4.8} {bridge_y}) rotate({-90.0 - @side * 0.42})"
  >
    <path class="blur" d={waves.blur(string, bridge_y - fret_y(F64(sounding)), 5.0)}/>
    <path class="core" d="M0 0H{string_length}" stroke-width={0.5 + 0.1 * F64(index)}/>
    if held > 0 {
      <circle class="fingertip" cx={bridge_y - stop_y(held)} r="3.2"/>
    }
  </g>
}
