// The fingerboard, laid out as a chord chart is, with a line of frets for each string and the capo.
import ./pitch { Fret, StringIndex, last_fret, string_count }
import ./session
import ./settings

pub view Neck() {
  <section class="neck" aria-label="Frets and capo">
    <header>
      <span aria-hidden="true">"Frets"</span>
      <button on.click={settings.open_strings()}>"Open strings"</button>
    </header>
    <div class="fingerboard">
      for string in 0..string_count { <StringFrets string={string}/> }
      <CapoFrets/>
    </div>
  </section>
}

view StringFrets(string: StringIndex) {
  <div
    class="frets"
    class.is-damped={settings.muted[string]}
    role="radiogroup"
    aria-label="String {string + 1}"
    style.--gauge="{1.0 + 0.3 * F64(string)}px"
  >
    <b aria-hidden="true">{session.string_notes[string].name()}</b>
    for fret in 0..=last_fret {
      <Place fret={fret}>
        <input
          type="radio"
          name="string-{string + 1}"
          aria-label="String {string + 1} {if fret == 0 { "open" } else { "at fret {fret}" }}"
          checked={settings.setup.frets[string] == fret}
          on.change={settings.set_fret(string, fret)}
        />
        <i></i>
      </Place>
    }
  </div>
}

// Its places also number the frets.
view CapoFrets() {
  <div class="capo-frets" role="radiogroup" aria-label="Capo">
    <b aria-hidden="true">"Capo"</b>
    for fret in 0..=last_fret {
      <Place fret={fret}>
        <input
          type="radio"
          name="capo"
          aria-label="Capo {if fret == 0 { "off" } else { "at fret {fret}" }}"
          checked={settings.setup.capo == fret}
          on.change={settings.set_capo(fret)}
        />
        <span aria-hidden="true">
          if fret == 0 { "off" } else { "{fret}" }
        </span>
      </Place>
    }
  </div>
}

view Place(fret: Fret, children: view()) {
  <div
    class="place"
    class.is-nut={fret == 0}
    class.is-inlaid={fret is 3 | 5 | 7 | 9 | 12}
    class.is-under-capo={0 < fret == settings.setup.capo}
    class.is-behind-capo={fret < settings.setup.capo}
  >
    children()
  </div>
}
