import test_tabs { becomes_true, css, open_tab, wait }
import ./player { Audio }
import ./visiting { NoAudio, activities, switched_on }

with test_tabs, Audio = NoAudio {}

// The guitar starts at 1.15 m, which is two wavelengths of D5. Strings 3 and 4 have that note.
test "the caption, the board and the guitar agree about the first howl" {
  tab = switched_on()
  wait(1s)
  expect tab.texts(css(".howl b")) == ["D5"]
  expect activities(tab)[2..4] == ["Feeding itself D5", "Feeding itself D5"]
  expect tab.texts(css(".lamp.is-lit")) == ["D5", "D5"]
  expect tab.count(css(".guitar .wire.is-feeding")) == 2
  expect tab.count(css(".guitar .wire.is-feeding:nth-last-child(4)")) == 1
  expect tab.count(css(".guitar .wire.is-feeding:nth-last-child(3)")) == 1
}

test "left to the fan, one overtone after another blooms and gives way" {
  tab = switched_on()
  var notes = Set<Text>()
  for _ in 0..40 {
    wait(250ms)
    for note in tab.texts(css(".howl:not(.is-quiet) b")) { notes.add(note) }
  }

  expect notes.size >= 4
}

test "with every string muted, no sound is drawn and the caption says so" {
  tab = switched_on()
  expect becomes_true(1s, () => tab.count(css(".sound")) > 0)
  for string in 1..=6 { tab.click("Mute string {string}") }
  wait(200ms)
  expect tab.count(css(".sound")) == 0 and tab.has_text(css(".howl"), "Hush")
}

test "the guitar hangs still until there's power for the fan" {
  tab = open_tab("/")
  wait(1s)
  expect tab.attribute(css(".guitar"), "transform") == "translate(558.0 292.0) rotate(0.00)"
}
