// The phrase that's been typed, and the score that follows from it.
import router
import ../rules/phrase
import ../rules/score
import ./player

pub table Example | title: Str     | text: Str {
  blues           | "Blues lick"   | "C3 Eb3 F3 F#3 G3 - Bb3 C4 - Bb3 G3 Gb3 F3 Eb3 C3 Bb2 C3 - -"
  sad             | "Sad trombone" | "D4 - C#4 - C4 - B3 - - -"
  saints          | "The Saints"   | "F3 A3 Bb3 C4 - - - . F3 A3 Bb3 C4 - A3 - F3 - A3 - G3 - - -"
  habanera        | "Habanera"     | "D4 C#4 C4 - B3 Bb3 A3 - G#3 G3 F3 E3 F3 G3 F3 E3 D3 -"
  taps            | "Taps"         | "F3 F3 Bb3 - - . F3 Bb3 D4 - - . Bb3 D4 F4 - - D4 Bb3 F3 - -"
}

pub var text: Text = router.query("phrase") else Example.blues.text
pub live typed = phrase.read(@text)
pub live planned = score.plan(@typed.notes) else panic("a phrase only keeps playable notes")

pub fn write(new_text: Str) {
  player.stop_performing()
  @text = new_text
  save_in_address()
}

// The phrase survives a reload, and can be sent as a link. This waits for a pause in the typing,
// since a browser limits how often the address may change.
action save_in_address() {
  restart if running

  await sleep(400ms)
  router.replace("?phrase={@text}")
}
