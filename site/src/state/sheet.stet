// The phrase that's been typed, and the score that follows from it.
import router
import ../rules/edits
import ../rules/phrase
import ../rules/route { Course }
import ../rules/score
import ../rules/spots { Position }
import ./player

pub table Example | title: Str     | text: Str {
  blues           | "Blues lick"   | "C3~Eb3 F3~F#3~G3 - Bb3 C4 - Bb3 G3~Gb3~F3 Eb3~C3 Bb2 C3 - -"
  sad             | "Sad trombone" | "D4 - ~ C#4 - ~ C4 - ~ B3 - - -"
  glissando       | "Glissando"    | "F3 - ~ Bb3 - - -"
  saints          | "The Saints"   | "F3 A3 Bb3 C4 - - - . F3 A3 Bb3 C4 - A3 - F3 - A3 - G3 - - -"
  habanera        | "Habanera"     | "D4 C#4 C4 - B3 Bb3 A3 - G#3 G3 F3 E3 F3 G3 F3 E3 D3 -"
  taps            | "Taps"         | "F3 F3 Bb3 - - . F3 Bb3 D4 - - . Bb3 D4 F4 - - D4 Bb3 F3 - -"
}

// The address is the phrase's only home, so it survives a reload and can be sent as a link. It's in
// the fragment, since a host refuses a long query. The Loop switch goes ahead of the phrase, which
// runs to the end and may have any text in it.
fn address(written: Str, is_looped: Bool) -> Href {
  if is_looped { "?#loop&phrase={written}" } else { "?#phrase={written}" }
}

// What the fragment has ahead of the phrase. It's taken from `address`, which can't be built from a
// constant, since whatever is put into an Href gets escaped.
fn prefix(is_looped: Bool) -> Text { address("", is_looped).replace("?#", "") }

pub live is_looped = router.fragment().starts_with(prefix(is_looped: true))

// A link may also have its phrase in the query.
live linked: Text? = router.fragment().strip_prefix(prefix(@is_looped)) else router.query("phrase")
pub live text: Text = @linked else Example.blues.text

pub live typed = phrase.read(@text)

live course: Course = if @is_looped { :lap } else { :one_way }

pub live planned =
  score.plan(@typed.notes, course: @course) else panic("a phrase only keeps playable notes")

// For Back, a run of typing is one step, and each example or choice in the score is another.
pub fn write(new_text: Str) { router.step(address(new_text, @is_looped), name: "typing") }

pub fn choose(example: Example) { router.step(address(example.text, @is_looped)) }

pub fn pin(note: Int, position: Position?) {
  changed = edits.with_pin(@text, note, position)
  if changed != @text { router.step(address(changed, @is_looped)) }
}

pub fn toggle_smear(from: Int) {
  changed = edits.with_smear_toggled(@text, from)
  router.step(address(changed, @is_looped))
}

pub fn set_looped(is_on: Bool) { router.step(address(@text, is_on)) }

// A performance is of the old phrase, so it has to stop. The player's own breath has nothing to do
// with the phrase, and goes on.
task stop_performing_when_changed {
  restart on @text

  player.stop_performing()
}

// The switch goes further, since its rule is to stop whatever is playing, even the player's breath.
task fall_silent_when_switched {
  restart on @is_looped

  player.fall_silent()
}
