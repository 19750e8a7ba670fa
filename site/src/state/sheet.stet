// The phrase that's been typed, and the score that follows from it.
import router
import ../rules/edits
import ../rules/phrase
import ../rules/route { Course }
import ../rules/score
import ../rules/spots { Position }
import ./player

pub table Example | title: Str     | text: Str {
  blues           | "Blues lick"   | "C3~Eb3 F3~F#3~G3 - Bb3 C4 - Bb3 G3~Gb3~F3 Eb3~C3 Bb2 C3 - -"
  sad             | "Sad trombone" | "D4 - ~ C#4 - ~ C4 - ~ B3 - - -"
  glissando       | "Glissando"    | "F3 - ~ Bb3 - - -"
  saints          | "The Saints"   | "F3 A3 Bb3 C4 - - - . F3 A3 Bb3 C4 - A3 - F3 - A3 - G3 - - -"
  habanera        | "Habanera"     | "D4 C#4 C4 - B3 Bb3 A3 - G#3 G3 F3 E3 F3 G3 F3 E3 D3 -"
  taps            | "Taps"         | "F3 F3 Bb3 - - . F3 Bb3 D4 - - . Bb3 D4 F4 - - D4 Bb3 F3 - -"
}

// The address is the phrase's only home, so it survives a reload and can be sent as a link. It's in
// the fragment, since a host refuses a long query, but a link may have it in either.
pub live text: Text =
  router.fragment().strip_prefix(@prefix) else router.query("phrase") else Example.blues.text

// The Loop switch goes ahead of the phrase, which runs to the end and may have any text in it.
const looped_prefix = "loop&phrase="

pub live is_looped = router.fragment().starts_with(looped_prefix)
live prefix: Text = if @is_looped { looped_prefix } else { "phrase=" }

fn address(written: Str, is_looped: Bool) -> Href {
  if is_looped { "?#loop&phrase={written}" } else { "?#phrase={written}" }
}

pub live typed = phrase.read(@text)

live course: Course = if @is_looped { :lap } else { :one_way }

pub live planned =
  score.plan(@typed.notes, course: @course) else panic("a phrase only keeps playable notes")

// For Back, a run of typing is one step, and each example or choice in the score is another.
pub fn write(new_text: Str) { router.step(address(new_text, @is_looped), name: "typing") }

pub fn choose(example: Example) { router.step(address(example.text, @is_looped)) }

pub fn pin(note: Int, position: Position?) {
  changed = edits.with_pin(@text, note, position)
  if changed != @text { router.step(address(changed, @is_looped)) }
}

pub fn toggle_smear(from: Int) {
  changed = edits.with_smear_toggled(@text, from)
  router.step(address(changed, @is_looped))
}

pub fn set_looped(is_on: Bool) { router.step(address(@text, is_on)) }

task stop_when_changed {
  restart on @text

  player.stop_performing()
}

task stop_when_switched {
  restart on @is_looped

  player.fall_silent()
}
