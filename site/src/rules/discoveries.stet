// Things to try on the horn, and how to tell when someone has done each one.
import ./horn { Horn }
import ./notes { Note }
import ./tube { Harmonic }

pub table Discovery | title: Str | task: Str                                       | lesson: Str {
  lock              | "Lock in"  | "Blow, and hold still for a moment."            | "The tube pulls your lips onto one of its harmonics."
  bend              | "Bend"     | "While a note is locked, nudge up or down within its band." | "A note gives a little, and then finds its rung again."
  crack             | "Crack"    | "Keep blowing, and move up or down out of the band." | "There's no note between two rungs, so it jumps."
  smear             | "Smear"    | "In one breath, follow a curve from position 1 to 7." | "That's six semitones, the longest smear there is."
  bugle             | "Bugle"    | "In one breath, play four rungs without moving the slide." | "One ladder is all that a bugle has."
  twin              | "Twins"    | "Hold the same note on two different rungs. Try F3." | "Notes with two homes are how a player saves travel."
  pedal             | "Pedal"    | "Loosen all the way, and hold the bottom rung." | "That's the fundamental. Every rung is a multiple of it."
}

const clear_bend = horn.bend_per_rung / 25

// In milliseconds, semitones and millimeters.
const long_enough = 400
const longest_smear = 6
const steady_slide = 60

data Span { low: Int, high: Int }

fn Span.new(at: Int) -> Span { Span { low: at, high: at } }
fn Span.include(edit self, at: Int) { self = Span { low: min(@low, at), high: max(@high, at) } }
fn Span.width(self) -> Int { @high - @low }

// What has happened since the note came to this rung.
data Stay {
  harmonic: Harmonic,
  notes: Span,
  note: Note? = none,
  held_for: Int = 0,
  has_locked: Bool = false,
  has_bent: Bool = false,
}

pub type Progress {
  // In the order that they were found.
  pub readonly found: List<Discovery> = [],
  stay: Stay? = none,
  // The rungs of a bugle call so far, each with where the slide has been since it last sounded.
  call: Map<Harmonic, Span> = Map(),
  first_rungs: Map<Note, Harmonic> = Map(),
}

pub fn Progress.new() -> Progress { Progress {} }

pub fn Progress.next(self) -> Discovery? { Discovery.all.first_where(it => not @found.has(it)) }

pub fn Progress.watch(edit self, trombone: Horn, milliseconds: Int) {
  if not trombone.is_blowing {
    @stay = none
    @call.clear()
    return
  }

  if @stay is some(earlier) and earlier.harmonic != trombone.harmonic {
    @find(:crack)
    @stay = none
  }

  @watch_stay(trombone, milliseconds)
  @watch_call(trombone)
}

fn Progress.find(edit self, discovery: Discovery) {
  if not @found.has(discovery) { @found.push(discovery) }
}

fn Stay.extend(edit self, trombone: Horn, note: Note, milliseconds: Int) {
  @notes.include(note)
  @held_for = if trombone.is_settled() and @note == note { @held_for + milliseconds } else { 0 }
  @note = note
  if trombone.is_settled() { @has_locked = true }
  if @has_locked and trombone.bend.abs() >= clear_bend { @has_bent = true }
}

fn Progress.watch_stay(edit self, trombone: Horn, milliseconds: Int) {
  note = notes.tuning(tube.rung(trombone.harmonic, trombone.hand.slide)).note
  var now = @stay else Stay { harmonic: trombone.harmonic, notes: Span(note) }
  now.extend(trombone, note, milliseconds)
  @stay = now

  if now.has_bent and trombone.is_settled() { @find(:bend) }
  if now.notes.width() >= longest_smear { @find(:smear) }
  if now.held_for < long_enough { return }
  @find(:lock)
  if now.harmonic == 1 { @find(:pedal) }
  if @first_rungs.get_or_insert(note, now.harmonic) != now.harmonic { @find(:twin) }
}

fn Progress.watch_call(edit self, trombone: Horn) {
  for _, edit slides in @call { slides.include(trombone.hand.slide) }
  @call.retain((_, slides) => slides.width() <= steady_slide)
  @call[trombone.harmonic] = Span(trombone.hand.slide)

  if @call.size >= 4 { @find(:bugle) }
}
