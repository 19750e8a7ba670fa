// Says what the horn is playing, and why that's the note.
import ../rules/horn { Horn }
import ../rules/notes
import ../rules/tube
import ./colors { hue }

fn hertz(millihertz: Int) -> Text { (F64(millihertz) / 1000.0).to_fixed(1) }

fn state(trombone: Horn) -> Str {
  if not trombone.is_blowing {
    "Silent"
  } else if trombone.is_settled() {
    "Locked in"
  } else {
    "Bending"
  }
}

fn intonation(cents: Int) -> Text {
  if cents.abs() <= 3 { return "in tune" }
  "{cents.abs()}¢ {if cents > 0 { "sharp" } else { "flat" }}"
}

// The multiple is a whole number unless the note is bent.
fn multiple(trombone: Horn) -> Text {
  if trombone.is_settled() { return "{trombone.harmonic}" }
  (F64(trombone.harmonic) + F64(trombone.bend) / F64(horn.bend_per_rung)).to_fixed(2)
}

pub view Readout(trombone: Horn) {
  tuning = notes.tuning(trombone.pitch())
  fundamental = tube.fundamental(trombone.hand.slide)

  <div class="readout" class.blowing={trombone.is_blowing} style.--hue={hue(trombone.harmonic)}>
    <p class="state"><b>{state(trombone)}</b>" · {intonation(tuning.cents)}"</p>
    <p class="sum">"{multiple(trombone)} × {hertz(fundamental)} = {hertz(trombone.pitch())} Hz"</p>
    <p class="name">{notes.name(tuning.note)}</p>
  </div>
}
