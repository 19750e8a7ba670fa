// Decides which of the player's pins and smears are granted.
import ./phrase { Written }
import ./route { Goal }
import ./smears
import ./spots { Position, Spot }

// A smear is refused for the first of these that's true.
pub type Reason = not_joined | same_pitch | no_harmonic | conflict

// What became of the smear from one note to the next.
pub type Verdict = unasked | granted | refused(Reason)

// These say what the rules are, without saying how to apply them.
pub spec fn has_granted_pin(written: Written) -> Bool {
  any spot: Spot { spot.note() == written.note and written.pin == spot.position }
}

// The path plays the notes, and keeps every granted pin and each smear that the verdicts grant.
pub spec fn keeps(path: [Spot], notes: [Written], verdicts: [Verdict]) -> Bool {
  path.size == notes.size
    and (every i, written in notes {
      path[i].note() == written.note
        and if has_granted_pin(written) { written.pin == path[i].position }
    })
    and every i, verdict in verdicts {
      if verdict == :granted {
        i + 1 < path.size and path[i].harmonic == path[i + 1].harmonic
      }
    }
}

// The verdict on the smear that comes next after those that are decided.
pub spec fn verdict_due(notes: [Written], decided: [Verdict]) -> Verdict {
  require decided.size < notes.size

  at = decided.size
  if not notes[at].asks_smear { return :unasked }
  if at + 1 == notes.size or notes[at].rests > 0 { return :refused(:not_joined) }
  if notes[at].note == notes[at + 1].note { return :refused(:same_pitch) }
  if not smears.share_a_harmonic(notes[at].note, notes[at + 1].note) {
    return :refused(:no_harmonic)
  }

  is_possible = any path: List<Spot> {
    keeps(path, notes, decided) and path[at].harmonic == path[at + 1].harmonic
  }

  if is_possible { :granted } else { :refused(:conflict) }
}

pub fn granted_pin(written: Written) -> Position? {
  claim (result is not none) == has_granted_pin(written)
  claim if result is some(position) { written.pin == position }

  spots.of_note(written.note).first_where(spot => written.pin == spot.position)?.position
}

fn pinned(written: Written) -> Goal { Goal { note: written.note, position: granted_pin(written) } }

// Gives each note the verdict on its smear to the next.
pub fn decide(notes: [Written]) -> List<Verdict> {
  proved require every written in notes { spots.is_playable(written.note) }

  claim result.size == notes.size
  claim every i, verdict in result { verdict == verdict_due(notes, result[..i]) }

  // The requests that are granted never clash.
  claim any path: List<Spot> { keeps(path, notes, result) }

  // A run of smears stays on one rung, so it's enough to know the spots left to its latest note.
  var verdicts = List<Verdict>(), left = List<Spot>()
  for at, written in notes {
    choices = pinned(written).spots()
    left = if verdicts.last() == :granted { on_rungs_of(left, choices) } else { choices }
    verdicts.push(judge(written, notes.get(at + 1), left))
  }

  verdicts
}

fn on_rungs_of(starts: [Spot], ends: [Spot]) -> List<Spot> {
  ends.filter(end => starts.any(start => start.harmonic == end.harmonic))
}

fn judge(from: Written, following: Written?, starts: [Spot]) -> Verdict {
  if not from.asks_smear { return :unasked }
  to = following else return :refused(:not_joined)
  if from.rests > 0 { return :refused(:not_joined) }
  if from.note == to.note { return :refused(:same_pitch) }
  if smears.find(from.note, to.note) is none { return :refused(:no_harmonic) }
  if on_rungs_of(starts, pinned(to).spots()).is_empty() { :refused(:conflict) } else { :granted }
}

// What the route has to do, to keep every granted request.
pub fn goals(notes: [Written], verdicts: [Verdict]) -> List<Goal> {
  require verdicts.size == notes.size

  List.filled_by(notes.size, i => {
    Goal { ..pinned(notes[i]), is_smeared_into: i > 0 and verdicts[i - 1] == :granted }
  })
}
