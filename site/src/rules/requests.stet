// Decides which of the player's pins and smears are granted.
import ./phrase { Written }
import ./route { Goal }
import ./smears
import ./spots { Position, Spot }

part proofs/requests

// A smear is refused for the first of these that's true.
pub type Reason = not_joined | same_pitch | no_harmonic | conflict

// What became of the smear from one note to the next.
pub type Verdict = unasked | granted | refused(Reason)

// These say what the rules are, without saying how to apply them.
pub spec fn has_granted_pin(written: Written) -> Bool {
  any spot: Spot { spot.note() == written.note and written.pin == spot.position }
}

spec fn suits(spot: Spot, written: Written) -> Bool {
  spot.note() == written.note and if has_granted_pin(written) { written.pin == spot.position }
}

// The path plays the notes, and keeps every granted pin and each smear that the verdicts grant.
pub spec fn keeps(path: [Spot], notes: [Written], verdicts: [Verdict]) -> Bool {
  path.size == notes.size
    and (every i, written in notes { suits(path[i], written) })
    and every i, verdict in verdicts {
      if verdict == :granted {
        i + 1 < path.size and path[i].harmonic == path[i + 1].harmonic
      }
    }
}

spec fn can_be_kept(notes: [Written], verdicts: [Verdict]) -> Bool {
  any path: List<Spot> { keeps(path, notes, verdicts) }
}

// The verdict on the smear that comes next after those that are decided.
pub spec fn verdict_due(notes: [Written], decided: [Verdict]) -> Verdict {
  require decided.size < notes.size

  at = decided.size
  if not notes[at].asks_smear { return :unasked }
  if at + 1 == notes.size or notes[at].rests > 0 { return :refused(:not_joined) }
  if notes[at].note == notes[at + 1].note { return :refused(:same_pitch) }
  if not smears.share_a_harmonic(notes[at].note, notes[at + 1].note) {
    return :refused(:no_harmonic)
  }

  if can_be_kept(notes, decided + [:granted]) { :granted } else { :refused(:conflict) }
}

pub fn granted_pin(written: Written) -> Position? {
  claim (result is not none) == has_granted_pin(written)
  claim if result is some(position) { written.pin == position }

  spots.of_note(written.note).first_where(spot => written.pin == spot.position)?.position
}

fn pinned(written: Written) -> Goal { Goal { note: written.note, position: granted_pin(written) } }

// Gives each note the verdict on its smear to the next.
pub fn decide(notes: [Written]) -> List<Verdict> {
  proved require every written in notes { spots.is_playable(written.note) }

  claim result.size == notes.size
  claim every i, verdict in result { verdict == verdict_due(notes, result[..i]) }

  // The requests that are granted never clash.
  claim can_be_kept(notes, result)

  // A run of smears stays on one rung, so it's enough to know the spots left to its latest note.
  var verdicts = List<Verdict>(), left = choices(notes, 0)
  proof starts_free(notes)
  for at in 0..notes.size {
    invariant verdicts.size == at and can_be_kept(notes, verdicts)

    // No verdict depends on a later smear, so none is ever taken back.
    invariant every i, verdict in verdicts { verdict == verdict_due(notes, verdicts[..i]) }
    invariant if at < notes.size { are_left(left, notes, verdicts) }

    next = choices(notes, at + 1)
    smeared = on_rungs_of(left, next)
    verdict = judge(notes[at], notes.get(at + 1), not smeared.is_empty())
    proof carries_on(notes, verdicts, left, next, smeared)
    verdicts.push(verdict)
    left = if verdict == :granted { smeared } else { next }
  }

  verdicts
}

// The spots that a note's pin leaves it. There are none past the end of the phrase.
fn choices(notes: [Written], at: Int) -> List<Spot> {
  claim every spot: Spot {
    result.has(spot) == (notes.get(at) is some(written) and suits(spot, written))
  }

  pinned(notes.get(at) else return []).spots()
}

fn on_rungs_of(starts: [Spot], ends: [Spot]) -> List<Spot> {
  claim every end: Spot {
    result.has(end) == (ends.has(end) and any start in starts { start.harmonic == end.harmonic })
  }

  ends.filter(end => starts.any(start => start.harmonic == end.harmonic))
}

fn judge(from: Written, following: Written?, is_possible: Bool) -> Verdict {
  if not from.asks_smear { return :unasked }
  to = following else return :refused(:not_joined)
  if from.rests > 0 { return :refused(:not_joined) }
  if from.note == to.note { return :refused(:same_pitch) }
  if smears.find(from.note, to.note) is none { return :refused(:no_harmonic) }
  if is_possible { :granted } else { :refused(:conflict) }
}

// What the route has to do, to keep every granted request.
pub fn goals(notes: [Written], verdicts: [Verdict]) -> List<Goal> {
  proved require verdicts.size == notes.size and verdicts.last() != :granted

  claim every path: List<Spot> { route.meets(path, result) == keeps(path, notes, verdicts) }

  List.filled_by(notes.size, i => {
    Goal { ..pinned(notes[i]), is_smeared_into: i > 0 and verdicts[i - 1] == :granted }
  })
}
