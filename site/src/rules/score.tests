import random
import ./notes
import ./smears { Smear }

fn planned(text: Str, course: Course = :one_way) -> Score {
  plan(phrase.read(text).notes, course: course) else panic("it's playable")
}

test "each mark describes the move to the next note" {
  score = planned("A2 Bb2 F3 F3 Bb3")
  from_sixth = Smear {
    from: Spot { harmonic: 4, position: 6 },
    to: Spot { harmonic: 4, position: 1 },
  }

  marks: List<Join?> = [:smear, :crack, :repeat, :elsewhere(from_sixth), none]
  expect score.entries.map(entry => entry.join) == marks
  expect score.smear_count() == 1
}

test "a note has its mark however long it's held" {
  for holds in 0..=8 {
    marks: List<Join?> = [:smear, none]
    score = planned("A2 {"- ".repeat(holds)} Bb2")
    expect score.entries.map(entry => entry.join) == marks and score.smear_count() == 1
  }
}

test "nothing smears across a rest, but the arm still travels" {
  score = planned("A2 . Bb2")
  expect score.smear_count() == 0 and score.travel == 88
}

test "an empty phrase has an empty score" {
  expect planned("") == Score { entries: [], travel: 0, travel_by_habit: 0 }
}

fn positions(score: Score) -> Text {
  score.entries.map(entry => "{entry.spot.position}").join(" ")
}

test "the plan keeps each granted request, and has a cost if there is one" {
  for (text, expected, has_cost) in [
    ("F3 Bb3", "1 1", false),
    ("F3 ~ Bb3", "6 1", true),
    ("F4 G4", "6 6", false),
    ("F4@1 G4", "1 2", true),
    ("F3@2 G3", "6 4", false),
    ("C4~D4", "3 1", true),
    ("C4~D4~E4", "6 4 2", true),
    ("G3~Bb3~D4", "4 1 1", true),
    ("G3~Bb3@5~D4", "4 5 1", true),
    ("~ Bb2 ~ F3 ~ F3 ~ . G3 ~ C2 A3 ~", "1 1 1 4 2", false),
    ("C3~F3 F3~Bb3", "6 1 6 1", true),
  ] {
    score = planned(text)
    expect (positions(score), score.cost is not none) == (expected, has_cost)
  }
}

test "each distance of a loop is for one lap, and no mark leads back to the first note" {
  // F3 is at 493 mm in sixth position and 2 mm in first, and B♭3 is at 0.
  score = planned("~ F3 ~ Bb3 ~", course: :lap)
  expect (score.travel, score.travel_by_habit, score.cost) == (2 * 493, 2 * 2, 2 * (493 - 2))
  expect score.entries[1].join is none and score.entries[1].smear == :refused(:not_joined)
}

// A plain model of the rules for requests and travel, which tries every choice of positions.
data Asked { note: Int, pin: Int?, asks_smear: Bool, has_rest: Bool }

fn every_path(asked: [Asked]) -> List<List<Spot>> {
  var paths: List<List<Spot>> = [[]]
  for it in asked {
    paths = paths.flat_map(path => spots.of_note(it.note).map(spot => path + [spot]))
  }

  paths
}

fn effort(path: [Spot], course: Course) -> (Int, Int) {
  var travel = 0
  for i in 1..path.size { travel += (path[i].slide() - path[i - 1].slide()).abs() }
  if course == :lap {
    travel += (path[0].slide() - path[path.size - 1].slide()).abs()
  }

  (travel, path.sum(spot => Int(spot.slide())))
}

// Gives the verdicts, and the paths that keep every granted request.
fn by_trying(asked: [Asked]) -> (List<Verdict>, List<List<Spot>>) {
  all = every_path(asked)
  var kept = all, verdicts = List<Verdict>()
  for i, it in asked {
    if all.any(path => it.pin == path[i].position) {
      kept.retain(path => it.pin == path[i].position)
    }
  }

  for i, it in asked {
    verdict: Verdict = if not it.asks_smear {
      :unasked
    } else if it.has_rest or i == asked.size - 1 {
      :refused(:not_joined)
    } else if it.note == asked[i + 1].note {
      :refused(:same_pitch)
    } else if not all.any(path => path[i].harmonic == path[i + 1].harmonic) {
      :refused(:no_harmonic)
    } else if not kept.any(path => path[i].harmonic == path[i + 1].harmonic) {
      :refused(:conflict)
    } else {
      kept.retain(path => path[i].harmonic == path[i + 1].harmonic)
      :granted
    }

    verdicts.push(verdict)
  }

  (verdicts, kept)
}

fn typed(asked: [Asked]) -> Text {
  var text = ""
  for it in asked {
    text.add(notes.name(it.note))
    if it.pin is some(pin) { text.add("@{pin}") }
    text.add(if it.asks_smear { "~" } else { " " })
    if it.has_rest { text.add(". ") }
  }

  text
}

// The notes are close together, so that they often share a harmonic.
fn any_phrase(edit rng: random.Rng) -> List<Asked> {
  lowest = 40 + rng.below(27)
  List.filled_by(1 + rng.below(6), _ => Asked {
    note: lowest + rng.below(9),
    pin: if rng.below(2) == 0 { some(rng.below(9)) } else { none },
    asks_smear: rng.below(4) > 0,
    has_rest: rng.below(10) == 0,
  })
}

test "requests are decided and planned as if every choice of positions were tried" {
  course = each(Course.all)
  var rng = random.new(1), seen = Set<Verdict>()
  for _ in 0..3000 {
    asked = any_phrase(edit rng)
    (verdicts, kept) = by_trying(asked)
    score = planned(typed(asked), course: course)
    path = score.entries.map(entry => entry.spot)
    expect score.entries.map(entry => entry.smear) == verdicts
    expect kept.has(path) and kept.all(other => effort(path, course) <= effort(other, course))

    least =
      every_path(asked).map(other => effort(other, course).0).min() else panic("it's playable")
    expect score.travel == effort(path, course).0 and (score.cost else 0) == score.travel - least
    for verdict in verdicts { seen.add(verdict) }
  }

  expect seen.size == 6
}

test "a refused request has no effect on the plan" {
  course = each(Course.all)
  var rng = random.new(2)
  for _ in 0..3000 {
    var asked = any_phrase(edit rng)
    score = planned(typed(asked), course: course)
    for i, entry in score.entries {
      if entry.has_refused_pin() { asked[i].pin = none }
      if entry.smear is :refused(_) { asked[i].asks_smear = false }
    }

    without = planned(typed(asked), course: course)
    expect (positions(without), without.cost) == (positions(score), score.cost)
  }
}
