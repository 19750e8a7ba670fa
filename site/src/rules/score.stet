// A phrase as the page shows it, with a spot for each note and a mark between each pair.
import ./phrase { Written }
import ./requests { Verdict }
import ./route { Course }
import ./smears { Join }
import ./spots { Spot }

// `join` leads to the next note. It's none before a rest, and at the end.
pub data Entry { written: Written, spot: Spot, join: Join?, smear: Verdict = :unasked }

pub fn Entry.is_pinned(self) -> Bool { @written.pin == @spot.position }

pub fn Entry.has_refused_pin(self) -> Bool { @written.pin is not none and not @is_pinned() }

// All three distances are in millimeters, and for `course`, so a lap's include the way back. `cost`
// is the travel that the granted requests add, if any are.
pub data Score {
  entries: List<Entry>,
  travel: Int,
  travel_by_habit: Int,
  cost: Int? = none,
  course: Course = :one_way,
}

spec fn path_of(score: Score) -> [Spot] { score.entries.map(entry => entry.spot) }

spec fn verdicts_of(score: Score) -> [Verdict] { score.entries.map(entry => entry.smear) }

spec fn travel_without_requests(score: Score) -> Int { score.travel - (score.cost else 0) }

// Returns none if the phrase has a note that the horn can't play.
pub fn plan(written: [Written], course: Course = :one_way) -> Score? {
  spec wanted = written.map(it => it.note)

  claim never panics
  claim terminates
  claim (result is not none) == every it in written { spots.is_playable(it.note) }
  claim if result is some(score) { score.course == course }

  // The notes and their marks.

  // Each note is as it was written, and has a mark just when another follows with no rest between.
  claim if result is some(score) {
    every i, entry in score.entries {
      entry.written == written[i]
        and (entry.join is not none) == (i + 1 < written.size and written[i].rests == 0)
    }
  }

  // A smear is marked only if this note and the next are on the same harmonic.
  claim if result is some(score) {
    every i, entry in score.entries {
      if entry.join == :smear {
        score.entries.get(i + 1)?.spot.harmonic == entry.spot.harmonic
      }
    }
  }

  // Every mark is about this note and the next, so what's proved of a join holds for the score.
  claim if result is some(score) {
    every i, entry in score.entries {
      if entry.join is some(mark) {
        score.entries.get(i + 1) is some(next) and mark == smears.join(entry.spot, next.spot)
      }
    }
  }

  // The requests.

  // A request is granted just when the rules say so, and is otherwise refused for their reason.
  claim if result is some(score) {
    every i, entry in score.entries {
      entry.is_pinned() == requests.has_granted_pin(written[i])
        and entry.smear == requests.verdict_due(written, verdicts_of(score)[..i])
    }
  }

  // Nobody is told to smear where they didn't ask to, or where the note would crack.
  claim if result is some(score) {
    every entry in score.entries {
      if entry.smear == :granted { entry.written.asks_smear and entry.join == :smear }
    }
  }

  // There's a cost just when a request is granted.
  claim if result is some(score) {
    (score.cost is not none)
      == any entry in score.entries { entry.is_pinned() or entry.smear == :granted }
  }

  // The travel.

  // The spots play the phrase and keep those requests, and the travel that's shown is theirs.
  claim if result is some(score) {
    route.plays(path_of(score), wanted)
      and requests.keeps(path_of(score), written, verdicts_of(score))
      and score.travel == route.travel_for(path_of(score), course)
  }

  // No other spots that keep them take less, and a tie goes to the shorter slide.
  claim every other: List<Spot> {
    if result is some(score) and requests.keeps(other, written, verdicts_of(score)) {
      score.travel <= route.travel_for(other, course)
        and if score.travel == route.travel_for(other, course) {
          route.total_stretch(path_of(score)) <= route.total_stretch(other)
        }
    }
  }

  // Without the requests' cost, the travel is the least of all.
  claim every other: List<Spot> {
    if route.plays(other, wanted) {
      result is some(score) and travel_without_requests(score) <= route.travel_for(other, course)
    }
  }

  claim if result is some(score) {
    any free: List<Spot> {
      route.plays(free, wanted) and travel_without_requests(score) == route.travel_for(free, course)
    }
  }

  // The beginner's figure is the travel with each note's shortest slide. It beats the plan by no
  // more than the requests cost.
  claim if result is some(score) {
    any habit: List<Spot> {
      route.plays(habit, wanted)
        and route.is_habitual(habit)
        and score.travel_by_habit == route.travel_for(habit, course)
    }
  }

  claim if result is some(score) { travel_without_requests(score) <= score.travel_by_habit }

  tune = written.map(it => it.note)
  habit = try route.by_habit(tune)
  verdicts = requests.decide(written)
  best = try route.shortest(requests.goals(written, verdicts), course: course)
  entries = entries_for(written, best.spots, verdicts)
  travel = best.travel_for(course)
  var planned = Score { entries, travel, travel_by_habit: habit.travel_for(course), course }
  prove path_of(planned) == best.spots and verdicts_of(planned) == verdicts
  prove route.plays(best.spots, wanted)
  if planned.entries.any(entry => entry.is_pinned() or entry.smear == :granted) {
    free = try route.shortest(route.freely(tune), course: course)
    planned.cost = travel - free.travel_for(course)
    prove route.plays(free.spots, wanted)
      and travel_without_requests(planned) == free.travel_for(course)
  } else {
    prove every other: List<Spot> {
      if route.plays(other, wanted) { requests.keeps(other, written, verdicts) }
    }
  }

  planned
}

// Whatever is typed gets a plan, which the page takes for granted.
pub proof fn plans_any_text(text: Str, course: Course) {
  claim plan(phrase.read(text).notes, course: course) is not none
}

fn entries_for(written: [Written], path: [Spot], verdicts: [Verdict]) -> List<Entry> {
  proved require written.size == path.size == verdicts.size

  List.filled_by(written.size, i => entry_for(written[i], path[i], path.get(i + 1), verdicts[i]))
}

fn entry_for(written: Written, spot: Spot, following: Spot?, smear: Verdict) -> Entry {
  join = if following is some(next) and written.rests == 0 {
    some(smears.join(spot, next))
  } else {
    none
  }

  Entry { written, spot, join, smear }
}

pub fn Score.smear_count(self) -> Int { @entries.count(entry => entry.join == :smear) }
