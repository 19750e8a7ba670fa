// A phrase as the page shows it, with a spot for each note and a mark between each pair.
import ./phrase { Written }
import ./route
import ./smears { Join }
import ./spots { Spot }

// `join` leads to the next note. It's none before a rest, and at the end.
pub data Entry { written: Written, spot: Spot, join: Join? }

// Both distances are in millimeters.
pub data Score { entries: List<Entry>, travel: Int, travel_by_habit: Int }

spec fn path_of(score: Score) -> [Spot] { score.entries.map(entry => entry.spot) }

// Returns none if the phrase has a note that the horn can't play.
pub fn plan(written: [Written]) -> Score? {
  spec wanted = written.map(it => it.note)

  claim never panics
  claim (result is not none) == every it in written { spots.is_playable(it.note) }

  // The spots play the phrase, the travel that's shown is theirs, and no other spots take less.
  claim if result is some(score) {
    route.plays(path_of(score), wanted) and score.travel == route.total_travel(path_of(score))
  }

  claim every other: List<Spot> {
    if route.plays(other, wanted) {
      result is some(score) and score.travel <= route.total_travel(other)
    }
  }

  // A tie goes to the shorter slide.
  claim every other: List<Spot> {
    if route.plays(other, wanted)
        and result is some(score)
        and score.travel == route.total_travel(other) {
      route.total_stretch(path_of(score)) <= route.total_stretch(other)
    }
  }

  // The beginner's figure is the travel with each note's shortest slide, and never beats the plan.
  claim if result is some(score) {
    any habit: List<Spot> {
      route.plays(habit, wanted)
        and route.is_habitual(habit)
        and score.travel_by_habit == route.total_travel(habit)
    }
  }

  claim if result is some(score) { score.travel <= score.travel_by_habit }

  // Each note is as it was written, and has a mark just when another follows with no rest between.
  claim if result is some(score) {
    every i, entry in score.entries {
      entry.written == written[i]
        and (entry.join is not none) == (i + 1 < written.size and written[i].rests == 0)
    }
  }

  // A smear is marked only if this note and the next are on the same harmonic.
  claim if result is some(score) {
    every i, entry in score.entries {
      if entry.join == :smear {
        score.entries.get(i + 1)?.spot.harmonic == entry.spot.harmonic
      }
    }
  }

  // Every mark is about this note and the next, so what's proved of a join holds for the score.
  claim if result is some(score) {
    every i, entry in score.entries {
      if entry.join is some(mark) {
        score.entries.get(i + 1) is some(next) and mark == smears.join(entry.spot, next.spot)
      }
    }
  }

  tune = written.map(it => it.note)
  best = try route.shortest(route.freely(tune))
  entries = List.filled_by(written.size, i => {
    entry_for(written[i], best.spots[i], best.spots.get(i + 1))
  })

  Score { entries, travel: best.travel, travel_by_habit: (try route.by_habit(tune)).travel }
}

// Whatever is typed gets a plan, which the page takes for granted.
pub proof fn plans_any_text(text: Str) { claim plan(phrase.read(text).notes) is not none }

fn entry_for(written: Written, spot: Spot, following: Spot?) -> Entry {
  join = if following is some(next) and written.rests == 0 {
    some(smears.join(spot, next))
  } else {
    none
  }

  Entry { written, spot, join }
}

pub fn Score.smear_count(self) -> Int { @entries.count(entry => entry.join == :smear) }
