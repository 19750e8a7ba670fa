// The proof that `decide` grants a smear just when some choice of spots allows it.
part of requests

// These are just the spots that the first undecided note can have, with the rest of the phrase
// kept.
spec fn are_left(left: [Spot], notes: [Written], decided: [Verdict]) -> Bool {
  decided.size < notes.size
    and (every spot in left {
      any path: List<Spot> { keeps(path, notes, decided) and path[decided.size] == spot }
    })
    and every path: List<Spot> {
      if keeps(path, notes, decided) { left.has(path[decided.size]) }
    }
}

// A note that no granted smear touches can go to any spot that suits it.
proof fn can_move(path: List<Spot>, notes: [Written], decided: [Verdict], at: Int, spot: Spot) {
  require keeps(path, notes, decided) and decided.size <= at < notes.size
  require suits(spot, notes[at]) and (at == 0 or at > decided.size)
  claim any moved: List<Spot> {
    keeps(moved, notes, decided) and moved == path.with_item_at(at, spot)
  }

  // This is the path that the claim asks for.
  prove keeps(path.with_item_at(at, spot), notes, decided)
}

spec fn any_path(notes: [Written]) -> [Spot] {
  require every written in notes { spots.is_playable(written.note) }
  claim keeps(result, notes, [])

  last = notes.last() else return []
  any_path(notes[..notes.size - 1]) + [first_choice(last)]
}

fn first_choice(written: Written) -> Spot {
  proved require spots.is_playable(written.note)
  claim suits(result, written)

  pinned(written).spots()[0]
}

// Before any smear is granted, the first note can be at any spot that suits it.
proof fn starts_free(notes: [Written]) {
  require every written in notes { spots.is_playable(written.note) }
  claim can_be_kept(notes, [])
  claim if notes.size > 0 { are_left(choices(notes, 0), notes, []) }

  path = any_path(notes)
  prove every spot in choices(notes, 0) {
    any moved: List<Spot> { keeps(moved, notes, []) and moved[0] == spot }
  } by {
    can_move(path, notes, [], 0, spot)
  }
}

// Whichever way the next smear is decided, the spots that are left are known again.
proof fn carries_on(
  notes: [Written],
  decided: [Verdict],
  left: [Spot],
  next: [Spot],
  smeared: [Spot],
) {
  require can_be_kept(notes, decided) and are_left(left, notes, decided)
  require every spot: Spot {
    next.has(spot) == (notes.get(decided.size + 1) is some(written) and suits(spot, written))
  }

  require every end: Spot {
    smeared.has(end) == (next.has(end) and any start in left { start.harmonic == end.harmonic })
  }

  claim smeared.is_empty() == not can_be_kept(notes, decided + [:granted])
  claim if decided.size + 1 < notes.size { are_left(smeared, notes, decided + [:granted]) }
  claim every verdict: Verdict {
    if verdict != :granted {
      can_be_kept(notes, decided + [verdict])
        and if decided.size + 1 < notes.size { are_left(next, notes, decided + [verdict]) }
    }
  }

  at = decided.size
  prove every path: List<Spot> {
    every verdict: Verdict {
      keeps(path, notes, decided + [verdict])
        == (keeps(path, notes, decided)
          and if verdict == :granted {
            at + 1 < notes.size and path[at].harmonic == path[at + 1].harmonic
          })
    }
  }

  prove every path: List<Spot> {
    if keeps(path, notes, decided) {
      every end in next {
        any moved: List<Spot> {
          keeps(moved, notes, decided) and moved[at] == path[at] and moved[at + 1] == end
        }
      }
    }
  } by {
    prove every end in next {
      any moved: List<Spot> {
        keeps(moved, notes, decided) and moved[at] == path[at] and moved[at + 1] == end
      }
    } by {
      can_move(path, notes, decided, at + 1, end)
    }
  }
}
