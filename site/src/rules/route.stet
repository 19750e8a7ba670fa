// Chooses a spot for each note of a tune, so that the arm travels as little as it can.
import ./notes { Note }
import ./spots { Position, Spot }

// Which travel counts. One way ends at the last note, and a lap goes on back to the first.
pub type Course = one_way | lap

// A note, and how it has to be played.
pub data Goal { note: Note, position: Position? = none, is_smeared_into: Bool = false }

pub fn freely(tune: [Note]) -> List<Goal> {
  claim every path: List<Spot> { meets(path, result) == plays(path, tune) }

  tune.map(note => Goal { note })
}

pub fn Goal.allows(self, spot: Spot) -> Bool {
  spot.note() == @note and (@position is none or @position == spot.position)
}

pub fn Goal.spots(self) -> List<Spot> {
  claim every spot: Spot { result.has(spot) == @allows(spot) }

  spots.of_note(@note).filter(spot => @allows(spot))
}

fn Goal.can_follow(self, before: Spot?, spot: Spot) -> Bool {
  not @is_smeared_into or before?.harmonic == spot.harmonic
}

// These say what the problem is, without saying how to solve it.
pub spec fn plays(path: [Spot], tune: [Note]) -> Bool {
  path.size == tune.size and every i in 0..path.size { path[i].note() == tune[i] }
}

pub spec fn meets(path: [Spot], goals: [Goal]) -> Bool {
  path.size == goals.size and every i, goal in goals {
    goal.allows(path[i])
      and if goal.is_smeared_into { i > 0 and path[i - 1].harmonic == path[i].harmonic }
  }
}

spec fn one_way_travel(path: [Spot]) -> Int {
  if path.size < 2 { return 0 }
  last = path.size - 1
  one_way_travel(path[..last]) + (path[last].slide() - path[last - 1].slide()).abs()
}

pub spec fn travel_for(path: [Spot], course: Course) -> Int {
  one_way_travel(if course == :lap and path.size > 0 { path + [path[0]] } else { path })
}

// Adds up how far out the slide is at each note. It only breaks ties, in favor of the more
// comfortable arm.
pub spec fn total_stretch(path: [Spot]) -> Int { path.sum(spot => spot.slide()) }

// No note of the path could be played with a shorter slide.
pub spec fn is_habitual(path: [Spot]) -> Bool {
  every spot in path {
    every other: Spot {
      if other.note() == spot.note() { spot.slide() <= other.slide() }
    }
  }
}

// Both sums are in millimeters.
pub type Route { pub readonly spots: List<Spot> = [], one_way_travel: Int = 0, stretch: Int = 0 }
  claim @one_way_travel == one_way_travel(@spots) and @one_way_travel >= 0
  claim @stretch == total_stretch(@spots)

fn Route.step_to(self, spot: Spot) -> Int {
  if @spots.last() is some(last) { (spot.slide() - last.slide()).abs() } else { 0 }
}

pub fn Route.travel_for(self, course: Course) -> Int {
  claim result == travel_for(@spots, course)

  way_back = if course == :lap and @spots.first() is some(start) { @step_to(start) } else { 0 }
  @one_way_travel + way_back
}

fn Route.then(take self, spot: Spot) -> Route {
  claim result.spots == @spots + [spot]

  step = @step_to(spot)
  Route {
    spots: @spots + [spot],
    one_way_travel: @one_way_travel + step,
    stretch: @stretch + spot.slide(),
  }
}

// Returns none if no choice of spots meets the goals.
pub fn shortest(goals: [Goal], course: Course = :one_way) -> Route? {
  claim if result is some(route) { meets(route.spots, goals) }
  claim every other: List<Spot> {
    if meets(other, goals) {
      result is some(route) and travel_for(route.spots, course) <= travel_for(other, course)
    }
  }

  // A tie goes to the shorter slide.
  claim every other: List<Spot> {
    if meets(other, goals)
        and result is some(route)
        and travel_for(route.spots, course) == travel_for(other, course) {
      total_stretch(route.spots) <= total_stretch(other)
    }
  }

  routes = if course == :lap and goals.size > 0 {
    best_laps(goals)
  } else {
    best_to_each_end(goals)
  }

  routes.min_by(route => (route.travel_for(course), route.stretch))
}

// One of the routes is as good a lap as the path.
spec fn is_matched_as_lap(path: [Spot], routes: [Route]) -> Bool {
  any route in routes {
    (lap, other) = (travel_for(route.spots, :lap), travel_for(path, :lap))
    lap < other or (lap == other and route.stretch <= total_stretch(path))
  }
}

// The way back depends on where a route began, so each start is tried by itself.
fn best_laps(goals: [Goal]) -> List<Route> {
  proved require goals.size > 0

  claim every route in result { meets(route.spots, goals) }
  claim every other: List<Spot> {
    if meets(other, goals) { is_matched_as_lap(other, result) }
  }

  starts = goals[0].spots()
  var laps = List<Route>()
  for at, start in starts {
    invariant every other: List<Spot> {
      if meets(other, goals) and starts[..at].has(other[0]) { is_matched_as_lap(other, laps) }
    }

    laps += best_from(start, goals)
  }

  laps
}

fn best_from(start: Spot, goals: [Goal]) -> List<Route> {
  proved require goals.size > 0 and goals[0].allows(start)

  claim every route in result { meets(route.spots, goals) }
  claim every other: List<Spot> {
    if meets(other, goals) and other[0] == start { is_matched_as_lap(other, result) }
  }

  var pinned: List<Goal> = goals
  pinned[0].position = start.position
  best_to_each_end(pinned)
}

fn best_to_each_end(goals: [Goal]) -> List<Route> {
  claim every route in result { meets(route.spots, goals) }
  claim every other: List<Spot> {
    if meets(other, goals) { is_matched(other, result) }
  }

  // The rest of the tune only depends on where the arm is now, so it's enough to keep the best
  // route to each spot of the latest note.
  var routes: List<Route> = [Route {}]
  for at, goal in goals {
    invariant every route in routes { meets(route.spots, goals[..at]) }

    // No path is better than the route that's kept to its last spot.
    invariant every other: List<Spot> {
      if meets(other, goals[..at]) { is_matched(other, routes) }
    }

    routes = extend(routes, goal)
  }

  routes
}

spec fn is_no_worse(route: Route, travel: Int, stretch: Int) -> Bool {
  route.one_way_travel < travel or (route.one_way_travel == travel and route.stretch <= stretch)
}

// One of the routes ends where the path does, and is as good a way to get there.
spec fn is_matched(path: [Spot], routes: [Route]) -> Bool {
  any route in routes {
    route.spots.last() == path.last()
      and is_no_worse(route, one_way_travel(path), total_stretch(path))
  }
}

// The best route to each spot of the next note.
fn extend(routes: [Route], goal: Goal) -> List<Route> {
  claim every longer in result {
    any route in routes {
      any spot in goal.spots() {
        longer.spots == route.spots + [spot] and goal.can_follow(route.spots.last(), spot)
      }
    }
  }

  claim every path: List<Spot> {
    if path.last() is some(spot)
        and goal.allows(spot)
        and goal.can_follow(path[..path.size - 1].last(), spot)
        and is_matched(path[..path.size - 1], routes) {
      is_matched(path, result)
    }
  }

  goal.spots().filter_map(spot => best_to(spot, routes, goal))
}

fn best_to(spot: Spot, routes: [Route], goal: Goal) -> Route? {
  claim if result is some(longer) {
    any route in routes {
      longer.spots == route.spots + [spot] and goal.can_follow(route.spots.last(), spot)
    }
  }

  claim every route in routes {
    if goal.can_follow(route.spots.last(), spot) {
      result is some(longer)
        and is_no_worse(
          longer,
          route.one_way_travel + route.step_to(spot),
          route.stretch + spot.slide(),
        )
    }
  }

  // The routes that can't lead here come last.
  nearest = try routes.min_by(route => {
    (
      not goal.can_follow(route.spots.last(), spot),
      route.one_way_travel + route.step_to(spot),
      route.stretch,
    )
  })

  if goal.can_follow(nearest.spots.last(), spot) { nearest.then(spot) } else { none }
}

// The route that a beginner takes, with every note as near to first position as it can be.
pub fn by_habit(tune: [Note]) -> Route? {
  claim if result is some(route) { plays(route.spots, tune) and is_habitual(route.spots) }
  claim (result is not none) == every note in tune { spots.is_playable(note) }
  claim every other: List<Spot> {
    if plays(other, tune) { result is not none }
  }

  var route = Route {}
  for at, note in tune {
    invariant plays(route.spots, tune[..at]) and is_habitual(route.spots)

    route = route.then(try spots.of_note(note).first())
  }

  route
}
