// Finds the most singable way through a phrase, by trying every path and keeping the cheapest.
import ./scale { Ceiling, Chord, Degree, mi }

// What a phrase wants of one of its notes.
pub data Aim {
  chord: Chord,
  is_strong: Bool,
  target: Degree? = none,  // Where the theme would have it.
  whims: List<Int>,        // A small cost for each degree, which settles close choices.
}

pub spec fn Aim.has_whims(self) -> Bool {
  @whims.size == 6 and every whim in @whims { 0 <= whim <= 9 }
}

// A fifth, in steps of the scale.
const widest_leap = 4

data Route { degrees: List<Degree>, cost: Int }

spec fn Route.has_size(self, size: Int) -> Bool {
  @degrees.size == size and 0 <= @cost <= 200 * size
}

spec fn Route.stays_within(self, ceiling: Ceiling) -> Bool {
  every degree in @degrees { degree <= ceiling }
}

// Every note is within a fifth of mi, so a route that ends there can always go on.
spec fn can_go_anywhere(routes: [Route]) -> Bool {
  any route in routes { (route.degrees.last() else mi) == mi }
}

// Returns a degree for each aim but the last, whose degree is `goal`. None is above the ceiling.
pub fn lead_to(aims: [Aim], goal: Degree, ceiling: Ceiling) -> List<Degree> {
  require aims.size > 0
  proved require every aim in aims { aim.has_whims() }
  claim never panics
  claim result.size == aims.size - 1 and every degree in result { degree <= ceiling }

  var routes: List<Route> = [Route { degrees: [], cost: 0 }]
  for done in 0..aims.size - 1 {
    invariant can_go_anywhere(routes) and every route in routes { route.has_size(done) }

    routes = extend(routes, aims, ceiling, proof_only(done))
  }

  arrivals = routes.filter_map(route => route.then(goal, aims))
  prove arrivals.size > 0  // The route that ends on mi arrives.
  best =
    arrivals.min_by(route => route.cost) else panic("some route ends within a fifth of the goal")
  copy best.degrees[..aims.size - 1]
}

// A note's cost depends only on the two before it, so of the routes that end with the same two
// notes, only the cheapest is worth keeping.
fn extend(routes: [Route], aims: [Aim], ceiling: Ceiling, size: ProofOnly<Int>) -> List<Route> {
  proved require size < aims.size, every aim in aims { aim.has_whims() }
  proved require can_go_anywhere(routes), every route in routes { route.has_size(size) }
  proved require every route in routes { route.stays_within(ceiling) }
  claim never panics
  claim every route in result { route.stays_within(ceiling) }
  claim can_go_anywhere(result) and every route in result { route.has_size(size + 1) }

  var cheapest = Map<(Degree?, Degree), Route>()
  for at, route in routes {
    invariant every earlier in routes[..at] {
      if (earlier.degrees.last() else mi) == mi { cheapest.has((earlier.degrees.last(), mi)) }
    }

    for degree in 0..ceiling + 1 {
      invariant every key, kept in cheapest {
        kept.has_size(size + 1) and kept.degrees.last() == key.1 and kept.stays_within(ceiling)
      }

      invariant if degree > mi { cheapest.has((route.degrees.last(), mi)) }

      longer = route.then(degree, aims) else continue
      key = (route.degrees.last(), degree)
      if cheapest.get(key) is some(rival) and rival.cost <= longer.cost { continue }
      cheapest[key] = longer
    }
  }

  cheapest.values()
}

// Returns none if the note is too far away to sing.
fn Route.then(self, degree: Degree, aims: [Aim]) -> Route? {
  proved require @has_size(@degrees.size),
    @degrees.size < aims.size,
    aims[@degrees.size].has_whims()
  claim never panics
  claim if degree == mi or (@degrees.last() else mi) == mi { result is not none }
  claim if result is some(longer) {
    longer.has_size(@degrees.size + 1) and longer.degrees == @degrees + [degree]
  }

  index = @degrees.size
  var cost = @cost + note_cost(degree, aims[index])
  if @degrees.last() is some(last) {
    move = degree - last
    if move.abs() > widest_leap { return none }
    cost += move_cost(move.abs())

    // A note outside the chord sounds right if it's reached smoothly and left by a step.
    if not aims[index].chord.has(degree) and move.abs() > 1 { cost += 5 }
    if not aims[index - 1].chord.has(last) and move.abs() != 1 { cost += 6 }
    if index >= 2 { cost += turn_cost(last - @degrees[index - 2], move) }
  }

  Route { degrees: @degrees + [degree], cost }
}

fn note_cost(degree: Degree, aim: Aim) -> Int {
  clash = if aim.chord.has(degree) { 0 } else if aim.is_strong { 100 } else { 1 }
  stray = if aim.target is some(target) { 4 * (degree - target).abs() } else { 0 }
  clash + stray + aim.whims[degree]
}

table move_cost(steps: Int) -> Int {
  1      => 0
  0 or 2 => 1
  3      => 4
  else   => 5
}

fn turn_cost(first: Int, second: Int) -> Int {
  if first == 0 and second == 0 { return 4 }  // It drones.
  if first.abs() >= 2 and second.abs() >= 2 and max(first.abs(), second.abs()) > 2 { return 4 }
  if first == -second { 1 } else { 0 }  // It rocks to and fro.
}
