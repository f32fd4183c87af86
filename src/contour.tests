import ./scale { do, fa, la, mi, re, sol }

fn aim(is_strong: Bool, target: Degree? = none) -> Aim {
  Aim { chord: :tonic, is_strong, target, whims: List.filled(6, 0) }
}

test "weak notes pass by step between the theme's notes" {
  expect lead_to([aim(true, do), aim(false), aim(true, mi), aim(false), aim(true)], sol, la)
    == [do, re, mi, fa]
}

test "a phrase with only its goal needs no other notes" {
  expect lead_to([aim(true)], la, la).is_empty()
}

test "a theme's la gives way to the nearest note of its chord, if la is too high" {
  aims = [aim(true, sol), Aim { ..aim(true, la), chord: :subdominant }, aim(true)]
  expect lead_to(aims, sol, la) == [sol, la]
  expect lead_to(aims, sol, sol) == [sol, fa]
}

table Wish | aim: Aim {
  weak     | aim(false)
  low      | aim(true, do)
  high     | Aim { ..aim(true, la), chord: :subdominant }
  open     | Aim { ..aim(true), chord: :dominant, whims: [0, 3, 0, 2, 1, 0] }
}

// Tries every sequence of notes.
fn lowest_cost(route: Route, aims: [Aim], goal: Degree, ceiling: Ceiling) -> Int? {
  if route.degrees.size == aims.size - 1 { return route.then(goal, aims)?.cost }
  [do, re, mi, fa, sol, la][..=ceiling]
    .filter_map(degree => lowest_cost(try route.then(degree, aims), aims, goal, ceiling))
    .min()
}

test "no path is cheaper than the one that's found" (
  wishes: [Wish; 5],
  goal: Degree,
  ceiling: Ceiling,
) {
  aims = wishes.map(wish => wish.aim)
  var route = Route { degrees: [], cost: 0 }
  for degree in lead_to(aims, goal, ceiling) + [goal] {
    route = route.then(degree, aims) else panic("it leaps too far")
  }

  expect route.cost == lowest_cost(Route { degrees: [], cost: 0 }, aims, goal, ceiling)
}
