// What the baby's preferences add up to: its chance of a goal, and its likeliest way there.
import ../baby/body { Movement, all_poses, lying_flat }
import ../baby/preferences { Preferences }
import ./goals { Goal }

// One movement, and the chance that the baby picks it when it's in that pose.
pub data Link { movement: Movement, chance: F64 }

// A link that isn't steady is worth a cheer of its own.
pub fn Link.is_steady(self) -> Bool { @chance >= 0.8 }

// The links that lead out of each pose, by the pose's index.
fn links_by_pose(preferences: Preferences) -> List<List<Link>> {
  all_poses().map(pose => {
    pose.movements().map(movement => Link { movement, chance: preferences.chance(movement) })
  })
}

// The chance that the baby, starting from lying flat, shows the goal within the movements that the
// goal allows, if its preferences stay as they are.
pub fn knack(preferences: Preferences, goal: Goal) -> F64 {
  choices = links_by_pose(preferences)

  // Each round allows one more movement, from every pose.
  var odds = List.filled(choices.size, 0.0)
  for _ in 0..goal.within() {
    odds = choices.map(links => links.sum(link => {
      link.chance
        * if goal.is_shown_by(link.movement) { 1.0 } else { odds[link.movement.to().index()] }
    }))
  }

  odds[lying_flat.index()]
}

type Route { links: List<Link> = [], chance: F64 = 0.0 }

// The likeliest run of movements that starts from lying flat and ends by showing the goal.
pub fn likeliest_chain(preferences: Preferences, goal: Goal) -> List<Link> {
  choices = links_by_pose(preferences)
  var routes = List.filled(choices.size, Route {})
  for _ in 0..goal.within() {
    routes = choices.map(links => best_route(links, routes, goal))
  }

  routes[lying_flat.index()].links
}

// The best way to begin with one of these links, given the best route onward from each pose.
fn best_route(links: [Link], onward: [Route], goal: Goal) -> Route {
  var best = Route {}
  for link in links {
    rest = if goal.is_shown_by(link.movement) {
      Route { chance: 1.0 }
    } else {
      onward[link.movement.to().index()]
    }

    chance = link.chance * rest.chance
    if chance > best.chance { best = Route { links: [link] + rest.links, chance } }
  }

  best
}

// Rounded down, so that the page never shows a mark as reached before it is.
pub fn percent(chance: F64) -> Int { (chance * 100.0).floor().to_int_clamped(0, 100) }
