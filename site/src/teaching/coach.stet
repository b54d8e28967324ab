// What the page tells the player about their timing, and about what to cheer next.
import ../baby/baby { Cheer }
import ../baby/body { Movement }
import ./game { Game }
import ./goals { Goal }
import ./knack { Step, likeliest_way }
import ./skills { name_of }

pub type Verdict =
  | nothing_yet
  | worn_out
  | on_time(Goal)
  | early(Goal)
  | late(Goal, Movement)
  | helpful(Goal, Movement)
  | detour(Movement)
  | unhelpful(Goal, Movement)

// The likeliest way to the goal, which the page shows.
pub fn way_there(game: Game) -> List<Step> { likeliest_way(game.baby.preferences, game.goal()) }

// `swing` is a movement that hasn't landed yet.
pub fn cheer_and_judge(edit game: Game, swing: Movement?) -> (Cheer, Verdict) {
  spec latest = (old game).baby.movements.last()
  spec was_on_the_way = any step in way_there(old game) { step.movement == latest }

  // A player who follows the page's advice is never told that it was a mistake, or late. That goes
  // by the way as it was before the cheer could change it.
  claim if was_on_the_way { result.1 is not :unhelpful(_, _) | :late(_, _) }
  claim if result.1 is :detour(_) { was_on_the_way }

  // What a verdict says about the cheer is true.
  spec got_the_most = if result.0.points.is_empty() { none } else { latest }
  claim game.baby.cheers == old game.baby.cheers + [result.0]
  claim (result.1 == :worn_out) == (old game.baby.charm == 0)
  claim match result.1 {
    :worn_out => got_the_most is none
    :nothing_yet => latest is none
    :on_time(goal) => got_the_most is some(movement) and goal.is_shown_by(movement)
    :early(goal) => swing is some(coming) and goal == game.goal() and goal.is_shown_by(coming)
    :late(goal, movement) => got_the_most == movement
      and not game.goal().is_closer_after(movement)
      and game.baby.movements.get(result.0.after - 2) is some(before)
      and goal.is_shown_by(before)
    :helpful(goal, movement) =>
      got_the_most == movement and goal == game.goal() and goal.is_closer_after(movement)
    :detour(movement) => got_the_most == movement and not game.goal().is_closer_after(movement)
    :unhelpful(goal, movement) =>
      got_the_most == movement and goal == game.goal() and not goal.is_closer_after(movement)
  }

  // A cheer straight after the goal is always right on time, if there's charm left.
  claim if got_the_most is some(movement) and game.goal().is_shown_by(movement) {
    result.1 is :on_time(_)
  }

  // So is one for a movement that passed a lesson or learned a trick, whatever is chosen now.
  claim if got_the_most is not none {
    (every it in game.milestones {
      it.at + 1 != result.0.after or result.1 == :on_time(:skill(it.skill))
    }) and every it in game.feats { it.at + 1 != result.0.after or result.1 is :on_time(_) }
  }

  shown = way_there(game)
  cheer = game.cheer()
  (cheer, judge(game, cheer, swing, shown))
}

// Judges the cheer that has just been given. `shown` is the way there as the player saw it.
fn judge(game: Game, cheer: Cheer, swing: Movement?, shown: [Step]) -> Verdict {
  spec is_on_the_way = any step in shown { step.movement == game.baby.movements.last() }

  // A step that gets no closer to the goal is called a detour, and nothing else is. Only a lack of
  // charm comes before that, or a goal that has landed or is about to.
  spec is_about_a_goal = wanted_goal(game, cheer.after - 1) is not none
    or (swing is some(next) and game.goal().is_shown_by(next))
  claim every movement: Movement {
    (result == :detour(movement))
      == (is_on_the_way
        and movement == game.baby.movements.last()
        and not game.goal().is_closer_after(movement)
        and cheer.charm > 0
        and not is_about_a_goal)
  }

  if cheer.charm == 0 { return :worn_out }
  latest = game.baby.movements.last() else return :nothing_yet
  if wanted_goal(game, cheer.after - 1) is some(wanted) { return :on_time(wanted) }

  goal = game.goal()
  if swing is some(coming) and goal.is_shown_by(coming) { return :early(goal) }
  if goal.is_closer_after(latest) { return :helpful(goal, latest) }
  if shown.any(step => step.movement == latest) { return :detour(latest) }
  if wanted_goal(game, cheer.after - 2) is some(wanted) {
    :late(wanted, latest)
  } else {
    :unhelpful(goal, latest)
  }
}

// What was shown at this position in the record, if it's the goal, passed a lesson or learned a
// trick.
pub fn wanted_goal(game: Game, at: Int) -> Goal? {
  movement = try game.baby.movements.get(at)
  if game.milestones.first_where(it => it.at == at) is some(milestone) {
    return :skill(milestone.skill)
  }

  if game.feats.first_where(it => it.at == at) is some(feat) { return :trick(feat.trick) }
  if game.goal().is_shown_by(movement) { game.goal() } else { none }
}

pub fn Verdict.words(self, name: Str) -> Text {
  match self {
    :nothing_yet => "Lovely, but {name} hasn't done anything yet."
    :worn_out => "{name} has heard it all before. Stay quiet for a bit."
    :on_time(goal) => "Right on time! That {goal.noun()} got the most."
    :early(goal) => "Too soon! The {goal.noun()} hadn't landed yet."
    :late(goal, movement) => "A beat late. “{name_of(movement)}” got more than the {goal.noun()}."
    :helpful(:skill(_), movement) =>
      "“{name_of(movement)}” got the most. It's a step toward the toes."
    :helpful(:trick(trick), movement) =>
      "“{name_of(movement)}” got the most. It's a step toward the {trick.noun}."
    :detour(movement) =>
      "“{name_of(movement)}” got the most. It's a detour, but it's on {name}'s way there."
    :unhelpful(:skill(_), movement) =>
      "Oops. “{name_of(movement)}” got the most, and it leads away from the toes."
    :unhelpful(:trick(trick), movement) =>
      "Oops. “{name_of(movement)}” got the most, and it gets no closer to the {trick.noun}."
  }
}

// The movement's position on the way, if that step still needs cheering.
pub fn unsteady_step(way: [Step], movement: Movement) -> Int? {
  way.find_where(step => step.movement == movement and not step.is_steady())
}

// The position of the way's least likely step, unless they're all steady.
pub fn wobbliest(way: [Step]) -> Int? {
  weakest = try way.min_by(step => step.chance)
  if weakest.is_steady() { none } else { way.find(weakest) }
}
