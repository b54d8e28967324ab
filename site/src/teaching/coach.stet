// What the page tells the player about their timing, and about what to cheer next.
import ../baby/baby { Cheer }
import ../baby/body { Movement }
import ./game { Game }
import ./habits { habit_of }
import ./knack { Link, likeliest_chain }
import ./skills { Skill, name_of }

pub type Verdict =
  | nothing_yet
  | worn_out
  | on_time(Skill)
  | early(Skill)
  | late(Skill, Movement)
  | helpful(Movement)
  | detour(Movement)
  | unhelpful(Movement)

// The likeliest way to the lesson's skill, which the page shows.
pub fn way_there(game: Game) -> List<Link> {
  likeliest_chain(game.baby.preferences, game.lesson() else :grab)
}

// `swing` is a movement that hasn't landed yet.
pub fn cheer_and_judge(edit game: Game, swing: Movement?) -> (Cheer, Verdict) {
  spec latest = (old game).baby.movements.last()
  spec was_on_the_way = any link in way_there(old game) { link.movement == latest }

  // The verdict goes by the way as it was before the cheer could change it.
  claim if was_on_the_way { result.1 is not :unhelpful(_) | :late(_, _) }
  claim if result.1 is :detour(_) { was_on_the_way }

  // What a verdict says about the cheer is true.
  spec got_the_most = if result.0.points.is_empty() { none } else { latest }
  claim game.baby.cheers == old game.baby.cheers + [result.0]
  claim (result.1 == :worn_out) == (old game.baby.charm == 0)
  claim match result.1 {
    :worn_out => got_the_most is none
    :nothing_yet => latest is none
    :on_time(skill) => got_the_most is some(movement) and skill.is_shown_by(movement)
    :early(skill) => swing is some(coming) and skill.is_shown_by(coming)
    :late(skill, movement) => got_the_most == movement
      and game.baby.movements.get(result.0.after - 2) is some(before)
      and skill.is_shown_by(before)
    :helpful(movement) => got_the_most == movement and habit_of(movement) is none
    :detour(movement) | :unhelpful(movement) =>
      got_the_most == movement and habit_of(movement) is not none
  }

  // A cheer straight after the lesson's skill is always right on time, if there's charm left.
  claim if got_the_most is some(movement) and (game.lesson() else :grab).is_shown_by(movement) {
    result.1 is :on_time(_)
  }

  shown = way_there(game)
  cheer = game.cheer()
  (cheer, judge(game, cheer, swing, shown))
}

// Judges the cheer that has just been given. `shown` is the way there as the player saw it.
fn judge(game: Game, cheer: Cheer, swing: Movement?, shown: [Link]) -> Verdict {
  spec is_on_the_way = any link in shown { link.movement == game.baby.movements.last() }

  // A player who follows the page's advice is never told that it was a mistake, or late.
  claim if is_on_the_way { result is not :unhelpful(_) | :late(_, _) }

  // A step that leads away from the toes is called a detour, and nothing else is. Only a lack of
  // charm comes before that, or a skill that has landed or is about to.
  spec is_about_a_skill = wanted_skill(game, cheer.after - 1) is not none
    or (swing is some(next) and (game.lesson() else :grab).is_shown_by(next))
  claim every movement: Movement {
    (result == :detour(movement))
      == (is_on_the_way
        and movement == game.baby.movements.last()
        and habit_of(movement) is not none
        and cheer.charm > 0
        and not is_about_a_skill)
  }

  if cheer.charm == 0 { return :worn_out }
  latest = game.baby.movements.last() else return :nothing_yet
  if wanted_skill(game, cheer.after - 1) is some(skill) { return :on_time(skill) }

  lesson = game.lesson() else :grab
  if swing is some(coming) and lesson.is_shown_by(coming) { return :early(lesson) }
  if habit_of(latest) is none { return :helpful(latest) }
  if shown.any(link => link.movement == latest) { return :detour(latest) }
  if wanted_skill(game, cheer.after - 2) is some(skill) {
    :late(skill, latest)
  } else {
    :unhelpful(latest)
  }
}

// The skill shown at this position in the record, if it's the lesson's or it passed a lesson.
pub fn wanted_skill(game: Game, at: Int) -> Skill? {
  movement = try game.baby.movements.get(at)
  if game.milestones.first_where(it => it.at == at) is some(milestone) { return milestone.skill }
  lesson = game.lesson() else :grab
  if lesson.is_shown_by(movement) { lesson } else { none }
}

pub fn Verdict.words(self, name: Str) -> Text {
  match self {
    :nothing_yet => "Lovely, but {name} hasn't done anything yet."
    :worn_out => "{name} has heard it all before. Stay quiet for a bit."
    :on_time(skill) => "Right on time! That {skill.noun} got the most."
    :early(skill) => "Too soon! The {skill.noun} hadn't landed yet."
    :late(skill, movement) => "A beat late. “{name_of(movement)}” got more than the {skill.noun}."
    :helpful(movement) => "“{name_of(movement)}” got the most. It's a step toward the toes."
    :detour(movement) =>
      "“{name_of(movement)}” got the most. It's a detour, but it's on {name}'s way there."
    :unhelpful(movement) =>
      "Oops. “{name_of(movement)}” got the most, and it leads away from the toes."
  }
}

// The movement's position in the chain, if it's a link that still needs cheering.
pub fn unsteady_step(chain: [Link], movement: Movement) -> Int? {
  chain.find_where(link => link.movement == movement and not link.is_steady())
}

// The position of the chain's least likely link, unless they're all steady.
pub fn wobbliest(chain: [Link]) -> Int? {
  weakest = try chain.min_by(link => link.chance)
  if weakest.is_steady() { none } else { chain.find(weakest) }
}
