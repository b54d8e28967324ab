// The card that says what to cheer for, and how close the baby is to having it.
import ../teaching/coach { wobbliest }
import ../teaching/game { pass_mark }
import ../teaching/goals { Goal }
import ../teaching/knack { knack, percent }
import ../teaching/skills { Skill }
import ../teaching/tricks { Trick }
import ./choices { Choices }
import ./play
import ./snapshot { Snapshot }

table instruction(skill: Skill) -> Str {
  :kick     => "Cheer the moment that a lifted leg shoots out straight, like the yellow shadow."
  :flagpole => "A kick is old news. Cheer when the legs go on up to the ceiling."
  :tuck     => "After the flagpole, the knees bend. Cheer when they roll in over the tummy."
  :reach    => "There's something up there! Cheer when a hand goes out to the tucked legs."
  :grab     => "One stretch to go. Cheer when the toes arrive in the hand."
}

table patter(trick: Trick) -> Str {
  :sleepwalker => "Off to raid the fridge. Cheer for an arm held out and legs flat as a board."
  :water_skier => "Hold on to that rope! Cheer for an arm held out and straight legs, just off the rug."
  :goalpost    => "It's good! Cheer when an arm and both straight legs point at the ceiling."
  :thinker     => "What are feet, really? Cheer for a hand at the mouth, with the legs high and bent."
  :pretzel     => "Just add salt. Cheer for a hand at the mouth, with the legs tucked and straight."
}

pub view Lesson(on.open_book) {
  <section class="lesson" aria-label="Lesson">
    <Ladder/>
    if play.game.lesson() is none { <Choices/> }
    if play.game.trick is some(trick) {
      <h2>
        <small>
          if play.game.has_learned(play.goal) { "Party trick, learned " } else { "Party trick " }
        </small>
        "The {trick.noun}"
      </h2>
      <p>"{patter(trick)} Cheer the dashed steps too."</p>
    } else if play.game.lesson() is some(skill) {
      <h2><small>"Lesson {Int(skill) + 1} of {Skill.all.size} "</small> "The {skill.noun}"</h2>
      <p>{instruction(skill)}</p>
    } else {
      <h2><small>"All five learned "</small> "Those are your feet!"</h2>
      <p>"{play.name} has found them, and they were there the whole time."</p>
      <button class="primary" on.keydown={event.stop_propagation()} on.click={on.open_book()}>
        "Read the Book of {play.name}"
      </button>
    }
    <Knack goal={play.goal}/>
    <WayThere/>
  </section>
}

view Ladder() {
  <ol class="ladder" aria-label="Skills">
    for skill in Skill.all {
      <li
        class.learned={Int(skill) < play.game.milestones.size}
        aria-current={if play.game.lesson() == skill { "step" } else { none }}
      >
        {skill.label}
      </li>
    }
  </ol>
}

view Knack(goal: Goal) {
  live chance = percent(knack(play.game.baby.preferences, goal))
  live is_lesson = not play.game.has_learned(goal)

  <div class="knack">
    <h3>"Knack" <b id="knack">"{@chance}%"</b></h3>
    <div class="bar">
      <div class="filled" style.width="{@chance}%"></div>
      if @is_lesson { <div class="mark" style.left="{pass_mark}%"></div> }
    </div>
    <p id="knack-note" class="note">
      if @is_lesson and @chance >= pass_mark {
        <strong>
          "Ready! One more {goal.noun()} while the knack is {pass_mark}% or more, and it's learned."
        </strong>
      } else {
        "The chance of a {goal.noun()} within {goal.within()} wriggles of lying flat."
        if @is_lesson { " Get it to {pass_mark}%." }
      }
    </p>
  </div>
}

view WayThere() {
  live weakest = wobbliest(play.way)

  <div>
    <h3>"{play.name}'s likeliest way there"</h3>
    <ol id="way" class.for-a-trick={play.game.trick is not none}>
      for i, step in play.way key i {
        <li
          class.wobbly={@weakest == i}
          class.now={play.game.baby.movements.last() == step.movement}
        >
          <Snapshot movement={step.movement}/>
          <span class="name">{play.goal.name_of(step.movement)}</span>
          <b class="chance" class.unsteady={not step.is_steady()}>"{percent(step.chance)}%"</b>
        </li>
      }
    </ol>
    <p id="advice" class="note">
      if @weakest is some(i) {
        "Step {i + 1} is the wobbliest. Any step can be cheered, and not just the last."
      } else {
        "Every step is steady."
      }
    </p>
  </div>
}
