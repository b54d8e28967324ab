// What the page says about the lesson.
import test_tabs { css }
import ../app { limbs, open_at, points, resume, resume_game, start, wake, young_ada }
import ../teaching/game { Game }
import ../teaching/knack { knack, percent }
import ../teaching/parents { raised_by }

with test_tabs

test "the first lesson shows a newborn's odds of a kick" {
  tab = start()
  expect tab.texts(css(".lesson h2")) == ["Lesson 1 of 5 The kick"]
  expect tab.texts(css("#way .name")) == ["Legs up", "Kick"]
  expect tab.texts(css("#way .chance")) == ["25%", "20%"]
  expect tab.texts(css("#way .wobbly .name")) == ["Kick"]

  // Adding up every way to kick within four movements gives 14.4%.
  expect tab.texts(css("#knack")) == ["14%"]
  expect (tab.attribute(css(".filled"), "style") else "").contains("14%")
}

test "the strip and the way show what a cheer did" {
  tab = resume("lift straighten flop", [2])
  expect tab.texts(css("#recent .name")) == ["Legs up", "Kick", "Flop"]
  expect points(tab) == ["+70", "+100"] and tab.texts(css("#recent .cheered .name")) == ["Kick"]

  // 1.7⁴ against three other moves is 73.6%, and 2⁴ against four is 80%.
  expect tab.texts(css("#way .chance")) == ["73%", "80%"]
  expect tab.texts(css("#way .wobbly .name")) == ["Legs up"]
  expect tab.has_text(css("#advice"), "Step 1 is the wobbliest.")
  expect tab.texts(css("#knack-note"))
    == ["Ready! One more kick while the knack is 60% or more, and it's learned."]
}

test "a well-taught graduate's way is steady at every step" {
  tab = open_at(young_ada)
  expect tab.texts(css("#way .name"))
    == ["Legs up", "Kick", "Flagpole", "Bend", "Tuck", "Arm out", "Reach", "Toe grab"]
  expect tab.texts(css("#way .chance")) == ["88%", "95%", "98%", "85%", "97%", "99%", "94%", "98%"]
  expect tab.texts(css("#advice")) == ["Every step is steady."]
}

test "the caption stars the skill and an unsteady step toward it, and nothing else" {
  (moves, caption) =
    each(("lift", "☆ Step 1: Legs up"), ("lift straighten", "★ Kick! ★"), ("straighten", "Stretch"))
  tab = resume(moves, [])
  tab.press("space")
  expect tab.texts(css("#latest")) == [caption]
}

test "the yellow shadow is where the legs go in the lesson's skill" {
  tab = resume("lift straighten", [])
  tab.press("space")
  shadow = tab.attribute(css("#baby .ghost polyline:nth-child(2)"), "points") else ""
  expect shadow.ends_with(limbs(tab)[1] else "no shin")
}

test "an accidental habit is announced" {
  tab = resume("lift flop", [])
  wake(tab)
  tab.press("space")
  expect tab.is_visible("New habit: The dramatic flop")
}

test "the second lesson has its own knack, and lights up the step that the baby is on" {
  tab = resume("lift straighten flop lift straighten", [2])
  expect tab.texts(css("#way .name")) == ["Legs up", "Kick", "Flagpole"]
  expect tab.texts(css("#way .now .name")) == ["Kick"]

  // The direct way is 73% × 79% × 17%, or nearly 10%, and the detours that fit add a little more.
  knack = tab.texts(css("#knack"))[0].replace("%", "").to_int() else panic("a knack is a number")
  expect 10 < knack < 25
}

test "the card doesn't promise that one more kick will do, since the knack can wear off first" {
  taught = "lift straighten flop"
  ready = resume(taught, [2])
  note = ready.texts(css("#knack-note"))
  ready.close()

  later = resume("{taught} lift lower lift lower lift straighten", [2])
  expect later.texts(css(".lesson h2")) == ["Lesson 1 of 5 The kick"]
  expect note == ["Ready! One more kick while the knack is 60% or more, and it's learned."]
}

// The knack that the card says is needed, which is 0 if it sets no such condition.
fn knack_asked_for(game: Game) -> Int {
  tab = resume_game(game)
  note = tab.texts(css("#knack-note"))[0]
  tab.close()
  (before, some(_)) = note.cut('%') else return 0
  before.cut_last(' ').1?.to_int() else panic("a percentage is a number")
}

// The card is read again after each try at the skill, and whenever the knack crosses the mark.
test "all through a childhood, a skill passes just when it meets the terms that the card gave" {
  set_time_limit(120s)
  whole = raised_by(:attentive, each(1, 4, 14)).baby
  var game = Game(), terms = List<Int>(), was_ready: Bool? = none
  for at, movement in whole.movements {
    skill = game.lesson() else break
    now = percent(knack(game.baby.preferences, :skill(skill)))
    if at > 0 and was_ready != (now >= 60) { terms.push(knack_asked_for(game)) }
    was_ready = now >= 60

    game.make(movement)
    if skill.is_shown_by(movement) {
      for asked_for in terms { expect (game.lesson() != skill) == (now >= asked_for) }
      terms.clear()
      was_ready = none
    }

    if whole.cheers.any(cheer => cheer.after == at + 1) { game.cheer() }
  }

  expect game.lesson() is none
}
