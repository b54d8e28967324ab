// Choosing a party trick, and teaching it.
import test_tabs { BrowserTab, css, wait }
import ../app { charm, cheer, choose, chosen, limbs, mood, resume, resume_ada, resume_game, wake }
import ../teaching/game { Game }
import ../teaching/histories { ada, ada_with, moving, rounds, sleepwalk }

with test_tabs

fn knack(tab: BrowserTab) -> Text { tab.texts(css("#knack"))[0] }
fn learned(tab: BrowserTab) -> List<Text> { tab.texts(css("#choices button:has(.learned) .name")) }

test "a save from before there were tricks offers them all, each with its own knack" {
  moves = "lift straighten lift bend lift arm_out arm_out straighten flop ".repeat(3)
  tab = resume(moves, [3, 6, 8, 12, 15, 17, 21, 24, 26], name: "Ada")
  tricks: List<Text> = ["Sleepwalker", "Water-skier", "Goalpost", "Thinker", "Pretzel"]
  expect tab.texts(css("#choices .name")) == ["Just the toes"] + tricks
  expect tab.count(css("#choices .figure")) == 6 and learned(tab) == []
  expect chosen(tab) == ["Just the toes"] and knack(tab) == "94%"
  card = tab.texts(css(".lesson"))

  for i, trick in tricks {
    choose(tab, trick)
    expect chosen(tab) == [trick] and knack(tab) == ["7%", "9%", "18%", "3%", "1%"][i]
    expect tab.texts(css(".lesson h2")) == ["Party trick The {trick.lower_ascii()}"]
    expect tab.has_text(css(".lesson h2 + p"), "Cheer the dashed steps too.")
  }

  choose(tab, "Goalpost")
  expect tab.texts(css("#way .name")) == ["Legs up", "Kick", "Flagpole", "Goalpost"]
  expect tab.texts(css("#way .chance")) == ["88%", "95%", "98%", "3%"]
  expect tab.texts(css("#knack-note"))
    == ["The chance of a goalpost within 20 wriggles of lying flat. Get it to 60%."]

  wait(5s)
  choose(tab, "Just the toes")
  expect mood(tab) == "asleep" and charm(tab) == "6" and tab.texts(css(".lesson")) == card
}

test "the card has no tricks until the toe grab lands" {
  tab = wake(resume_ada(ada(wriggles: 25)))
  expect tab.count(css("#choices")) == 0
  wait(1s)
  expect tab.is_visible("Ada learned the toe grab!") and chosen(tab) == ["Just the toes"]
}

test "the caption, the strip, the shadow and the verdict go by the chosen trick" {
  tab = wake(resume_ada(ada_with(:sleepwalker, then: sleepwalk)))
  expect tab.texts(css("#latest.wanted")) == ["★ Sleepwalker! ★"]
  expect tab.texts(css("#recent .name")).last() == "Sleepwalker"
  expect tab.attribute(css("#baby .ghost polyline:nth-child(1)"), "points") == limbs(tab)[0]
  shadow = tab.attribute(css("#baby .ghost polyline:nth-child(2)"), "points") else ""
  expect shadow.ends_with(limbs(tab)[1] else "no shin")
  expect cheer(tab) == "Right on time! That sleepwalker got the most." and knack(tab) == "35%"
  expect tab.is_visible("New habit: The dramatic flop") and tab.count(css(".toast")) == 1

  choose(tab, "Just the toes")
  expect tab.texts(css("#verdict")) == ["Or press the space bar."]
  expect tab.texts(css("#latest, #recent li:last-child .name")) == ["Stretch", "Stretch"]
  expect cheer(tab) == "Oops. “Stretch” got the most, and it leads away from the toes."
  expect tab.is_visible("New habit: The plank")

  choose(tab, "Sleepwalker")
  tab.reload()
  expect chosen(tab) == ["Sleepwalker"] and knack(tab) == "65%"
}

test "the shadow's hand is in front of her mouth for the thinker and the pretzel, clear of her eyes" {
  set_time_limit(120s)
  tab = wake(resume_ada(ada()))
  (width, height) = each((1280, 800), (360, 640))
  tab.resize(width, height)
  for trick in ["Thinker", "Pretzel"] {
    choose(tab, trick)

    // What comes later in an SVG is drawn on top.
    arm = "#baby > .figure ~ .ghost-arm"
    expect tab.bounding_box(css("{arm} .skin g")).overlaps(tab.bounding_box(css("#baby .mouth")))
    eyes = tab.bounding_boxes(css("#baby .eye"))
    expect eyes.size == 2 and not eyes.any(eye => eye.overlaps(tab.bounding_box(css(arm))))
  }
}

test "the shadow is in front of her only while she's awake and her hand has that way to go" {
  in_front = css("#baby .ghost-arm")
  tab = wake(resume_ada(ada()))
  for trick in tab.texts(css("#choices .name")) {
    choose(tab, trick)
    expect tab.is_visible(in_front) == (trick is "Thinker" | "Pretzel")
  }

  tab.press_in("Nap", "enter")
  expect not tab.is_visible(in_front)
  tab.close()
  expect not wake(resume_ada(ada_with(:pretzel, then: moving([:arm_in])))).is_visible(in_front)
}

test "an unsteady step toward the trick gets a dashed caption" {
  tab = wake(resume_ada(ada_with(:sleepwalker, then: rounds(1) + moving([:arm_out]))))
  expect tab.texts(css("#latest.step")) == ["☆ Step 1: Arm out"]
}

// Wakes her with fresh luck each time, until her first movement is the one that's wanted.
fn just_after(game: Game, wanted: Str) -> BrowserTab {
  for _ in 0..60 {
    tab = wake(resume_ada(game))
    wait(1s)
    if tab.texts(css("#recent .name")).last() == wanted { return tab }
    tab.close()
  }

  panic("she never made that movement")
}

test "a trick is celebrated just as it's learned, and stays learned and chosen" {
  set_time_limit(120s)
  round = each(1..=4)
  game = ada_with(:sleepwalker, then: rounds(round - 1) + moving([:arm_out, :arm_out]))
  tab = just_after(game, "Sleepwalker")
  expect tab.is_visible("Ada learned the sleepwalker!") == (round == 3)
  expect tab.is_visible(css(".confetti")) == (round == 3)
  expect chosen(tab) == ["Sleepwalker"] and learned(tab).has("Sleepwalker") == (round >= 3)
  if round >= 3 {
    expect tab.texts(css("#knack-note"))
      == ["The chance of a sleepwalker within 20 wriggles of lying flat."]
  }
}

test "a trick may crowd out the toe grab, but lessons stay passed" {
  tab = resume_game(ada_with(:sleepwalker, then: rounds(3)))
  choose(tab, "Just the toes")
  for _ in 0..2 {
    expect knack(tab) == "23%" and tab.count(css(".ladder .learned")) == 5
    expect chosen(tab) == ["Just the toes"] and learned(tab) == ["Sleepwalker"]
    tab.reload()
  }
}

test "a trick that's ready is learned only if it's chosen as its movement lands" {
  game = ada_with(none, then: rounds(3) + moving([:arm_out, :arm_out]))
  tab = resume_ada(game)
  choose(tab, "Sleepwalker")
  tab.reload()
  expect tab.has_text(css("#knack-note"), "Ready! One more sleepwalker") and learned(tab) == []

  // The legs are on their way from 1.2 seconds until 1.35.
  (at_the_start, at_the_end) =
    (each("Sleepwalker", "Thinker"), each("Sleepwalker", "Just the toes"))
  choose(tab, at_the_start)
  tab.press_in("Wake up", "enter")
  still = limbs(tab)
  wait(1300ms)
  halfway = limbs(tab)
  expect halfway != still and tab.texts(css("#recent .name")).last() == "Arm out"
  choose(tab, at_the_end)
  expect limbs(tab) == halfway
  wait(200ms)

  is_learned = at_the_end == "Sleepwalker"
  expect tab.texts(css("#latest")) == [if is_learned { "★ Sleepwalker! ★" } else { "Stretch" }]
  expect tab.is_visible("Ada learned the sleepwalker!") == is_learned
  tab.reload()
  expect learned(tab).has("Sleepwalker") == is_learned
}

test "the movement that learned a trick keeps its gold caption after a switch" {
  tab = wake(resume_ada(ada_with(:sleepwalker, then: rounds(2) + sleepwalk)))
  choose(tab, "Thinker")
  expect tab.texts(css("#latest.wanted")) == ["★ Sleepwalker! ★"]
  expect cheer(tab) == "Right on time! That sleepwalker got the most."
}
