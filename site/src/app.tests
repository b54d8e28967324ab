import test_tabs { BrowserTab, css, open_blank_tab, open_tab, wait }

with test_tabs

// Only Chromium has sound, so tests that aren't about it run much faster with it off.
fn muted_tab() -> BrowserTab {
  tab = open_blank_tab()
  tab.store(:local, "settings", `{"has_sound":false}`)
  tab
}

fn start() -> BrowserTab {
  tab = muted_tab()
  tab.visit("/")
  tab.set_frame_rate(20)
  tab.click("Start with a kick")
  tab
}

// Where the near arm and leg are drawn.
fn limbs(tab: BrowserTab) -> List<Text?> {
  [
    tab.attribute(css("#baby .near .skin .arm"), "points"),
    tab.attribute(css("#baby .near .skin .shin"), "points"),
  ]
}

test "the baby wriggles by itself" {
  tab = start()
  before = limbs(tab)
  wait(2s)
  expect limbs(tab) != before
}

fn points(tab: BrowserTab) -> List<Text> { tab.texts(css("#recent .points")) }
fn charm(tab: BrowserTab) -> Text? { tab.attribute(css(".charm"), "aria-valuenow") }

test "a cheer credits the movement that has landed, and not the one that's on its way" {
  tab = start()

  // The second movement starts at 2.4 seconds, and lands at 2.7.
  wait(2550ms)
  tab.click("Cheer!")
  expect points(tab) == ["+100"]
  wait(500ms)
  expect tab.count(css("#recent li")) == 2
  expect tab.texts(css("#recent li:first-child .points")) == ["+100"] and points(tab) == ["+100"]
}

test "a press counts when it starts, and only once however long it's held" {
  tab = start()
  tab.point_at("Cheer!", 60.0, 25.0)
  tab.pointer_down()
  expect charm(tab) == "7"
  tab.pointer_up()
  expect charm(tab) == "7"

  tab.key_down("space")
  tab.key_repeat("space")
  tab.key_up("space")
  expect charm(tab) == "4"

  tab.press_in("Cheer!", "enter")
  expect charm(tab) == "1"
}

test "the baby loves the first cheer, and is unimpressed by the fifth" {
  tab = start()
  wait(2s)
  var moods = List<Text?>(), hearts = List<Int>()
  for _ in 0..5 {
    tab.click("Cheer!")
    moods.push(mood(tab))
    hearts.push(tab.count(css(".charm .full")))
  }

  expect moods == ["delighted", "delighted", "pleased", "unimpressed", "unimpressed"]
  expect hearts == [7, 4, 1, 0, 0]
  expect points(tab) == ["+220"]
}

test "the first lesson shows a newborn's odds of a kick" {
  tab = start()
  expect tab.texts(css(".lesson h2")) == ["Lesson 1 of 5 The kick"]
  expect tab.texts(css("#chain .name")) == ["Legs up", "Kick"]
  expect tab.texts(css("#chain .chance")) == ["25%", "20%"]
  expect tab.texts(css("#chain .wobbly .name")) == ["Kick"]
}

fn mood(tab: BrowserTab) -> Text? { tab.attribute(css("#baby .head"), "data-mood") }

test "the baby sleeps until it's woken, and a space in its name doesn't wake it" {
  tab = open_tab("/")
  tab.type("Baby's name", " Mary Lou ")
  tab.press_in("Baby's name", "space")
  tab.click("Deep")
  wait(5s)
  expect mood(tab) == "asleep" and tab.count(css("#recent li")) == 0
  expect (tab.attribute(css("main"), "style") else "").contains("#8a5636")

  tab.press_in("Baby's name", "enter")
  expect tab.is_visible("Mary Lou's likeliest way there") and tab.is_focused("Cheer!")
}

test "a nap stops a movement halfway, and the press that ends it isn't a cheer" {
  tab = start()
  wait(2550ms)
  tab.click("Nap")
  halfway = limbs(tab)
  wait(1m)
  expect limbs(tab) == halfway and tab.count(css("#recent li")) == 1

  tab.press("space")
  wait(500ms)
  expect tab.count(css("#recent li")) == 2 and charm(tab) == "10"
}

test "the pace sets how often the baby moves" {
  (pace, movements) = each(("Drowsy", 3), ("Wriggly", 4), ("Wild", 7))
  tab = start()
  tab.click(pace)
  wait(6100ms)
  expect tab.count(css("#recent li")) == movements
}

test "space cheers after a click on the toolbar, but not for someone who has tabbed there" {
  tab = start()
  tab.click("Wild")
  tab.press("space")
  expect charm(tab) == "7"
  tab.press_in("Nap", "space")
  expect charm(tab) == "7" and mood(tab) == "asleep"
}

test "a baby who's left alone dozes off" {
  set_time_limit(120s)
  tab = start()
  tab.set_frame_rate(10)
  tab.click("Wild")
  wait(75s)
  expect tab.is_visible("Cheer!")
  wait(10s)
  expect tab.is_visible("Wake up") and mood(tab) == "asleep"
}

// Opens the page on a baby who has made these moves, and was cheered after those numbers of them.
fn resume(moves: Str, cheers: [Int]) -> BrowserTab {
  names = moves.words().list().map(move => "\"{move}\"").join(",")
  times = cheers.map(after => "{after}").join(",")
  tab = muted_tab()
  tab.store(:local, "baby", `{"diary":{"moves":[` + names + `],"cheers":[` + times + "]}}")
  tab.visit("/")
  tab.set_frame_rate(20)
  tab
}

test "a reload finds the same baby, napping" {
  tab = open_tab("/")
  tab.type("Baby's name", "Ada")
  tab.click("Wild")
  tab.click("Start with a kick")
  wait(5s)
  tab.press("space")
  (strip, lesson) = (tab.texts(css("#recent li")), tab.texts(css(".lesson")))
  tab.reload()
  expect tab.texts(css("#recent li")) == strip and tab.texts(css(".lesson")) == lesson
  expect tab.is_visible("Ada's likeliest way there") and charm(tab) == "7" and mood(tab) == "asleep"
  expect tab.attribute("Wild", "aria-pressed") == "true"
}

test "two tabs share one baby, and only one of them plays at a time" {
  first = start()
  wait(3s)
  second = open_tab("/")
  second.press("space")
  wait(3s)
  expect mood(first) == "asleep" and second.count(css("#recent li")) == 4
  expect first.texts(css("#recent li")) == second.texts(css("#recent li"))
}

test "a save that can't be true gives a new baby" {
  expect resume(each("lift lift", "somersault"), []).is_visible("Start with a kick")
}

test "the game goes on when nothing can be saved" {
  tab = start()
  tab.set_storage_full(true)
  wait(4s)
  tab.press("space")
  expect tab.count(css("#recent li")) == 3 and points(tab).last() == "+100"
}

test "the strip and the chain show what a cheer did" {
  tab = resume("lift straighten flop", [2])
  expect tab.texts(css("#recent .name")) == ["Legs up", "Kick", "Flop"]
  expect points(tab) == ["+70", "+100"] and tab.texts(css("#recent .cheered .name")) == ["Kick"]

  // 1.7⁴ against three other moves is 73.6%, and 2⁴ against four is 80%.
  expect tab.texts(css("#chain .chance")) == ["73%", "80%"]
  expect tab.texts(css("#chain .wobbly .name")) == ["Legs up"]
  expect tab.has_text(css("#advice"), "Step 1 is the wobbliest.")
  expect tab.texts(css("#knack-note")) == ["Ready! One more kick and it goes in the baby book."]
}

test "the caption stars the skill and an unsteady step toward it, and nothing else" {
  (moves, caption) =
    each(("lift", "☆ Step 1: Legs up"), ("lift straighten", "★ Kick! ★"), ("straighten", "Stretch"))
  tab = resume(moves, [])
  tab.press("space")
  expect tab.texts(css("#latest")) == [caption]
}

test "the yellow shadow is where the legs go in the lesson's skill" {
  tab = resume("lift straighten", [])
  tab.press("space")
  shadow = tab.attribute(css("#baby .ghost polyline:nth-child(2)"), "points") else ""
  expect shadow.ends_with(limbs(tab)[1] else "no shin")
}

test "a late cheer is called late, and the flop gets the most" {
  tab = resume("lift straighten flop", [])
  tab.press("space")
  tab.press("space")
  expect tab.texts(css("#verdict")) == ["A beat late. “Flop” got more than the kick."]
  expect points(tab) == ["+40", "+70", "+100"]
}

// Two good kicks, a flop that's cheered by mistake, a lucky flagpole and a cheered thumb.
const afternoon =
  "lift straighten flop lift straighten flop lift straighten lift flop straighten bend arm_in"

test "every count in the baby book matches what happened" {
  tab = resume(afternoon, [2, 6, 13, 13])
  tab.click("Baby book")
  expect tab.texts(css("#totals")) == ["13 wriggles and 4 cheers so far"]
  expect tab.texts(css("#skills li:nth-child(1) p"))
    == ["3 times", "First on wriggle 2", "Learned on wriggle 5"]
  expect tab.texts(css("#skills li:nth-child(2) p"))
    == ["1 time", "First on wriggle 9", "Not learned yet"]
  expect tab.texts(css("#skills li:nth-child(n + 3) p")) == ["Not yet", "Not yet", "Not yet"]
  expect tab.texts(css("#habits h4")) == ["The dramatic flop", "The thumb break"]
  expect tab.texts(css("#habits .facts")) == [
    "3 times in all. Picked up on wriggle 6, and still a favorite.",
    "1 time in all. Picked up on wriggle 13, and still a favorite.",
  ]
  expect tab.texts(css("tbody td")).join(" ")
    == "Arm out 0 0 Arm in 1 2 Legs up 4 0 Legs down 0 0 Bend 1 0 Stretch 4 1 Flop 3 1"
}

test "a habit stays in the book after it's outgrown" {
  tab = resume("arm_in arm_out lift", [1, 3])
  tab.click("Baby book")
  expect tab.texts(css("#habits .facts"))
    == ["1 time in all. Picked up on wriggle 1, and since outgrown."]
}

test "the baby naps while the book is open, and space doesn't reach it" {
  tab = start()
  tab.click("Baby book")
  tab.press_in("Print", "space")
  wait(5s)
  expect tab.texts(css("#totals")) == ["0 wriggles and 0 cheers so far"]
  expect tab.is_visible("Nothing yet. There's still time.")
  tab.press("escape")
  tab.press("space")
  expect tab.is_visible("Cheer!") and not tab.is_visible("The Book of Pip")
}

test "a new baby replaces the old one only after a yes" {
  tab = resume(afternoon, [2])
  tab.click("Baby book")
  tab.click("New baby")
  tab.click("Cancel")
  expect tab.is_visible("13 wriggles and 1 cheer so far")

  tab.click("New baby")
  tab.click("Start again")
  expect tab.is_visible("Start with a kick") and not tab.is_visible("The Book of Pip")
  tab.reload()
  expect tab.is_visible("Start with a kick") and tab.count(css("#recent li")) == 0
}

test "an accidental habit is announced" {
  tab = resume("lift flop", [])
  tab.press("space")
  tab.press("space")
  expect tab.is_visible("New habit: The dramatic flop")
}

// Follows the page's own advice: cheer for the stars, and for a step that isn't steady yet.
fn cheer_if_deserved(tab: BrowserTab) {
  hearts = tab.count(css(".charm .full"))
  is_weak_step = tab.count(css("#latest.step")) == 1
  is_starred = tab.count(css("#latest.wanted")) == 1
  if (is_starred and hearts >= 4) or (is_weak_step and hearts >= 7) { tab.press("space") }
}

// Plays until this many skills are learned, and returns the name of every movement that it saw.
fn teach(tab: BrowserTab, skills: Int) -> List<Text> {
  tab.set_frame_rate(10)
  tab.click("Wild")
  var seen = List<Text>(), strip = List<Text>()
  while tab.count(css(".ladder .learned")) < skills {
    if tab.is_visible("Wake up") { tab.press("space") }
    wait(400ms)

    // Seven movements running are never the same, so a new one always changes the strip.
    names = tab.texts(css("#recent .name"))
    if names == strip { continue }
    seen.push(names[names.size - 1])
    strip = names
    cheer_if_deserved(tab)
  }

  seen
}

test "learning a skill is celebrated, and the next lesson begins" {
  set_time_limit(120s)
  tab = start()
  _ = teach(tab, 1)
  expect tab.is_visible("Pip learned the kick!") and tab.count(css(".confetti")) == 1
  expect tab.texts(css(".lesson h2")) == ["Lesson 2 of 5 The flagpole"]
  wait(1500ms)
  expect tab.texts(css("#latest")) == ["★ Kick! ★"]
  wait(1500ms)
  expect tab.count(css(".confetti")) == 0
}

test "a player who follows the page's advice teaches the toe grab, and the book saw what they saw" {
  set_time_limit(300s)
  tab = start()
  seen = teach(tab, 5)
  expect tab.texts(css(".lesson h2")) == ["All five learned Those are your feet!"]
  expect tab.texts(css("#latest")) == ["★ Toe grab! ★"]

  tab.click("Read the Book of Pip")
  expect tab.texts(css("#totals"))[0].starts_with("{seen.size} wriggles and ")
  flagpoles = seen.count(name => name == "Flagpole")
  grabs = seen.count(name => name == "Toe grab")
  expect tab.texts(css("#skills li:nth-child(2) b")) == [flagpoles.with_noun("time", "times")]
  expect tab.texts(css("#skills li:nth-child(5) b")) == [grabs.with_noun("time", "times")]
  expect tab.count(css("#skills .learned")) == 5
}

test "the game plays with its sound on, which can be turned off and stays off" {
  tab = open_tab("/")
  tab.click("Start with a kick")
  wait(2s)
  for _ in 0..5 { tab.press("space") }

  expect points(tab) == ["+220"]
  expect tab.attribute("Sound", "aria-pressed") == "true"
  tab.click("Sound")
  tab.reload()
  expect tab.attribute("Sound", "aria-pressed") == "false"
}
