// A player who sees only the page, and plays for real.
import test_tabs { BrowserTab, css, wait }
import ../app { choose, resume_ada, start, totals }
import ../teaching/histories { ada }

with test_tabs

// Follows the page's own advice: cheer for the stars, and for a step that isn't steady yet.
fn cheer_if_deserved(tab: BrowserTab) {
  hearts = tab.count(css(".charm .full"))
  is_weak_step = tab.count(css("#latest.step")) == 1
  is_starred = tab.count(css("#latest.wanted")) == 1
  if (is_starred and hearts >= 4) or (is_weak_step and hearts >= 7) { tab.press("space") }
}

// Plays until this many skills and tricks are learned, and returns the name of every movement that
// it saw.
fn teach(tab: BrowserTab, skills: Int) -> List<Text> {
  tab.set_frame_rate(10)
  tab.click("Wild")
  var seen = List<Text>(), strip = tab.texts(css("#recent .name"))
  while tab.count(css(".lesson .learned")) < skills {
    if tab.is_visible("Wake up") { tab.press("space") }
    wait(400ms)

    // Seven movements running are never the same, so a new one always changes the strip.
    names = tab.texts(css("#recent .name"))
    if names == strip { continue }
    seen.push(names[names.size - 1])
    strip = names
    cheer_if_deserved(tab)
  }

  seen
}

test "learning a skill is celebrated, and the next lesson begins" {
  set_time_limit(120s)
  tab = start()
  _ = teach(tab, 1)
  expect tab.is_visible("Pip learned the kick!") and tab.count(css(".confetti")) == 1
  expect tab.texts(css(".lesson h2")) == ["Lesson 2 of 5 The flagpole"]
  wait(1500ms)
  expect tab.texts(css("#latest")) == ["★ Kick! ★"]
  wait(1500ms)
  expect tab.count(css(".confetti")) == 0
}

test "a player who follows the page's advice teaches the toe grab, and the book saw what they saw" {
  set_time_limit(300s)
  tab = start()
  seen = teach(tab, 5)
  expect tab.texts(css(".lesson h2")) == ["All five learned Those are your feet!"]
  expect tab.texts(css("#latest")) == ["★ Toe grab! ★"]

  tab.click("Read the Book of Pip")
  expect totals(tab).starts_with("{seen.size} wriggles and ")
  flagpoles = seen.count(name => name == "Flagpole")
  grabs = seen.count(name => name == "Toe grab")
  expect tab.texts(css("#skills li:nth-child(2) b")) == [flagpoles.with_noun("time", "times")]
  expect tab.texts(css("#skills li:nth-child(5) b")) == [grabs.with_noun("time", "times")]
  expect tab.count(css("#skills .learned")) == 5
}

test "the same advice teaches a graduate a party trick" {
  set_time_limit(300s)
  tab = resume_ada(ada())
  choose(tab, "Goalpost")
  seen = teach(tab, 6)
  expect tab.is_visible("Ada learned the goalpost!") and seen.last() == "Goalpost"

  tab.click("Baby book")
  first = seen.find("Goalpost") else panic("it was seen")
  expect tab.texts(css("#tricks .learned p")) == [
    seen.count(name => name == "Goalpost").with_noun("time", "times"),
    "First on wriggle {28 + first}",
    "Learned on wriggle {27 + seen.size}",
  ]
}
