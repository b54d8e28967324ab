import test_tabs { BrowserTab, css, open_tab, wait }

with test_tabs

// Where the near arm and leg are drawn.
fn limbs(tab: BrowserTab) -> List<Text?> {
  [
    tab.attribute(css("#baby .near .skin .arm"), "points"),
    tab.attribute(css("#baby .near .skin .shin"), "points"),
  ]
}

test "the baby wriggles by itself" {
  tab = open_tab("/")
  before = limbs(tab)
  wait(2s)
  expect limbs(tab) != before
}

fn points(tab: BrowserTab) -> List<Text> { tab.texts(css("#recent .points")) }
fn charm(tab: BrowserTab) -> Text? { tab.attribute(css(".charm"), "aria-valuenow") }

test "a cheer credits the movement that has landed, and not the one that's on its way" {
  tab = open_tab("/")

  // The second movement starts at 2.4 seconds, and lands at 2.7.
  wait(2550ms)
  tab.click("Cheer!")
  expect points(tab) == ["+100"]
  wait(500ms)
  expect tab.count(css("#recent li")) == 2
  expect tab.texts(css("#recent li:first-child .points")) == ["+100"] and points(tab) == ["+100"]
}

test "a press counts when it starts, and only once however long it's held" {
  tab = open_tab("/")
  tab.point_at("Cheer!", 60.0, 25.0)
  tab.pointer_down()
  expect charm(tab) == "7"
  tab.pointer_up()
  expect charm(tab) == "7"

  tab.key_down("space")
  tab.key_repeat("space")
  tab.key_up("space")
  expect charm(tab) == "4"

  tab.press_in("Cheer!", "enter")
  expect charm(tab) == "1"
}

test "the baby loves the first cheer, and is unimpressed by the fifth" {
  tab = open_tab("/")
  wait(2s)
  var moods = List<Text?>(), hearts = List<Int>()
  for _ in 0..5 {
    tab.click("Cheer!")
    moods.push(tab.attribute(css("#baby .head"), "data-mood"))
    hearts.push(tab.count(css(".charm .full")))
  }

  expect moods == ["delighted", "delighted", "pleased", "unimpressed", "unimpressed"]
  expect hearts == [7, 4, 1, 0, 0]
  expect points(tab) == ["+220"]
}

test "the first lesson shows a newborn's odds of a kick" {
  tab = open_tab("/")
  expect tab.texts(css(".lesson h2")) == ["Lesson 1 of 5 The kick"]
  expect tab.texts(css("#chain .name")) == ["Legs up", "Kick"]
  expect tab.texts(css("#chain .chance")) == ["25%", "20%"]
  expect tab.texts(css("#chain .wobbly .name")) == ["Kick"]
}
