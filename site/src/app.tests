import test_tabs { BrowserTab, css, open_tab, wait }

with test_tabs

// Where the near arm and leg are drawn.
fn limbs(tab: BrowserTab) -> List<Text?> {
  [
    tab.attribute(css("#baby .near .skin .arm"), "points"),
    tab.attribute(css("#baby .near .skin .shin"), "points"),
  ]
}

test "the baby wriggles by itself" {
  tab = open_tab("/")
  before = limbs(tab)
  wait(2s)
  expect limbs(tab) != before
}
