// What the baby book says about party tricks, and about the habits on the way to them.
import test_tabs { BrowserTab, css }
import ../app { cheer, choose, resume_game, wake }
import ../teaching/entries { Entry }
import ../teaching/game { Game }
import ../teaching/histories { ada, ada_with, moving, played, rounds, sleepwalk }

with test_tabs

fn book_of(game: Game) -> BrowserTab {
  tab = resume_game(game)
  tab.press_in("Baby book", "enter")
  tab
}

fn sleepwalker(tab: BrowserTab) -> List<Text> { tab.texts(css("#tricks li:first-child p")) }
fn habits(tab: BrowserTab) -> List<Text> { tab.texts(css("#habits h4")) }

test "the book has party tricks from the wriggle that learns the toe grab" {
  wriggles = each(25, 26)
  tab = book_of(ada(wriggles: wriggles))
  expect tab.texts(css(".book h3")).has("Party tricks") == (wriggles == 26)
  expect tab.texts(css("#tricks p"))
    == List.filled(if wriggles == 26 { 5 } else { 0 }, Text("Not yet"))
}

test "a trick that's taught on purpose is learned, and leaves no plank" {
  tab = book_of(ada_with(:sleepwalker, then: rounds(3)))
  expect sleepwalker(tab) == ["3 times", "First on wriggle 30", "Learned on wriggle 42"]
  expect not habits(tab).has("The plank")
}

test "a trick counts whatever was chosen, and a habit goes on counting once the trick is" {
  game = played(rounds(3) + [Entry.choice(:sleepwalker)], from: ada())
  before = book_of(game)
  expect sleepwalker(before) == ["3 times", "First on wriggle 30", "Not learned yet"]
  expect habits(before).has("The plank")
  before.close()

  after = book_of(played(sleepwalk, from: game))
  expect sleepwalker(after) == ["4 times", "First on wriggle 30", "Learned on wriggle 48"]
  expect after.has_text(css("#habits li", showing: "The plank"), "4 times in all")
}

test "one movement can count as both a trick and a skill" {
  tab = book_of(ada_with(:water_skier, then: moving([:arm_out, :arm_out, :lift, :straighten])))
  expect tab.texts(css("#tricks li:nth-child(2) b, #skills li:first-child b"))
    == ["4 times", "1 time"]
  expect tab.texts(css("#tricks li:last-child :is(h4, p)")) == ["Pretzel", "Not yet"]
}

test "a reload keeps the order of two cheers and the choice between them" {
  tab = resume_game(ada_with(:sleepwalker, then: sleepwalk))
  wake(tab)
  cheer(tab)

  choose(tab, "Just the toes")
  is_cheered_again = each(false, true)
  if is_cheered_again {
    cheer(tab)
    choose(tab, "Sleepwalker")
  }

  tab.reload()
  tab.press_in("Baby book", "enter")
  expect tab.has_text(css("#habits li:first-child"), "Picked up on wriggle 27")
  if is_cheered_again {
    expect habits(tab) == ["The dramatic flop", "The plank"]
    expect tab.has_text(css("#habits li:last-child"), "Picked up on wriggle 30")
  } else {
    expect habits(tab) == ["The dramatic flop"]
  }
}
