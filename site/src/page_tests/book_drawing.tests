// The book's figures are proved, but no claim says what a view draws. So these read it all back.
import test_tabs { BrowserTab, css }
import ../app { resume_game, totals_as_numbers }
import ../baby/body { Move, Movement }
import ../teaching/book { Book, write_up }
import ../teaching/entries { Entry }
import ../teaching/game { Game }
import ../teaching/histories { ada, played }
import ../teaching/parents { Parent, raised_by, taught }
import ../teaching/tricks { Trick }
import ../ui/rig { stance_of, through }

with test_tabs

fn times(count: Int) -> Text {
  if count == 1 { "1 time" } else { "{count} times" }
}

// A picture has the limbs where the movement ended, and a ghost of where they began.
fn expect_picture(tab: BrowserTab, inside: Str, movement: Movement) {
  (from, to) = (stance_of(movement.from).skeleton(), stance_of(movement.to()).skeleton())
  for (limb, points) in [
    (".ghost polyline:nth-child(1)", through([from.shoulder, from.elbow, from.hand])),
    (".ghost polyline:nth-child(2)", through([from.hip, from.knee, from.ankle])),
    (".near .skin .arm", through([to.shoulder, to.elbow, to.hand])),
    (".near .skin .shin", through([to.knee, to.ankle])),
  ] {
    expect tab.attribute(css("{inside} {limb}"), "points") == points
  }
}

fn expect_photo(
  tab: BrowserTab,
  photo: Str,
  record: [Movement],
  count: Int,
  first: Int?,
  learned: Int?,
) {
  shown = first else {
    expect tab.texts(css("{photo} p")) == ["Not yet"]
    return
  }

  last_line = learned.map(at => "Learned on wriggle {at + 1}") else "Not learned yet"
  expect tab.texts(css("{photo} p")) == [times(count), "First on wriggle {shown + 1}", last_line]
  expect_picture(tab, photo, record[learned else shown])
}

fn expect_skills(tab: BrowserTab, book: Book, record: [Movement]) {
  expect tab.texts(css("#skills h4")) == ["Kick", "Flagpole", "Tuck", "Reach", "Toe grab"]
  for i, page in book.skills {
    expect_photo(tab, "#skills li:nth-child({i + 1})", record, page.times, page.first, page.learned)
  }
}

fn expect_tricks(tab: BrowserTab, book: Book, record: [Movement]) {
  expect tab.texts(css("#tricks h4")) == book.tricks.map(page => "{page.trick.label}")
  expect tab.count(css("#tricks .figure")) == book.tricks.size
  for i, page in book.tricks {
    expect_photo(tab, "#tricks li:nth-child({i + 1})", record, page.times, page.first, page.learned)
  }
}

fn expect_habits(tab: BrowserTab, book: Book) {
  expect tab.texts(css("#habits h4")) == book.habits.map(page => "{page.habit.title}")
  for i, page in book.habits {
    note = "#habits li:nth-child({i + 1})"
    now = if page.is_kept { "still a favorite" } else { "since outgrown" }
    expect tab.texts(css("{note} .facts"))
      == ["{times(page.times)} in all. Picked up on wriggle {page.taught + 1}, and {now}."]
    expect_picture(tab, note, page.example)
  }
}

fn expect_chart(tab: BrowserTab, book: Book) {
  for page in book.skills {
    row = "#growth-{page.skill.name}"
    expect tab.attribute(css(row), "viewBox") == "0 0 {book.movements} 1"
    expect tab.attribute(css("{row} path"), "d")
      == page.moments.map(at => "M{at}.5 0.2V0.8").join("")
    expect tab.count(css("{row} rect")) == if page.learned is none { 0 } else { 1 }
    if page.learned is some(at) {
      expect tab.attribute(css("{row} rect"), "x") == "{at}"
      expect tab.attribute(css("{row} rect"), "width") == "{book.movements - at}"
    }
  }

  expect tab.attribute(css("#growth-cheers"), "viewBox") == "0 0 {book.movements} 1"
  expect tab.attribute(css("#growth-cheers path"), "d")
    == book.cheer_moments.map(after => "M{after}.0 0.2V0.8").join("")
}

fn expect_whole_book(game: Game) {
  book = write_up(game)
  tab = resume_game(game)
  tab.press_in("Baby book", "enter")
  expect totals_as_numbers(tab) == [book.movements, book.cheers]
  expect_skills(tab, book, game.baby.movements)
  expect_tricks(tab, book, game.baby.movements)
  expect_habits(tab, book)
  if book.movements > 0 { expect_chart(tab, book) }
  expect tab.texts(css("tbody td"))
    == book.moves.flat_map(row => ["{row.move.label}", "{row.times}", "{row.cheers}"])
}

test "the page draws any short game's book as it was written up" (history: List<Entry>) {
  set_time_limit(120s)
  expect_whole_book(played(history))
}

test "the page draws a whole childhood's book, with skills learned and habits outgrown" {
  set_time_limit(120s)
  expect_whole_book(raised_by(each(Parent.all), each(1, 2)))
}

test "the page draws a graduate's book, as it's taught one trick after another" {
  set_time_limit(120s)
  var game = ada()
  for trick in Trick.all[..each(0..=5)] { game = taught(game, trick, 1) }

  expect_whole_book(game)
}
