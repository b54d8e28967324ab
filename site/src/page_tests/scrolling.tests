// The big button keeps its place on the screen, however the page is scrolled.
import random
import test_tabs { BoundingBox, BrowserTab, css, wait }
import ../app { Screen, address_of, big_button, open_at, totals, young_ada }
import ../teaching/histories { ada }
import ../ui/link { as_ada }

with test_tabs

// Ada with 30 wriggles. Her way to the sleepwalker has 11 steps, and a cheer makes it 3.
const long_way_ada = "/#deep-416461-usuYbuoYosYfusuYbuoYosYfusuYbuoYosYfSoos-3515204509"

const to_the_bottom = 5000.0

// With reduced motion, nothing is still on its way when the page is measured.
fn scroll(tab: BrowserTab, pixels: F64) {
  tab.set_reduced_motion(true)
  tab.scroll_by(css("main"), 0.0, pixels)
  wait(100ms)
}

fn scrolled(tab: BrowserTab) -> F64 { -tab.bounding_box(css("main")).y }

// What's under the cards, which is the page's padding at least.
fn gap(tab: BrowserTab) -> F64 {
  (page, cards) = (tab.bounding_box(css("main")), tab.bounding_box(css(".floor")))
  page.y + page.height - (cards.y + cards.height)
}

fn place(tab: BrowserTab) -> BoundingBox { tab.bounding_box(big_button) }

test "a cheer that shortens the way leaves the button under the mouse" {
  set_time_limit(120s)
  (width, height, pixels) = each((1280, 800, 80.0), (1536, 730, to_the_bottom), (390, 800, 100.0))
  tab = open_at(long_way_ada, screen: Screen { width, height })
  scroll(tab, pixels)
  expect scrolled(tab) >= 80.0 and tab.count(css("#way li")) == 11

  button = place(tab)
  tab.hover(big_button)
  for i, pause in [700ms, 1s, 0s] {
    tab.pointer_down()
    tab.pointer_up()
    if i == 1 {
      expect tab.texts(css("#verdict")) == ["Right on time! That sleepwalker got the most."]
      expect tab.count(css("#way li")) == 3
    }

    wait(pause)
    expect place(tab) == button
  }

  expect totals(tab).ends_with(" and 11 cheers so far")
}

test "choosing a trick with a shorter way leaves the button where it was" {
  set_time_limit(120s)
  tab = open_at(long_way_ada, screen: Screen { width: 1280, height: 800 })
  scroll(tab, 80.0)
  button = place(tab)
  tab.click("Goalpost")
  wait(100ms)
  expect tab.count(css("#way li")) == 4 and place(tab) == button
}

test "waking her doesn't move a button that's partly off the screen" {
  set_time_limit(120s)
  tab = open_at(long_way_ada, screen: Screen { width: 667, height: 375 })
  tab.reload()
  scroll(tab, place(tab).y + 20.0)
  button = place(tab)
  tab.press("space")
  wait(100ms)
  expect button.y < 0.0 and tab.is_focused("Cheer!") and place(tab) == button
}

test "closing the book brings the button back into view, with the focus" {
  set_time_limit(120s)
  phone = Screen { width: 390, height: 800 }
  tab = open_at(young_ada, screen: phone)
  scroll(tab, to_the_bottom)
  expect place(tab).y + place(tab).height < 0.0

  for button in ["Read the Book of Ada", "Close"] { tab.click(button) }

  expect phone.holds(place(tab)) and tab.is_focused(big_button)
}

type Departure = scroll_up | turn_the_phone | new_baby | link

test "the gap that a shorter way leaves goes once it isn't holding the button in place" {
  set_time_limit(120s)
  tab = open_at(long_way_ada, screen: Screen { width: 390, height: 800 })
  scroll(tab, to_the_bottom)
  tab.fire_event(css("#choices button", showing: "Goalpost"), "click")
  expect gap(tab) > 100.0

  departure = each(Departure.all)
  match departure {
    :scroll_up => scroll(tab, -to_the_bottom)
    :turn_the_phone => tab.resize(800, 390)
    :new_baby => {
      for button in ["Baby book", "New baby"] { tab.fire_event(button, "click") }

      tab.click("Start again")
    }
    :link => {
      tab.visit(young_ada)
      tab.click("Replace")
    }
  }

  wait(200ms)
  expect gap(tab) < 25.0
  if departure is :new_baby | :link { expect scrolled(tab) == 0.0 }
}

type Turn = scroll | press | move | choose

// The younger Ada passes her last lesson at her next movement, which changes the whole card.
test "wherever the page is scrolled to, nothing in play moves the button" {
  set_time_limit(300s)
  (seed, width, height) = each((1, 1280, 800), (2, 1536, 730), (3, 667, 375), (4, 360, 640))
  is_pupil = each(false, true)
  address = if is_pupil { address_of(as_ada(ada(wriggles: 25))) } else { long_way_ada }
  tab = open_at(address, screen: Screen { width, height })
  tab.set_frame_rate(10)
  tab.reload()
  scroll(tab, to_the_bottom)

  var dice = random.new(u64(seed)), button = place(tab), heights = Set<Int>()
  for turn in [Turn.press, :move] + List.filled_by(30, _ => Turn.all[dice.below(4)]) {
    match turn {
      :scroll => {
        scroll(tab, [to_the_bottom, -30.0, -150.0][dice.below(3)])
        button = place(tab)
      }
      :press => tab.press("space")
      :move => wait(1400ms)

      // A click by the mouse would first scroll to what it clicks.
      :choose => tab.fire_event(css("#choices button:nth-child({1 + dice.below(6)})"), "click")
    }

    wait(100ms)
    expect (turn, place(tab)) == (turn, button)
    heights.add(tab.bounding_box(css(".lesson")).height.to_int_clamped(0, 5000))
  }

  expect heights.size > 1 and tab.count(css(".ladder .learned")) == 5
}
