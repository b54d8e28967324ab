import ./entries { Entry }
import ./histories { cheered_kick, moving, played }

test "a newborn's book is blank" {
  book = write_up(Game())
  expect (book.movements, book.cheers, book.habits.size) == (0, 0, 0)
  expect book.skills.all(page => page.times == 0 and page.first is none and page.learned is none)
}

test "a short afternoon is written up as it happened" {
  unwatched = moving([:flop, :lift, :straighten, :lift, :flop, :straighten, :bend, :arm_in])
  book = write_up(played([Entry.cheer] + cheered_kick + unwatched + [:cheer, :cheer]))

  expect (book.movements, book.cheers) == (10, 4)
  expect book.skills[0]
    == SkillPage { skill: :kick, times: 2, moments: [1, 4], first: 1, learned: 4 }
  expect book.skills[1]
    == SkillPage { skill: :flagpole, times: 1, moments: [5], first: 5, learned: none }
  expect book.moves.map(row => row.times) == [0, 1, 3, 0, 1, 3, 2]
  expect book.moves.map(row => row.cheers) == [0, 2, 0, 0, 0, 1, 0]
  expect book.habits.map(page => (page.habit, page.times, page.taught)) == [(:thumb, 1, 9)]
}
