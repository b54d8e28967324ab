import ./game { played, raised_by }

test "any game comes back from its diary as it was" (events: List<Move?>) {
  game = played(events)
  expect diary_of(game).replay() == game
}

test "so does a whole childhood" {
  game = raised_by(:attentive, 1)
  expect json.try_decode<Diary>(json.encode(diary_of(game)))?.replay() == game
}

test "a diary that can't be true is refused" {
  expect Diary { moves: [:lift, :lift] }.replay() is none
  expect Diary { moves: [:lift], cheers: [2] }.replay() is none
  expect Diary { moves: [:lift], cheers: [1, 0] }.replay() is none
  expect Diary { moves: [:lift], cheers: [-1] }.replay() is none
}
