import ./entries { Entry }
import ./histories { ada, ada_with, played, rounds }
import ./parents { raised_by }

test "any game comes back from its diary as it was" (history: List<Entry>) {
  game = played(history)
  expect diary_of(game).replay() == game
}

test "a whole childhood comes back from its diary as it was" {
  game = raised_by(:attentive, 1)
  expect json.try_decode<Diary>(json.encode(diary_of(game)))?.replay() == game
}

test "a game with tricks comes back from its diary, whenever they were chosen" (
  history: List<Entry>,
  at: u8,
) {
  teaching = rounds(4)
  cut = Int(at) % teaching.size
  game = ada_with(:sleepwalker, then: teaching[..cut] + history + teaching[cut..])
  expect json.try_decode<Diary>(json.encode(diary_of(game)))?.replay() == game
}

test "a diary from before there were tricks has none chosen" {
  expect json.try_decode<Diary>(`{"moves":["lift"],"cheers":[1]}`)?.replay()
    == played([:move(:lift), :cheer])
}

test "a choice that's edited in before the toe grab counts for nothing" {
  choices: List<Choice> = [Choice { moves: 25, cheers: 8, trick: :thinker }]
  expect Diary { ..diary_of(ada()), choices }.replay()?.goal() == :skill(:grab)
}

test "a diary is refused just if its choices can't have come at those moments" {
  // These are the numbers of moves and cheers as they went by.
  moments: List<(Size, Size)> = [(0, 0), (1, 0), (1, 1), (1, 2), (2, 2)]
  first = (each(0..4), each(0..4))
  second = (each(0..4), each(0..4))
  diary = Diary {
    moves: [:lift, :flop],
    cheers: [1, 1],
    choices: [first, second].map(((moves, cheers)) => Choice { moves, cheers, trick: none }),
  }

  is_possible = moments.has(first) and moments.has(second) and first <= second
  expect diary.can_be_replayed() == is_possible and (diary.replay() is not none) == is_possible
}

test "a diary that can't be true is refused" {
  expect Diary { moves: [:lift, :lift] }.replay() is none
  expect Diary { moves: [:lift], cheers: [2] }.replay() is none
  expect Diary { moves: [:lift], cheers: [1, 0] }.replay() is none
  expect Diary { moves: [:lift], cheers: [-1] }.replay() is none
}
