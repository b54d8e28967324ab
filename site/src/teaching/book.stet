// The baby book. It keeps no totals of its own, and is counted afresh from the record.
import ../baby/baby { Baby, Cheer }
import ../baby/body { Move, Movement }
import ./game { Accident, Feat, Game, Milestone }
import ./habits { Habit, habit_of }
import ./skills { Skill }
import ./tricks { Trick }

// `moments`, `first` and `learned` are positions in the record.
pub data SkillPage { key skill: Skill, times: Int, moments: List<Int>, first: Int?, learned: Int? }
pub data TrickPage { key trick: Trick, times: Int, first: Int?, learned: Int? }

pub data HabitPage { key habit: Habit, times: Int, taught: Int, example: Movement, is_kept: Bool }

// `cheers` counts the cheers that came straight after this move, whatever they were worth.
pub data MoveCount { move: Move, times: Int, cheers: Int }

pub data Book {
  movements: Int,
  cheers: Int,
  cheer_moments: List<Int>,
  skills: List<SkillPage>,
  tricks: List<TrickPage>,
  habits: List<HabitPage>,
  moves: List<MoveCount>,
}

pub fn write_up(game: Game) -> Book {
  spec record = game.baby.movements
  claim result.movements == record.size and result.cheers == game.baby.cheers.size

  // Every skill has a page, which counts the movements that showed it and names the first.
  claim result.skills.map(page => page.skill) == Skill.all
  claim every page in result.skills {
    page.times == record.count(movement => page.skill.is_shown_by(movement))
      and page.first == record.find_where(movement => page.skill.is_shown_by(movement))
  }

  // "Learned on" is there just for the lessons that were passed, and names the movement that did
  // it.
  claim every page in result.skills {
    every at: Size {
      (page.learned == at) == game.milestones.has(Milestone { skill: page.skill, at })
    }
  }

  claim every page in result.skills {
    if page.learned is some(at) {
      0 <= at < record.size
        and page.skill.is_shown_by(record[at])
        and page.first is some(first)
        and first <= at
    }
  }

  // The growth chart has one tick for each of those movements and each cheer, and no others.
  claim every page in result.skills {
    page.moments == range_list(0, record.size).filter(at => page.skill.is_shown_by(record[at]))
  }

  claim result.cheer_moments == game.baby.cheers.map(cheer => cheer.after)

  // Once the toe grab is learned, every trick has a page, which counts the whole record.
  claim if game.milestones.size == 5 {
    result.tricks.map(page => page.trick) == Trick.all
  } else {
    result.tricks.is_empty()
  }

  claim every page in result.tricks {
    page.times == record.count(movement => page.trick.is_shown_by(movement))
      and page.first == record.find_where(movement => page.trick.is_shown_by(movement))
      and every at: Size {
        (page.learned == at) == game.feats.has(Feat { trick: page.trick, at })
      }
  }

  // Every habit that was taught has a page too, with a picture of the movement that taught it.
  claim result.habits.size == game.accidents.size
  claim every i, page in result.habits {
    page.habit == game.accidents[i].habit
      and page.taught == game.accidents[i].at
      and page.example == record[page.taught]
      and habit_of(page.example) == page.habit
      and page.times == record.count(movement => habit_of(movement) == page.habit)
  }

  // It's "still a favorite" while there's a pose in which it has a chance of 60%.
  claim every page in result.habits {
    page.is_kept == any movement: Movement {
      habit_of(movement) == page.habit and game.baby.preferences.chance(movement) >= 0.6
    }
  }

  claim result.moves.map(row => row.move) == Move.all
  claim every row in result.moves {
    row.times == record.count(movement => movement.move == row.move)
      and row.cheers == game.baby.cheers.count(cheer => {
        cheer.after > 0 and record[cheer.after - 1].move == row.move
      })
  }

  // No movement is left out of the table, or counted twice.
  claim result.moves.sum(row => row.times) == result.movements

  Book {
    movements: game.baby.movements.size,
    cheers: game.baby.cheers.size,
    cheer_moments: game.baby.cheers.map(cheer => cheer.after),
    skills: Skill.all.map(skill => skill_page(game, skill)),
    tricks: if game.lesson() is none {
      Trick.all.map(trick => trick_page(game, trick))
    } else {
      []
    },
    habits: game.accidents.map(accident => habit_page(game.baby, accident)),
    moves: move_table(game.baby),
  }
}

fn skill_page(game: Game, skill: Skill) -> SkillPage {
  SkillPage {
    skill,
    times: game.baby.movements.count(movement => skill.is_shown_by(movement)),
    moments: moments_of(skill, game.baby.movements),
    first: game.baby.movements.find_where(movement => skill.is_shown_by(movement)),
    learned: game.milestones.get(Int(skill))?.at,
  }
}

fn moments_of(skill: Skill, movements: [Movement]) -> List<Int> {
  claim result == range_list(0, movements.size).filter(at => skill.is_shown_by(movements[at]))

  var moments = List<Int>()
  for at, movement in movements {
    if skill.is_shown_by(movement) { moments.push(at) }
  }

  moments
}

fn trick_page(game: Game, trick: Trick) -> TrickPage {
  TrickPage {
    trick,
    times: game.baby.movements.count(movement => trick.is_shown_by(movement)),
    first: game.baby.movements.find_where(movement => trick.is_shown_by(movement)),
    learned: game.feats.first_where(feat => feat.trick == trick)?.at,
  }
}

fn habit_page(baby: Baby, accident: Accident) -> HabitPage {
  HabitPage {
    habit: accident.habit,
    times: baby.movements.count(movement => habit_of(movement) == accident.habit),
    taught: accident.at,
    example: baby.movements[accident.at],
    is_kept: accident.habit.is_kept(baby.preferences),
  }
}

fn move_table(baby: Baby) -> List<MoveCount> {
  claim result.sum(row => row.times) == baby.movements.size

  proof each_has_one_move(baby.movements)
  Move.all.map(move => move_count(baby, move))
}

proof fn each_has_one_move(record: [Movement]) {
  claim Move.all.sum(move => record.count(movement => movement.move == move)) == record.size

  if record.size > 0 { each_has_one_move(record[..record.size - 1]) }
}

fn move_count(baby: Baby, move: Move) -> MoveCount {
  MoveCount {
    move,
    times: baby.movements.count(movement => movement.move == move),
    cheers: baby.cheers.count(cheer => move_before(baby, cheer) == move),
  }
}

fn move_before(baby: Baby, cheer: Cheer) -> Move? { baby.movements[..cheer.after].last()?.move }
