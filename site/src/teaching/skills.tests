import ../baby/body { from_flat, lying_flat, to_the_toes }

test "the way to the toes passes each skill in turn" {
  shown = from_flat(to_the_toes).map(skill_shown_by)
  expect shown == [none, :kick, :flagpole, none, :tuck, none, :reach, :grab]
}

test "stretching out on the rug isn't a kick" {
  expect skill_shown_by(from_flat([:straighten])[0]) is none
}

test "a toe grab isn't a kick" { expect not Skill.kick.is_shown_by(from_flat(to_the_toes)[7]) }

test "a tuck that meets a waiting hand is a reach as well" {
  movements = from_flat([:arm_out, :arm_out, :lift, :straighten, :lift, :bend, :lift])
  expect name_of(movements[6]) == "Tuck, reach"
}

test "there's no way to the toes that leaves out a skill" {
  for skipped in Skill.all {
    var reached: List<Pose> = [lying_flat], next = 0
    while next < reached.size {
      for movement in reached[next].movements() {
        if skipped.is_shown_by(movement) or reached.has(movement.to()) { continue }
        reached.push(movement.to())
      }

      next += 1
    }

    expect not reached.has(holding_toes)
  }
}
