import ../baby/body { from_flat }

test "a movement goes by a trick's name only while that trick is the goal" {
  movements = from_flat([:arm_out, :arm_out, :lift, :straighten])
  expect movements.map(it => "{Goal.trick(:water_skier).name_of(it)}")
    == ["Arm out", "Arm out", "Legs up", "Water-skier"]
  expect Goal.trick(:sleepwalker).name_of(movements[3]) == "Kick"
  expect Goal.skill(:grab).name_of(movements[3]) == "Kick"
}
