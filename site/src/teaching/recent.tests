import ./entries { Entry }
import ./histories { cheered_kick, played }

test "a movement shows the points from every cheer that reached it" {
  // The three cheers have 10, 9 and 6 charm.
  history = [Entry.move(:arm_out), :cheer] + cheered_kick + [:move(:lift), :cheer, :move(:bend)]
  baby = played(history).baby
  expect recent(baby, 4).map(it => it.points) == [63 + 24, 90 + 42, 60, 0]
  expect recent(baby, 4).map(it => it.is_cheered) == [false, true, true, false]
}

expect recent(Baby(), 4).is_empty()
