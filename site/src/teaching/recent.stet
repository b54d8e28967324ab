// The last few movements, with what the cheers gave to each.
import ../baby/baby { Baby, Cheer }
import ../baby/body { Movement }

// `is_cheered` says whether a cheer came straight after it.
pub data Glimpse { key at: Int, movement: Movement, points: Int, is_cheered: Bool }

// The oldest comes first.
pub fn recent(baby: Baby, count: Size) -> List<Glimpse> {
  claim result.size == min(count, baby.movements.size)
  claim every i, glimpse in result {
    glimpse.at == baby.movements.size - result.size + i
      and glimpse.movement == baby.movements[glimpse.at]
      and glimpse.is_cheered == baby.cheers.any(cheer => cheer.after == glimpse.at + 1)
  }

  // The points are those of all the cheers that came after the movement and reached back to it.
  claim every glimpse in result {
    glimpse.points == baby.cheers.sum(cheer => {
      back = cheer.after - 1 - glimpse.at
      if 0 <= back < cheer.points.size { cheer.points[back] } else { 0 }
    })
  }

  first = max(0, baby.movements.size - count)
  cheers = baby.cheers.filter(cheer => cheer.after > first)
  List.filled_by(baby.movements.size - first, i => Glimpse {
    at: first + i,
    movement: baby.movements[first + i],
    points: cheers.sum(cheer => points_for(cheer, first + i)),
    is_cheered: cheers.any(cheer => cheer.after == first + i + 1),
  })
}

// A cheer gives nothing to a movement that's after it, or too long before it.
fn points_for(cheer: Cheer, at: Int) -> Int { cheer.points.get(cheer.after - 1 - at) else 0 }
