// The player's best result in each shift.
import json { Json }

pub data Best { shift: Int, stars: Int, points: Int }
pub Best is Json

pub data Records { bests: List<Best> = [] }
pub Records is Json

pub fn Records.best_in(self, shift: Int) -> Best? { @bests.first_where(it => it.shift == shift) }

pub fn Records.enter(edit self, result: Best) {
  for edit best in @bests {
    if best.shift != result.shift { continue }
    best.stars = max(best.stars, result.stars)
    best.points = max(best.points, result.points)
    return
  }

  @bests.push(result)
}
