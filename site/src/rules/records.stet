// The player's best result in each shift.
import json { Json }

pub data Best { shift: Int, stars: Int, points: Int }
pub Best is Json

pub data Records { bests: List<Best> = [] }
pub Records is Json

pub fn Records.best_in(self, shift: Int) -> Best? { @bests.first_where(it => it.shift == shift) }

pub fn Records.enter(edit self, latest: Best) {
  spec before = old self
  spec was = before.best_in(latest.shift) else latest
  claim @best_in(latest.shift) == Best {
    shift: latest.shift,
    stars: max(was.stars, latest.stars),
    points: max(was.points, latest.points),
  }

  claim every shift: Int {
    shift == latest.shift or @best_in(shift) == before.best_in(shift)
  }

  for edit best in @bests {
    if best.shift != latest.shift { continue }
    best.stars = max(best.stars, latest.stars)
    best.points = max(best.points, latest.points)
    return
  }

  @bests.push(latest)
}
