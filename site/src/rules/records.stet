// The player's best result in each shift.
import format { Flat }
import json { Json }

import ./best { Best }

pub data Record { shift: Int, best: Flat<Best> }
pub Record is Json

pub data Records { bests: List<Record> = [] }
pub Records is Json

pub fn Records.best_in(self, shift: Int) -> Best? {
  @bests.first_where(it => it.shift == shift)?.best.value
}

pub fn Records.enter(edit self, shift: Int, latest: Best) {
  spec before = old self
  spec was = before.best_in(shift) else latest
  claim @best_in(shift)
    == Best { stars: max(was.stars, latest.stars), points: max(was.points, latest.points) }

  claim every other: Int { other == shift or @best_in(other) == before.best_in(other) }

  for edit record in @bests {
    if record.shift != shift { continue }
    record.best = Flat(latest.merged(record.best.value))
    return
  }

  @bests.push(Record { shift, best: Flat(latest) })
}
