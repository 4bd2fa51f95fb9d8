// The player's own depots, and the best result in each.
import format { Flat }
import json { Json }

import ./best { Best }
import ./design { Design, Setup }

// A best, with the depot as it was when that was earned.
pub data Earned { setup: Setup, best: Flat<Best> }
pub Earned is Json

pub data Kept { design: Design, earned: Earned? = none }
pub Kept is Json

// A best is kept while its depot is changed, in case the change is taken back, but isn't shown.
pub fn Kept.best(self) -> Best? {
  claim result
    == if @earned is some(it) and it.setup.plays_like(@design.setup) { it.best.value } else { none }

  earned = try @earned
  if earned.setup.plays_like(@design.setup) { earned.best.value } else { none }
}

pub type Shelf { pub readonly depots: Map<Int, Kept>, next_id: Int }
  // An id is never used twice, so a new depot can't take the place of another.
  claim every id, _ in @depots { id < @next_id }

pub Shelf is Json

pub fn Shelf.new() -> Shelf { Shelf { depots: Map(), next_id: 1 } }

spec fn Shelf.differs_only_at(self, before: Shelf, id: Int) -> Bool {
  every other: Int {
    other == id or @depots.get(other) == before.depots.get(other)
  }
}

// Returns the new depot's id.
pub fn Shelf.add(edit self, design: Design) -> Int {
  claim not (old @depots).has(result) and @differs_only_at(old self, result)
  claim @depots.get(result) == Kept { design, earned: none }

  id = @next_id
  @next_id += 1
  @depots[id] = Kept { design }
  id
}

// If another tab has deleted the depot, this brings it back, so that the work isn't lost.
pub fn Shelf.revise(edit self, id: Int, design: Design) {
  claim @differs_only_at(old self, id)
  claim @depots.get(id) == Kept { design, earned: (old @depots).get(id)?.earned }

  @next_id = max(@next_id, id + 1)
  @depots.get_or_insert(id, Kept { design }).design = design
}

pub fn Shelf.remove(edit self, id: Int) {
  claim not @depots.has(id) and @differs_only_at(old self, id)

  @depots.retain((other, _) => other != id)
}

// A result counts only if the depot is still the one that was played, whatever its name.
pub fn Shelf.enter(edit self, id: Int, played: Setup, latest: Best) {
  spec before = old self
  claim @differs_only_at(before, id) and @depots.get(id)?.design == before.depots.get(id)?.design

  // No result ever takes away or lowers the best that a depot shows.
  claim if before.depots.get(id)?.best() is some(was) {
    @depots.get(id)?.best() is some(now) and now.stars >= was.stars and now.points >= was.points
  }

  // An outdated result changes nothing. Any other keeps the most stars and points, or starts over
  // if the depot has been changed since its best.
  claim if before.depots.get(id) is some(was) {
    @depots.get(id)?.earned == match was.best() {
      _ if not played.plays_like(was.design.setup) => was.earned
      some(best) => Earned {
        setup: played,
        best: Flat(Best {
          stars: max(best.stars, latest.stars),
          points: max(best.points, latest.points),
        }),
      }
      none => Earned { setup: played, best: Flat(latest) }
    }
  }

  if edit @depots.get(id) is some(kept) and played.plays_like(kept.design.setup) {
    kept.earned = Earned { setup: played, best: Flat(latest.merged(kept.best())) }
  }
}
