// The most that the player has earned in a shift or a depot.
import json { Json }

pub data Best { stars: Int, points: Int }
pub Best is Json

// The most stars and the most points can come from different tries.
pub fn Best.merged(self, earlier: Best?) -> Best {
  was = earlier else return self
  Best { stars: max(was.stars, @stars), points: max(was.points, @points) }
}
