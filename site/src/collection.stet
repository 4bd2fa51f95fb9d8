// What the browser keeps: the player's own depots, and the best in each shift and each depot.
import storage

import ./rules/best { Best }
import ./rules/choice { Choice }
import ./rules/design { Design }
import ./rules/records { Records }
import ./rules/shelf { Shelf }

live saved_shelf = storage.slot("depots", Shelf())
pub live depots = @saved_shelf.value.depots

live saved_records = storage.slot("records", Records {})
pub live records = @saved_records.value

// Returns the new depot's id.
pub fn add(design: Design) -> Int { @saved_shelf.change(it => it.add(design)) }

pub fn revise(id: Int, design: Design) { @saved_shelf.change(it => it.revise(id, design)) }

pub fn remove(id: Int) { @saved_shelf.change(it => it.remove(id)) }

pub fn enter(played: Choice, latest: Best) {
  match played {
    :shift(shift) => @saved_records.change(it => it.enter(shift.number, latest))
    :kept(id, design) => @saved_shelf.change(it => it.enter(id, design.setup, latest))
    :linked(_) => {}
  }
}
