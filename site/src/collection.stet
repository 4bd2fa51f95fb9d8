// The depots that the browser keeps. The six shifts' bests are in another slot, in game.stet.
import storage

import ./rules/design { Design }
import ./rules/shelf { Earned, Shelf }

live saved = storage.slot("depots", Shelf())
pub live depots = @saved.value.depots

// Returns the new depot's id.
pub fn add(design: Design) -> Int { @saved.change(it => it.add(design)) }

pub fn revise(id: Int, design: Design) { @saved.change(it => it.revise(id, design)) }

pub fn remove(id: Int) { @saved.change(it => it.remove(id)) }

pub fn enter(id: Int, result: Earned) { @saved.change(it => it.enter(id, result)) }
