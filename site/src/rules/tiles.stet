// Follows the belts, to work out which way each piece sends a box. A plan and a survey both get
// their tiles from here.
import ./grid { Cell, Heading }
import ./parcel { Device }
import ./piece { Piece, Pieces, device_of }

// A box leaves by the first of the exits. A bay has none, and only a diverter has more than one.
pub data Tile { device: Device, exits: List<Heading> } where exits.is_empty() == (device is :bay(_))

pub fn Tile.exit(self) -> Heading {
  require @device is not :bay(_)

  @exits[0]
}

pub type Tiles = Map<Cell, Tile>

// Each exit leads to another tile, or to one that's still to be read.
pub spec fn belts_lead_to(tiles: Map<Cell, Tile>, unvisited: [(Cell, Heading)]) -> Bool {
  every from, tile in tiles {
    every to: Cell {
      if tile.feeds(from, to) {
        tiles.has(to) or any entry in unvisited { entry.0 == to }
      }
    }
  }
}

pub spec fn Tile.feeds(self, from: Cell, to: Cell) -> Bool {
  opaque

  any exit in @exits {
    to.column == from.column + exit.dx and to.row == from.row + exit.dy
  }
}

spec fn intakes_head_east(tiles: Tiles) -> Bool {
  every _, tile in tiles { tile.device != :intake or tile.exits == [:east] }
}

// Tiles stay in the order that they're found. Faults are listed in it, and machines are painted in
// it, so it settles which of two neighbors has its name on the floor between them.
pub type Order = nearest_first | branch_by_branch

// Adds each tile that can be reached from this one. Returns false if a belt leads to bare floor.
pub fn follow(pieces: Pieces, start: Cell, order: Order, edit tiles: Tiles) -> Bool {
  spec was_empty = old tiles.size == 0
  claim if was_empty { intakes_head_east(tiles) }
  claim if was_empty and result { belts_lead_to(tiles, []) }

  var unvisited: List<(Cell, Heading)> = [(start, :east)], is_unbroken = true
  while not unvisited.is_empty() {
    invariant if was_empty and is_unbroken { belts_lead_to(tiles, unvisited) }

    (cell, heading) = unvisited.remove(if order == :nearest_first { 0 } else { unvisited.size - 1 })
    if tiles.has(cell) { continue }
    piece = pieces.get(cell) else {
      is_unbroken = false
      continue
    }

    tile = Tile { device: device_of(piece), exits: exits_of(pieces, cell, piece, heading) }
    spec rest = unvisited
    for exit in tile.exits { unvisited.push((cell.next(exit), exit)) }
    prove rest.is_prefix_of(unvisited)
    prove every to: Cell {
      if tile.feeds(cell, to) {
        any entry in unvisited { entry.0 == to }
      }
    }

    tiles[cell] = tile
  }

  is_unbroken
}

fn exits_of(pieces: Pieces, cell: Cell, piece: Piece, heading: Heading) -> List<Heading> {
  if piece is :bay(_) { return [] }
  if own_heading(pieces, cell) is some(way) { return [way] }
  if piece is not :diverter(_) { return [heading] }

  // A neighbor that points at a diverter is a second way in, and not a way out.
  exits = [heading, heading.turned(:right), heading.turned(:left)].filter(exit => {
    pieces.has(cell.next(exit))
      and not (own_heading(pieces, cell.next(exit)) is some(way) and way == exit.reversed())
  })

  if exits.is_empty() { [heading] } else { exits }
}

// The way that a piece goes, if that doesn't depend on what feeds it.
fn own_heading(pieces: Pieces, cell: Cell) -> Heading? {
  match try pieces.get(cell) {
    :intake => :east
    :belt(way) | :ramp(way) => way
    :drop => Heading.all.first_where(
      way => pieces.get(cell.next(way.reversed())) is some(:ramp(ramp_way)) and ramp_way == way
    )
    else => none
  }
}
