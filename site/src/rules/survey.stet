// Works out which way each piece of a floor sends a box, even if the floor is unfinished.
import ./floor { Floor }
import ./grid { Cell, Heading }
import ./piece { intake_in }
import ./tiles { Tile, Tiles, follow }

// `reached` has the tiles that a box can get to. The ways of the others are only a guess.
pub data Survey { tiles: Tiles, reached: Set<Cell> }

pub fn survey_of(floor: Floor) -> Survey {
  pieces = floor.pieces()
  var tiles = Map<Cell, Tile>()
  if intake_in(pieces) is some(intake) { _ = follow(pieces, intake, :nearest_first, edit tiles) }
  reached = Set.of(tiles.keys())
  for cell, piece in pieces {
    if piece is :belt(_) | :ramp(_) { _ = follow(pieces, cell, :nearest_first, edit tiles) }
  }

  for cell, _ in pieces { _ = follow(pieces, cell, :nearest_first, edit tiles) }
  Survey { tiles, reached }
}

// The tiles that a box can go to from here.
pub fn Survey.next_tiles(self, cell: Cell) -> List<Cell> {
  tile = @tiles.get(cell) else return []
  tile.exits.map(exit => cell.next(exit)).filter(next => @tiles.has(next))
}

// The headings on which a box can arrive at a tile.
pub fn Survey.entries(self, cell: Cell) -> List<Heading> {
  Heading.all.filter(heading => {
    from = cell.next(heading.reversed())
    @reached.has(from) and @next_tiles(from).has(cell)
  })
}
