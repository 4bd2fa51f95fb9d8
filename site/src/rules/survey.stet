// Works out which way each piece of a floor sends a box, even if the floor is unfinished.
import ./floor { Floor, Piece }
import ./grid { Cell, Heading }
import ./parcel { Device }
import ./plan { Tile, Tiles }

// `reached` has the tiles that a box can get to. The ways of the others are only a guess.
pub data Survey { tiles: Tiles, reached: Set<Cell> }

pub fn survey_of(floor: Floor) -> Survey {
  pieces = floor.pieces()
  var tiles = Map<Cell, Tile>()
  for cell, piece in pieces {
    if piece is :intake { follow(pieces, cell, edit tiles) }
  }

  reached = Set.of(tiles.keys())
  for cell, piece in pieces {
    if piece is :belt(_) | :ramp(_) { follow(pieces, cell, edit tiles) }
  }

  for cell, _ in pieces { follow(pieces, cell, edit tiles) }
  Survey { tiles, reached }
}

// Adds each tile that can be reached from this one, nearest first.
fn follow(pieces: Map<Cell, Piece>, start: Cell, edit tiles: Tiles) {
  var waiting = Deque<(Cell, Heading)>()
  waiting.push_back((start, :east))
  while waiting.pop_front() is some((cell, heading)) {
    piece = pieces.get(cell) else continue
    if tiles.has(cell) { continue }
    exits = exits_of(pieces, cell, heading)
    if piece is not :bay(_) {
      for exit in exits { waiting.push_back((cell.next(exit), exit)) }
    }

    tiles[cell] = Tile { device: device_of(piece), exits }
  }
}

fn exits_of(pieces: Map<Cell, Piece>, cell: Cell, heading: Heading) -> List<Heading> {
  if own_heading(pieces, cell) is some(way) { return [way] }
  if pieces.get(cell) is not some(:diverter(_)) { return [heading] }

  // A neighbor that points at a diverter is a second way in, and not a way out.
  exits = [heading, heading.turned(:right), heading.turned(:left)].filter(exit => {
    pieces.has(cell.next(exit))
      and not (own_heading(pieces, cell.next(exit)) is some(way) and way == exit.reversed())
  })

  if exits.is_empty() { [heading] } else { exits }
}

// The way that a piece goes, if that doesn't depend on what feeds it.
fn own_heading(pieces: Map<Cell, Piece>, cell: Cell) -> Heading? {
  match try pieces.get(cell) {
    :intake => :east
    :belt(way) | :ramp(way) => way
    :drop => Heading.all.first_where(
      way => pieces.get(cell.next(way.reversed())) is some(:ramp(ramp_way)) and ramp_way == way
    )
    else => none
  }
}

table device_of(piece: Piece) -> Device {
  :intake           => :intake
  :belt(_)          => :belt
  :ramp(_)          => :ramp
  :drop             => :drop
  :post(hand)       => :post(hand)
  :scanner          => :scanner
  :diverter(number) => :diverter(number)
  :bay(truck)       => :bay(truck)
}

// The tiles that a box can go to from here.
pub fn Survey.next_tiles(self, cell: Cell) -> List<Cell> {
  tile = @tiles.get(cell) else return []
  if tile.device is :bay(_) { return [] }
  tile.exits.map(exit => cell.next(exit)).filter(next => @tiles.has(next))
}

// The headings on which a box can arrive at a tile.
pub fn Survey.entries(self, cell: Cell) -> List<Heading> {
  Heading.all.filter(heading => {
    from = cell.next(heading.reversed())
    @reached.has(from) and @next_tiles(from).has(cell)
  })
}
