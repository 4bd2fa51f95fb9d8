// A floor plan: which device is on each tile, and which way it sends a box.
import ./grid { Cell, Heading }
import ./parcel { Device, Truck }

// A box leaves by the first of the exits. Only a diverter has more than one.
pub data Tile { device: Device, exits: List<Heading> } where exits.size > 0

pub fn Tile.exit(self) -> Heading { @exits[0] }

pub type Tiles = Map<Cell, Tile>

pub type Plan { pub readonly tiles: Map<Cell, Tile> }
  // No belt stops short of a bay, however the diverters are set.
  claim belts_lead_to(@tiles, [])
  // A box comes in heading east.
  claim every _, tile in @tiles { tile.device != :intake or tile.exits == [:east] }

// Each exit leads to another tile, or to one that's still to be read.
pub spec fn belts_lead_to(tiles: Map<Cell, Tile>, unvisited: [(Cell, Heading)]) -> Bool {
  every from, tile in tiles {
    every to: Cell {
      if tile.feeds(from, to) {
        tiles.has(to) or any entry in unvisited { entry.0 == to }
      }
    }
  }
}

pub spec fn Tile.feeds(self, from: Cell, to: Cell) -> Bool {
  opaque

  @device is not :bay(_) and any exit in @exits {
    to.column == from.column + exit.dx and to.row == from.row + exit.dy
  }
}

// Reads a plan from a sketch, by following the belts east from the intake.
//
//     I        the intake           S        a scanner
//     > < ^ v  a belt               L R      a post that turns boxes left or right
//     / D      a ramp, and a drop   A B C    a truck's bay
//     1 to 9   a diverter, with an exit toward each neighbor but the one that feeds it
pub fn Plan.new(sketch: Str) -> Plan {
  marks = marks_in(sketch)
  var tiles = Map<Cell, Tile>(), unvisited = List<(Cell, Heading)>()
  for cell, mark in marks {
    if mark == 'I' { unvisited.push((cell, :east)) }
  }

  while unvisited.pop() is some((cell, heading)) {
    invariant belts_lead_to(tiles, unvisited)

    if tiles.has(cell) { continue }
    tile = read_tile(marks, cell, heading)
    spec rest = unvisited
    if tile.device is not :bay(_) {
      for exit in tile.exits { unvisited.push((cell.next(exit), exit)) }
    }

    prove rest.is_prefix_of(unvisited)
    prove every to: Cell {
      if tile.feeds(cell, to) {
        any entry in unvisited { entry.0 == to }
      }
    }

    tiles[cell] = tile
  }

  Plan { tiles }
}

fn marks_in(sketch: Str) -> Map<Cell, u8> {
  var marks = Map<Cell, u8>()
  for row, line in sketch.lines() {
    for column, mark in line.bytes {
      if mark != ' ' { marks[Cell { column, row }] = mark }
    }
  }

  marks
}

fn read_tile(marks: Map<Cell, u8>, cell: Cell, heading: Heading) -> Tile {
  mark = marks.get(cell) else panic("a belt runs off the sketch")
  onward = [heading, heading.turned(:right), heading.turned(:left)]
  exits: List<Heading> = match mark {
    '^' => [:north]
    'I' | '>' => [:east]
    'v' => [:south]
    '<' => [:west]
    '1'..='9' => onward.filter(exit => marks.has(cell.next(exit)))
    else => [heading]
  }

  Tile { device: device_marked(mark), exits }
}

fn device_marked(mark: u8) -> Device {
  match mark {
    'I' => :intake
    '^' | '>' | 'v' | '<' => :belt
    '/' => :ramp
    'D' => :drop
    'L' => :post(:left)
    'R' => :post(:right)
    'S' => :scanner
    'A' => :bay(:a)
    'B' => :bay(:b)
    'C' => :bay(:c)
    '1'..='9' => :diverter(mark - '0')
    else => panic("the sketch has an unknown mark")
  }
}

pub fn Plan.device_at(self, cell: Cell) -> Device? { @tiles.get(cell)?.device }

pub fn Plan.exit_at(self, cell: Cell) -> Heading? { @tiles.get(cell)?.exit() }

pub fn Plan.cell_of(self, device: Device) -> Cell? {
  claim if result is some(cell) { @device_at(cell) == some(device) }
  claim if result is none {
    every _, tile in @tiles { tile.device != device }
  }

  for cell, tile in @tiles {
    if tile.device == device { return cell }
  }

  none
}

// The headings on which a box can arrive at a tile, however the diverters are set.
pub fn Plan.entries(self, cell: Cell) -> List<Heading> {
  Heading.all.filter(
    heading => @tiles.get(cell.next(heading.reversed())) is some(tile) and tile.exits.has(heading)
  )
}

pub data Diverter { key number: Int, cell: Cell, exit: Heading }

// The diverters, in order of their numbers.
pub fn Plan.diverters(self) -> List<Diverter> {
  var found = List<Diverter>()
  for cell, tile in @tiles {
    if tile.device is :diverter(number) { found.push(Diverter { number, cell, exit: tile.exit() }) }
  }

  found.sorted_by(diverter => diverter.number)
}

// Whether a tile can send a box this way, at some setting.
pub spec fn Plan.has_exit(self, cell: Cell, heading: Heading) -> Bool {
  @tiles.get(cell) is some(tile) and tile.exits.has(heading)
}

// The same devices are on the same tiles, joined by the same belts.
pub spec fn Plan.has_same_layout(self, other: Plan) -> Bool {
  every cell: Cell {
    @device_at(cell) == other.device_at(cell)
      and every heading: Heading { @has_exit(cell, heading) == other.has_exit(cell, heading) }
  }
}

// One diverter's exits have gone round by one, and every other tile is as it was.
pub spec fn Plan.is_flip_of(self, before: Plan, number: Int) -> Bool {
  before.cell_of(:diverter(number)) is some(flipped)
    and before.tiles.get(flipped) is some(was)
    and @tiles.get(flipped) is some(now)
    and now.exits == was.exits[1..] + [was.exits[0]]
    and every cell: Cell {
      cell == flipped or @tiles.get(cell) == before.tiles.get(cell)
    }
}

// Moves a diverter on to its next exit. Returns false if no diverter has that number.
pub fn Plan.flip(edit self, number: Int) -> Bool {
  spec before = old self
  claim result == any _, tile in before.tiles { tile.device == :diverter(number) }
  claim if result { @is_flip_of(before, number) } else { identical(self, before) }
  claim @has_same_layout(before)

  cell = @cell_of(:diverter(number)) else return false
  if edit @tiles.get(cell) is some(tile) { tile.exits = tile.exits[1..] + [tile.exit()] }
  true
}
