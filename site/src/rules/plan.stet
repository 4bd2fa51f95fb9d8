// A floor plan: which device is on each tile, and which way it sends a box.
import ./grid { Cell, Heading }
import ./parcel { Device }
import ./piece { intake_in, pieces_in }
import ./tiles { Tile, belts_lead_to, follow }

pub type Plan { pub readonly tiles: Map<Cell, Tile> }
  // No belt stops short of a bay, however the diverters are set.
  claim belts_lead_to(@tiles, [])
  // A box comes in heading east.
  claim every _, tile in @tiles { tile.device != :intake or tile.exits == [:east] }

// Reads a plan from a sketch, by following the belts from the intake.
pub fn Plan.new(sketch: Str) -> Plan {
  pieces = pieces_in(sketch)
  var tiles = Map<Cell, Tile>()
  intake = intake_in(pieces) else panic("the sketch has no intake")
  if not follow(pieces, intake, :branch_by_branch, edit tiles) {
    panic("a belt runs off the sketch")
  }

  Plan { tiles }
}

pub fn Plan.device_at(self, cell: Cell) -> Device? { @tiles.get(cell)?.device }

pub fn Plan.exit_at(self, cell: Cell) -> Heading? { @tiles.get(cell)?.exits.first() }

pub fn Plan.cell_of(self, device: Device) -> Cell? {
  claim if result is some(cell) { @device_at(cell) == some(device) }
  claim if result is none {
    every _, tile in @tiles { tile.device != device }
  }

  for cell, tile in @tiles {
    if tile.device == device { return cell }
  }

  none
}

pub data Diverter { key number: Int, cell: Cell, exit: Heading }

// The diverters, in order of their numbers.
pub fn Plan.diverters(self) -> List<Diverter> {
  var found = List<Diverter>()
  for cell, tile in @tiles {
    if tile.device is :diverter(number) { found.push(Diverter { number, cell, exit: tile.exit() }) }
  }

  found.sorted_by(diverter => diverter.number)
}

// Whether a tile can send a box this way, at some setting.
pub spec fn Plan.has_exit(self, cell: Cell, heading: Heading) -> Bool {
  @tiles.get(cell) is some(tile) and tile.exits.has(heading)
}

// The same devices are on the same tiles, joined by the same belts.
pub spec fn Plan.has_same_layout(self, other: Plan) -> Bool {
  every cell: Cell {
    @device_at(cell) == other.device_at(cell)
      and every heading: Heading { @has_exit(cell, heading) == other.has_exit(cell, heading) }
  }
}

// One diverter's exits have gone round by one, and every other tile is as it was.
pub spec fn Plan.is_flip_of(self, before: Plan, number: Int) -> Bool {
  before.cell_of(:diverter(number)) is some(flipped)
    and before.tiles.get(flipped) is some(was)
    and @tiles.get(flipped) is some(now)
    and now.exits == was.exits[1..] + [was.exits[0]]
    and every cell: Cell {
      cell == flipped or @tiles.get(cell) == before.tiles.get(cell)
    }
}

// Moves a diverter on to its next exit. Returns false if no diverter has that number.
pub fn Plan.flip(edit self, number: Int) -> Bool {
  spec before = old self
  claim result == any _, tile in before.tiles { tile.device == :diverter(number) }
  claim if result { @is_flip_of(before, number) } else { identical(self, before) }
  claim @has_same_layout(before)

  cell = @cell_of(:diverter(number)) else return false
  if edit @tiles.get(cell) is some(tile) { tile.exits = tile.exits[1..] + [tile.exit()] }
  true
}
