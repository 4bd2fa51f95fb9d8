// Places and directions on the depot's floor. x grows toward the east, and y toward the south.

// A box moves one step at a time, and a tile is this many steps across.
pub const tile_steps = 80

pub table Heading | dx: Int | dy: Int {
  north           | 0       | -1
  east            | 1       | 0
  south           | 0       | 1
  west            | -1      | 0
}

// Which way something turns, as seen from above.
pub type Hand = left | right

pub fn Heading.turned(self, hand: Hand) -> Heading {
  match (self, hand) {
    (:west, :right) | (:east, :left) => :north
    (:north, :right) | (:south, :left) => :east
    (:east, :right) | (:west, :left) => :south
    (:south, :right) | (:north, :left) => :west
  }
}

pub fn Heading.reversed(self) -> Heading { @turned(:left).turned(:left) }

// The place of a tile.
pub data Cell { column: Int, row: Int }

// The place of a box's center, in steps.
pub data Spot { x: Int, y: Int }

pub fn Cell.next(self, heading: Heading) -> Cell {
  Cell { column: @column + heading.dx, row: @row + heading.dy }
}

pub fn Cell.center(self) -> Spot { Spot { x: @column * tile_steps, y: @row * tile_steps } }

pub fn Spot.next(self, heading: Heading) -> Spot {
  claim (result.x - @x).abs() + (result.y - @y).abs() == 1
  claim result.x - @x == heading.dx and result.y - @y == heading.dy

  Spot { x: @x + heading.dx, y: @y + heading.dy }
}

// The tile that this spot is on.
pub fn Spot.cell(self) -> Cell {
  claim 2 * (result.column * tile_steps - @x).abs() <= tile_steps
  claim 2 * (result.row * tile_steps - @y).abs() <= tile_steps

  half = tile_steps / 2
  Cell { column: (@x + half).floor_div(tile_steps), row: (@y + half).floor_div(tile_steps) }
}

pub fn Spot.is_center(self) -> Bool {
  claim result == (@x % tile_steps == 0 and @y % tile_steps == 0)

  @cell().center() == self
}
