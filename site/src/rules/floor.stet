// The floor of a depot that a player builds. Unlike a plan, it can be unfinished.
import json { Json }

import ./grid { Cell, Hand, Heading }
import ./parcel { Truck }
import ./plan { Plan }

pub const floor_columns = 16
pub const floor_rows = 10

// As in a sketch, a piece that has no heading of its own carries a box on the way that it came.
pub type Piece =
  | intake
  | belt(Heading)
  | ramp(Heading)
  | drop
  | post(Hand)
  | scanner
  | diverter(number: Int)
  | bay(Truck)

// One mark for each tile, row by row. They're a sketch's marks, except that a ramp's is the initial
// of its heading. This is what's saved, and what a link holds.
pub type Floor { marks: Text } where could_be_built(marks)
pub Floor is Json

// No intake, diverter or bay is there twice, and no half of a drop is there without the other.
fn could_be_built(marks: Str) -> Bool {
  if marks.size != floor_columns * floor_rows { return false }
  for index, mark in marks.bytes {
    if mark == ' ' { continue }
    cell = cell_numbered(index)
    is_sound = match piece_marked(mark) else return false {
      :intake | :diverter(_) | :bay(_) => marks.bytes.find(mark) == index
      :ramp(heading) => mark_at(marks, cell.next(heading)) == 'D'
      :drop =>
        Heading.all.count(it => mark_at(marks, cell.next(it.reversed())) == ramp_mark(it)) == 1
      :belt(_) | :post(_) | :scanner => true
    }

    if not is_sound { return false }
  }

  true
}

pub fn is_on_floor(cell: Cell) -> Bool {
  0 <= cell.column < floor_columns and 0 <= cell.row < floor_rows
}

fn cell_numbered(index: Int) -> Cell {
  Cell { column: index % floor_columns, row: index / floor_columns }
}

fn mark_at(marks: Str, cell: Cell) -> u8 {
  if is_on_floor(cell) { marks[cell.row * floor_columns + cell.column] } else { ' ' }
}

fn ramp_mark(heading: Heading) -> u8 { heading.name[0] }

fn Piece.mark(self) -> u8 {
  match self {
    :intake => 'I'
    :belt(heading) => "^>v<"[Int(heading)]
    :ramp(heading) => ramp_mark(heading)
    :drop => 'D'
    :post(:left) => 'L'
    :post(:right) => 'R'
    :scanner => 'S'
    :diverter(number) => '0' + u8(number)
    :bay(truck) => truck.letter[0]
  }
}

fn piece_marked(mark: u8) -> Piece? {
  match mark {
    'I' => :intake
    '^' | '>' | 'v' | '<' => :belt(Heading.all[try "^>v<".bytes.find(mark)])
    'n' | 'e' | 's' | 'w' => :ramp(Heading.all[try "nesw".bytes.find(mark)])
    'D' => :drop
    'L' => :post(:left)
    'R' => :post(:right)
    'S' => :scanner
    '1'..='9' => :diverter(mark - '0')
    'A'..='C' => :bay(Truck.all[mark - 'A'])
    else => none
  }
}

pub fn Floor.new(pieces: Map<Cell, Piece>) -> Floor {
  require pieces.all((cell, _) => is_on_floor(cell))

  var marks = ""
  for index in 0..floor_columns * floor_rows {
    marks.push(pieces.get(cell_numbered(index))?.mark() else ' ')
  }

  Floor { marks }
}

// The pieces, from the northwest corner row by row.
pub fn Floor.pieces(self) -> Map<Cell, Piece> {
  var pieces = Map<Cell, Piece>()
  for index, mark in @marks.bytes {
    if piece_marked(mark) is some(piece) { pieces[cell_numbered(index)] = piece }
  }

  pieces
}

// The trucks that have bays, in order of their letters.
pub fn Floor.trucks(self) -> List<Truck> {
  Truck.all.filter(truck => @marks.has(Piece.bay(truck).mark()))
}

pub fn floor_of(plan: Plan) -> Floor {
  var pieces = Map<Cell, Piece>()
  for cell, tile in plan.tiles {
    pieces[cell] = match tile.device {
      :intake => :intake
      :belt => :belt(tile.exit())
      :ramp => :ramp(tile.exit())
      :drop => :drop
      :post(hand) => :post(hand)
      :scanner => :scanner
      :diverter(number) => :diverter(number)
      :bay(truck) => :bay(truck)
    }
  }

  Floor(pieces)
}

// The sketch leaves out the empty floor around the pieces, so that the building fits them.
pub fn Floor.sketch(self) -> Text {
  pieces = @pieces()
  west = pieces.keys().map(it => it.column).min() else return ""
  north = pieces.keys().map(it => it.row).min() else return ""
  var lines = List<Text>()
  for cell, piece in pieces {
    while lines.size <= cell.row - north { lines.push("") }
    edit line = lines[cell.row - north]
    line = line.pad_end(cell.column - west)
    line.push(if piece is :ramp(_) { '/' } else { piece.mark() })
  }

  lines.join("\n")
}
