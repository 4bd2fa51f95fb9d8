// The floor of a depot that a player builds. Unlike a plan, it can be unfinished.
import json { Json }

import ./grid { Cell, Heading }
import ./parcel { Truck }
import ./piece { Piece, piece_marked, ramp_mark }

pub const floor_columns = 16
pub const floor_rows = 10

// One mark for each tile, row by row. This is what's saved, and what a link holds.
pub type Floor { marks: Text } where could_be_built(marks)
pub Floor is Json

// No intake, diverter or bay is there twice, and no half of a drop is there without the other.
fn could_be_built(marks: Str) -> Bool {
  if marks.size != floor_columns * floor_rows { return false }
  for index, mark in marks.bytes {
    if mark == ' ' { continue }
    cell = cell_numbered(index)
    is_sound = match piece_marked(mark) else return false {
      :intake | :diverter(_) | :bay(_) => marks.bytes.find(mark) == index
      :ramp(heading) => mark_at(marks, cell.next(heading)) == 'D'
      :drop =>
        Heading.all.count(it => mark_at(marks, cell.next(it.reversed())) == ramp_mark(it)) == 1
      :belt(_) | :post(_) | :scanner => true
    }

    if not is_sound { return false }
  }

  true
}

pub fn is_on_floor(cell: Cell) -> Bool {
  0 <= cell.column < floor_columns and 0 <= cell.row < floor_rows
}

fn cell_numbered(index: Int) -> Cell {
  Cell { column: index % floor_columns, row: index / floor_columns }
}

fn mark_at(marks: Str, cell: Cell) -> u8 {
  if is_on_floor(cell) { marks[cell.row * floor_columns + cell.column] } else { ' ' }
}

pub fn Floor.new(pieces: Map<Cell, Piece>) -> Floor {
  require pieces.all((cell, _) => is_on_floor(cell))

  var marks = ""
  for index in 0..floor_columns * floor_rows {
    marks.push(pieces.get(cell_numbered(index))?.mark() else ' ')
  }

  Floor { marks }
}

// The pieces, from the northwest corner row by row.
pub fn Floor.pieces(self) -> Map<Cell, Piece> {
  var pieces = Map<Cell, Piece>()
  for index, mark in @marks.bytes {
    if piece_marked(mark) is some(piece) { pieces[cell_numbered(index)] = piece }
  }

  pieces
}

// The trucks that have bays, in order of their letters.
pub fn Floor.trucks(self) -> List<Truck> {
  Truck.all.filter(truck => @marks.has(Piece.bay(truck).mark()))
}

// The sketch leaves out the empty floor around the pieces, so that the building fits them.
pub fn Floor.sketch(self) -> Text {
  pieces = @pieces()
  west = pieces.keys().map(it => it.column).min() else return ""
  north = pieces.keys().map(it => it.row).min() else return ""
  var lines = List<Text>()
  for cell, piece in pieces {
    while lines.size <= cell.row - north { lines.push("") }
    edit line = lines[cell.row - north]
    line = line.pad_end(cell.column - west)
    line.push(piece.mark())
  }

  lines.join("\n")
}
