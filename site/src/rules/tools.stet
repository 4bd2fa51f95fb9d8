// What each of the builder's tools does to a floor.
import ./floor { Floor, is_on_floor }
import ./grid { Cell, Heading }
import ./parcel { Truck }
import ./piece { Piece }

pub table Tool | label: Str {
  belt         | "Belt"
  intake       | "Intake"
  drop         | "Drop"
  left_post    | "Left post"
  right_post   | "Right post"
  scanner      | "Scanner"
  diverter     | "Diverter"
  bay          | "Bay"
  erase        | "Erase"
}

pub table Refusal   | text: Str {
  no_diverters_left | "There can't be more than nine diverters."
  no_bays_left      | "There can't be more than three bays."
  no_room_for_drop  | "A drop takes two tiles, so it can't face the edge."
}

// The tiles that a pointer has been dragged over. Each is next to the one before.
pub type Stroke { pub readonly cells: List<Cell> } where cells.size > 0

pub fn Stroke.new(start: Cell) -> Stroke { Stroke { cells: [start] } }

pub fn Stroke.end(self) -> Cell { @cells[@cells.size - 1] }

// A quick pointer skips tiles, so those are filled in. Going back along a stroke shortens it.
pub fn Stroke.reach(edit self, goal: Cell) {
  while @end() != goal {
    next = @end().next(heading_toward(@end(), goal))
    if @cells.get(@cells.size - 2) == next { _ = @cells.pop() } else { @cells.push(next) }
  }
}

// Going east or west comes first, so that a line across two ways has one corner.
fn heading_toward(from: Cell, to: Cell) -> Heading {
  if to.column != from.column {
    return if to.column > from.column { :east } else { :west }
  }

  if to.row > from.row { :south } else { :north }
}

// The floor after a stroke. `facing` is the way that a belt or a drop goes if it isn't dragged.
pub fn stroked(floor: Floor, tool: Tool, stroke: Stroke, facing: Heading) -> Floor {
  var pieces = floor.pieces()
  end = stroke.end()
  match tool {
    :belt if stroke.cells.size > 1 => lay_belt(edit pieces, stroke.cells)
    :belt => put(edit pieces, end, :belt(facing))
    :intake => {
      pieces.retain((_, piece) => piece is not :intake)
      put(edit pieces, end, :intake)
    }
    :drop => put_drop(edit pieces, stroke.cells, facing)
    :left_post => put(edit pieces, end, :post(:left))
    :right_post => put(edit pieces, end, :post(:right))
    :scanner => put(edit pieces, end, :scanner)
    :diverter => if pieces.get(end) is not some(:diverter(_)) {
      put(
        edit pieces,
        end,
        :diverter(lowest_free_number(pieces) else fail Refusal.no_diverters_left),
      )
    }
    :bay => if pieces.get(end) is not some(:bay(_)) {
      free = Truck.all.first_where(it => not floor.trucks().has(it)) else fail Refusal.no_bays_left
      put(edit pieces, end, :bay(free))
    }
    :erase => for cell in stroke.cells { erase(edit pieces, cell) }
  }

  Floor(pieces)
}

fn lowest_free_number(pieces: Map<Cell, Piece>) -> Int? {
  for number in 1..=9 {
    if not pieces.any((_, piece) => piece is :diverter(taken) and taken == number) { return number }
  }

  none
}

fn put(edit pieces: Map<Cell, Piece>, cell: Cell, piece: Piece) {
  erase(edit pieces, cell)
  pieces[cell] = piece
}

// Either half of a drop takes the other with it.
fn erase(edit pieces: Map<Cell, Piece>, cell: Cell) {
  match pieces.swap_remove(cell) {
    some(:ramp(heading)) => _ = pieces.swap_remove(cell.next(heading))
    some(:drop) => pieces.retain((at, piece) => not (piece is :ramp(way) and at.next(way) == cell))
    else => {}
  }
}

// A belt is laid through any machines on its way, and joins a belt that it ends on.
fn lay_belt(edit pieces: Map<Cell, Piece>, cells: [Cell]) {
  for index, cell in cells {
    is_last = index == cells.size - 1
    heading = if is_last {
      heading_toward(cells[index - 1], cell)
    } else {
      heading_toward(cell, cells[index + 1])
    }

    is_laid = match pieces.get(cell) {
      none => true
      some(:belt(was)) => not is_last or was == heading.reversed()
      else => false
    }

    if is_laid { pieces[cell] = :belt(heading) }
  }
}

// A drop goes the way that it's dragged, or else the way of the belt that it's put on.
fn put_drop(edit pieces: Map<Cell, Piece>, cells: [Cell], facing: Heading) {
  heading = match (cells.get(1), pieces.get(cells[0])) {
    (some(second), _) => heading_toward(cells[0], second)
    (none, some(:belt(way))) => way
    else => facing
  }

  if not is_on_floor(cells[0].next(heading)) { fail Refusal.no_room_for_drop }
  put(edit pieces, cells[0].next(heading), :drop)
  put(edit pieces, cells[0], :ramp(heading))
}
