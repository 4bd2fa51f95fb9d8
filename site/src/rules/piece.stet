// What can be put on a tile, and the mark that stands for it in a sketch or a saved floor.
//
//     I        the intake                     S        a scanner
//     > < ^ v  a belt                         L R      a post that turns boxes left or right
//     e w n s  a ramp, by its heading         A B C    a truck's bay
//     D        the drop that follows a ramp   1 to 9   a diverter
import ./grid { Cell, Hand, Heading }
import ./parcel { Device, Truck }

// A piece that has no heading of its own carries a box on the way that it came.
pub type Piece =
  | intake
  | belt(Heading)
  | ramp(Heading)
  | drop
  | post(Hand)
  | scanner
  | diverter(number: Int)
  | bay(Truck)

pub type Pieces = Map<Cell, Piece>

pub fn ramp_mark(heading: Heading) -> u8 { heading.name[0] }

pub fn Piece.mark(self) -> u8 {
  match self {
    :intake => 'I'
    :belt(heading) => "^>v<"[Int(heading)]
    :ramp(heading) => ramp_mark(heading)
    :drop => 'D'
    :post(:left) => 'L'
    :post(:right) => 'R'
    :scanner => 'S'
    :diverter(number) => '0' + u8(number)
    :bay(truck) => truck.letter[0]
  }
}

pub fn piece_marked(mark: u8) -> Piece? {
  match mark {
    'I' => :intake
    '^' | '>' | 'v' | '<' => :belt(Heading.all[try "^>v<".bytes.find(mark)])
    'n' | 'e' | 's' | 'w' => :ramp(Heading.all[try "nesw".bytes.find(mark)])
    'D' => :drop
    'L' => :post(:left)
    'R' => :post(:right)
    'S' => :scanner
    '1'..='9' => :diverter(mark - '0')
    'A'..='C' => :bay(Truck.all[mark - 'A'])
    else => none
  }
}

// A sketch has a line of marks for each row.
pub fn pieces_in(sketch: Str) -> Pieces {
  var pieces = Map<Cell, Piece>()
  for row, line in sketch.lines() {
    for column, mark in line.bytes {
      if mark == ' ' { continue }
      pieces[Cell { column, row }] = piece_marked(mark) else panic("the sketch has an unknown mark")
    }
  }

  pieces
}

pub fn intake_in(pieces: Pieces) -> Cell? {
  for cell, piece in pieces {
    if piece is :intake { return cell }
  }

  none
}

// What a piece does to a box doesn't depend on the way that it's laid.
pub table device_of(piece: Piece) -> Device {
  :intake           => :intake
  :belt(_)          => :belt
  :ramp(_)          => :ramp
  :drop             => :drop
  :post(hand)       => :post(hand)
  :scanner          => :scanner
  :diverter(number) => :diverter(number)
  :bay(truck)       => :bay(truck)
}
