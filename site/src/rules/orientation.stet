// The twenty-four ways that a box can sit, and how a roll or a turn leads from one to another.
import ./grid { Hand, Heading }

// A way that a face can point, with its unit vector.
pub table Side | x: Int | y: Int | z: Int {
  up           | 0      | 0      | 1
  down         | 0      | 0      | -1
  north        | 0      | -1     | 0
  east         | 1      | 0      | 0
  south        | 0      | 1      | 0
  west         | -1     | 0      | 0
}

pub table side_toward(heading: Heading) -> Side {
  :north => :north
  :east  => :east
  :south => :south
  :west  => :west
}

// Where a face points after its box has rolled forward.
pub fn Side.rolled(self, heading: Heading) -> Side {
  front = side_toward(heading)
  back = side_toward(heading.reversed())
  match self {
    :up => front
    :down => back
    _ if self == front => :down
    _ if self == back => :up
    else => self
  }
}

// Where a face points after its box has made a quarter turn on the belt.
pub fn Side.turned(self, hand: Hand) -> Side {
  match self {
    :up | :down => self
    :north => side_toward(Heading.north.turned(hand))
    :east => side_toward(Heading.east.turned(hand))
    :south => side_toward(Heading.south.turned(hand))
    :west => side_toward(Heading.west.turned(hand))
  }
}

pub fn are_square(a: Side, b: Side) -> Bool { a.x * b.x + a.y * b.y + a.z * b.z == 0 }

// The label faces one of six ways, and the top of its print points one of the four ways that are
// square to that.
pub data Orientation { label: Side, print_top: Side } where are_square(label, print_top)

pub const orientations: List<Orientation> = Side.all.flat_map(
  label => Side.all
    .filter(side => are_square(label, side))
    .map(print_top => Orientation { label, print_top })
)

pub fn Orientation.rolled(self, heading: Heading) -> Orientation {
  claim result.label.is_roll_of(@label, heading)
  claim result.print_top.is_roll_of(@print_top, heading)
  claim never panics

  Orientation { label: @label.rolled(heading), print_top: @print_top.rolled(heading) }
}

pub fn Orientation.turned(self, hand: Hand) -> Orientation {
  claim result.label.is_turn_of(@label, hand)
  claim result.print_top.is_turn_of(@print_top, hand)
  claim never panics

  Orientation { label: @label.turned(hand), print_top: @print_top.turned(hand) }
}

pub proof fn there_are_twenty_four(orientation: Orientation) {
  claim orientations.size == 24
  claim orientations.has(orientation)
  claim every i in 0..24 {
    every j in 0..i { orientations[i] != orientations[j] }
  }
}

// A roll is a true quarter rotation. What pointed up points ahead, what pointed ahead points down,
// and what pointed across the belt still does.
pub spec fn Side.is_roll_of(self, before: Side, heading: Heading) -> Bool {
  @x * heading.dx + @y * heading.dy == before.z
    and @z == -(before.x * heading.dx + before.y * heading.dy)
    and @x * heading.dy - @y * heading.dx == before.x * heading.dy - before.y * heading.dx
}

// A turn is a true quarter rotation about the vertical.
pub spec fn Side.is_turn_of(self, before: Side, hand: Hand) -> Bool {
  match hand {
    :left => @x == before.y and @y == -before.x and @z == before.z
    :right => @x == -before.y and @y == before.x and @z == before.z
  }
}
