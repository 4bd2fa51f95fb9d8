import ./helpers { floor_from }

// Drags a tool from the first of these columns and rows through the rest.
fn after(drawing: Str, tool: Tool, places: [(Int, Int)], facing: Heading = :east) -> Floor {
  cells = places.map(((column, row)) => Cell { column, row })
  var stroke = Stroke(cells[0])
  for cell in cells { stroke.reach(cell) }
  stroked(floor_from(drawing), tool, stroke, facing)
}

test "a drag lays a belt with its corners, though it skips tiles" {
  expect after("", :belt, [(0, 0), (3, 2), (1, 2), (1, 1)]) == floor_from(">>>v\n ^ v\n ^<<")
}

test "going back along a drag takes that part up again" {
  expect after("", :belt, [(0, 0), (2, 0), (2, 1), (2, 0), (4, 0), (3, 0)]) == floor_from(">>>>")
}

test "a dragged belt goes through machines, joins a belt at its end, and can close a loop" {
  expect after("I S eD A", :belt, [(0, 0), (7, 0)]) == floor_from("I>S>eD>A")
  expect after(">>>", :belt, [(1, 2), (1, 0)]) == floor_from(">>>\n ^\n ^")
  expect after(">>>", :belt, [(2, 0), (0, 0)]) == floor_from("<<<")
  expect after("", :belt, [(0, 0), (2, 1), (1, 1), (1, 0)]) == floor_from(">>v\n ^<")
}

expect after("IS", :belt, [(1, 0)], facing: :south) == floor_from("Iv")
expect after("I>", :intake, [(0, 1)]) == floor_from(" >\nI")
expect after(">>>", :left_post, [(0, 0), (1, 0)]) == floor_from(">L>")
expect after("I>S>A", :erase, [(1, 0), (3, 0)]) == floor_from("I   A")

test "a drop has its ramp first, and goes the way of the drag, of the belt, or that it faces" {
  expect after(">>>", :drop, [(1, 0), (1, 3)]) == floor_from(">s>\n D")
  expect after("<<<", :drop, [(2, 0)]) == floor_from("<Dw")
  expect after("", :drop, [(0, 1)], facing: :north) == floor_from("D\nn")
  expect after("", :drop, [(15, 0)]) fails Refusal.no_room_for_drop
}

test "erasing or covering either half of a drop takes away the whole of it" {
  expect after("eDeD", :erase, [(each(0, 1), 0)]) == floor_from("  eD")
  expect after("eDeD", :scanner, [(3, 0)]) == floor_from("eD S")
  expect after("eDeD", :drop, [(1, 0)]) == floor_from(" eD")
  expect after("eD", :drop, [(1, 0)], facing: :west) == floor_from("Dw")
}

test "a new diverter takes the lowest free number, and a new bay the first free letter" {
  expect after("134", :diverter, [(3, 0)]) == floor_from("1342")
  expect after("134", :diverter, [(2, 0)]) == floor_from("134")
  expect after("123456789", :diverter, [(9, 0)]) fails Refusal.no_diverters_left
  expect after("AC", :bay, [(2, 0)]) == floor_from("ACB")
  expect after("ABC", :bay, [(3, 0)]) fails Refusal.no_bays_left
}

// A Floor panics if it's given half a drop, or the same diverter twice.
test "no strokes make a floor that couldn't be read back" (strokes: List<(Tool, u8, u8, Heading)>) {
  var floor = floor_from("")
  for (tool, from, to, facing) in strokes {
    var stroke = Stroke(Cell { column: from % 4, row: from / 4 % 4 })
    stroke.reach(Cell { column: to % 4, row: to / 4 % 4 })
    floor = stroked(floor, tool, stroke, facing) catch _ { continue }
    expect Floor(floor.pieces()) == floor
  }
}
