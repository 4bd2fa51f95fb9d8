import ./helpers { floor_from }
import ./piece { pieces_in }
import ./shifts { shifts }

test "each shift's pieces fit a floor, whose sketch is the one that they came from" {
  shift = shifts[each(0..6)]
  expect Floor(pieces_in(shift.sketch)).sketch() == shift.sketch
}

test "a sketch starts at the westmost and northmost pieces, wherever they are" {
  expect floor_from("\n\n     >v\n    I^eDSB").sketch() == " >v\nI^eDSB"
  expect floor_from("").sketch() == ""
}

expect floor_from("I1C\n v\n >A").trucks() == [Truck.a, Truck.c]

fn is_read(marks: Str) -> Bool {
  json.try_decode<Floor>(json.fill(`{"marks": ?}`, marks.pad_end(160))) is not none
}

test "a floor that the builder couldn't have made isn't read" {
  expect is_read("I>eDS1A") and is_read("") and is_read("Dw")
  for marks in ["II", "1 1", "A A", "e", "D", "eDw", "e D", "/D", "0", "é", ">".repeat(161)] {
    expect not is_read(marks)
  }

  // These halves are next to each other in the text, but at opposite ends of two rows.
  expect not is_read("{" ".repeat(15)}eD")
}
