import ./helpers { floor_from, small_setup }

fn points_of(shelf: Shelf, id: Int) -> Int? { shelf.depots.get(id)?.best()?.points }

fn leaving_at(second: Int) -> Design {
  var setup = small_setup("I>S>A")
  setup.stays[0].leaves = second
  Design { name: "Line", setup }
}

// A shelf whose first depot has earned 675 points.
fn shelf_with_a_best() -> Shelf {
  var shelf = Shelf()
  id = shelf.add(leaving_at(100))
  shelf.enter(id, leaving_at(100).setup, Best { stars: 3, points: 675 })
  shelf
}

test "a best shows only on the depot that earned it, until a result on another replaces it" {
  var shelf = shelf_with_a_best()
  shelf.enter(1, leaving_at(100).setup, Best { stars: 1, points: 100 })
  shelf.revise(1, Design { ..leaving_at(100), name: "Renamed" })
  expect points_of(shelf, 1) == 675
  shelf.revise(1, leaving_at(90))
  expect points_of(shelf, 1) is none
  shelf.revise(1, leaving_at(100))
  expect points_of(shelf, 1) == 675
  shelf.revise(1, leaving_at(90))
  shelf.enter(1, leaving_at(90).setup, Best { stars: 3, points: 625 })
  expect points_of(shelf, 1) == 625
  shelf.revise(1, leaving_at(100))
  expect points_of(shelf, 1) is none
}

test "a result on an outdated version changes no best, even that version's hidden one" {
  var shelf = shelf_with_a_best()
  shelf.revise(1, leaving_at(90))
  before = copy shelf
  shelf.enter(1, leaving_at(each(100, 80)).setup, Best { stars: 3, points: 900 })
  expect shelf == before
}

test "every change hides a best, but for the times of a truck that has no bay" {
  var shelf = shelf_with_a_best(), design = leaving_at(100)
  change = each(0..6)
  match change {
    0 => design.setup.stays[1].leaves = 5
    1 => design.setup.stays[0].arrives = 1
    2 => design.setup.floor = floor_from("I>>SA")
    3 => design.setup.label_counts[0] = 3
    4 => design.setup.fragile_count = 1
    else => design.setup.seconds_between_boxes = 6
  }

  shelf.revise(1, design)
  expect (points_of(shelf, 1) is not none) == (change == 0)
}

test "a copy starts with no best, and a deleted depot's id isn't used again" {
  var shelf = shelf_with_a_best()
  expect shelf.add(leaving_at(100)) == 2 and points_of(shelf, 2) is none
  shelf.remove(2)
  shelf.enter(2, leaving_at(100).setup, Best { stars: 3, points: 675 })
  expect shelf.add(leaving_at(100)) == 3 and shelf.depots.keys() == [1, 3]
  expect json.try_decode<Shelf>(json.encode(shelf)) == shelf
}
