import ./helpers { floor_from }
import ./plan { Plan }
import ./survey { survey_of }

test "every mark of a sketch is on a belt, and every truck has a bay" {
  shift = shifts[each(0..6)]
  plan = Plan(shift.sketch)
  expect plan.tiles.size == shift.sketch.bytes.count(mark => not mark.is_space())
  expect plan.tiles.count((_, tile) => tile.device is :bay(_)) == shift.visits.size
  expect shift.visits.all(visit => plan.cell_of(:bay(visit.truck)) is not none)
  for index, diverter in plan.diverters() { expect diverter.number == index + 1 }
}

// Two boxes that met head on would wait for each other forever.
test "no belts merge head on" {
  survey = survey_of(floor_from(shifts[each(0..6)].sketch))
  for cell, _ in survey.tiles {
    entries = survey.entries(cell)
    expect entries.all(entry => not entries.has(entry.reversed()))
  }
}

test "no tile sends a box back the way that it came, however the diverters are set" {
  survey = survey_of(floor_from(shifts[each(0..6)].sketch))
  for cell, tile in survey.tiles {
    expect survey.entries(cell).all(entry => not tile.exits.has(entry.reversed()))
  }
}

// A drop that faces away lands its boxes behind its own ramp, where they're harder to see.
test "devices are on straight belts, and each drop follows a ramp and faces the viewer" {
  sketch = shifts[each(0..6)].sketch
  (plan, survey) = (Plan(sketch), survey_of(floor_from(sketch)))
  for cell, tile in plan.tiles {
    if tile.device is :bay(_) {
      expect survey.entries(cell) == [:east] and tile.exits.is_empty()
      continue
    }

    if tile.device is :ramp | :drop | :post(_) | :scanner {
      expect survey.entries(cell) == [tile.exit()]
    }

    expect (tile.device == :ramp) == (plan.device_at(cell.next(tile.exit())) is some(:drop))
    if tile.device == :drop { expect tile.exit() is :east | :south }
  }
}
