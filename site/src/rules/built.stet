// Turns a player's design into a shift, which then plays by the same rules as the six.
import ./check { faults_in }
import ./design { Design }
import ./grid { Cell, Heading }
import ./plan { Plan }
import ./shifts { Shift }

// A shift's number picks its deals. Every built depot has this one, which none of the six has.
pub const built_number = 0

// Returns none for a design that fails the check. There's no other way to play one.
pub fn shift_of(design: Design) -> Shift? {
  claim (result is none) == not faults_in(design.setup).is_empty()

  // A deal is never asked for boxes that it can't make up, or for one that no truck would wait for.
  claim if result is some(shift) {
    2 <= shift.labels.size <= 24
      and 0 <= shift.fragile_count <= shift.labels.size
      and 3 <= shift.seconds_between_boxes <= 20
      and every visit in shift.visits { 0 <= visit.arrives < visit.leaves <= 600 }
  }

  claim if result is some(shift) and not shift.visits.is_empty() {
    any visit in shift.visits {
      visit.leaves >= (shift.labels.size - 1) * shift.seconds_between_boxes + 70
    }
  }

  setup = design.setup
  if not faults_in(setup).is_empty() { return none }
  sketch = setup.floor.sketch()
  Shift {
    number: built_number,
    name: design.title(),
    briefing: "",
    sketch,
    cat_bed: quiet_cell(Plan(sketch)),
    visits: setup.visits(),
    labels: setup.labels(),
    opening_boxes: 0,
    fragile_count: setup.fragile_count,
    seconds_between_boxes: setup.seconds_between_boxes,
  }
}

// The cat stays away if there's no spot with clear floor on each side.
fn quiet_cell(plan: Plan) -> Cell? {
  cells = plan.tiles.keys()
  for row in 0..=try cells.map(it => it.row).max() {
    for column in reverse 1..try cells.map(it => it.column).max() {
      cell = Cell { column, row }
      if not plan.tiles.has(cell) and not Heading.all.any(it => plan.tiles.has(cell.next(it))) {
        return cell
      }
    }
  }

  none
}
