// The state of the builder: the depot that's being edited, and the tool that's in hand.
import ./collection
import ./game
import ./rules/check { faults_in }
import ./rules/design { Design, Setup, empty_design }
import ./rules/draft { Draft }
import ./rules/floor { is_on_floor }
import ./rules/grid { Cell, Heading }
import ./rules/tools { Stroke, Tool, stroked }

var id = 0
var draft = Draft(empty_design())
pub live design = @draft.design

pub var tool = Tool.belt
pub var facing = Heading.east

// A small screen has room for the settings or the floor, but not both.
pub var shows_settings = false

// The tile that the keys act on.
pub var cursor = Cell { column: 0, row: 0 }

// A stroke shows on the floor while the pointer is down, and is one change when it's let go.
var stroke: Stroke? = none

// Why the last thing that was tried wasn't done.
pub var refusal: Text? = none

pub live floor = match @stroke {
  some(so_far) => stroked(@design.setup.floor, @tool, so_far, @facing) catch _ {
    @design.setup.floor
  }
  none => @design.setup.floor
}

// This is a value of its own so that the check isn't run again for each letter of the name.
live setup = Setup { ..@design.setup, floor: @floor }
pub live faults = faults_in(@setup)

// The faults are about this, which is the design with any stroke that's under way.
pub live shown = Design { ..@design, setup: @setup }

pub live can_undo = @draft.can_undo()
pub live can_redo = @draft.can_redo()

pub fn create(start: Design) {
  open(collection.add(start), start)
  pick(:belt)
}

// Coming back to a depot, as after a try at it, leaves its changes there to be undone.
pub fn open(kept_id: Int, kept: Design) {
  claim never uses Storage.set

  if kept_id != @id or kept != @design { @draft = Draft(kept) }
  @id = kept_id
  @stroke = none
  @refusal = none
  game.show_builder()
}

// Otherwise the next change here, or an Undo, would wipe out another tab's work.
task follow_other_tabs {
  run while game.screen is :building
  restart on collection.depots

  if collection.depots.get(@id) is some(kept) and kept.design != @design { open(@id, kept.design) }
}

pub fn play() { game.start(:kept(@id, @design)) }

pub fn leave() { game.show_menu(:kept(@id, @design)) }

fn save() {
  @refusal = none
  collection.revise(@id, @design)
}

pub fn undo_change() {
  @draft.undo()
  save()
}

pub fn redo_change() {
  @draft.redo()
  save()
}

pub fn type_in(change: fn(edit Design)) {
  var changed = copy @design
  change(edit changed)
  @draft.type_in(changed)
  save()
}

pub fn finish_typing() { @draft.finish_typing() }

pub fn refuse(reason: Str) { @refusal = reason }

pub fn pick(wanted: Tool) {
  @tool = wanted
  @shows_settings = false
  @refusal = none
}

pub fn toggle_settings() { @shows_settings = not @shows_settings }

pub fn turn() { @facing = @facing.turned(:right) }

pub fn begin_stroke(cell: Cell) { @stroke = Stroke(cell) }

pub fn extend_stroke(cell: Cell) {
  if edit @stroke is some(so_far) and so_far.end() != cell { so_far.reach(cell) }
}

pub fn drop_stroke() { @stroke = none }

pub fn finish_stroke() {
  if @stroke.take() is some(finished) { apply(@tool, finished) }
}

pub fn use_at_cursor(used: Tool) { apply(used, Stroke(@cursor)) }

// Moves the cursor a tile. A drag that far lays a belt, places a drop or erases on the way.
pub fn move_cursor(heading: Heading, is_dragging: Bool) {
  next = @cursor.next(heading)
  if not is_on_floor(next) { return }
  var step = Stroke(@cursor)
  step.reach(next)
  if is_dragging { apply(@tool, step) } else { @cursor = next }
}

fn apply(used: Tool, made: Stroke) {
  @cursor = made.end()
  changed = stroked(@design.setup.floor, used, made, @facing) catch reason {
    return refuse(reason.text)
  }

  revised = Design { ..@design, setup: Setup { ..@design.setup, floor: changed } }
  @draft.change_to(revised)
  save()
}
