// A design that's being edited, with the changes that can be undone and redone.
import extra/undo

import ./design { Design }

pub type Draft {
  pub readonly design: Design,
  history: undo.History<Design>,
  // All that's typed into a field is one change, which began from this design.
  before_typing: Design? = none,
}

pub fn Draft.new(design: Design) -> Draft {
  Draft { design, history: undo.History<Design>.new(max_steps: Size.largest()) }
}

pub fn Draft.change_to(edit self, changed: Design) {
  @finish_typing()
  @history.change(edit @design, it => it = changed)
}

pub fn Draft.type_in(edit self, changed: Design) {
  if @before_typing is none { @before_typing = @design }
  @design = changed
}

pub fn Draft.finish_typing(edit self) {
  if @before_typing.take() is some(before) and before != @design { @history.record(before) }
}

fn Draft.has_typing(self) -> Bool { @before_typing is some(before) and before != @design }

pub fn Draft.can_undo(self) -> Bool { @has_typing() or @history.can_undo() }

pub fn Draft.can_redo(self) -> Bool { not @has_typing() and @history.can_redo() }

pub fn Draft.undo(edit self) {
  @finish_typing()
  @history.undo(edit @design)
}

pub fn Draft.redo(edit self) {
  @finish_typing()
  @history.redo(edit @design)
}
