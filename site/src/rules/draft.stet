// A design that's being edited, with the changes that can be undone and redone.
import extra/undo

import ./design { Design }

pub type Draft { pub readonly design: Design, history: undo.History<Design> }

pub fn Draft.new(design: Design) -> Draft {
  Draft { design, history: undo.History<Design>.new(max_steps: Size.largest()) }
}

pub fn Draft.change_to(edit self, changed: Design) {
  @history.change(edit @design, it => it = changed)
}

pub fn Draft.can_undo(self) -> Bool { @history.can_undo() }

pub fn Draft.can_redo(self) -> Bool { @history.can_redo() }

pub fn Draft.undo(edit self) { @history.undo(edit @design) }

pub fn Draft.redo(edit self) { @history.redo(edit @design) }
