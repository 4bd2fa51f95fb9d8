import ./design { empty_design }

type Name = ann | bob | cy
type Step = change(Name) | typing(List<Name>) | undo | redo

fn named(name: Name) -> Design { Design { ..empty_design(), name: name.name } }

// The model is a list of versions and a place in it.
test "undo and redo go through each change, and a burst of typing is one" (steps: List<Step>) {
  var draft = Draft(named(:ann)), versions: List<Name> = [:ann], at = 0
  for step in steps {
    var latest: Name? = none
    match step {
      :change(name) => {
        draft.change_to(named(name))
        latest = name
      }
      :typing(names) => {
        draft.finish_typing()
        for name in names { draft.type_in(named(name)) }
        latest = names.last()
      }
      :undo => {
        draft.undo()
        at = max(0, at - 1)
      }
      :redo => {
        draft.redo()
        at = min(versions.size - 1, at + 1)
      }
    }

    if latest is some(name) and name != versions[at] {
      versions = versions[..=at] + [name]
      at += 1
    }

    expect draft.design == named(versions[at])
    expect draft.can_undo() == (at > 0) and draft.can_redo() == (at < versions.size - 1)
  }
}

test "no change is too old to be undone" {
  var draft = Draft(named(:ann))
  for count in 0..1500 { draft.change_to(Design { ..draft.design, name: "{count}" }) }
  for _ in 0..1500 { draft.undo() }
  expect draft.design == named(:ann)
}
