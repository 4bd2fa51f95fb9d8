// Links to depots.
import router

import ./collection
import ./game
import ./rules/check { faults_in }
import ./rules/design { Design }
import ./rules/link { design_in }
import ./rules/shifts { first_day }

// The depot in the page's address, or else what's wrong with the link.
pub var linked: Design? = none
pub var complaint: Text? = none

task follow_links {
  restart on router.fragment()

  open_link(router.fragment())
}

task forget_complaint {
  run while game.screen is not :menu(_)

  @complaint = none
}

fn open_link(code: Str) {
  claim never uses Storage.set

  @linked = none
  @complaint = none
  if code.is_empty() { return }
  design = design_in(code)
    else return refuse("That link is cut short or can't be read. Ask for it to be sent again.")
  if not faults_in(design.setup).is_empty() {
    return refuse("The depot in that link has a fault, so it can't be played.")
  }

  @linked = design
  game.show_menu(:linked(design))
}

fn refuse(reason: Str) {
  @complaint = reason
  game.show_menu(:shift(first_day))
}

// The link leaves the address, so that a reload doesn't offer the same depot again.
pub fn keep(design: Design) {
  game.show_menu(:kept(collection.add(design), design))
  router.replace("/")
}
