// The first screen, where a shift is chosen while the autopilot demonstrates it.
import icons { Icon }
import widgets/dialog

import ./collection
import ./game
import ./help
import ./rules/best { Best }
import ./rules/check { faults_in }
import ./rules/choice { Choice }
import ./rules/design { Design, design_of, empty_design }
import ./rules/shifts { shifts }
import ./share_dialog { ShareButton }
import ./sharing
import ./stars { Stars }
import ./words
import ./workshop

pub view Menu(is_playable: Bool) {
  <section class="side-panel" aria-label="Menu">
    if sharing.complaint is some(complaint) { <p class="alert danger" role="alert">{complaint}</p> }
    <hgroup>
      <h1>
        <span aria-hidden="true"><Icon name={icons.arrow_up_from_line}/></span>"Label Side Up"
      </h1>
      <p>
        "The scanners only look down. Tumble and turn each box until its label is on top, then get it to its truck in time."
      </p>
    </hgroup>
    if sharing.linked is some(design) { <LinkedDepot design={design}/> }
    <div class="shifts" role="group" aria-label="Shifts">
      for shift in shifts {
        <Row choice={:shift(shift)} name={shift.name}>
          <b>{shift.number}</b>
          <span>{shift.name}</span>
          <BestResult best={collection.records.best_in(shift.number)}/>
        </Row>
      }
    </div>
    <MyDepots/>
    <p class="briefing">{briefing()}</p>
    <div class="actions">
      <button
        class="primary"
        autofocus
        disabled={not is_playable}
        on.click={game.start(game.choice)}
      >
        "Start shift"
      </button>
      <button on.click={help.open()}>"How to play"</button>
      <DepotActions is_playable={is_playable}/>
    </div>
    <p class="muted">
      "Click a yellow diverter to flip it, or press its number. A white arrow sticks out of the side that a box's label is on."
    </p>
  </section>
}

view Row(choice: Choice, name: Str, children: view()) {
  <button
    class="plain choice"
    aria-label={name}
    aria-pressed={choice == game.choice}
    on.click={game.show_menu(choice)}
  >
    children()
  </button>
}

view BestResult(best: Best?) {
  <small>{best?.points.with_commas() else ""}</small>
  <Stars count={best?.stars else 0}/>
}

view MyDepots() {
  var is_starting = false

  <div class="depots" role="group" aria-label="My depots">
    for id, kept in collection.depots {
      <Row choice={:kept(id, kept.design)} name={kept.design.title()}>
        <span>{kept.design.title()}</span>
        <BestResult best={kept.best()}/>
      </Row>
    }
    <button on.click={@is_starting = true}><Icon name={icons.hammer}/>"Build a depot"</button>
  </div>
  if @is_starting { <StartingPoints on.close={@is_starting = false}/> }
}

view StartingPoints(on.close) {
  live originals = shifts.map(design_of) + collection.depots.map((_, kept) => kept.design)

  <dialog.Dialog aria-label="Build a depot" class="starting" on.close={on.close()}>
    <h2>"Start from"</h2>
    <button class="primary" on.click={workshop.create(empty_design())}>"An empty floor"</button>
    for index, original in @originals key index {
      <button class="plain choice" on.click={workshop.create(original.copied())}>
        <span>"A copy of {original.title()}"</span>
      </button>
    }
    <button on.click={on.close()}>"Cancel"</button>
  </dialog.Dialog>
}

view DepotActions(is_playable: Bool) {
  match game.choice {
    :shift(_) => {}
    :kept(id, design) => <div class="more">
      <button on.click={workshop.open(id, design)}>"Edit"</button>
      <ShareButton design={design} disabled={not is_playable}/>
      <button on.click={ask_to_delete(id, design.title())}>"Delete"</button>
    </div>
    :linked(design) => <div class="more">
      <button on.click={sharing.keep(design)}>"Keep"</button>
    </div>
  }
}

action ask_to_delete(id: Int, name: Text) {
  skip if running

  detail = "“{name}” and its best will be gone for good."
  if await dialog.confirm(
    "Delete this depot?",
    detail: detail,
    accept: "Delete it",
    is_destructive: true,
  ) {
    collection.remove(id)
  }
}

view LinkedDepot(design: Design) {
  <div class="linked" role="group" aria-label="Shared with you">
    <h2>"Shared with you"</h2>
    <Row choice={:linked(design)} name={design.title()}><span>{design.title()}</span></Row>
    <p>{words.about_setup(design.setup)}</p>
  </div>
}

fn briefing() -> Text {
  match game.choice {
    :shift(shift) => shift.briefing
    :kept(_, design) => match faults_in(design.setup).first() {
      some(fault) => "This depot isn't finished. {words.about_problem(fault.problem)}"
      none => words.about_setup(design.setup)
    }
    :linked(_) => "Someone built this depot and shared it. Nothing is saved until you press Keep."
  }
}
