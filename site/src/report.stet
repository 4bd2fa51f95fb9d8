// The report that ends a shift.
import fields
import extra/data_table

import ./commentary
import ./game
import ./playback
import ./rules/depot { Depot }
import ./rules/journey { Journey }
import ./rules/parcel { Truck }
import ./rules/score { score_of }
import ./rules/shifts { shifts }
import ./sharing
import ./stars { Stars }
import ./workshop

pub view Report(finished: Depot) {
  live score = score_of(finished)

  <section class="side-panel report" aria-label="Shift report">
    <hgroup>
      <p>"Shift report · {finished.shift.name}"</p>
      <h1>{commentary.headline(@score.stars)}<Stars count={@score.stars}/></h1>
    </hgroup>
    <dl class="figures">
      <div><dt>"Loaded"</dt><dd>"{@score.loaded} of {@score.total}"</dd></div>
      <div><dt>"Time bonus"</dt><dd>{@score.bonus}</dd></div>
      <div><dt>"Points"</dt><dd>{@score.points.with_commas()}</dd></div>
    </dl>
    <div class="actions">
      match game.choice {
        :shift(shift) => if shifts.get(shift.number) is some(next) {
          <button class="primary" on.click={game.show_menu(:shift(next))}>"Next shift"</button>
        }
        :kept(id, design) => <button class="primary" on.click={workshop.open(id, design)}>
          "Edit"
        </button>
        :linked(design) => <button class="primary" on.click={sharing.keep(design)}>"Keep"</button>
      }
      <button on.click={game.start(game.choice)}>"Try again"</button>
      <button on.click={game.show_menu(game.choice)}>"Menu"</button>
    </div>
    <Manifest journeys={finished.journeys}/>
  </section>
}

// `truck` is none for a box that was never scanned, since only a scan may reveal it.
data Line { number: Int, contents: Text, truck: Truck?, tumbles: Int, outcome: Text, came_in: Bool }
Line is fields.Fields

fn line_for(journey: Journey) -> Line {
  Line {
    number: journey.parcel.number,
    contents: journey.parcel.contents,
    truck: journey.parcel.known_truck(),
    tumbles: journey.parcel.tumbles,
    outcome: commentary.outcome(journey),
    came_in: not journey.milestones.is_empty(),
  }
}

// On a phone the replay is above the list, and may have been scrolled away.
fn watch(number: Int) {
  playback.choose_box(number)
  Window.scroll_into_view("billing")
}

view Manifest(journeys: List<Journey>) {
  live columns = [
    data_table.column("number", "Box", sortable: false),
    data_table.column("contents", "Replay a box"),
    data_table.column("truck", "Truck"),
    data_table.column("tumbles", "Tumbles", numeric: true),
    data_table.column("outcome", "Outcome"),
  ]
  live table = data_table.table(journeys.map(line_for), line => "{line.number}", @columns)

  <data_table.Table table={@table} label="Boxes" cards={false} class="manifest">
    view cell(line, field) {
      if field == "contents" and line.came_in {
        <button
          class="link"
          aria-pressed={playback.box_number == line.number}
          on.click={watch(line.number)}
        >
          {line.contents}
        </button>
      } else if field == "truck" {
        <TruckLetter truck={line.truck}/>
      } else {
        "{@table.cell_text(line, field)}"
      }
    }
  </data_table.Table>
}

view TruckLetter(truck: Truck?) {
  match truck {
    some(known) => <b class="letter truck-{known.name}">{known.letter}</b>
    none => <span class="unknown" role="img" aria-label="Not scanned" title="Not scanned">"?"</span>
  }
}
