// Label Side Up, a game of routing parcels so that their labels face the scanner.
import widgets/dialog

import ./arrival
import ./builder { Builder }
import ./cinema { Cinema }
import ./collection
import ./dashboard { BottomBar, TopBar }
import ./floor_view { FloorView }
import ./game
import ./help { Help }
import ./keys
import ./menu { Menu }
import ./report { Report }
import ./rules/check { faults_in }
import ./stage { Stage }

claim before collection.remove(_) { dialog.confirm returned true }

view Page() {
  <main class="game dark" on.keydown={keys.press(event)} on.mount={arrival.follow_clicks()}>
    match game.phase {
      :menu => <Menu/>
      :building => <Builder/>
      :playing => <TopBar/>
      :report => if game.finished is some(finished) and game.replay is some(replay) {
        <Cinema finished={finished} replay={replay}/>
        <Report finished={finished}/>
      }
    }
    if game.phase != :building { <Scenery/> }
    if game.phase == :playing { <BottomBar/> }
    <Help/>
    <dialog.ConfirmDialog/>
  </main>
}

// The autopilot can't demonstrate a depot that's unfinished, so that shows its floor.
view Scenery() {
  if game.choice is :kept(_, design) and not game.is_playable {
    <FloorView floor={design.setup.floor} found={faults_in(design.setup)}/>
  } else {
    <Stage/>
  }
}
