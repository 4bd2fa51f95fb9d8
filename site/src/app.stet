// Label Side Up, a game of routing parcels so that their labels face the scanner.
import widgets/dialog

import ./builder { Builder }
import ./cinema { Cinema }
import ./collection
import ./dashboard { BottomBar, TopBar }
import ./floor_view { FloorView }
import ./game
import ./help { Help }
import ./keys
import ./menu { Menu }
import ./opening_press
import ./report { Report }
import ./rules/check { faults_in }
import ./stage { Stage }

claim before collection.remove(_) { dialog.confirm returned true }

view Page() {
  <main class="game dark" on.keydown={keys.press(event)} on.mount={opening_press.follow_clicks()}>
    match game.screen {
      :menu(is_playable) => <Menu is_playable={is_playable}/>
      :building => <Builder/>
      :playing => <TopBar/>
      :report(finished, replay) => {
        <Cinema finished={finished} replay={replay}/>
        <Report finished={finished}/>
      }
    }
    if game.screen is not :building { <Scenery/> }
    if game.screen is :playing { <BottomBar/> }
    <Help/>
    <dialog.ConfirmDialog/>
  </main>
}

// The autopilot can't demonstrate a depot that's unfinished, so that shows its floor.
view Scenery() {
  if game.screen is :menu(false) and game.choice is :kept(_, design) {
    <FloorView floor={design.setup.floor} faults={faults_in(design.setup)}/>
  } else {
    <Stage/>
  }
}
