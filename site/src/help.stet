// The instructions.
import widgets/dialog
import widgets/shortcuts

import ./game
import ./keys
import ./ticker

var is_open = false

pub fn open() {
  if game.screen is :playing { ticker.set_paused(true) }
  @is_open = true
}

pub view Help() {
  if not @is_open { return }
  if game.screen is :building { <HowToBuild/> } else { <HowToPlay/> }
}

view HowToBuild() {
  <dialog.Dialog aria-label="How to build" class="help" on.close={@is_open = false}>
    <h2 tabindex="-1" autofocus>"How to build"</h2>
    <dl class="guide">
      <dt>"Belts"</dt>
      <dd>"Drag to lay one, corners and all. It runs through any machines on its way."</dd>
      <dt>"The ends"</dt>
      <dd>
        "The intake goes alone in the west. The bays go in the east, with a row or more between them."
      </dd>
      <dt>"Drops"</dt>
      <dd>
        "Put one on a belt, or drag from its ramp. Turn sets the way of a belt or a drop on bare floor."
      </dd>
      <dt>"Machines"</dt>
      <dd>
        "Posts and scanners carry a box straight on. A diverter leads to each neighbor but the one that feeds it."
      </dd>
      <dt>"Merges"</dt>
      <dd>"Join a plain belt from its side. A loop needs eight tiles or more."</dd>
      <dt>"Keys"</dt>
      <dd>
        "On the floor, the arrows move, Enter places and Delete erases. Hold Shift with an arrow to drag."
      </dd>
    </dl>
    <shortcuts.Sheet commands={keys.building} class="wide-only"/>
    <footer><button class="primary" on.click={@is_open = false}>"Got it"</button></footer>
  </dialog.Dialog>
}

view HowToPlay() {
  <dialog.Dialog aria-label="How to play" class="help" on.close={@is_open = false}>
    // Otherwise the focus starts on the button, which scrolls a short screen to the end.
    <h2 tabindex="-1" autofocus>"How to play"</h2>
    <dl class="guide">
      <dt>"Diverters"</dt>
      <dd>"Click a yellow arrow, or press its number. They flip while you're paused, too."</dd>
      <dt>"Labels"</dt>
      <dd>
        "A white arrow sticks out of the side that a box's label is on. Corners don't turn a box."
      </dd>
      <dt>"Drops"</dt>
      <dd>"A box rolls forward: back to top, top to front, front to bottom, bottom to back."</dd>
      <dt>"Posts"</dt>
      <dd>"A box makes a quarter turn, the way that the curved arrow goes."</dd>
      <dt>"Scanners"</dt>
      <dd>"They read a label only when it's on top, and then the box shows its truck."</dd>
      <dt>"Pink boxes"</dt>
      <dd>
        "The heart counts the tumbles that they can still take. One more, and they smash and jam the belt."
      </dd>
      <dt>"Trucks"</dt>
      <dd>"A box is lost if it reaches a bay unscanned, at the wrong truck, or too late."</dd>
      <dt>"Clocks"</dt>
      <dd>"Each truck's clock counts the scanned boxes on the belts that are addressed to it."</dd>
      <dt>"The dots"</dt>
      <dd>"Point at a box to see where it's going. Green is good, and red is trouble."</dd>
      <dt>"Stars"</dt>
      <dd>"Load half of the boxes for one, three quarters for two, and all for three."</dd>
    </dl>
    <shortcuts.Sheet commands={keys.general} class="wide-only"/>
    <footer><button class="primary" on.click={@is_open = false}>"Got it"</button></footer>
  </dialog.Dialog>
}
