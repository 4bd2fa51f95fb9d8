// Label Side Up, a game of routing parcels so that their labels face the scanner.
import ./dashboard { BottomBar, TopBar }
import ./game
import ./menu { Menu }
import ./stage { Stage }

view Page() {
  <main class="game dark">
    match game.phase {
      :menu => <Menu/>
      :playing => <TopBar/>
    }
    <Stage/>
    if game.phase == :playing { <BottomBar/> }
  </main>
}
