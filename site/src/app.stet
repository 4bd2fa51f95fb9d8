// Label Side Up, a game of routing parcels so that their labels face the scanner.
import ./stage { Stage }

view Page() {
  <main class="game dark"><Stage/></main>
}
