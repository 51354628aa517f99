import ./desk
import ./map { PuzzleMap }

view Page() {
  <div class="app light">
    <header><h1>{desk.puzzle.title}</h1></header>
    <PuzzleMap/>
  </div>
}
