import ./game
import ./scoreboard { PauseDialog, Scoreboard }
import ./stage { Stage }

view Page() {
  <main class="light phase-{game.phase.name}">
    <Scoreboard/>
    <Stage/>
    if game.phase == :paused { <PauseDialog/> }
  </main>
}
