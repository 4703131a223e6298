import ./game
import ./rules/advice { advice }
import ./scoreboard { PauseDialog, Scoreboard }
import ./stage { Stage }

view Page() {
  <main class="light phase-{game.phase.name}">
    <Scoreboard/>
    <Stage/>
    <p class="advice" role="status">{advice(game.shift.yard)}</p>
    if game.phase == :paused { <PauseDialog/> }
  </main>
}
