import ./game
import ./receipt { Receipt }
import ./rules/advice { advice }
import ./scoreboard { PauseDialog, Scoreboard }
import ./stage { Stage }

view Page() {
  <main class="light phase-{game.phase.name}">
    <Stage/>
    match game.phase {
      :playing | :paused => {
        <Scoreboard/>
        <p class="advice" role="status">{advice(game.shift.yard)}</p>
      }
      :closed => <Receipt/>
    }
    if game.phase == :paused { <PauseDialog/> }
  </main>
}
