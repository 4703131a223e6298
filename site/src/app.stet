import ./game
import ./keys
import ./menu { Menu }
import ./playback
import ./replay_panel { ReplayControls, ReplayHeading }
import ./receipt { Receipt }
import ./rules/advice { advice }
import ./rules/replay { Replay }
import ./rules/yard { Yard }
import ./scoreboard { PauseDialog, Scoreboard }
import ./stage { Stage }

// Only the loop that draws the yard lets time pass in it, though a replay can be wound by hand.
claim never uses game.pass except [stage.animate]
claim never uses Yard.advance except [stage.animate, Replay.seek]

view Page() {
  <main class="light phase-{game.phase.name}" on.keydown={keys.press(event)}>
    <Stage/>
    match game.phase {
      :menu => <Menu/>
      :playing | :paused => {
        <Scoreboard/>
        <p class="advice" role="status">{advice(game.shift.yard)}</p>
      }
      :closed => {
        <ReplayHeading/>
        <Receipt/>
        if playback.reel is some(reel) {
          <ReplayControls first_tick={reel.first_tick} last_tick={reel.last_tick}/>
        }
      }
    }
    if game.phase == :paused { <PauseDialog/> }
  </main>
}
