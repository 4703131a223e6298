import ./backup
import ./game
import ./keys
import ./menu { Menu }
import ./office { Office }
import ./playback
import ./replay_panel { ReplayControls, ReplayHeading }
import ./receipt { Receipt }
import ./rules/advice { advice }
import ./rules/lease { Lease }
import ./rules/replay { Replay }
import ./rules/shift { Shift }
import ./rules/skip { skip_wait }
import ./rules/yard { Yard }
import ./saved
import ./scoreboard { PauseDialog, Scoreboard }
import ./stage { Stage }
import ./today
import ./window_size

// Only the loop that draws the yard lets time pass in it, though a replay can be wound by hand,
// and a wait can be skipped.
claim never uses game.pass except [stage.animate]
claim never uses Yard.advance except [stage.animate, replay.play_until, skip_wait]
claim never uses Shift.advance except [today.apply_frame, replay.play_until, skip_wait]
claim never uses skip_wait except [today.apply_skip]

// Every move in the yard is checked for room, unless it's being replayed.
claim never uses Shift.apply except [today.apply_move, replay.play_until]

// Only a replay plays a day again, as it's made or wound, and on a shift of its own.
claim never uses replay.play_until except [Replay.new, Replay.seek]

// The player has only agreed to lose a lease by saying yes to a question about it.
claim before saved.replace_lease(_, agreed) {
  if agreed is some(stake) { menu.agrees_to_lose(stake) returned true }
}

// A new lease is only made where that agreement is checked.
claim never uses Lease.new except [saved.replace_lease]

// Only the backup puts a lease in place without asking, and only to undo a crash.
claim never uses saved.put_back_lease except [backup.restore]

view Page() {
  <main class="light phase-{game.phase.name}" on.keydown={keys.press(event)}>
    <Stage/>
    match game.phase {
      :menu => <Menu/>
      :morning => if saved.lease is some(lease) { <Office lease={lease}/> }
      :playing | :paused => {
        <Scoreboard/>
        <p class="advice" role="status">
          if window_size.has_room {
            {advice(today.shift.yard)}
          } else {
            <span class="too-small">"This window is too small to play in."</span>
          }
        </p>
      }
      :bill => {
        <ReplayHeading/>
        <Receipt/>
        if playback.reel is some(reel) {
          <ReplayControls first_tick={reel.first_tick} last_tick={reel.last_tick}/>
        }
      }
    }
    if game.phase == :paused { <PauseDialog/> }
  </main>
}
