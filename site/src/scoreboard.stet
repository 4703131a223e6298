// The figures above the yard, and the dialog that pauses it.
import icons { Icon }
import widgets/dialog
import widgets/shortcuts
import ./game
import ./saved
import ./keys
import ./rules/bill { dollars }
import ./rules/coat { ticks_per_second }
import ./rules/lease { rent_for }
import ./rules/pace { clock_time }
import ./today

pub view Scoreboard() {
  live seconds_left =
    max(today.shift.yard.plan.closing_tick - today.shift.yard.tick, 0).ceil_div(ticks_per_second)

  <header class="scoreboard">
    <hgroup>
      <h1>{today.title}</h1>
      match today.job {
        :weekday(day) => <p>{day.motto}</p>
        :leased(stamp) => <p>"Lease {stamp.number}, rent {dollars(rent_for(stamp.day))}"</p>
      }
    </hgroup>
    <dl>
      <div class.bad={@seconds_left <= 15}>
        <dt>"Closes in"</dt><dd>{clock_time(@seconds_left)}</dd>
      </div>
      <div>
        <dt>"Home"</dt><dd>"{today.bill.washes.count} of {today.shift.yard.plan.bookings.size}"</dd>
      </div>
      <div><dt>"Takings"</dt><dd>{dollars(today.bill.takings())}</dd></div>
      <div class.bad={today.bill.charges() < 0}>
        <dt>"Laundry"</dt><dd>{dollars(today.bill.charges())}</dd>
      </div>
    </dl>
    <div class="row">
      <MuteButton/>
      <SkipButton/>
      <button class="icon" aria-label="Pause" on.click={game.pause()}>
        <Icon name={icons.pause}/>
      </button>
    </div>
  </header>
}

// It's dimmed without being disabled, so that it keeps the focus. A held Enter would click it again
// and again.
view SkipButton() {
  <button
    class="icon"
    aria-label="Skip ahead"
    aria-disabled={not today.can_skip}
    on.click={today.try_skip()}
    on.keydown.enter={if event.repeat { event.prevent_default() }}
  >
    <Icon name={icons.skip_forward}/>
  </button>
}

pub view PauseDialog() {
  <dialog.Dialog aria-label="Paused" on.close={game.resume()}>
    <h2>"Sit. Stay."</h2>
    <shortcuts.Sheet commands={keys.commands}/>
    <footer class="row">
      <button on.click={game.show_menu()}>"Menu"</button>
      <button on.click={game.start_over()}>"Start over"</button>
      <button class="primary" autofocus on.click={game.resume()}>"Carry on"</button>
    </footer>
  </dialog.Dialog>
}

pub view MuteButton() {
  <button
    class="icon"
    aria-label={if saved.is_muted { "Unmute" } else { "Mute" }}
    on.click={saved.toggle_sound()}
  >
    <Icon name={if saved.is_muted { icons.volume_x } else { icons.volume_2 }}/>
  </button>
}
