// The heading above the replay, and the controls and the list of shakes below it.
import icons { Icon }
import ./playback
import ./scoreboard { MuteButton }
import ./rules/bill { dollars }
import ./rules/replay { Link }

// The pixels from one shake in the list to the next.
const link_pitch = 184

live links: List<Link> = playback.reel?.links else []
live tick = playback.reel?.shift.yard.tick else 0

pub view ReplayHeading() {
  live damage = dollars(@links.sum(link => link.damage))

  <hgroup class="replay-heading">
    match @links.size {
      0 => {
        <h1>"Not one shake"</h1> <p>"There's nothing to replay. The laundry is suspicious."</p>
      }
      1 => {
        <h1>"The worst shake, slowly"</h1> <p>"No dog set off another. This one cost {@damage}."</p>
      }
      else => {
        <h1>"The worst chain, slowly"</h1> <p>
          "{@links[0].name} started it: {@links.size} shakes, and {@damage} of laundry."
        </p>
      }
    }
  </hgroup>
}

pub view ReplayControls(first_tick: Int, last_tick: Int) {
  // The current shakes are those that began last. Several may begin in one tick.
  live latest_start = @links.last_where(link => link.start() < @tick)?.start()
  live first_current = @links.find_where(link => link.start() == @latest_start)

  // Keeps the current shake in view, in a list that may be far wider than the page.
  task follow {
    restart on @first_current

    Window.scroll("links", max((@first_current else 0) - 1, 0) * link_pitch, 0)
  }

  <section class="replay" aria-label="Replay">
    <div class="transport">
      <button
        class="icon"
        aria-label={if playback.is_running { "Pause the replay" } else { "Play the replay" }}
        on.click={playback.toggle()}
      >
        <Icon name={if playback.is_running { icons.pause } else { icons.play }}/>
      </button>
      <input
        type="range"
        aria-label="Replay position"
        min="0"
        max={last_tick - first_tick}
        value={@tick - first_tick}
        on.input={playback.hold_at(first_tick + value)}
      />
      <MuteButton/>
    </div>
    <ol id="links">
      for index, link in @links {
        <li style.width="{link_pitch}px">
          <button
            class.current={link.start() == @latest_start}
            on.click={playback.play_from(link.start() + 1)}
          >
            <strong>"{index + 1}. {link.name}"</strong>
            <span class.bad={link.damage > 0}>{dollars(-link.damage)}</span>
            <small>{link.reason}</small>
          </button>
        </li>
      }
    </ol>
  </section>
}
