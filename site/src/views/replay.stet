// Turns the whole page back to what was known at the end of an earlier month.
import icons { Icon }
import ../rules/months { Calendar, Month }

const month_time = 450ms

pub view Replay(calendar: Calendar, today: Month, edit is_playing: Bool, on.move: Month) {
  live is_at_end = today == calendar.last_month

  task play {
    run while @is_playing

    while not @is_at_end {
      await sleep(month_time)
      on.move(min(today + 1, calendar.last_month))
      await next_draw()
    }

    @is_playing = false
  }

  fn start() {
    if @is_at_end { on.move(0) }
    @is_playing = true
  }

  <section class="replay">
    <h2>"Records up to"</h2>
    <div class="now">
      <strong>{calendar.name(today)}</strong>
      <button class="small" on.click={if @is_playing { @is_playing = false } else { start() }}>
        <Icon name={if @is_playing { icons.pause } else { icons.play }}/>
        if @is_playing { "Pause" } else if @is_at_end { "Replay" } else { "Play" }
      </button>
    </div>
    <input
      type="range"
      aria-label="Records up to"
      aria-valuetext={calendar.name(today)}
      min="0"
      max={calendar.last_month}
      value={today}
      on.input={
        @is_playing = false
        on.move(value)
      }
    />
  </section>
}
