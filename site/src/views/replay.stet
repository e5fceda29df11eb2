// Turns the whole page back to what was known at the end of an earlier month.
import icons { Icon }
import ../rules/months { Month, last_month, month_name }

const month_time = 450ms

pub view Replay(edit today: Month, edit is_playing: Bool) {
  task play {
    run while @is_playing

    while @today < last_month {
      await sleep(month_time)
      @today = min(@today + 1, last_month)
    }

    @is_playing = false
  }

  fn start() {
    if @today == last_month { @today = 0 }
    @is_playing = true
  }

  <section class="replay">
    <h2>"Records up to"</h2>
    <div class="now">
      <strong>{month_name(@today)}</strong>
      <button class="small" on.click={if @is_playing { @is_playing = false } else { start() }}>
        <Icon name={if @is_playing { icons.pause } else { icons.play }}/>
        if @is_playing { "Pause" } else if @today == last_month { "Replay" } else { "Play" }
      </button>
    </div>
    <input
      type="range"
      aria-label="Records up to"
      aria-valuetext={month_name(@today)}
      min="0"
      max={last_month}
      value={edit @today}
      on.input={@is_playing = false}
    />
  </section>
}
