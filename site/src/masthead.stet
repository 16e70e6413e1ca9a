// The title, the tally and the buttons that are about the whole page.
import icons { Icon }
import widgets/dialog
import ./current
import ./effects
import ./play
import ./progress { tally_of }
import ./saving

action ask_to_start_over() {
  skip if running

  detail = "This clears away the seeds and plants, and scatters a fresh handful."
  if await dialog.confirm("Start over?", detail, accept: "Clear the ground") {
    play.start_over()
    saving.save()
  }
}

pub view Masthead(on.help) {
  live tally = tally_of(current.meadow)

  <header>
    <h1>"Seeds That Wind Themselves"</h1>
    <dl class="tally">
      <Count label="Loose" count={@tally.loose}/>
      <Count label="Buried" count={@tally.buried}/>
      <Count label="Sprouted" count={@tally.sprouted}/>
      <Count label="Lost to ants" count={@tally.taken}/>
    </dl>
    <div class="actions">
      <button
        class="ghost icon"
        aria-label="Field notes"
        data-tip="Field notes"
        on.click={on.help()}
      >
        <Icon name={icons.book_open}/>
      </button>
      <button
        class="ghost icon"
        aria-label="Sound"
        data-tip="Sound"
        aria-pressed={effects.is_sound_on}
        on.click={effects.toggle_sound()}
      >
        <Icon name={if effects.is_sound_on { icons.volume_2 } else { icons.volume_x }}/>
      </button>
      <button
        class="ghost icon"
        aria-label="Start over"
        data-tip="Start over"
        on.click={ask_to_start_over()}
      >
        <Icon name={icons.rotate_ccw}/>
      </button>
    </div>
  </header>
}

view Count(label: Str, count: Int) {
  <div><dt>{label}</dt><dd>"{count}"</dd></div>
}
