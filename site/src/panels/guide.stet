// What to do on the board, and the sample's clock.
import icons { Icon }
import ../desk
import ../history
import ../popup
import ../sample_controls
import ../words

// This is a little longer than a card takes to glide.
const time_per_hour = 900ms

pub view Guide() {
  <section class="panel">
    if desk.shown.books.carts.is_empty() {
      <p><b>"Begin by adding your wards here, and your carts and linen under Stock."</b></p>
    }
    <p>
      "Drag a cart clockwise to its next stop, or just click it, and enter its count of "
      <b data-item="sheets">"sheets"</b>" and "<b data-item="towels">"towels"</b>"."
    </p>
    if desk.is_sample { <SampleClock/> }
  </section>
}

view SampleClock() {
  var is_playing = false

  // The crew waits while a dialog is open, so it can't overtake a count or Undo's question.
  task play {
    run while @is_playing and popup.current is none and not history.step_back.running

    loop {
      sample_controls.work_hour()
      await sleep(time_per_hour)
    }
  }

  <div class="row">
    <p class="clock">
      <small class="muted">"Sample time "</small>
      <b>{words.day_and_time(desk.now)}</b>
    </p>
    <button class="end small" on.click={@is_playing = not @is_playing}>
      if @is_playing {
        <Icon name={icons.pause}/>"Pause"
      } else {
        <Icon name={icons.play}/>"Watch it run"
      }
    </button>
    <button class="small" on.click={sample_controls.work_hour()}>"Next hour"</button>
  </div>
}
