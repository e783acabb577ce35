// The round in brief, for the board.
import icons { Icon }
import ../desk
import ../plans { PlannedRound }
import ../screens
import ../words

pub view RoundSummary() {
  <section class="panel summary">
    <header>
      <h2>"The round"</h2>
      <button on.click={open_round()}>
        if plans.round is none { "Set a round time" } else { "Open the round" }
        <Icon name={icons.chevron_right}/>
      </button>
    </header>
    if plans.round is some(PlannedRound { cover, lists }) {
      <dl>
        <div><dt>"Deliver"</dt><dd>"{lists.deliveries.size}"</dd></div>
        <div><dt>"Collect"</dt><dd>"{lists.collections.size}"</dd></div>
        <div><dt>"Count"</dt><dd>"{lists.counts.size}"</dd></div>
        <div><dt>"Short"</dt><dd>"{lists.short.size}"</dd></div>
      </dl>
      if not lists.short.is_empty() {
        <p class="alert warning">
          "{lists.short.size.with_noun("ward", "wards")} won’t last until "
          "{words.day_and_time(cover.until)}, even after the round."
        </p>
      }
    }
  </section>
}

// On a phone this panel is below the ring, so the round would open past its first lines.
fn open_round() {
  screens.show(:round)
  Window.scroll("html", 0, 0)
}
