// The round times and the margin, and the cover time that comes from them.
import icons { Icon }
import locale
import ../desk
import ../plans
import ../popup
import ../rules/timetable { Cover, RoundTime, time_of_day }
import ../words

pub view CoverTimes(cover: Cover) {
  <dl class="figures cover">
    <div><dt>"Next round"</dt><dd>{words.day_and_time(cover.next_round)}</dd></div>
    <div><dt>"Cover time"</dt><dd>{words.day_and_time(cover.until)}</dd></div>
  </dl>
}

pub view Times() {
  <section class="panel">
    <header>
      <h2>"Round times"</h2>
      <button class.primary={plans.round is none} on.click={popup.open(:add_round_time)}>
        <Icon name={icons.plus}/>"Add a time"
      </button>
    </header>
    if plans.round is none {
      <p>"Add the time of a daily round, and the whole job will be listed here."</p>
    } else {
      <ul class="times">
        for time in desk.shown.timetable.times { <Time time={time}/> }
      </ul>
    }
    <div class="row">
      <p class="margin">
        "Margin: "<b>{desk.shown.timetable.margin_hours.with_noun("hour", "hours")}</b>
      </p>
      <button class="end" aria-label="Change the margin" on.click={popup.open(:margin)}>
        "Change"
      </button>
    </div>
    <p class="muted">
      "The cover time is the first round that’s more than an hour away, plus the margin. "
      "Every ward should last until then."
    </p>
  </section>
}

view Time(time: RoundTime) {
  shown = locale.time(time_of_day(time))

  <li>
    <b>{shown}</b>
    <button
      class="ghost icon"
      aria-label="Remove {shown}"
      on.click={popup.make(:remove_round_time(time), "The round at {shown} is removed.")}
    >
      <Icon name={icons.x}/>
    </button>
  </li>
}
