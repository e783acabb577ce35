// The wards, in the order that they'll run out.
import icons { Icon }
import ../desk
import ../plans
import ../popup
import ../rules/days { days_between }
import ../rules/linen { Item }
import ../rules/outlook { Outlook }
import ../words

pub view Ranking() {
  <section class="panel">
    <header>
      <h2>"Who runs out first"</h2>
      <button class="ghost small" on.click={popup.open(:add_ward)}>
        <Icon name={icons.plus}/>"Add ward"
      </button>
    </header>
    if plans.board.ranking.is_empty() { <p class="muted">"Your wards will be ranked here."</p> }
    <ol class="ranking">
      for index, outlook in plans.board.ranking {
        <li><Row rank={index + 1} outlook={outlook}/></li>
      }
    </ol>
  </section>
}

view Row(rank: Int, outlook: Outlook) {
  <button
    class="ward plain"
    data-urgency={outlook.urgency(desk.now)}
    on.click={popup.open(:ward(outlook.ward))}
  >
    <span class="rank">"{rank}"</span>
    <b>{outlook.name}</b>
    <span class="left">{words.time_left(outlook, desk.now)}</span>
    <small>
      "About "
      for item in Item.all {
        <span data-item={item}>
          "{item.amount(words.whole(outlook.supply(item).left_at(desk.now)))} "
        </span>
      }
    </small>
    <span class="gauge"><span style.width="{percent_of_day_left(outlook, desk.now)}%"></span></span>
  </button>
}

fn percent_of_day_left(outlook: Outlook, now: Moment) -> Int {
  shortage = outlook.shortage else return 100
  (days_between(now, shortage.at) * 100.0).round().to_int_clamped(0, 100)
}
