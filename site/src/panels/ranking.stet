// The wards, in the order that they'll run out.
import ../desk
import ../rules/linen { Item }
import ../rules/outlook { Outlook }
import ../rules/usage { days_between }
import ../words

pub view Ranking() {
  <section class="panel">
    <header><h2>"Who runs out first"</h2></header>
    if desk.plan.ranking.is_empty() { <p class="muted">"Your wards will be ranked here."</p> }
    <ol class="ranking">
      for index, outlook in desk.plan.ranking { <li><Row rank={index + 1} outlook={outlook}/></li> }
    </ol>
  </section>
}

view Row(rank: Int, outlook: Outlook) {
  <div class="ward" data-urgency={outlook.urgency(desk.now)}>
    <span class="rank">"{rank}"</span>
    <b>{outlook.name}</b>
    <span class="left">{words.time_left(outlook, desk.now)}</span>
    <small>
      "About "
      for item in Item.all {
        <span data-item={item}>
          "{item.amount(words.whole(outlook.supply(item).left_at(desk.now)))} "
        </span>
      }
    </small>
    <span class="gauge"><span style.width="{percent_of_day_left(outlook, desk.now)}%"></span></span>
  </div>
}

fn percent_of_day_left(outlook: Outlook, now: Moment) -> Int {
  shortage = outlook.shortage else return 100
  (days_between(now, shortage.at) * 100.0).round().to_int_clamped(0, 100)
}
