// The Round screen, which lists the whole job.
import icons { Icon }
import ../desk
import ../plans
import ../popup
import ../rules/places { WardId }
import ../rules/round { Round, Short }
import ../words
import ./times { CoverTimes, Times }

pub view RoundScreen() {
  <div class="round-screen">
    if plans.round is some(round) {
      <div class="stack">
        <CoverTimes cover={round.cover}/>
        if round.lists.is_empty() {
          <p class="alert success">
            "There’s nothing to do. Every ward lasts until the cover time."
          </p>
        } else {
          <RoundLists round={round.lists}/>
        }
      </div>
    }
    <Times/>
  </div>
}

fn name_of(ward: WardId) -> Text { desk.shown.name_of(:ward(ward)) }

view RoundLists(round: Round) {
  <RoundList
    title="Deliver"
    size={round.deliveries.size}
    hint="In this order."
    empty="Nothing to deliver."
  >
    for next in round.deliveries key next.cart {
      <RoundLine on.click={popup.hand_over(next.cart, :ward(next.ward), load: next.load)}>
        <b>"Cart {next.cart} to {name_of(next.ward)}"</b>
        <small>" {next.load.in_words()}"</small>
      </RoundLine>
    }
  </RoundList>
  <RoundList
    title="Collect"
    size={round.collections.size}
    hint="Once the deliveries are made."
    empty="Nothing to collect."
  >
    for spare in round.collections {
      <RoundLine on.click={popup.hand_over(spare.cart, :pickup)}>
        <b>"Cart {spare.cart} from {name_of(spare.ward)}"</b>
      </RoundLine>
    }
  </RoundList>
  <RoundList
    title="Count"
    size={round.counts.size}
    hint="After a collection, only a count shows what the ward has left."
    empty="Nothing to count."
  >
    for ward in round.counts {
      <RoundLine on.click={popup.open(:count_ward(ward))}><b>{name_of(ward)}</b></RoundLine>
    }
  </RoundList>
  <RoundList
    title="Short"
    size={round.short.size}
    hint="These won’t last, even after the deliveries."
    empty="No ward is short."
  >
    for short in round.short {
      <li class="short" data-urgency="urgent">
        <b>{name_of(short.ward)}</b><span>" {explain(short)}"</span>
      </li>
    }
  </RoundList>
}

view RoundList(title: Str, size: Int, hint: Str, empty: Str, children: view()) {
  <section class="panel" aria-label="{title} list">
    <header>
      <h2>{title}</h2>
      <p class="muted">
        {if size == 0 { empty } else { hint }}
      </p>
    </header>
    if size > 0 { <ol class="lines">children()</ol> }
  </section>
}

view RoundLine(on.click, children: view()) {
  <li>
    <button class="line plain" on.click={on.click()}>
      <span>children()</span>
      <Icon name={icons.chevron_right}/>
    </button>
  </li>
}

fn explain(short: Short) -> Text {
  (at, item) = (short.shortage.at, short.shortage.item)
  when = if at <= desk.now {
    "Out of {item.name} now"
  } else {
    "{item.label} run out {words.day_and_time(at)}"
  }

  match short.cause {
    :no_linen => "{when}, and the store has no {item.name} left."
    :no_clean_cart => "{when}, and there’s no clean cart left."
  }
}
