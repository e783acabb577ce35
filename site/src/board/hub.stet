// The middle of the ring, which says what to do next.
import ../desk
import ../rules/outlook { Outlook }
import ../words

pub view Hub() {
  <section class="hub" aria-label="Next delivery">
    if desk.plan.ranking.first() is some(first) {
      <h2>"Next delivery"</h2>
      <strong>{first.name}</strong>
      <p class="reason">{reason(first, desk.now)}</p>
    }
  </section>
}

fn reason(outlook: Outlook, now: Moment) -> Text {
  shortage = outlook.shortage else return "No ward is expected to run out"
  if shortage.at <= now { return "Out of {shortage.item.name} now" }
  "{shortage.item.label} run out in {words.span(shortage.at - now)}"
}
