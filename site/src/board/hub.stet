// The middle of the ring, which says what to do next.
import ../desk
import ../popup
import ../words

pub view Hub() {
  <section class="hub" aria-label="Next delivery">
    if desk.plan.ranking.first() is some(first) {
      <h2>"Next delivery"</h2>
      <strong>{first.name}</strong>
      <p class="reason">{words.shortage(first, desk.now)}</p>
    }
    <NextStep/>
  </section>
}

view NextStep() {
  match desk.plan.advice {
    :deliver(next) => <button
      class="primary"
      on.click={popup.hand_over(next.cart, :ward(next.ward))}
    >
      "Send cart {next.cart}"
    </button>
    :no_wards => {
      <strong>"An empty loop"</strong>
      <button class="primary" on.click={popup.open(:add_ward)}>"Add your first ward"</button>
    }
    :no_clean_cart => {
      <p class="warning">"No clean cart is in the store."</p>
      <button on.click={popup.add_cart()}>"Add a cart"</button>
    }
    :no_linen(item) => {
      <p class="warning">"The store has no {item.name}."</p>
      <button on.click={popup.open(:new_linen)}>"Add linen"</button>
    }
  }
}
