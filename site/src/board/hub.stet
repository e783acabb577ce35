// The middle of the ring, which says what to do next.
import ../desk
import ../plans
import ../popup
import ../words
import ./track { shorten }

// A longer name couldn't be read at the size that it would need.
const most_letters = 64

pub view Hub() {
  <section class="hub" aria-label="Next delivery">
    if plans.board.ranking.first() is some(first) {
      <h2>"Next delivery"</h2>
      <Name name={shorten(first.name, most_letters)}/>
      <p class="reason">{words.shortage(first, desk.now)}</p>
    }
    <NextStep/>
  </section>
}

// A long name wraps, and is drawn smaller so that it takes up about the same area.
view Name(name: Str) {
  scale = (13.0 / F64(max(13, name.char_count()))).sqrt()

  <strong style.--scale="{scale}">{name}</strong>
}

view NextStep() {
  match plans.board.advice {
    :deliver(next) => <button
      class="primary"
      on.click={popup.hand_over(next.cart, :ward(next.ward))}
    >
      "Send cart {next.cart}"
    </button>
    :no_wards => {
      <strong>"An empty loop"</strong>
      <button class="primary" on.click={popup.open(:add_ward)}>"Add your first ward"</button>
    }
    :no_clean_cart => {
      <p class="warning">"No clean cart is in the store."</p>
      <button on.click={popup.add_cart()}>"Add a cart"</button>
    }
    :no_linen(item) => {
      <p class="warning">"The store has no {item.name}."</p>
      <button on.click={popup.open(:new_linen)}>"Add linen"</button>
    }
  }
}
