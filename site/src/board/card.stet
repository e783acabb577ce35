// A cart's card on the board.
import ../desk
import ../rules/books { Cart }
import ../rules/linen { Item }
import ./geometry { board_size }
import ./ring { Spot }

pub view Card(cart: Cart, spot: Spot, ...button) {
  // Each circuit adds a whole turn, so a card always glides on clockwise, even past the top.
  angle = spot.angle + 360.0 * F64(cart.circuits)

  <button
    class="cart plain"
    class.suggested={desk.plan.advice is :deliver(next) and next.cart == spot.cart}
    id="cart-{spot.cart}"
    data-stage={cart.place.stage()}
    aria-label="Cart {spot.cart}, {desk.shown.name_of(cart.place)}, {cart.load.in_words()}"
    style.--angle="{angle}deg"
    style.--distance="{spot.radius * 100.0 / board_size}cqw"
    ...
  >
    <b>"{spot.cart}"</b>
    <span class="load">
      for item in Item.all { <span data-item={item}>"{cart.load.get(item)}"</span> }
    </span>
  </button>
}
