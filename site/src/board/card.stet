// A cart's card on the board.
import ../desk
import ../plans
import ../rules/books { Cart }
import ../rules/linen { Item }
import ./geometry { Point, percent, polar }
import ./ring { Spot }

pub view Card(cart: Cart, spot: Spot, is_small: Bool, held_at: Point?, ...button) {
  // Each circuit adds a whole turn, so a card always glides on clockwise, even past the top.
  angle = spot.angle + 360.0 * F64(cart.circuits)
  home = polar(spot.angle, spot.radius)
  shown_at = held_at else home

  <button
    class="cart plain"
    class.suggested={plans.board.advice is :deliver(next) and next.cart == spot.cart}
    class.number-only={is_small}
    class.held={held_at is not none}
    id="cart-{spot.cart}"
    data-stage={cart.place.stage()}
    aria-label="Cart {spot.cart}, {desk.shown.name_of(cart.place)}, {cart.load.in_words()}"
    style.--angle="{angle}deg"
    style.--distance="{percent(spot.radius)}cqw"
    style.--pull-x="{percent(shown_at.x - home.x)}cqw"
    style.--pull-y="{percent(shown_at.y - home.y)}cqw"
    ...
  >
    <b>"{spot.cart}"</b>
    <span class="load">
      for item in Item.all { <span data-item={item}>"{cart.load.get(item)}"</span> }
    </span>
  </button>
}
