// The circular board, and dragging carts round it.
import browser
import page
import extra/sortable/dragging
import ../desk
import ../popup
import ../rules/books { CartNumber }
import ./card { Card }
import ./geometry { Point, board_size, percent }
import ./hub { Hub }
import ./ring
import ./track { Aim, Track }

// In a smaller cell, a card only has room for its number.
const roomy_cell = 80.0

data Held { cart: CartNumber, at: Point }

pub view Board() {
  var held: Held? = none
  live layout = ring.lay_out(desk.shown)
  live drag = dragging.drag<CartNumber>(
    on.lift: lift(value),
    on.follow: follow(),
    on.drop: drop(),
    on.cancel: @held = none,
  )

  fn lift(cart: CartNumber) {
    board = document.get_element_by_id("board")?.as<HTMLElement>() else return
    @drag.capture_in(board)
    @held = Held { cart, at: on_board(@drag.pointer) }
  }

  fn follow() {
    if @held is some(held) { @held = Held { ..held, at: on_board(@drag.pointer) } }
  }

  // A drop changes nothing by itself. The cart moves once it has been counted.
  fn drop() {
    dropped = @held.take() else return
    if @layout.place_at(dropped.at) is some(place) { popup.hand_over(dropped.cart, place) }
  }

  task give_up_at_escape {
    run while @held is not none

    await Window.wait_for_key("Escape")
    @drag.stop()
    @held = none
  }

  fn aim() -> Aim? {
    Held { cart, at } = try @held
    Aim { from: try desk.shown.books.place_of(cart), over: @layout.place_at(at) }
  }

  <div
    class="board"
    id="board"
    class.dragging={@held is not none}
    style.--cell="{percent(@layout.cell)}cqw"
  >
    <Track sectors={@layout.sectors} aim={aim()}/>
    <Hub/>
    for spot in @layout.spots {
      cart = desk.shown.books.carts.get(spot.cart) else continue
      <Card
        cart={cart}
        spot={spot}
        is_small={@layout.cell < roomy_cell}
        held_at={if @held is some(held) and held.cart == spot.cart { held.at } else { none }}
        on.pointerdown={@drag.begin(spot.cart, event.handle, on_handle: true)}
        on.click={popup.move_on(spot.cart)}
      />
    }
  </div>
}

fn on_board(pointer: dragging.Point) -> Point {
  box = page.rect("#board") else panic("a cart is only dragged on a board")
  Point {
    x: ((pointer.x - box.x) / box.width - 0.5) * board_size,
    y: ((pointer.y - box.y) / box.height - 0.5) * board_size,
  }
}
