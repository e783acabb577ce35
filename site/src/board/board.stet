// The circular board.
import ../desk
import ../popup
import ./card { Card }
import ./geometry { board_size }
import ./hub { Hub }
import ./ring
import ./track { Track }

pub view Board() {
  live layout = ring.lay_out(desk.shown)

  <div class="board" id="board" style.--cell="{@layout.cell * 100.0 / board_size}cqw">
    <Track sectors={@layout.sectors}/>
    <Hub/>
    for spot in @layout.spots {
      cart = desk.shown.books.carts.get(spot.cart) else continue
      <Card cart={cart} spot={spot} on.click={popup.move_on(spot.cart)}/>
    }
  </div>
}
