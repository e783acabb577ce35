// Draws whichever dialog is open.
import ../popup
import ./handover { HandoverForm }

pub view OpenPopup() {
  current = popup.current else return

  match current {
    :handover(number, cart, to) => <HandoverForm number={number} cart={cart} destination={to}/>
  }
}
