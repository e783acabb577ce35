// Which dialog is open.
import widgets/toasts
import ./desk
import ./rules/books { Cart, CartNumber }
import ./rules/places { Place }
import ./words

// A handover keeps its cart as it was when the dialog opened, since another tab may move it.
pub type Popup = handover(number: CartNumber, cart: Cart, to: Place)

pub var current: Popup? = none

live is_outdated =
  @current is some(:handover(number, cart, _)) and desk.shown.books.carts.get(number) != cart

task close_when_outdated {
  run while @is_outdated

  toasts.show("That cart has already been moved.", kind: :warning)
  close()
}

pub fn open(wanted: Popup) { @current = wanted }

pub fn close() { @current = none }

pub fn finish(message: Str) {
  toasts.show(message, kind: :success, duration: 3s)
  close()
}

// Asks for a cart's count, or says why it can't go there.
pub fn hand_over(number: CartNumber, to: Place) {
  cart = desk.shown.books.carts.get(number) else return
  if cart.place.leads_to(to) {
    open(:handover(number, cart, to))
  } else if cart.place != to {
    toasts.show(words.explain(:out_of_turn(cart.place, to)), kind: :warning)
  }
}

// Starts a cart's next handover. A clean cart is offered to the ward that runs out first.
pub fn move_on(number: CartNumber) {
  match desk.shown.books.place_of(number) else return {
    :store => {
      first = desk.plan.ranking.first() else return toasts.show("Add a ward to send it to.")
      hand_over(number, :ward(first.ward))
    }
    :ward(_) => hand_over(number, :pickup)
    :pickup => hand_over(number, :washing)
    :washing => hand_over(number, :store)
  }
}
