// Which dialog is open.
import widgets/toasts
import ./desk
import ./plans
import ./rules/books { Cart, CartNumber }
import ./rules/hospital { Change }
import ./rules/linen { Counts }
import ./rules/places { Place, WardId }
import ./saves
import ./words

// A count keeps its cart or the shelf as it was at the start, since another tab may change it.
pub type Popup =
  | handover(number: CartNumber, cart: Cart, to: Place, load: Counts?)
  | ward(WardId)
  | add_ward
  | edit_ward(WardId)
  | count_ward(WardId)
  | new_linen
  | write_off
  | count_shelf(Counts)
  | full_load
  | add_round_time
  | margin
  | backups
  | shortcuts

pub var current: Popup? = none

pub live why_outdated: Text? = match @current {
  some(:handover(number, cart, _, _)) if desk.shown.books.carts.get(number) != cart =>
    "That cart has already been moved."
  some(:count_shelf(shelf)) if desk.shown.books.shelf != shelf =>
    "The shelf has changed meanwhile, so count it again."
  some(:ward(id)) if not desk.shown.is_open(id) => words.explain(:no_such_ward)
  else => none
}

task close_when_outdated {
  restart on @why_outdated

  toasts.show(@why_outdated else return, kind: :warning)
  close()
}

pub fn open(wanted: Popup) { @current = wanted }

pub fn close() { @current = none }

pub fn finish(message: Str) {
  toasts.show(message, kind: :success, duration: 3s)
  close()
}

// Makes a change that needs no form.
pub fn make(change: Change, message: Str) {
  desk.apply(change) catch refusal { return toasts.show(words.explain(refusal), kind: :warning) }
  finish(message)
}

pub fn add_cart() {
  make(:add_cart, "Cart {desk.shown.books.next_number} is in the clean store.")
}

// A cart on a ward is counted first.
pub fn send_for_repair(number: CartNumber) {
  saves.catch_up()
  if desk.shown.books.place_of(number) is some(:ward(_)) {
    hand_over(number, :repair(:pickup))
  } else {
    make(:send_for_repair(number), "Cart {number} is in repair.")
  }
}

// The person is told where to take the cart, so that mustn't go by what a frozen tab last saw.
pub fn return_from_repair(number: CartNumber) {
  saves.catch_up()
  some(:repair(back_to)) = desk.shown.books.place_of(number)
    else return toasts.show(words.explain(:not_in_repair), kind: :warning)
  make(:return_from_repair(number), "Cart {number} {words.on_return(back_to)}.")
}

// Asks for a cart's count, or says why it can't go there. A planned `load` is filled in.
pub fn hand_over(number: CartNumber, to: Place, load: Counts? = none) {
  cart = desk.shown.books.carts.get(number) else return
  if cart.place.leads_to(to) {
    open(:handover(number, cart, to, load))
  } else if cart.place != to {
    toasts.show(words.explain(:out_of_turn(cart.place, to)), kind: :warning)
  }
}

// Starts a cart's next handover. A clean cart is offered to the ward that runs out first.
pub fn move_on(number: CartNumber) {
  match desk.shown.books.place_of(number) else return {
    :store => {
      first = plans.board.ranking.first() else return toasts.show("Add a ward to send it to.")
      hand_over(number, :ward(first.ward))
    }
    :ward(_) => hand_over(number, :pickup)
    :pickup => hand_over(number, :washing)
    :washing => hand_over(number, :store)
    :repair(_) => toasts.show(words.explain(:in_repair), kind: :warning)
  }
}
