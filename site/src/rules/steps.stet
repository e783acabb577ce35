// What has happened on one ward, in the order that it was entered.
import ./books { CartNumber }
import ./hospital { Hospital }
import ./linen { Counts }
import ./places { WardId }

pub data Visitor { cart: CartNumber, since: Moment, load: Counts }

pub type Step =
  | delivered(cart: CartNumber, load: Counts)
  | collected(leaving: Visitor, unused: Counts, staying: List<Visitor>)
  | counted(clean: Counts, present: List<Visitor>)

// This works back from the carts that are on the ward now, so a cart still counts if its delivery
// has dropped out of the journal.
pub fn steps_on(hospital: Hospital, ward: WardId) -> List<(Moment, Step)> {
  var steps = List<(Moment, Step)>()
  var present = hospital.carts_at(:ward(ward)).map(number => {
    cart = hospital.books.carts[number]
    Visitor { cart: number, since: cart.since, load: cart.load }
  })

  for entry in reverse hospital.journal.entries {
    match entry.event {
      :ward_counted(id, clean) if id == ward => steps.push((entry.at, :counted(clean, present)))
      :moved(move) if move.to == :ward(ward) => {
        steps.push((entry.at, :delivered(move.cart, move.counted)))
        present.retain(visitor => visitor.cart != move.cart)
      }
      :moved(move) if move.from == :ward(ward) => {
        leaving = Visitor { cart: move.cart, since: move.since, load: move.expected }
        steps.push((entry.at, :collected(leaving, move.unused, present)))
        present.push(leaving)
      }
      else => {}
    }
  }

  for visitor in reverse present.sorted_by(visitor => visitor.since) {
    steps.push((visitor.since, :delivered(visitor.cart, visitor.load)))
  }

  steps.reversed()
}

// The carts on a ward, oldest first. This goes by the journal's order, since several can have the
// same time.
pub fn carts_on(hospital: Hospital, ward: WardId) -> List<CartNumber> {
  hospital.carts_at(:ward(ward))
    .map(cart => (latest_move(hospital, cart) else -1, cart))
    .sorted_by(((position, _)) => position)
    .map(((_, cart)) => cart)
}

fn latest_move(hospital: Hospital, cart: CartNumber) -> Int? {
  hospital.journal.entries.find_last_where(
    entry => entry.event is :moved(move) and move.cart == cart
  )
}
