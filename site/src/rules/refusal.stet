import ./linen { Counts }
import ./places { Place }

// Why a change wasn't made.
pub type Refusal =
  | no_such_cart
  | out_of_turn(from: Place, to: Place)
  | not_in_store
  | not_enough_linen(short_by: Counts)
  | unknown_linen(Counts)
