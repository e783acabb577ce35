import ./linen { Counts }
import ./places { Place }

// Why a change wasn't made.
pub type Refusal =
  | no_such_cart
  | out_of_turn(from: Place, to: Place)
  | not_in_store
  | in_repair
  | not_in_repair
  | count_needed
  | not_enough_linen(short_by: Counts)
  | unknown_linen(Counts)
  | more_unused_than_counted
  | no_such_ward
  | ward_has_carts
  | blank_name
  | name_taken
  | empty_full_load
  | count_too_large
  | round_time_taken
  | too_many_round_times
  | no_such_round_time
  | margin_out_of_range
