// The rare situations that random shifts have to reach, if agreeing with the model is to mean much.

pub type Situation =
  | exchange
  | exchange_out_of_turn
  | all_set_aside
  | three_stops
  | shared_stop
  | corrected_stop
  | held_bus
  | full_bus
  | time_is_up
  | ready_family
  | straggler
  | straggler_of_quiet_group
  | quiet_group
  | set_aside_shown
  | too_big_shown
  | sealed_leaving_some
  | newcomer_with_passenger
  | newcomer_with_departed

pub type CharterSituation =
  | sealed_charter
  | refused_charter
  | outsider_named
  | charter_set_aside
  | no_room_on_charter
  | all_held
  | held_named
  | released_with_stranger
  | released_with_swap

pub type PassportSituation =
  | unknown
  | unchanged
  | taken
  | held
  | set_aside
  | boarding
  | counted
  | sealed
