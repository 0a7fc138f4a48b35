// The kinds of random shift, and the rare situations that each kind has to reach if agreeing with
// the model is to mean much.

pub type ShiftKind =
  | ordinary   // No bus is chartered, and no passport is corrected.
  | charters   // Some buses are chartered, and may be released.
  | passports  // There are charters too, and a passport is corrected after every step.

pub fn ShiftKind.has_charters(self) -> Bool { self is not :ordinary }

pub table Situation         | kind: ShiftKind {
  exchange                  | :ordinary
  exchange_out_of_turn      | :ordinary
  all_set_aside             | :ordinary
  three_stops               | :ordinary
  shared_stop               | :ordinary
  corrected_stop            | :ordinary
  held_bus                  | :ordinary
  full_bus                  | :ordinary
  time_is_up                | :ordinary
  ready_family              | :ordinary
  straggler                 | :ordinary
  straggler_of_quiet_group  | :ordinary
  quiet_group               | :ordinary
  set_aside_shown           | :ordinary
  too_big_shown             | :ordinary
  sealed_leaving_some       | :ordinary
  newcomer_with_passenger   | :ordinary
  newcomer_with_departed    | :ordinary
  sealed_charter            | :charters
  refused_charter           | :charters
  outsider_named            | :charters
  charter_set_aside         | :charters
  no_room_on_charter        | :charters
  all_held                  | :charters
  held_named                | :charters
  released_with_stranger    | :charters
  released_with_swap        | :charters
  unknown_passport          | :passports
  unchanged_passport        | :passports
  taken_passport            | :passports
  corrected_while_held      | :passports
  corrected_while_set_aside | :passports
  refused_while_boarding    | :passports
  corrected_while_counted   | :passports
  refused_once_sealed       | :passports
}
