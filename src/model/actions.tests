// What a random shift can do. Each action is drawn in proportion to its weight.
import random
import ./situations { ShiftKind }

pub table Action | weight: Size {
  report_missing | 2
  board          | 3
  seal           | 1
  replace_bus    | 1
  amend          | 3
  replace_family | 1
  correct_hotel  | 2
  pass_time      | 4
  read_out       | 1
  report_arrival | 13
  release        | 1
}

// What's done at the door about one family on the list.
pub table DoorAction | weight: Size {
  swap_for_next      | 2
  swap_for_nobody    | 1
  call_more          | 1
  swap_for_named     | 2
  leave_on           | 6
}

pub fn draw(edit rng: random.Rng, kind: ShiftKind) -> Action {
  allowed = Action.all.filter(action => action is not :release or kind.has_charters())
  lots = allowed.flat_map(action => List.filled(action.weight, action))
  lots[rng.below(lots.size)]
}

pub fn draw_at_door(edit rng: random.Rng) -> DoorAction {
  lots = DoorAction.all.flat_map(action => List.filled(action.weight, action))
  lots[rng.below(lots.size)]
}
