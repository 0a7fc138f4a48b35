// A console's boarding mode, which lasts from its BOARD until the bus's next head count agrees,
// whichever console makes that.
import ./commands
import ./names { Name }
import ./protocol { Change }
import ./reply { Refusal }
import ./state { State }

// A name alone doesn't say which boarding a console joined, since a counted bus can board again,
// and a new bus can take a canceled one's name.
pub type Boarding { pub readonly bus: Name, earlier_counts: Int }

pub fn Boarding.is_over(self, state: State) -> Bool { state.times_counted(@bus) > @earlier_counts }

// Makes a console's change, and returns the reply with the console's new mode.
pub fn apply(
  edit state: State,
  boarding: Boarding?,
  change: Change,
  now: Moment,
) -> (Text, Boarding?) {
  claim state.keeps_sealed_buses_of(old state)
  claim if succeeds { state.may_be_saved(old state) }

  // Another console's count may have been saved since this line was read.
  if boarding is some(joined) and joined.is_over(state) {
    fail Refusal(:mode, "a head count has just ended the boarding of {joined.bus}")
  }

  reply = commands.apply(edit state, change, now)
  :board(bus) = change else return (reply, boarding)
  (reply, Boarding { bus, earlier_counts: state.times_counted(bus) })
}
