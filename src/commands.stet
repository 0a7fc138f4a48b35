// Carries out a request on the State, and words its reply. Nothing here waits.
import ./hall
import ./protocol { Change, Verb }
import ./state { State }
import ./views { family_text }

// `state` is a draft that's discarded if the change is refused, so no edit has to be undone.
pub fn apply(edit state: State, change: Change) -> Text {
  match change {
    :set_hotel(name, hotel) => {
      hall.set_hotel(edit state, name, hotel)
      "OK {name} is in {hotel.district}, {hotel.km} km away"
    }
    :register(family) => {
      hall.register(edit state, family)
      "OK {family_text(family)}"
    }
  }
}

pub fn help() -> Text {
  var text = "OK commands"
  for verb in Verb.all { text.add("\n  {verb.usage}\n      {verb.purpose}") }
  text
}
