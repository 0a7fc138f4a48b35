// The commands that only read.
import ./names { Name }
import ./protocol { Query }
import ./state { State }
import ./views { family_text, listing, pilgrim_text }

pub fn answer(state: State, query: Query) -> Text {
  match query {
    :find_family(name) => find(state, name)
    :find_pilgrim(passport) => find(state, state.family_of(passport))
  }
}

fn find(state: State, name: Name) -> Text {
  family = state.waiting_family(name)
  listing("OK {family_text(family)}", family.members.map(pilgrim_text))
}
