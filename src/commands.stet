// Carries out a request on the State, and words its reply. Nothing here waits.
import ./correction
import ./dispatch
import ./fairness
import ./family { Pilgrim }
import ./hall
import ./hotel { Hotel }
import ./names { Name }
import ./prospects { Prospects }
import ./protocol { Change, Verb }
import ./queries
import ./sheets { departure_lines, heading, prospect_lines, sheet }
import ./state { State }
import ./views { arrival_text, family_text, listing }

// `state` is a draft that's discarded if the change is refused, so no edit has to be undone.
pub fn apply(edit state: State, change: Change, now: Moment) -> Text {
  claim state.keeps_sealed_buses_of(old state)
  claim if succeeds {
    match change {
      :correct_passport(wrong, right) => state.may_correct(old state, wrong, right)
      else => state.may_follow(old state)
    }
  }

  // BOARD calls the next in line until the bus is full, and so does a SWAP that names nobody.
  claim if succeeds and (old state).files_by_name() {
    match change {
      :board(name) =>
        (old state).is_boarding(name) or fairness.fills_in_turn(old state, state, name)
      :swap(name, _, :next_in_line) => fairness.fills_in_turn(old state, state, name)
      else => true
    }
  }

  // AMEND never drops a pilgrim without naming them.
  claim if succeeds
      and change is :amend(family)
      and (old state).hall.row(family.name) is some(was) {
    state.hall.row(family.name) is some(amended) and every member in was.members {
      amended.has_passport(member.passport) or result.contains(dropped_line(member))
    }
  }

  // A repeated report is accepted, and changes nothing.
  claim if (old state).has_everyone_once() and is_repeated_report(old state, change) {
    succeeds and identical(state, old state)
  }

  match change {
    :set_hotel(name, hotel) => set_hotel(edit state, name, hotel)
    :register(family) => {
      // allow(slow-guard): checking that nobody is through looks at 60 members at most
      hall.register(edit state, family)
      "OK {family_text(family.summary())}"
    }
    :amend(family) => {
      // allow(slow-guard): checking that nobody is through looks at 60 members at most
      dropped = hall.amend(edit state, family)
      listing(noted(state, [family.name], now), dropped.map(member => dropped_line(member)))
    }
    :correct_passport(wrong, right) => {
      correction.correct_passport(edit state, wrong, right)
      queries.answer(state, :find_pilgrim(right), now)
    }
    :remove(name) => {
      hall.remove(edit state, name)
      "OK {name} is removed"
    }
    :arrived(passports) => {
      names = hall.report_arrivals(edit state, passports, now)
      noted(state, names, now)
    }
    :ready(names) => {
      hall.report_families(edit state, names, now)
      noted(state, names, now)
    }
    :missing(passport) => {
      name = hall.report_missing(edit state, passport)
      noted(state, [name], now)
    }
    :open(bus) => {
      dispatch.open(edit state, bus)
      sheet(state, bus, now)
    }
    :release(name, districts) => {
      dispatch.release(edit state, name, districts)
      sheet(state, state.bus(name), now)
    }
    :cancel(name) => {
      dispatch.cancel(edit state, name)
      "OK {name} is canceled"
    }
    :board(name) => {
      dispatch.board(edit state, name)
      sheet(state, state.bus(name), now)
    }
    :check_in(name, passports) => {
      dispatch.check_in(edit state, name, passports)
      bus = state.bus(name)
      "OK {bus.listed_count() - bus.absent().size} of {bus.listed_count()} checked in"
    }
    :swap(name, off, on) => {
      dispatch.swap(edit state, name, off, on)
      sheet(state, state.bus(name), now)
    }
    :count(name, heads) => {
      dispatch.count_heads(edit state, name, heads, now)
      bus = state.bus(name)
      listing("OK {heading(bus)}", prospect_lines(Prospects(state, bus, now), now))
    }
    :seal(name, overrules_advice) => seal(edit state, name, overrules_advice, now)
  }
}

spec fn is_repeated_report(state: State, change: Change) -> Bool {
  match change {
    :arrived(passports) => every passport in passports { state.is_pilgrim_through(passport) }
    :ready(names) => every name in names { state.is_family_through(name) }
    else => false
  }
}

// A correction's reply says what the hotel was, since it may be another hotel with the same name.
fn set_hotel(edit state: State, name: Name, hotel: Hotel) -> Text {
  earlier = state.hotels.get(name)
  hall.set_hotel(edit state, name, hotel)
  status = "OK {name} is in {hotel.district}, {hotel.km} km away"
  was = earlier else return status
  if was == hotel { return status }

  guests = state.guest_count(name).with_noun("family", "families")
  listing(status, ["changed from {was.district}, {was.km} km, for {guests}"])
}

// A bus that waits gets no passenger list, so that only final lists are ever handed out.
fn seal(edit state: State, name: Name, overrules_advice: Bool, now: Moment) -> Text {
  prospects = Prospects(state, state.bus(name), now)
  if prospects.should_wait() and not overrules_advice {
    lines = prospect_lines(prospects, now)
    return listing("WAIT {name} isn't sealed. To seal it anyway, say SEAL {name} NOW", lines)
  }

  dispatch.seal(edit state, name, now)
  listing(sheet(state, state.bus(name), now), departure_lines(prospects, now))
}

fn dropped_line(member: Pilgrim) -> Text { "dropped {arrival_text(member)}" }

// Says how each of these families now stands.
fn noted(state: State, names: [Name], now: Moment) -> Text {
  claim if every name in names { state.has_family(name) } { succeeds }

  listing("OK noted", Set.of(names).map(name => queries.family_line(state, name, now)))
}

pub fn help() -> Text {
  var text = "OK commands"
  for verb in Verb.all { text.add("\n  {verb.usage}\n      {verb.purpose}") }
  text
}
