// A desk for tests, which handles lines as talk.stet does, with no network or disk.
import server/saved_state
import ./fixtures { hotels }
import ./mode { Boarding }
import ./protocol { Change }
import ./queries
import ./state { State }

pub data Desk { state: State = State {}, now: Moment = Moment.epoch(), boarding: Boarding? = none }

// Starts with the three hotels, and then runs a fixture's lines and the test's own.
pub fn Desk.new(fixture: [Str], lines: [Str] = []) -> Desk {
  var desk = Desk {}
  desk.run(hotels)
  desk.run(fixture)
  desk.run(lines)
  desk
}

// Returns the names of the families that a bus's sheet shows, in order.
pub fn families_in(sheet: Str) -> Text {
  var names = List<Text>()
  for line in sheet.lines() {
    if line.words().list() is ["proposed" | "family", name, ..] { names.push(name) }
  }

  names.join(" ")
}

pub fn advice_in(reply: Str) -> Text? { try reply.cut_text("\n  advice: ").1 }

pub fn Desk.run(edit self, lines: [Str]) {
  for line in lines { expect @send(line).starts_with("OK") }
}

pub fn Desk.send(edit self, line: Str) -> Text {
  @respond(line) catch refusal { refusal.reply() }
}

// Returns the word that says why a line was refused, or the whole reply if it wasn't.
pub fn Desk.refusal(edit self, line: Str) -> Text {
  reply = @send(line)
  rest = reply.strip_prefix("ERR ") else return reply
  rest.cut(':').0
}

// Carries on as a new console.
pub fn Desk.reconnect(edit self) { @boarding = none }

fn Desk.respond(edit self, line: Str) -> Text {
  if @boarding is some(joined) and joined.is_over(@state) { @boarding = none }
  match protocol.parse(line, @boarding?.bus) {
    :query(query) => queries.answer(@state, query, @now)
    :change(change) => {
      var draft = copy @state, tx = saved_state.fake_tx("", @now)
      (reply, boarding) = mode.apply(edit draft, @boarding, change, @now)
      saved_state.run_rules(@state, draft, edit tx)
      expect tx.broken_rule is none
      expect_nobody_lost(@state, draft, change, reply)
      @state = draft
      @boarding = boarding
      reply
    }
    else => panic("only a real console takes that")
  }
}

// Whatever the command, the desk forgets a waiting pilgrim only if it's told to, or names them.
fn expect_nobody_lost(before: State, after: State, change: Change, reply: Str) {
  _ = after.hall.all_changes(before.hall, (name, was, _) => {
    family = was else return true
    if change == :remove(name) { return true }
    for member in family.members {
      if change is :correct_passport(wrong, _) and wrong == member.passport { continue }
      if after.find_family_of(member.passport) is none {
        expect reply.contains(" {member.passport} {member.name}")
      }
    }

    true
  })
}
