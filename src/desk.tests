// A desk for tests, which handles lines as talk.stet does, with no network or disk.
import server/saved_state
import ./mode { Boarding }
import ./protocol { Change }
import ./queries
import ./state { State }

pub data Desk { state: State = State {}, now: Moment = Moment.epoch(), boarding: Boarding? = none }

// Starts with two hotels in AJYAD and one in AZIZIYAH, and then runs `lines`.
pub fn Desk.new(lines: [Str]) -> Desk {
  var desk = Desk {}
  desk.run(["HOTEL safwa ajyad 96", "HOTEL noor ajyad 94", "HOTEL rawda aziziyah 103"])
  desk.run(lines)
  desk
}

// Starts with five families that became ready in the order given, and BELLO, which is half through.
pub fn busy_desk(lines: [Str]) -> Desk {
  var desk = Desk([
    "FAMILY shah lahore noor 2; pk3 Ali Shah; pk4 Hawa Shah",
    "FAMILY abdi berbera noor 2; so1 Omar Abdi; so2 Sahra Abdi",
    "FAMILY zaid amman safwa 2; jo1 Zaid Nasser; jo2 Lina Nasser",
    "FAMILY khan lahore safwa 3; pk1 Amina Khan; pk2 Said Khan +wheelchair",
    "FAMILY sari solo rawda 1; id1 Dewi Sari",
    "FAMILY bello kano safwa 2; ng1 Musa Bello; ng2 Aisha Bello",
    "READY shah abdi zaid khan sari",
    "ARRIVED ng1",
  ])
  desk.run(lines)
  desk
}

// These leave KHAN and SARI bound for two hotels in AJYAD, with nobody through.
pub const khan_and_sari: List<Str> = [
  "HOTEL safwa ajyad 96",
  "HOTEL rawda ajyad 103",
  "FAMILY khan lahore safwa 2; PK1 Amina Khan; PK2 Said Khan",
  "FAMILY sari solo rawda 2; ID1 Dewi Sari; ID2 Agus Sari",
]

// These leave B1 counted and half full with SHAH. KHAN was swapped off it, and SARI isn't through.
pub const khan_swapped_off: List<Str> = [
  "HOTEL safwa ajyad 96",
  "FAMILY khan lahore safwa 2; PK1 Amina Khan; PK2 Said Khan",
  "FAMILY shah lahore safwa 2; PK3 Ali Shah; PK4 Hawa Shah",
  "FAMILY sari solo safwa 2; ID1 Dewi Sari; ID2 Agus Sari",
  "READY khan shah",
  "OPEN b1 4 0 9 ajyad",
  "BOARD b1",
  "SWAP khan -",
  "CHECKIN PK3 PK4",
  "COUNT 2",
]

// These leave four families of three tour groups, with nobody through. SHAH alone is for AZIZIYAH.
pub const three_groups: List<Str> = [
  "HOTEL safwa ajyad 96",
  "HOTEL rawda aziziyah 103",
  "FAMILY khan lahore safwa 2; PK1 Amina Khan; PK2 Said Khan",
  "FAMILY shah lahore rawda 1; PK3 Ali Shah",
  "FAMILY sari solo safwa 2; ID1 Dewi Sari; ID2 Agus Sari",
  "FAMILY musa kano safwa 1; NG1 Bello Musa",
]

// These leave three families of two, with nobody through. SHAH alone is for AZIZIYAH.
pub const three_couples: List<Str> = [
  "HOTEL safwa ajyad 96",
  "HOTEL rawda aziziyah 103",
  "FAMILY khan lahore safwa 2; PK1 Amina Khan; PK2 Said Khan",
  "FAMILY shah lahore rawda 1; PK3 Ali Shah; PK4 Hawa Shah +wheelchair",
  "FAMILY sari solo safwa 2; ID1 Dewi Sari; ID2 Agus Sari",
]

// Returns the names of the families that a bus's sheet shows, in order.
pub fn families_in(sheet: Str) -> Text {
  var names = List<Text>()
  for line in sheet.lines() {
    if line.words().list() is ["proposed" | "family", name, ..] { names.push(name) }
  }

  names.join(" ")
}

pub fn advice_in(reply: Str) -> Text? { try reply.cut_text("\n  advice: ").1 }

pub fn Desk.run(edit self, lines: [Str]) {
  for line in lines { expect @send(line).starts_with("OK") }
}

pub fn Desk.send(edit self, line: Str) -> Text {
  @respond(line) catch refusal { refusal.reply() }
}

// Returns the word that says why a line was refused, or the whole reply if it wasn't.
pub fn Desk.refusal(edit self, line: Str) -> Text {
  reply = @send(line)
  rest = reply.strip_prefix("ERR ") else return reply
  rest.cut(':').0
}

// Carries on as a new console.
pub fn Desk.reconnect(edit self) { @boarding = none }

fn Desk.respond(edit self, line: Str) -> Text {
  if @boarding is some(joined) and joined.is_over(@state) { @boarding = none }
  match protocol.parse(line, @boarding?.bus) {
    :query(query) => queries.answer(@state, query, @now)
    :change(change) => {
      var draft = copy @state, tx = saved_state.fake_tx("", @now)
      (reply, boarding) = mode.apply(edit draft, @boarding, change, @now)
      saved_state.run_rules(@state, draft, edit tx)
      expect tx.broken_rule is none
      expect_nobody_lost(@state, draft, change, reply)
      @state = draft
      @boarding = boarding
      reply
    }
    else => panic("only a real console takes that")
  }
}

// Whatever the command, the desk forgets a waiting pilgrim only if it's told to, or names them.
fn expect_nobody_lost(before: State, after: State, change: Change, reply: Str) {
  _ = after.hall.all_changes(before.hall, (name, was, _) => {
    family = was else return true
    if change == :remove(name) { return true }
    for member in family.members {
      if change is :correct_passport(wrong, _) and wrong == member.passport { continue }
      if after.find_family_of(member.passport) is none {
        expect reply.contains(" {member.passport} {member.name}")
      }
    }

    true
  })
}
