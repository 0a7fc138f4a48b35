import ./desk { Desk }
import ./fixtures { three_couples }

const khan = "FAMILY khan lahore safwa 4; pk1 Amina Khan; pk2 Sa'id Khan +wheelchair; pk3 يوسف خان"

test "a family is found by its name or by a member's passport, in either case" {
  var desk = Desk([])
  expect desk.send(khan) == "OK KHAN of LAHORE for SAFWA (2 seats, 1 wheelchair, 4 bags)"
  expect desk.send("FIND Khan") == """
    OK KHAN of LAHORE for SAFWA (2 seats, 1 wheelchair, 4 bags): 0 of 3 through
      PK1 Amina Khan: expected
      PK2 Sa'id Khan +wheelchair: expected
      PK3 يوسف خان: expected
    """
  expect desk.send("who Pk3") == desk.send("FIND khan")
  expect desk.refusal("FIND shah") == "not_found"
  expect desk.refusal("WHO pk4") == "not_found"
}

test "a family needs a known hotel, a name of its own and passports of its own" {
  var desk = Desk([khan])
  expect desk.refusal("FAMILY shah lahore ritz 1; pk9 Ali") == "not_found"
  expect desk.refusal("FAMILY KHAN lahore safwa 1; pk9 Ali") == "exists"
  expect desk.send("FAMILY shah lahore safwa 1; pk9 Ali; PK1 Amina")
    == "ERR exists: PK1 is already in family KHAN"
  expect desk.refusal("FAMILY shah lahore safwa 1; pk9 Ali; PK9 Ali") == "usage"
}

test "two members with no semicolon between them aren't taken for one" {
  var desk = Desk(["FAMILY khan lahore safwa 2; PK1 Amina Khan; PK2 Said Khan"])
  refusal =
    "ERR usage: a person's name can't hold a digit or an Arabic semicolon. Put ; between members"
  members = each("PK3 Ali, PK4 Hawa", "PK3 Ali PK4 Hawa", "PK3 Ali\u{61b} Hawa")
  expect desk.send("FAMILY shah lahore safwa 2; {members}") == refusal
  expect desk.refusal("FIND shah") == "not_found"

  expect desk.send("AMEND khan lahore safwa 2; PK1 Amina Khan, PK2 Said Khan") == refusal
  expect desk.send("FIND khan").contains(": 0 of 2 through")

  expect desk.send("FAMILY shah lahore safwa 2; PK3 Shah, Ali")
    == "OK SHAH of LAHORE for SAFWA (1 seat, 0 wheelchairs, 2 bags)"
}

test "a first name isn't taken for a new passport" {
  var desk = Desk(three_couples)
  line = each(
    "FAMILY noor kano safwa 1; Amina Bello",
    "AMEND sari solo safwa 2; ID1 Dewi Sari; Agus Sari",
    "PASSPORT PK1 hawa",
    "PASSPORT PK9 hawa",
  )
  expect desk.send(line).starts_with("ERR usage: a passport must hold a digit from 0 to 9")
  expect desk.refusal("WHO hawa") == "not_found"
  desk.run(["FAMILY noor kano safwa 1; 7 Amina Bello"])
}

test "a pasted name loses its direction marks" {
  var desk = Desk([])
  desk.run(["FAMILY shah lahore safwa 2; PK3 \u{200f}علي\u{200e}"])
  expect desk.send("FIND shah").lines()[1] == "  PK3 علي: expected"
}

test "a pasted member loses the direction marks around its passport and its flag" {
  var desk = Desk([])
  expect desk.send("FAMILY noor kano safwa 1;\u{200f} NG2\u{200e} Noor +wheelchair\u{200f}")
    == "OK NOOR of KANO for SAFWA (0 seats, 1 wheelchair, 1 bag)"
  expect desk.send("FIND noor").lines()[1] == "  NG2 Noor +wheelchair: expected"
}

test "an invisible character can't stand for a name, or hide a mistyped flag" {
  var desk = Desk([])
  name = each("\u{a0}", "\u{200f}", "wheel\u{200e}chair")
  reply = desk.send("FAMILY shah lahore safwa 2; PK3 {name}")
  expect reply.starts_with("ERR usage") and reply == desk.send("FAMILY shah lahore safwa 2; PK3")
}

test "a family's wait begins when its last member is through" {
  var desk = Desk([khan])
  expect desk.send("ARRIVED pk1 pk3") == """
    OK noted
      KHAN of LAHORE for SAFWA (2 seats, 1 wheelchair, 4 bags): 2 of 3 through
    """
  desk.now += 20m
  desk.run(["ARRIVED pk2"])
  desk.now += 5m
  expect desk.send("READY khan").ends_with(": ready for 5 min")

  expect desk.send("MISSING pk1").ends_with(": 2 of 3 through")
  expect desk.send("ARRIVED pk1").ends_with(": ready for 0 min")
}

test "a report with one unknown passport changes nothing" {
  var desk = Desk([khan])
  expect desk.refusal("ARRIVED pk1 pk9") == "not_found"
  expect desk.send("FIND khan").contains(": 0 of 3 through")
}

test "a report that names somebody on a bus notes the rest, and checks nobody in" {
  var desk = Desk(three_couples)
  desk.run(["READY khan", "OPEN b1 4 0 9 ajyad", "BOARD b1"])
  desk.reconnect()
  expect desk.send("ARRIVED ID1 PK1") == """
    OK noted
      SARI of SOLO for SAFWA (2 seats, 0 wheelchairs, 2 bags): 1 of 2 through
      KHAN of LAHORE for SAFWA (2 seats, 0 wheelchairs, 2 bags): on B1, which is boarding
    """

  desk.run(["READY khan"])
  expect desk.refusal("ARRIVED ID2 PK1 PK9") == "not_found"
  expect desk.refusal("READY sari khan noor") == "not_found"
  expect desk.refusal("MISSING PK1") == "on_bus"
  expect desk.send("FIND sari").contains(": 1 of 2 through")
  expect not desk.send("SHOW b1").contains("[x]")
}

test "a report of somebody who has left renews nobody's 15 minutes" {
  var desk = Desk(three_couples)
  desk.run([
    "READY khan",
    "OPEN b1 2 0 9 ajyad",
    "BOARD b1",
    "CHECKIN PK1 PK2",
    "COUNT 2",
    "SEAL b1",
  ])
  desk.now += 14m
  expect desk.send(each("ARRIVED PK1 PK2 PK1", "READY khan khan")) == """
    OK noted
      KHAN of LAHORE for SAFWA (2 seats, 0 wheelchairs, 2 bags): on B1, which is sealed
    """

  expect desk.send("OPEN b2 4 1 9 aziziyah").contains("straggler SHAH")
  desk.now += 1m
  expect not desk.send("SHOW b2").contains("SHAH")
}

test "the queue is in the order of the first reports, even if the clock is set back" {
  var desk = Desk([
    khan,
    "FAMILY abdi lahore noor 1; so1 Abdi",
    "FAMILY zaid lahore safwa 2; jo1 Zaid",
    "FAMILY sari solo rawda 0; id1 Sari",
    "ARRIVED jo1 pk1",
  ])
  desk.now -= 1h
  desk.run(["READY abdi", "READY zaid"])
  expect desk.send("HALL ajyad") == """
    OK 3 families for AJYAD
      ZAID of LAHORE for SAFWA (1 seat, 0 wheelchairs, 2 bags): ready for 0 min
      ABDI of LAHORE for NOOR (1 seat, 0 wheelchairs, 1 bag): ready for 0 min
      KHAN of LAHORE for SAFWA (2 seats, 1 wheelchair, 4 bags): 1 of 3 through
    """
  expect desk.send("HALL") == """
    OK 4 families without a bus
      AJYAD: 2 ready (2 seats, 0 wheelchairs, 3 bags), 1 incomplete
      AZIZIYAH: 0 ready (0 seats, 0 wheelchairs, 0 bags), 1 incomplete
    """
  expect desk.refusal("HALL mina") == "not_found"
}

test "an amended family keeps its arrivals, and waits for any new member" {
  var desk = Desk([khan, "FAMILY abdi lahore noor 1; so1 Abdi", "ARRIVED pk1 pk2"])
  desk.now += 9m
  expect desk.send("AMEND khan lahore noor 2; pk1 Amina; pk2 Said") == """
    OK noted
      KHAN of LAHORE for NOOR (2 seats, 0 wheelchairs, 2 bags): ready for 9 min
      dropped PK3 يوسف خان: expected
    """
  expect desk.refusal("WHO pk3") == "not_found"

  expect desk.refusal("AMEND khan lahore noor 2; pk1 Amina; so1 Abdi") == "exists"
  expect desk.send("AMEND khan lahore noor 2; pk1 Amina; pk4 Hawa")
    .ends_with(": 1 of 2 through\n  dropped PK2 Said: through")
  expect desk.refusal("AMEND shah lahore noor 2; pk9 Ali") == "not_found"
}

test "an amendment names the members that it drops, as FIND last showed them" {
  var desk = Desk(three_couples)
  desk.run(["ARRIVED PK1", "READY shah"])
  expect desk.send("AMEND khan lahore safwa 2; PK1 Aminah Khan") == """
    OK noted
      KHAN of LAHORE for SAFWA (1 seat, 0 wheelchairs, 2 bags): ready for 0 min
      dropped PK2 Said Khan: expected
    """
  expect desk.send("AMEND shah lahore rawda 1; PK5 Omar Shah") == """
    OK noted
      SHAH of LAHORE for RAWDA (1 seat, 0 wheelchairs, 1 bag): 0 of 1 through
      dropped PK3 Ali Shah: through
      dropped PK4 Hawa Shah +wheelchair: through
    """
  expect desk.send("AMEND sari solo safwa 3; ID2 Agus Sari; ID1 Dewi Sary") == """
    OK noted
      SARI of SOLO for SAFWA (2 seats, 0 wheelchairs, 3 bags): 0 of 2 through
    """
}

type Person = amina | said | hawa | omar | ali
data Entry { person: Person, uses_wheelchair: Bool, is_through: Bool }
type Entries = List<Entry> where 1 <= it.size <= 6

// Sends FAMILY or AMEND, with each person once.
fn Desk.describe_khan(edit self, verb: Str, entries: Entries, surname: Str) -> Text {
  var line = "{verb} khan lahore safwa 2", typed = Set<Person>()
  for Entry { person, uses_wheelchair, .. } in entries {
    if not typed.add(person) { continue }
    line.add("; PK{Int(person)} {person.name} {surname}")
    if uses_wheelchair { line.add(" +wheelchair") }
  }

  @send(line)
}

test "however a family is amended, the reply ends with just those whom it has lost" (
  earlier: Entries,
  later: Entries,
) {
  var desk = Desk([])
  expect desk.describe_khan("FAMILY", earlier, "Kahn").starts_with("OK")
  for entry in earlier {
    if entry.is_through { desk.run(["ARRIVED PK{Int(entry.person)}"]) }
  }

  found = desk.send("FIND khan")
  reply = desk.describe_khan("AMEND", later, "Khan")
  var expected = "OK noted\n  {desk.send("FIND khan").lines()[0].trim_prefix("OK ")}"
  for line in found.lines()[1..] {
    if not later.any(entry => line.contains(" {entry.person.name} ")) {
      expected.add("\n  dropped {line.trim()}")
    }
  }

  expect reply == expected
}

test "a removed family frees its name and its passports" {
  var desk = Desk([khan, "REMOVE khan"])
  expect desk.refusal("REMOVE khan") == "not_found"
  desk.run([khan])
}

test "a number that has left is taken for good, so its real holder needs a prefix" {
  var desk = Desk(three_couples)
  desk.run(["READY khan", "OPEN b1 2 0 9 ajyad", "BOARD b1"])
  desk.run(["CHECKIN PK1 PK2", "COUNT 2", "SEAL b1"])
  expect desk.send("REMOVE khan") == "ERR on_bus: KHAN is on the list of B1"
  expect desk.send("FAMILY noor kano safwa 1; PK1 Noor Bello")
    == "ERR exists: PK1 is already in family KHAN"

  // The airlines' code for a wheelchair is only part of the name.
  expect desk.send("FAMILY noor kano safwa 1; NGPK1 Noor Bello WCHR")
    == "OK NOOR of KANO for SAFWA (1 seat, 0 wheelchairs, 1 bag)"
}

test "correcting a hotel says what it was, and how many families haven't left for it" {
  var desk = Desk(three_couples)
  desk.run(["READY khan", "OPEN b1 2 0 9 ajyad", "BOARD b1", "CHECKIN PK1 PK2", "COUNT 2"])
  expect desk.send("HOTEL safwa aziziyah 110") == """
    OK SAFWA is in AZIZIYAH, 110 km away
      changed from AJYAD, 96 km, for 2 families
    """
  expect desk.send("HOTEL safwa aziziyah 110") == "OK SAFWA is in AZIZIYAH, 110 km away"

  desk.run(["SEAL b1"])
  expect desk.send("HOTEL safwa aziziyah 111") == """
    OK SAFWA is in AZIZIYAH, 111 km away
      changed from AZIZIYAH, 110 km, for 1 family
    """

  desk.run(["REMOVE sari"])
  expect desk.send("HOTEL safwa mina 111").ends_with(" from AZIZIYAH, 111 km, for 0 families")
  expect desk.send("HOTEL ritz mina 111") == "OK RITZ is in MINA, 111 km away"
}

test "the desk takes 10,000 hotels, and can then still correct one" {
  var desk = Desk([])
  for i in 3..10_000 {
    set_hotel(edit desk.state, "H{i}", Hotel { district: "MINA", km: 1 })
  }

  expect desk.send("HOTEL extra arafat 1") == "ERR full: the desk already has 10000 hotels"
  expect desk.refusal("HALL arafat") == "not_found"
  desk.run(["HOTEL safwa arafat 1", "HALL arafat"])
}
