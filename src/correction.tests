import ./desk { Desk, families_in }
import ./fixtures { three_couples }

test "commands take the new number, and the old one can go to somebody else" {
  var desk = Desk(three_couples, ["ARRIVED PK3"])
  expect desk.send("PASSPORT PK4 PK8") == """
    OK SHAH of LAHORE for RAWDA (1 seat, 1 wheelchair, 1 bag): 1 of 2 through
      PK3 Ali Shah: through
      PK8 Hawa Shah +wheelchair: expected
    """
  expect desk.refusal("ARRIVED PK4") == "not_found"
  expect desk.send("ARRIVED PK8").ends_with(": ready for 0 min")
  desk.run(["FAMILY noor kano safwa 1; PK4 Noor Bello"])
}

test "a correction needs two valid numbers, then a known one, and then an unused one" {
  var desk = Desk(three_couples)
  found = desk.send("WHO PK1")
  for rest in ["", "PK1", "PK9 PK-7", "PK-1 PK7", "PK1 PK7 PK8", "PK1 PK7;", "PK1 \u{200f}PK7"] {
    expect desk.refusal("PASSPORT {rest}") == "usage"
  }

  expect desk.refusal("PASSPORT PK1 {"7".repeat(21)}") == "usage"
  expect desk.refusal("PASSPORT PK9 PK2") == "not_found"
  expect desk.refusal("PASSPORT PK9 PK9") == "not_found"
  expect desk.send("PASSPORT PK1 PK2") == "ERR exists: PK2 is already in family KHAN"
  expect desk.send("PASSPORT PK1 id1") == "ERR exists: ID1 is already in family SARI"
  expect desk.send("PASSPORT PK1 pk1") == found
}

test "a corrected family stays set aside" {
  var desk =
    Desk(three_couples, ["READY khan sari", "OPEN b1 4 0 9 ajyad", "BOARD b1", "SWAP khan -"])
  desk.run(["CHECKIN ID1 ID2", "COUNT 2", "PASSPORT PK1 PK7"])
  expect families_in(desk.send("SHOW b1")) == "SARI"
  expect families_in(desk.send("OPEN b2 4 0 9 ajyad")) == "KHAN"
}

test "a corrected family stays held" {
  var desk = Desk(three_couples, ["READY khan sari", "CHARTER b1 4 0 9 lahore", "PASSPORT PK1 PK7"])
  expect families_in(desk.send("OPEN b2 4 0 9 ajyad")) == "SARI"
  expect families_in(desk.send("SHOW b1")) == "KHAN"
}

test "a correction renews nobody's 15 minutes" {
  var desk = Desk(three_couples, ["ARRIVED ID1"])
  desk.now += 14m
  desk.run(["PASSPORT ID1 ID7"])
  expect desk.send("OPEN b1 4 0 9 ajyad") == """
    OK B1 to AJYAD is open, with room for 4 seats, 0 wheelchairs, 9 bags
      straggler SARI of SOLO for SAFWA (2 seats, 0 wheelchairs, 2 bags): 1 of 2 through
    """
  desk.now += 1m
  expect desk.send("SHOW b1")
    == "OK B1 to AJYAD is open, with room for 4 seats, 0 wheelchairs, 9 bags"
}

test "two numbers are exchanged by way of a third, and an arrival stays with its person" {
  var desk = Desk(three_couples, ["ARRIVED PK1", "PASSPORT PK1 X1", "PASSPORT PK2 PK1"])
  expect desk.send("PASSPORT X1 PK2") == """
    OK KHAN of LAHORE for SAFWA (2 seats, 0 wheelchairs, 2 bags): 1 of 2 through
      PK2 Amina Khan: through
      PK1 Said Khan: expected
    """
}

// KHAN is counted on a half-full B1, with SARI as a straggler.
const khan_counted: List<Str> = three_couples
  + ["READY khan", "ARRIVED ID1", "OPEN b1 4 0 9 ajyad", "BOARD b1", "CHECKIN PK1 PK2", "COUNT 2"]

test "a counted bus keeps its check-ins, its head count and its time waited" {
  var desk = Desk(khan_counted)
  desk.now += 10m
  expect desk.send("PASSPORT PK1 PK7") == """
    OK KHAN of LAHORE for SAFWA (2 seats, 0 wheelchairs, 2 bags): on B1, which is counted
      [x] PK7 Amina Khan
      [x] PK2 Said Khan
    """
  reply = desk.send("SEAL b1")
  expect reply.starts_with("WAIT") and reply.ends_with("advice: wait up to 20 min for stragglers")
  expect desk.send("SEAL b1 NOW").contains("\n      PK7 Amina Khan\n      PK2 Said Khan\n")
}

test "whoever is given a passenger's old number doesn't get their check-in" {
  var desk = Desk(khan_counted, ["PASSPORT PK1 PK7", "PASSPORT ID2 PK1", "READY sari", "BOARD b1"])
  expect desk.send("COUNT 4") == "ERR count: not checked in: ID1 PK1"
  expect desk.refusal("CHECKIN ID2") == "not_listed"
  desk.run(["CHECKIN ID1 PK1", "COUNT 4"])
}

test "a family that was corrected on a bus goes back to its place in line" {
  var desk = Desk(khan_counted, ["READY sari", "PASSPORT PK1 PK7", "CANCEL b1"])
  expect families_in(desk.send("OPEN b2 4 0 9 ajyad")) == "KHAN SARI"
  expect desk.send("WHO PK7").lines()[1] == "  PK7 Amina Khan: through"
}

test "a sealed or a boarding bus takes no correction, and that's the last thing checked" {
  (line, stage) = each(("SEAL b1 NOW", "sealed"), ("BOARD b1", "boarding"))
  var desk = Desk(khan_counted, [line])
  desk.reconnect()
  list = desk.send("SHOW b1")
  expect desk.send("PASSPORT PK1 PK7") == "ERR stage: B1 is {stage}"
  expect desk.refusal("WHO PK7") == "not_found"

  expect desk.send("PASSPORT PK1 ID1") == "ERR exists: ID1 is already in family SARI"
  expect desk.send("PASSPORT ID1 PK1") == "ERR exists: PK1 is already in family KHAN"
  expect desk.send("PASSPORT PK1 PK1") == desk.send("FIND khan")
  expect desk.send("SHOW b1") == list
}

test "a console in boarding mode corrects nobody, but another can correct those in the hall" {
  var desk = Desk(khan_counted, ["BOARD b1"])
  for rest in ["PK1 PK7", "PK1 PK1", "ID1 ID7"] { expect desk.refusal("PASSPORT {rest}") == "mode" }
  desk.reconnect()
  desk.run(["PASSPORT ID1 ID7"])
}
