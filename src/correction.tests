import ./desk { Desk, families_in, three_couples }

fn couples_desk(lines: [Str]) -> Desk {
  var desk = Desk(three_couples)
  desk.run(lines)
  desk
}

test "commands take the new number, and the old one can go to somebody else" {
  var desk = couples_desk(["ARRIVED PK3"])
  expect desk.send("PASSPORT PK4 PK8") == """
    OK SHAH of LAHORE for RAWDA (1 seat, 1 wheelchair, 1 bag): 1 of 2 through
      PK3 Ali Shah: through
      PK8 Hawa Shah +wheelchair: expected
    """
  expect desk.refusal("ARRIVED PK4") == "not_found"
  expect desk.send("ARRIVED PK8").ends_with(": ready for 0 min")
  desk.run(["FAMILY noor kano safwa 1; PK4 Noor Bello"])
}

test "a correction needs two valid numbers, then a known one, and then an unused one" {
  var desk = couples_desk([])
  found = desk.send("WHO PK1")
  for rest in ["", "PK1", "PK9 PK-7", "PK-1 PK7", "PK1 PK7 PK8", "PK1 PK7;", "PK1 \u{200f}PK7"] {
    expect desk.refusal("PASSPORT {rest}") == "usage"
  }

  expect desk.refusal("PASSPORT PK1 {"7".repeat(21)}") == "usage"
  expect desk.refusal("PASSPORT PK9 PK2") == "not_found"
  expect desk.refusal("PASSPORT PK9 PK9") == "not_found"
  expect desk.send("PASSPORT PK1 PK2") == "ERR exists: PK2 is already in family KHAN"
  expect desk.send("PASSPORT PK1 id1") == "ERR exists: ID1 is already in family SARI"
  expect desk.send("PASSPORT PK1 pk1") == found
}

test "a corrected family stays set aside" {
  var desk = couples_desk(["READY khan sari", "OPEN b1 4 0 9 ajyad", "BOARD b1", "SWAP khan -"])
  desk.run(["CHECKIN ID1 ID2", "COUNT 2", "PASSPORT PK1 PK7"])
  expect families_in(desk.send("SHOW b1")) == "SARI"
  expect families_in(desk.send("OPEN b2 4 0 9 ajyad")) == "KHAN"
}

test "a corrected family stays held" {
  var desk = couples_desk(["READY khan sari", "CHARTER b1 4 0 9 lahore", "PASSPORT PK1 PK7"])
  expect families_in(desk.send("OPEN b2 4 0 9 ajyad")) == "SARI"
  expect families_in(desk.send("SHOW b1")) == "KHAN"
}

test "a correction renews nobody's 15 minutes" {
  var desk = couples_desk(["ARRIVED ID1"])
  desk.now += 14m
  desk.run(["PASSPORT ID1 ID7"])
  expect desk.send("OPEN b1 4 0 9 ajyad") == """
    OK B1 to AJYAD is open, with room for 4 seats, 0 wheelchairs, 9 bags
      straggler SARI of SOLO for SAFWA (2 seats, 0 wheelchairs, 2 bags): 1 of 2 through
    """
  desk.now += 1m
  expect desk.send("SHOW b1")
    == "OK B1 to AJYAD is open, with room for 4 seats, 0 wheelchairs, 9 bags"
}

test "two numbers are exchanged by way of a third, and an arrival stays with its person" {
  var desk = couples_desk(["ARRIVED PK1", "PASSPORT PK1 X1", "PASSPORT PK2 PK1"])
  expect desk.send("PASSPORT X1 PK2") == """
    OK KHAN of LAHORE for SAFWA (2 seats, 0 wheelchairs, 2 bags): 1 of 2 through
      PK2 Amina Khan: through
      PK1 Said Khan: expected
    """
}
