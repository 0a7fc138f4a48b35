// What a bus says of the ready families that it leaves behind.
import ./desk { Desk }
import ./fixtures { three_couples }

const no_room_for_shah =
  "  no room for SHAH of LAHORE for RAWDA (1 seat, 1 wheelchair, 1 bag): ready for 0 min"

test "from CHARTER to SEAL, a coach shows the family that it has no room for" {
  var desk = Desk(three_couples, ["READY khan shah"])
  expect desk.send("CHARTER c 9 0 9 lahore").ends_with("\n{no_room_for_shah}")
  expect desk.send("BOARD c").ends_with("\n{no_room_for_shah}")
  desk.run(["CHECKIN PK1 PK2"])

  ending = "\n{no_room_for_shah}\n  advice: go, since nobody who would fit is on the way"
  expect desk.send("COUNT 2").ends_with(ending)
  sealed = desk.send("SEAL c")
  list = desk.send("SHOW c")
  expect sealed == list + ending
  expect list.starts_with("OK C was sealed") and list.ends_with(" PK2 Said Khan")
}

test "a bus shows a family that it has set aside, until that's a straggler" {
  var desk =
    Desk(three_couples, ["READY khan sari", "OPEN b1 4 0 9 ajyad", "BOARD b1", "SWAP khan -"])
  desk.run(["CHECKIN ID1 ID2", "COUNT 2", "AMEND khan lahore safwa 1; PK1 Amina Khan"])
  expect desk.send("SHOW b1").lines().last_items(2) == [
    "  set aside KHAN of LAHORE for SAFWA (1 seat, 0 wheelchairs, 1 bag): ready for 0 min",
    "  advice: go, since nobody who would fit is on the way",
  ]

  desk.run(["MISSING PK1"])
  sheet = desk.send("SHOW b1")
  expect sheet.contains("\n  straggler KHAN ") and not sheet.contains("set aside")
}

test "an ordinary bus shows only who would never fit, and a chartered one all whom it leaves" {
  var desk = Desk(three_couples, ["READY shah khan sari"])
  expect desk.send("OPEN b1 2 0 9 ajyad aziziyah") == """
    OK B1 to AJYAD, AZIZIYAH is open, with room for 2 seats, 0 wheelchairs, 9 bags
      proposed KHAN of LAHORE for SAFWA (2 seats, 0 wheelchairs, 2 bags): ready for 0 min
      no room for SHAH of LAHORE for RAWDA (1 seat, 1 wheelchair, 1 bag): ready for 0 min
    """
  expect desk.send("CHARTER c 2 0 9 solo lahore") == """
    OK C for SOLO, LAHORE is open, with room for 2 seats, 0 wheelchairs, 9 bags
      proposed SARI of SOLO for SAFWA (2 seats, 0 wheelchairs, 2 bags): ready for 0 min
      no room for SHAH of LAHORE for RAWDA (1 seat, 1 wheelchair, 1 bag): ready for 0 min
      no room for KHAN of LAHORE for SAFWA (2 seats, 0 wheelchairs, 2 bags): ready for 0 min
    """
  expect desk.send("SHOW b1")
    == "OK B1 to AJYAD, AZIZIYAH is open, with room for 2 seats, 0 wheelchairs, 9 bags"
}

test "those left behind make one list after the stragglers, by their wait, which is cut at 10" {
  var desk = Desk(three_couples, ["READY shah khan", "CHARTER c 2 0 9 lahore solo", "BOARD c"])
  desk.run(["SWAP khan -"])
  desk.reconnect()
  extras = each(8, 9)
  for i in reverse 0..extras {
    desk.now -= 1m
    desk.run(["FAMILY f{i} solo safwa 10; X{i} Ali", "READY f{i}"])
  }

  lines = desk.send("SHOW c").lines().map(line => Text(line))
  expect lines[1].starts_with("  straggler SARI ") and lines[2] == no_room_for_shah
  expect lines[3].starts_with("  set aside KHAN ")
  for i in 0..8 {
    expect lines[4 + i].starts_with("  no room for F{extras - 1 - i} ")
  }

  expect lines[12..].join("\n") == if extras == 9 { "  and 1 more" } else { "" }
}

test "the SEAL that seals a bus doesn't name a family that it still proposed" {
  var desk = Desk(three_couples, ["READY khan", "CHARTER c 9 1 9 lahore", "BOARD c"])
  desk.run(["CHECKIN PK1 PK2", "COUNT 2", "READY shah"])
  reply = desk.send("SEAL c")
  expect reply.starts_with("WAIT") and reply.contains("\n  proposed SHAH ")

  sealed = desk.send("SEAL c NOW")
  expect sealed.starts_with("OK C was sealed") and not sealed.contains("SHAH")
  expect sealed.ends_with("\n  advice: wait, and BOARD again for the proposed families")
  expect desk.send("OPEN b2 2 1 9 aziziyah").contains("\n  proposed SHAH ")
}

test "once a family's group is held, an ordinary bus no longer says that it set it aside" {
  var desk = Desk(three_couples, ["READY khan sari", "OPEN b1 4 0 9 ajyad", "BOARD b1"])
  desk.run(["SWAP khan -", "SWAP sari -", "COUNT 0", "CHARTER c 2 0 9 lahore"])
  sheet = desk.send("SHOW b1")
  expect sheet.contains("\n  set aside SARI ") and not sheet.contains("KHAN")
  expect desk.send("BOARD b1")
    == "ERR empty: B1 has set aside every ready family that fits. CANCEL it and OPEN it again to take them"

  desk.run(["CHARTER d 2 0 9 solo"])
  expect desk.send("SHOW b1")
    == "OK B1 to AJYAD is counted, with room for 4 seats, 0 wheelchairs, 9 bags"
  expect desk.send("BOARD b1")
    == "ERR empty: the ready families that fit on B1 are held for chartered buses"
}

test "a released bus shows whom it leaves behind as an ordinary one does" {
  var desk = Desk(three_couples, ["READY shah khan sari", "CHARTER c 2 0 9 solo lahore"])
  proposal = """
    OK C to AJYAD, AZIZIYAH is open, with room for 2 seats, 0 wheelchairs, 9 bags
      proposed KHAN of LAHORE for SAFWA (2 seats, 0 wheelchairs, 2 bags): ready for 0 min
    """
  expect desk.send("RELEASE c ajyad aziziyah") == "{proposal}\n{no_room_for_shah}"

  desk.run(["HOTEL rawda mina 103"])
  expect desk.send("SHOW c") == proposal
}
