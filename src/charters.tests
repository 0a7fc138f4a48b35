// Chartered buses, as a dispatcher sees them.
import ./desk { Desk, families_in }
import ./fixtures { three_couples, three_groups }

test "a chartered bus takes its groups in order, whatever their districts, and nobody else" {
  var desk = Desk(three_groups, ["READY musa sari shah khan"])
  expect desk.refusal("CHARTER b1 4 0 9 nowhere") == "not_found"
  expect desk.send("CHARTER b1 4 0 9 lahore solo lahore") == """
    OK B1 for LAHORE, SOLO is open, with room for 4 seats, 0 wheelchairs, 9 bags
      proposed SHAH of LAHORE for RAWDA (1 seat, 0 wheelchairs, 1 bag): ready for 0 min
      proposed KHAN of LAHORE for SAFWA (2 seats, 0 wheelchairs, 2 bags): ready for 0 min
      no room for SARI of SOLO for SAFWA (2 seats, 0 wheelchairs, 2 bags): ready for 0 min
    """

  desk.run(["BOARD b1"])
  expect desk.send("SWAP - musa") == "ERR group: B1 isn't chartered for KANO"
  desk.run(["CHECKIN PK1 PK2 PK3", "COUNT 3"])
  sealed = desk.send("SEAL b1")
  expect families_in(sealed) == "KHAN SHAH"
  expect sealed.contains("stop 1: SAFWA") and sealed.contains("stop 2: RAWDA")

  expect families_in(desk.send("OPEN b2 9 0 9 ajyad")) == "MUSA SARI"
  expect desk.refusal("CHARTER b3 4 0 9 lahore") == "not_found"
  expect desk.send("GROUP lahore") == """
    OK 2 families of LAHORE
      KHAN of LAHORE for SAFWA (2 seats, 0 wheelchairs, 2 bags): on B1, which is sealed
      SHAH of LAHORE for RAWDA (1 seat, 0 wheelchairs, 1 bag): on B1, which is sealed
    """
}

test "CHARTER has OPEN's names and limits" {
  var desk = Desk(three_groups, ["OPEN b1 4 0 9 ajyad", "CHARTER b2 200 200 2000 solo"])
  expect desk.refusal(each("CHARTER b1 4 0 9 lahore", "OPEN b2 4 0 9 ajyad")) == "exists"
  for rest in ["4 0 9", "0 0 9 solo", "201 0 9 solo", "4 201 9 solo", "4 0 2001 solo"] {
    expect desk.refusal("CHARTER b3 {rest}") == "usage"
  }

  expect desk.send("CHARTER b3 4 0 9 solo ajyad")
    == "ERR not_found: no family of AJYAD is without a bus"
  expect desk.send("BUSES").contains("\n  B2 for SOLO is open")
}

test "a chartered bus waits for a family with no recent arrival, but no longer than any other" {
  var desk = Desk(three_groups, ["READY khan"])
  desk.now += 20m
  desk.run(["CHARTER b1 4 0 9 lahore", "BOARD b1", "CHECKIN PK1 PK2"])
  expect desk.send("COUNT 2") == """
    OK B1 for LAHORE is counted, with room for 2 seats, 0 wheelchairs, 7 bags
      straggler SHAH of LAHORE for RAWDA (1 seat, 0 wheelchairs, 1 bag): 0 of 1 through
      advice: wait up to 30 min for stragglers
    """

  desk.now += 29m
  reply = desk.send("SEAL b1")
  expect reply.starts_with("WAIT") and reply.ends_with("advice: wait up to 1 min for stragglers")
  desk.now += 1m
  sealed = desk.send("SEAL b1")
  expect sealed.starts_with("OK B1 was sealed") and families_in(sealed) == "KHAN"
  expect sealed.ends_with("advice: go, since its passengers have waited long enough")
}

test "a held family can't be named for an ordinary bus, blocks no swap, and keeps its place" {
  var desk =
    Desk(three_groups, ["READY khan sari musa", "CHARTER b1 4 0 9 lahore", "OPEN b2 2 0 9 ajyad"])
  expect families_in(desk.send("BOARD b2")) == "SARI"
  expect desk.send("SWAP sari khan") == "ERR held: LAHORE is held for B1"
  expect desk.refusal("SWAP sari shah") == "district"
  expect families_in(desk.send("SHOW")) == "SARI"

  var still_held = copy desk
  expect families_in(still_held.send("SWAP sari musa")) == "MUSA"

  desk.reconnect()
  desk.run(["CANCEL b1", "BOARD b2"])
  expect desk.send("SWAP sari musa") == "ERR queue: KHAN has waited longer than MUSA"
  expect families_in(desk.send("SWAP sari khan")) == "KHAN"
}

test "a hold follows a family's group as it's corrected" {
  var desk =
    Desk(three_groups, ["READY khan", "CHARTER b1 4 0 9 lahore", "OPEN b2 4 0 9 ajyad aziziyah"])
  expect desk.send("BOARD b2")
    == "ERR empty: the ready families that fit on B2 are held for chartered buses"

  desk.run(["ARRIVED ID1", "AMEND sari lahore safwa 2; ID1 Dewi Sari; ID2 Agus Sari"])
  expect desk.send("SHOW b2")
    == "OK B2 to AJYAD, AZIZIYAH is open, with room for 4 seats, 0 wheelchairs, 9 bags"
  expect desk.send("SHOW b1") == """
    OK B1 for LAHORE is open, with room for 4 seats, 0 wheelchairs, 9 bags
      proposed KHAN of LAHORE for SAFWA (2 seats, 0 wheelchairs, 2 bags): ready for 0 min
      straggler SARI of LAHORE for SAFWA (2 seats, 0 wheelchairs, 2 bags): 1 of 2 through
      straggler SHAH of LAHORE for RAWDA (1 seat, 0 wheelchairs, 1 bag): 0 of 1 through
    """

  desk.run(["AMEND khan solo safwa 2; PK1 Amina Khan; PK2 Said Khan"])
  expect families_in(desk.send("SHOW b2")) == "KHAN"
}

test "a group is held until the last of its buses is canceled or sealed" {
  var desk =
    Desk(three_groups, ["READY khan", "CHARTER b2 1 0 9 lahore", "CHARTER b1 2 0 9 lahore"])
  groups = desk.send("GROUPS")
  expect groups.lines()[1..].map(line => line.trim().cut(':').0).join(" ") == "LAHORE KANO SOLO"
  expect groups.lines()[1].ends_with(", held for B1")

  desk.run(["BOARD b1", "SWAP khan -", "COUNT 0"])
  expect desk.send("BOARD b1")
    == "ERR empty: B1 has set aside every ready family that fits. CANCEL it and CHARTER it again to take them"

  desk.run(["CANCEL b1"])
  expect desk.send("GROUPS").lines()[1].ends_with(", held for B2")
  expect families_in(desk.send("OPEN b3 9 0 9 ajyad")) == ""
  desk.run(["READY shah", "BOARD b2", "CHECKIN PK3", "COUNT 1", "SEAL b2"])
  expect families_in(desk.send("SHOW b3")) == "KHAN"
}

test "BUSES has the unsealed buses by name, and the first of those is a group's holder" {
  var desk = Desk(three_couples)
  desk.run(["READY khan", "CHARTER b2 2 0 9 lahore", "CHARTER b10 2 0 9 lahore"])
  desk.run(["OPEN b1 2 0 9 ajyad", "BOARD b10", "CHECKIN PK1 PK2", "COUNT 2"])
  expect desk.send("BUSES") == """
    OK 3 unsealed, 0 sealed
      B1 to AJYAD is open, with room for 2 seats, 0 wheelchairs, 9 bags
      B10 for LAHORE is counted, with room for 0 seats, 0 wheelchairs, 7 bags
      B2 for LAHORE is open, with room for 2 seats, 0 wheelchairs, 9 bags
    """
  expect desk.send("HALL aziziyah").ends_with("held for B10")

  desk.run(["SEAL b10"])
  expect desk.send("BUSES") == """
    OK 2 unsealed, 1 sealed
      B1 to AJYAD is open, with room for 2 seats, 0 wheelchairs, 9 bags
      B2 for LAHORE is open, with room for 2 seats, 0 wheelchairs, 9 bags
    """
  expect desk.send("HALL aziziyah").ends_with("held for B2")

  desk.run(["CANCEL b2"])
  expect desk.send("HALL aziziyah").ends_with("0 of 2 through")
}

test "a family stays on an ordinary bus when its group is held, but can't get back on" {
  var desk = Desk(three_groups, ["READY khan", "OPEN b1 4 0 9 ajyad", "BOARD b1"])
  desk.reconnect()
  desk.run(["CHARTER b2 4 0 9 lahore", "CHARTER b10 4 0 9 lahore"])
  expect families_in(desk.send("BOARD b1")) == "KHAN"

  desk.run(["SWAP khan -"])
  expect desk.send("SWAP - khan") == "ERR held: LAHORE is held for B10"
  desk.run(["COUNT 0"])
  expect desk.send("BOARD b1")
    == "ERR empty: the ready families that fit on B1 are held for chartered buses"
}

test "a released bus keeps its passengers, its count and its wait, and fills by district" {
  var desk =
    Desk(three_groups, ["READY khan", "ARRIVED ID1", "CHARTER b1 4 0 9 lahore", "BOARD b1"])
  expect desk.refusal("RELEASE b1 ajyad") == "mode"
  desk.reconnect()
  expect desk.send("RELEASE b1 ajyad") == "ERR stage: B1 is boarding"

  desk.run(["BOARD b1", "CHECKIN PK1 PK2", "COUNT 2"])
  desk.now += 10m
  expect desk.send("RELEASE b1 nowhere") == "ERR not_found: no hotel is in district NOWHERE"
  expect desk.send("RELEASE b1 ajyad") == """
    OK B1 to AJYAD is counted, with room for 2 seats, 0 wheelchairs, 7 bags
      family KHAN of LAHORE for SAFWA (2 seats, 0 wheelchairs, 2 bags)
        [x] PK1 Amina Khan
        [x] PK2 Said Khan
      straggler SARI of SOLO for SAFWA (2 seats, 0 wheelchairs, 2 bags): 1 of 2 through
      advice: wait up to 20 min for stragglers
    """

  expect desk.send("RELEASE b1 ajyad") == "ERR stage: B1 isn't chartered"
  expect not desk.send("HALL").contains("held")
  expect desk.send("SEAL b1 NOW").contains(" with 2 passengers ")
}

test "RELEASE needs a bus and a district, and counts a repeated district once" {
  var desk = Desk(three_groups, ["CHARTER b1 4 0 9 lahore"])
  expect desk.refusal("RELEASE b1") == "usage"
  expect desk.refusal("RELEASE b2 ajyad") == "not_found"
  expect desk.send("RELEASE b1 aziziyah ajyad aziziyah").starts_with("OK B1 to AZIZIYAH, AJYAD is")
}

test "HALL counts held families apart, and says which bus they're held for" {
  var desk = Desk(three_groups, ["READY khan sari musa", "CHARTER b1 4 0 9 lahore"])
  expect desk.send("HALL") == """
    OK 4 families without a bus
      AJYAD: 2 ready (3 seats, 0 wheelchairs, 3 bags), 0 incomplete, 1 held
      AZIZIYAH: 0 ready (0 seats, 0 wheelchairs, 0 bags), 0 incomplete, 1 held
    """
  expect desk.send("HALL ajyad") == """
    OK 3 families for AJYAD
      KHAN of LAHORE for SAFWA (2 seats, 0 wheelchairs, 2 bags): ready for 0 min, held for B1
      SARI of SOLO for SAFWA (2 seats, 0 wheelchairs, 2 bags): ready for 0 min
      MUSA of KANO for SAFWA (1 seat, 0 wheelchairs, 1 bag): ready for 0 min
    """
  expect desk.send("HALL aziziyah").ends_with(": 0 of 1 through, held for B1")
}

test "GROUPS and GROUP are desk commands, and cut their lists at 200" {
  var desk = Desk([])
  expect desk.send("GROUPS") == "OK 0 groups waiting"
  expect desk.refusal("GROUP big") == "not_found"
  for i in 100..301 {
    desk.run(["FAMILY a{i} big safwa 0; a{i} Ali", "FAMILY b{i} g{i} safwa 0; b{i} Ali"])
  }

  groups = desk.send("GROUPS")
  expect groups.starts_with("OK 202 groups waiting\n  BIG: 0 ready")
  expect groups.lines()[200].starts_with("  G298: ") and groups.ends_with("\n  and 2 more")
  big = desk.send("GROUP big")
  expect big.starts_with("OK 201 families of BIG\n  A100 ")
  expect big.lines()[200].starts_with("  A299 ") and big.ends_with("\n  and 1 more")

  desk.run(["READY a100", "CHARTER b1 1 0 0 big", "BOARD b1"])
  for line in ["GROUPS", "GROUP big", "CHARTER b2 1 0 0 big"] {
    expect desk.refusal(line) == "mode"
  }
}
