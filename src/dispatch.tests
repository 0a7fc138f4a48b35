import ./desk { Desk, families_in }
import ./fixtures { busy_hall, khan_swapped_off, three_couples }

test "an open bus is offered the complete families of its districts that fit" {
  var desk = Desk(busy_hall)
  expect desk.send("OPEN b1 4 1 10 ajyad") == """
    OK B1 to AJYAD is open, with room for 4 seats, 1 wheelchair, 10 bags
      proposed KHAN of LAHORE for SAFWA (1 seat, 1 wheelchair, 3 bags): ready for 0 min
      proposed SHAH of LAHORE for NOOR (2 seats, 0 wheelchairs, 2 bags): ready for 0 min
      straggler BELLO of KANO for SAFWA (2 seats, 0 wheelchairs, 2 bags): 1 of 2 through
    """

  reply = desk.send("OPEN b2 9 0 10 aziziyah ajyad AZIZIYAH")
  expect families_in(reply) == "SARI SHAH ABDI ZAID"
}

test "a proposal follows the hall" {
  var desk = Desk(busy_hall, ["OPEN b1 20 0 20 ajyad", "ARRIVED ng2", "MISSING so1"])
  expect families_in(desk.send("SHOW b1")) == "SHAH ZAID BELLO"

  desk.run(["HOTEL noor misfalah 94"])
  expect families_in(desk.send("SHOW b1")) == "ZAID BELLO"
}

test "a bus needs a name of its own and known districts, and can be canceled" {
  var desk = Desk(["OPEN b1 4 1 10 ajyad"])
  expect desk.refusal("OPEN B1 4 1 10 ajyad") == "exists"
  expect desk.refusal("OPEN b2 4 1 10 ajyad mina") == "not_found"
  expect desk.refusal("OPEN b2 0 1 10 ajyad") == "usage"
  expect desk.send("BUSES").starts_with("OK 1 unsealed, 0 sealed\n  B1 to AJYAD is open")

  desk.run(["CANCEL b1"])
  expect desk.refusal("SHOW b1") == "not_found"
}

test "a swap takes a whole family off, and calls the next in line" {
  var desk = Desk(busy_hall, ["OPEN b1 2 0 9 ajyad", "BOARD b1", "CHECKIN pk3"])
  expect families_in(desk.send("SWAP shah")) == "ABDI"
  expect families_in(desk.send("SWAP abdi")) == "ZAID"
  expect desk.refusal("CHECKIN pk4") == "not_listed"

  // They keep their places for any other bus.
  desk.reconnect()
  expect families_in(desk.send("OPEN b2 9 0 9 ajyad")) == "SHAH ABDI"
}

test "a family that was swapped off can be named again, and checks in afresh" {
  var desk = Desk(busy_hall, ["OPEN b1 2 0 9 ajyad", "BOARD b1", "CHECKIN pk3 pk4", "SWAP shah -"])
  expect families_in(desk.send("SWAP - shah")) == "SHAH"
  expect desk.refusal("COUNT 2") == "count"
}

test "a refused swap leaves the bus as it was" {
  var desk = Desk(busy_hall, ["OPEN b1 2 0 9 ajyad", "BOARD b1", "CHECKIN pk3"])
  before = desk.send("SHOW")
  expect desk.send("SWAP shah zaid") == "ERR queue: ABDI has waited longer than ZAID"
  expect desk.refusal("SWAP shah sari") == "district"
  expect desk.refusal("SWAP shah bello") == "incomplete"
  expect desk.refusal("SWAP - abdi") == "no_room"
  expect desk.refusal("SWAP - shah") == "on_bus"
  expect desk.refusal("SWAP abdi") == "not_listed"
  expect desk.send("SHOW") == before

  expect families_in(desk.send("SWAP shah abdi")) == "ABDI"
}

test "a bus that breaks down while boarding is emptied, counted and canceled" {
  _ = Desk(busy_hall, ["OPEN b1 2 0 9 ajyad", "BOARD b1", "SWAP shah -", "COUNT 0", "CANCEL b1"])
}

test "an emptied bus says so if it has set aside the families that would fit" {
  var desk = Desk(three_couples)
  desk.run(["READY khan", "OPEN b1 4 0 9 ajyad", "BOARD b1", "SWAP khan -", "COUNT 0"])
  expect desk.send("BOARD b1")
    == "ERR empty: B1 has set aside every ready family that fits. CANCEL it and OPEN it again to take them"

  var reopened = copy desk
  reopened.run(["CANCEL b1", "OPEN b1 4 0 9 ajyad"])
  expect families_in(reopened.send("BOARD b1")) == "KHAN"

  // After any of these, opening the bus again wouldn't help.
  line = each(
    "MISSING PK2",
    "HOTEL safwa misfalah 96",
    "AMEND khan lahore safwa 10; PK1 Amina Khan; PK2 Said Khan",
    "REMOVE khan",
    "BOARD b2",
  )
  desk.run(["OPEN b2 4 0 9 ajyad", line])
  desk.reconnect()
  expect desk.send("BOARD b1") == "ERR empty: no ready family fits on B1"
}

test "a bus waits for a swapped-off family that lost a member, and proposes it once it's whole" {
  var desk = Desk(khan_swapped_off)
  desk.run(["MISSING PK2"])
  expect desk.send("SHOW b1") == """
    OK B1 to AJYAD is counted, with room for 2 seats, 0 wheelchairs, 7 bags
      family SHAH of LAHORE for SAFWA (2 seats, 0 wheelchairs, 2 bags)
        [x] PK3 Ali Shah
        [x] PK4 Hawa Shah
      straggler KHAN of LAHORE for SAFWA (2 seats, 0 wheelchairs, 2 bags): 1 of 2 through
      advice: wait up to 30 min for stragglers
    """

  desk.run(["ARRIVED PK2"])
  expect desk.send("SEAL b1") == """
    WAIT B1 isn't sealed. To seal it anyway, say SEAL B1 NOW
      proposed KHAN of LAHORE for SAFWA (2 seats, 0 wheelchairs, 2 bags): ready for 0 min
      advice: wait, and BOARD again for the proposed families
    """
}

test "a named swap can't jump a swapped-off family that's whole again" {
  var desk = Desk(khan_swapped_off)
  desk.run(["MISSING PK2", "BOARD b1"])
  desk.reconnect()
  desk.run(["ARRIVED PK2", "READY sari", "BOARD b1"])
  expect desk.send("SWAP - sari") == "ERR queue: KHAN has waited longer than SARI"
}

test "a family owes nothing to the swaps of a removed one with its name" {
  var desk = Desk(khan_swapped_off)
  desk.run([
    "REMOVE khan",
    "FAMILY khan multan safwa 2; PK8 Omar Khan; PK9 Zara Khan",
    "READY khan sari",
  ])
  sheet = desk.send("SHOW b1")
  expect families_in(sheet) == "SHAH KHAN" and sheet.contains("proposed KHAN of MULTAN")
}

test "an amendment that adds somebody who isn't through ends a swap" {
  var desk = Desk(khan_swapped_off)
  desk.run(["AMEND khan lahore safwa 2; PK1 Amina Khan; PK7 Said Khan", "ARRIVED PK7"])
  expect desk.send("SHOW b1").contains("proposed KHAN")
}

test "a swapped-off family that's made whole by dropping its missing member is proposed" {
  var desk = Desk(khan_swapped_off)
  desk.run(["MISSING PK2", "READY sari", "AMEND khan lahore safwa 2; PK1 Amina Khan"])
  expect families_in(desk.send("SHOW b1")) == "SHAH KHAN"
}

test "a swapped-off family that stays complete stays set aside" {
  var desk = Desk(khan_swapped_off)
  desk.run(["READY khan", "AMEND khan lahore safwa 3; PK1 Amina Khan; PK2 Said Khan", "READY sari"])
  expect families_in(desk.send("SHOW b1")) == "SHAH SARI"
}

test "nothing that happens to a swapped-off family changes a sealed list" {
  var desk = Desk(khan_swapped_off)
  desk.run(["SEAL b1"])
  list = desk.send("SHOW b1")
  expect families_in(list) == "SHAH"
  for line in ["MISSING PK2", "ARRIVED PK2", "REMOVE khan"] {
    desk.run([line])
    expect desk.send("SHOW b1") == list
  }
}

test "1,000 buses can be unsealed at once, and sealing or canceling one makes room for another" {
  var desk = Desk(busy_hall, ["OPEN b0 2 0 9 ajyad", "OPEN b1 2 0 9 ajyad", "BOARD b0"])
  desk.reconnect()
  desk.run(["BOARD b1", "CHECKIN so1 so2", "COUNT 2"])
  capacity = desk.state.bus("B0").capacity
  for i in 2..1_000 { open(edit desk.state, Bus("B{i}", capacity, ["AJYAD"])) }
  expect desk.send("OPEN extra 2 0 9 ajyad")
    == "ERR full: 1000 buses are already waiting to be sealed"
  expect desk.refusal("CHARTER extra 2 0 9 lahore") == "full"

  desk.run([each("SEAL b1", "CANCEL b1", "CANCEL b2"), "OPEN extra 2 0 9 ajyad"])
  expect desk.refusal("OPEN another 2 0 9 ajyad") == "full"
}
