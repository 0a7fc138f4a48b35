import ./desk { Desk, families_in }
import ./fixtures { busy_hall }

test "boarding ends only when everyone has checked in and the head count agrees" {
  var desk = Desk(busy_hall, ["OPEN b1 4 1 10 ajyad", "BOARD b1"])
  expect desk.send("CHECKIN pk1 pk3 pk1") == "OK 2 of 4 checked in"
  expect desk.send("SHOW") == """
    OK B1 to AJYAD is boarding, with room for 1 seat, 0 wheelchairs, 5 bags
      family KHAN of LAHORE for SAFWA (1 seat, 1 wheelchair, 3 bags)
        [x] PK1 Amina Khan
        [ ] PK2 Said Khan +wheelchair
      family SHAH of LAHORE for NOOR (2 seats, 0 wheelchairs, 2 bags)
        [x] PK3 Ali Shah
        [ ] PK4 Hawa Shah
    """
  expect desk.refusal("CHECKIN pk2 so1") == "not_listed"
  expect desk.send("COUNT {each(2, 4)}") == "ERR count: not checked in: PK2 PK4"

  desk.run(["CHECKIN pk2 pk4"])
  expect desk.send("COUNT 5") == "ERR count: you counted 5, but 4 checked in"
  expect desk.refusal("COUNT 3") == "count"
  expect desk.send("COUNT 4").starts_with("OK B1 to AJYAD is counted")
  expect desk.refusal("CHECKIN pk1") == "mode"
  desk.run(["HALL"])
}

test "a console in boarding mode takes no desk work" {
  var desk = Desk(busy_hall, ["OPEN b1 4 1 10 ajyad", "OPEN b2 4 1 10 ajyad", "BOARD b1"])
  for line in ["READY bello", "HALL", "OPEN b3 4 1 10 ajyad", "BOARD b2", "CANCEL b1", "SHOW b2"] {
    expect desk.refusal(line) == "mode"
  }
}

test "another console can join a boarding bus, but can't change it or its families" {
  var desk = Desk(busy_hall, ["OPEN b1 20 1 20 ajyad", "BOARD b1"])
  desk.reconnect()
  expect desk.refusal("CANCEL b1") == "stage"
  for line in ["REMOVE khan", "MISSING pk1", "AMEND khan lahore safwa 3; pk1 Amina"] {
    expect desk.send(line) == "ERR on_bus: KHAN is on the list of B1"
  }

  expect desk.refusal("FAMILY khan lahore safwa 1; pk9 Ali") == "exists"
  expect desk.refusal("FAMILY other lahore safwa 1; pk1 Amina") == "exists"
  expect desk.send("WHO pk2").lines()[0].ends_with(": on B1, which is boarding")

  desk.run(["READY bello"])
  expect not desk.send("BOARD b1").contains("family BELLO")
  desk.run(["CHECKIN pk1"])
}

test "a family that's called to one bus is no longer proposed for another" {
  var desk = Desk(busy_hall, ["OPEN b1 4 0 10 ajyad", "OPEN b2 4 0 10 ajyad", "BOARD b2"])
  desk.reconnect()
  expect families_in(desk.send("BOARD b1")) == "ZAID"
}

test "a bus with nobody to call stays open" {
  var desk = Desk(busy_hall, ["OPEN b1 1 0 10 ajyad"])
  expect desk.refusal("BOARD b1") == "empty"
  desk.run(["CANCEL b1"])
}

test "a counted bus takes latecomers by boarding again, and is counted again" {
  var desk = Desk(busy_hall, ["OPEN b1 4 0 9 aziziyah", "BOARD b1", "CHECKIN id1", "COUNT 1"])
  desk.run(["FAMILY budi solo rawda 1; id2 Budi", "READY budi"])
  expect families_in(desk.send("BOARD b1")) == "SARI BUDI"
  expect desk.refusal("COUNT 1") == "count"
  desk.run(["CHECKIN id2", "COUNT 2"])
}

test "a canceled bus's families go back to their places in line" {
  var desk =
    Desk(busy_hall, ["OPEN b1 2 0 9 ajyad", "BOARD b1", "CHECKIN pk3 pk4", "COUNT 2", "CANCEL b1"])
  expect families_in(desk.send("OPEN b2 6 0 9 ajyad")) == "SHAH ABDI ZAID"
}
