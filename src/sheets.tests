import ./desk { Desk, families_in }
import ./fixtures { busy_hall }
import ./hotel { Hotel }

// B1 is counted and full, with guests of all three hotels.
const full_bus: List<Str> = busy_hall + [
  "REMOVE abdi",
  "OPEN b1 6 1 10 ajyad aziziyah",
  "BOARD b1",
  "CHECKIN pk1 pk2 pk3 pk4 jo1 jo2 id1",
  "COUNT 7",
]

test "sealing gives the hotel stops, nearest first, with the passengers for each" {
  var desk = Desk(full_bus)
  sealed = desk.send("SEAL b1")
  expect sealed == """
    OK B1 was sealed at 1970-01-01T00:00:00.000Z with 7 passengers (6 seats, 1 wheelchair, 8 bags)
      stop 1: NOOR in AJYAD, 94 km (2 seats, 0 wheelchairs, 2 bags)
        family SHAH of LAHORE, 2 bags
          PK3 Ali Shah
          PK4 Hawa Shah
      stop 2: SAFWA in AJYAD, 96 km (3 seats, 1 wheelchair, 5 bags)
        family KHAN of LAHORE, 3 bags
          PK1 Amina Khan
          PK2 Said Khan +wheelchair
        family ZAID of AMMAN, 2 bags
          JO1 Zaid Nasser
          JO2 Lina Nasser
      stop 3: RAWDA in AZIZIYAH, 103 km (1 seat, 0 wheelchairs, 1 bag)
        family SARI of SOLO, 1 bag
          ID1 Dewi Sari
      advice: go, since every place is taken
    """

  desk.run(["HOTEL noor misfalah 200"])
  expect desk.send("SHOW b1") == sealed.cut_last('\n').0
  expect desk.send("BUSES") == "OK 0 unsealed, 1 sealed"
}

test "a sealed bus is final" {
  var desk = Desk(full_bus, ["SEAL b1"])
  expect desk.send(each("SEAL b1", "BOARD b1", "CANCEL b1")) == "ERR stage: B1 is sealed"
  expect desk.refusal("FAMILY again solo rawda 1; id1 Dewi Sari") == "exists"
}

test "a bus can't be sealed without a head count, or without passengers" {
  var desk = Desk(busy_hall, ["OPEN b1 2 0 9 ajyad"])
  expect desk.send("SEAL b1") == "ERR stage: B1 is open"
  desk.run(["BOARD b1", "CHECKIN pk3 pk4"])
  expect desk.refusal("SEAL b1") == "mode"
  desk.reconnect()
  expect desk.send("SEAL b1") == "ERR stage: B1 is boarding"
  desk.run(["BOARD b1", "SWAP shah -", "COUNT 0"])
  expect desk.refusal("SEAL b1") == "empty"
}

test "correcting a hotel moves the one stop of those aboard and of a latecomer who joins them" {
  var desk = Desk(busy_hall, [
    "REMOVE abdi",
    "OPEN b1 6 0 9 ajyad aziziyah",
    "MISSING id1",
    "BOARD b1",
    "CHECKIN pk3 pk4 jo1 jo2",
    "COUNT 4",
  ])
  km = each(5, 94, 200)
  desk.run(["HOTEL safwa aziziyah {km}", "READY bello"])
  desk.run(["BOARD b1", "CHECKIN ng1 ng2", "COUNT 6"])

  noor = "NOOR in AJYAD, 94 km (2 seats, 0 wheelchairs, 2 bags)"
  safwa = "SAFWA in AZIZIYAH, {km} km (4 seats, 0 wheelchairs, 4 bags)"
  sealed = desk.send("SEAL b1")
  stops = sealed.lines().filter(line => line.starts_with("  stop"))
  if km < 94 {
    expect stops == ["  stop 1: {safwa}", "  stop 2: {noor}"]
    expect families_in(sealed) == "ZAID BELLO SHAH"
  } else {
    expect stops == ["  stop 1: {noor}", "  stop 2: {safwa}"]
    expect families_in(sealed) == "SHAH ZAID BELLO"
  }
}

test "an older list that has one hotel at two distances is printed as it always was" {
  var desk = Desk(busy_hall, ["OPEN b1 6 1 9 ajyad"])
  var bus = desk.state.bus("B1")
  bus.start_boarding()
  calls: List<(Text, Int)> = [("ZAID", 96), ("SHAH", 94), ("KHAN", 5)]
  for (name, km) in calls {
    bus.add(desk.state.waiting_family(name), Hotel { district: "AJYAD", km })
  }

  list = passenger_list(bus, desk.now)
  expect families_in(list) == "KHAN ZAID SHAH" and list.contains("stop 1: SAFWA in AJYAD, 5 km")
}
