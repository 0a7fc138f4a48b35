// Chartered buses, as a dispatcher sees them.
import ./desk { Desk, families_in, three_groups }

fn tour_desk(lines: [Str]) -> Desk {
  var desk = Desk(three_groups)
  desk.run(lines)
  desk
}

test "a chartered bus takes its groups in order, whatever their districts, and nobody else" {
  var desk = tour_desk(["READY musa sari shah khan"])
  expect desk.refusal("CHARTER b1 4 0 9 nowhere") == "not_found"
  expect desk.send("CHARTER b1 4 0 9 lahore solo lahore") == """
    OK B1 for LAHORE, SOLO is open, with room for 4 seats, 0 wheelchairs, 9 bags
      proposed SHAH of LAHORE for RAWDA (1 seat, 0 wheelchairs, 1 bag): ready for 0 min
      proposed KHAN of LAHORE for SAFWA (2 seats, 0 wheelchairs, 2 bags): ready for 0 min
    """

  desk.run(["BOARD b1"])
  expect desk.send("SWAP - musa") == "ERR group: B1 isn't chartered for KANO"
  desk.run(["CHECKIN PK1 PK2 PK3", "COUNT 3"])
  sealed = desk.send("SEAL b1")
  expect families_in(sealed) == "KHAN SHAH"
  expect sealed.contains("stop 1: SAFWA") and sealed.contains("stop 2: RAWDA")

  expect families_in(desk.send("OPEN b2 9 0 9 ajyad")) == "MUSA SARI"
  expect desk.refusal("CHARTER b3 4 0 9 lahore") == "not_found"
}

test "CHARTER has OPEN's names and limits" {
  var desk = tour_desk(["OPEN b1 4 0 9 ajyad", "CHARTER b2 200 200 2000 solo"])
  expect desk.refusal(each("CHARTER b1 4 0 9 lahore", "OPEN b2 4 0 9 ajyad")) == "exists"
  for rest in ["4 0 9", "0 0 9 solo", "201 0 9 solo", "4 201 9 solo", "4 0 2001 solo"] {
    expect desk.refusal("CHARTER b3 {rest}") == "usage"
  }

  expect desk.send("CHARTER b3 4 0 9 solo ajyad")
    == "ERR not_found: no family of AJYAD is without a bus"
  expect desk.send("BUSES").contains("\n  B2 for SOLO is open")
}

test "a chartered bus waits for a family with no recent arrival, but no longer than any other" {
  var desk = tour_desk(["READY khan"])
  desk.now += 20m
  desk.run(["CHARTER b1 4 0 9 lahore", "BOARD b1", "CHECKIN PK1 PK2"])
  expect desk.send("COUNT 2") == """
    OK B1 for LAHORE is counted, with room for 2 seats, 0 wheelchairs, 7 bags
      straggler SHAH of LAHORE for RAWDA (1 seat, 0 wheelchairs, 1 bag): 0 of 1 through
      advice: wait up to 30 min for stragglers
    """

  desk.now += 29m
  reply = desk.send("SEAL b1")
  expect reply.starts_with("WAIT") and reply.ends_with("advice: wait up to 1 min for stragglers")
  desk.now += 1m
  sealed = desk.send("SEAL b1")
  expect sealed.starts_with("OK B1 was sealed") and families_in(sealed) == "KHAN"
  expect sealed.ends_with("advice: go, since its passengers have waited long enough")
}
