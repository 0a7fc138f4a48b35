import ./desk { Desk, advice_in, families_in }
import ./fixtures { three_couples }

// B1 is counted and half full, with one of BUDI's two members through passport control.
const half_full_bus: List<Str> = [
  "FAMILY sari solo rawda 1; id1 Dewi; id2 Agus",
  "FAMILY budi solo rawda 1; id3 Budi; id4 Siti",
  "FAMILY eko solo noor 1; id5 Eko; id6 Rina",
  "ARRIVED id1 id2 id3",
  "OPEN b1 4 0 9 aziziyah",
  "BOARD b1",
  "CHECKIN id1 id2",
  "COUNT 2",
]

test "sealing holds a half-full bus for stragglers, unless the dispatcher insists" {
  var desk = Desk(half_full_bus)
  desk.now += 10m
  expect desk.send("SEAL b1") == """
    WAIT B1 isn't sealed. To seal it anyway, say SEAL B1 NOW
      straggler BUDI of SOLO for RAWDA (2 seats, 0 wheelchairs, 1 bag): 1 of 2 through
      advice: wait up to 20 min for stragglers
    """

  reply = desk.send("SEAL b1 now")
  expect reply.starts_with("OK B1 was sealed") and not reply.contains("BUDI")
  expect advice_in(reply) == "wait up to 20 min for stragglers"
}

test "stragglers who come through are boarded, and then the full bus goes" {
  var desk = Desk(half_full_bus)
  desk.run(["ARRIVED id4"])
  expect advice_in(desk.send("SEAL b1")) == "wait, and BOARD again for the proposed families"
  desk.run(["BOARD b1", "CHECKIN id3 id4"])
  expect advice_in(desk.send("COUNT 4")) == "go, since every place is taken"
  desk.run(["SEAL b1"])
}

test "a bus doesn't wait for a group that has stopped coming through" {
  var desk = Desk(half_full_bus)
  desk.now += 15m - 1s
  expect advice_in(desk.send("SHOW b1")) == "wait up to 16 min for stragglers"
  desk.now += 1s
  expect advice_in(desk.send("SEAL b1")) == "go, since nobody who would fit is on the way"
}

test "a bus doesn't wait for a family that wouldn't fit" {
  var desk = Desk(half_full_bus)
  desk.run(["AMEND budi solo rawda 1; id3 Budi; id4 Siti +wheelchair"])
  expect advice_in(desk.send("SEAL b1")) == "go, since nobody who would fit is on the way"
}

test "neither a trickle of arrivals nor a recount holds a half-full bus past half an hour" {
  var desk = Desk(half_full_bus)
  desk.now += 29m
  desk.run(["ARRIVED id5", "BOARD b1"])
  expect advice_in(desk.send("COUNT 2")) == "wait up to 1 min for stragglers"
  desk.now += each(1m, 24h * 36_500)
  expect advice_in(desk.send("SEAL b1")) == "go, since its passengers have waited long enough"
}

test "a bus waits 15 minutes from a family's own arrival, even if its tour group is corrected" {
  var desk = Desk(three_couples)
  desk.run(["READY khan", "ARRIVED ID1", "OPEN b1 4 0 9 ajyad"])
  desk.run(["BOARD b1", "CHECKIN PK1 PK2", "COUNT 2"])
  desk.now += 10m
  desk.run(["AMEND sari java safwa 2; ID1 Dewi Sari; ID2 Agus Sari", "ARRIVED ID1"])
  expect desk.send("SEAL b1") == """
    WAIT B1 isn't sealed. To seal it anyway, say SEAL B1 NOW
      straggler SARI of JAVA for SAFWA (2 seats, 0 wheelchairs, 2 bags): 1 of 2 through
      advice: wait up to 20 min for stragglers
    """

  desk.now += 5m - 1s
  expect desk.send("SEAL b1").starts_with("WAIT")
  desk.now += 1s
  sealed = desk.send("SEAL b1")
  expect sealed.starts_with("OK B1 was sealed") and families_in(sealed) == "KHAN"
  expect advice_in(sealed) == "go, since nobody who would fit is on the way"
}

test "one recent member is enough, even if another was reported later with the clock set back" {
  var desk = Desk(["FAMILY sari solo rawda 1; id1 Dewi; id2 Agus; id3 Budi", "ARRIVED id1"])
  desk.now -= 1h
  desk.run(["ARRIVED id2"])
  desk.now += 1h
  expect desk.send("OPEN b1 4 0 9 aziziyah").contains("straggler SARI")
}

test "for other families, an arrival counts for the group that its family had at the time" {
  var desk = Desk(three_couples)
  desk.run(["FAMILY budi solo safwa 1; ID3 Budi", "FAMILY eko java safwa 1; ID4 Eko"])
  desk.run(["ARRIVED ID1", "AMEND sari java safwa 2; ID1 Dewi Sari; ID2 Agus Sari", "ARRIVED ID1"])
  sheet = desk.send("OPEN b1 4 0 9 ajyad")
  expect sheet.contains("straggler BUDI") and not sheet.contains("EKO")
}
