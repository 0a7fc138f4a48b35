import ./desk { Desk }

// Leaves B1 counted and half full, with one of BUDI's two members through passport control.
fn half_full_desk() -> Desk {
  Desk([
    "FAMILY sari solo rawda 1; id1 Dewi; id2 Agus",
    "FAMILY budi solo rawda 1; id3 Budi; id4 Siti",
    "FAMILY eko solo noor 1; id5 Eko; id6 Rina",
    "ARRIVED id1 id2 id3",
    "OPEN b1 4 0 9 aziziyah",
    "BOARD b1",
    "CHECKIN id1 id2",
    "COUNT 2",
  ])
}

fn advice_in(reply: Str) -> Text {
  reply.cut_text("\n  advice: ").1 else panic("no advice in {reply}")
}

test "sealing holds a half-full bus for stragglers, unless the dispatcher insists" {
  var desk = half_full_desk()
  desk.now += 10m
  expect desk.send("SEAL b1") == """
    WAIT B1 isn't sealed. To seal it anyway, say SEAL B1 NOW
      straggler BUDI of SOLO for RAWDA (2 seats, 0 wheelchairs, 1 bag): 1 of 2 through
      advice: wait up to 20 min for stragglers
    """

  reply = desk.send("SEAL b1 now")
  expect reply.starts_with("OK B1 was sealed") and not reply.contains("BUDI")
  expect advice_in(reply) == "wait up to 20 min for stragglers"
}

test "stragglers who come through are boarded, and then the full bus goes" {
  var desk = half_full_desk()
  desk.run(["ARRIVED id4"])
  expect advice_in(desk.send("SEAL b1")) == "wait, and BOARD again for the proposed families"
  desk.run(["BOARD b1", "CHECKIN id3 id4"])
  expect advice_in(desk.send("COUNT 4")) == "go, since every place is taken"
  desk.run(["SEAL b1"])
}

test "a bus doesn't wait for a group that has stopped coming through" {
  var desk = half_full_desk()
  desk.now += 15m - 1s
  expect advice_in(desk.send("SHOW b1")) == "wait up to 16 min for stragglers"
  desk.now += 1s
  expect advice_in(desk.send("SEAL b1")) == "go, since nobody who would fit is on the way"
}

test "a bus doesn't wait for a family that wouldn't fit" {
  var desk = half_full_desk()
  desk.run(["AMEND budi solo rawda 1; id3 Budi; id4 Siti +wheelchair"])
  expect advice_in(desk.send("SEAL b1")) == "go, since nobody who would fit is on the way"
}

test "neither a trickle of arrivals nor a recount holds a half-full bus past half an hour" {
  var desk = half_full_desk()
  desk.now += 29m
  desk.run(["ARRIVED id5", "BOARD b1"])
  expect advice_in(desk.send("COUNT 2")) == "wait up to 1 min for stragglers"
  desk.now += each(1m, 24h * 36_500)
  expect advice_in(desk.send("SEAL b1")) == "go, since its passengers have waited long enough"
}
