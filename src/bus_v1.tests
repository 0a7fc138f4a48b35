import ./bus { Bus }
import ./desk { Desk, families_in }
import ./family { Family }

test "a swap in an older data folder holds until its family is incomplete" {
  was_complete = each(true, false)
  var desk = Desk(["FAMILY khan lahore safwa 2; pk1 Amina; pk2 Said", "ARRIVED pk1"])
  if was_complete { desk.run(["ARRIVED pk2"]) }

  Family { name, group, hotel, bags, members, .. } = desk.state.waiting_family("KHAN")
  desk.state.hall.put(name, Family { name, group, hotel, bags, members })
  saved = BusV1 {
    name: "B1",
    capacity: Room { seats: 4, wheelchairs: 0, bags: 9 },
    districts: ["AJYAD"],
    swapped_off: Set.of([name]),
  }

  desk.state.buses.put("B1", Bus.upgrade(saved))

  sheet = desk.send("SHOW b1")
  expect families_in(sheet) == "" and sheet.contains("straggler KHAN") != was_complete
  desk.run(["MISSING pk2", "ARRIVED pk2"])
  expect families_in(desk.send("SHOW b1")) == "KHAN"
}
