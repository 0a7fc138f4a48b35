import ./desk { Desk }

const khan = "FAMILY khan lahore safwa 4; pk1 Amina Khan; pk2 Sa'id Khan +wheelchair; pk3 يوسف خان"

test "a family is found by its name or by a member's passport, in either case" {
  var desk = Desk([])
  expect desk.send(khan) == "OK KHAN of LAHORE for SAFWA (2 seats, 1 wheelchair, 4 bags)"
  expect desk.send("FIND Khan") == """
    OK KHAN of LAHORE for SAFWA (2 seats, 1 wheelchair, 4 bags)
      PK1 Amina Khan
      PK2 Sa'id Khan +wheelchair
      PK3 يوسف خان
    """
  expect desk.send("who Pk3") == desk.send("FIND khan")
  expect desk.refusal("FIND shah") == "not_found"
  expect desk.refusal("WHO pk4") == "not_found"
}

test "a family needs a known hotel, a name of its own and passports of its own" {
  var desk = Desk([khan])
  expect desk.refusal("FAMILY shah lahore ritz 1; pk9 Ali") == "not_found"
  expect desk.refusal("FAMILY KHAN lahore safwa 1; pk9 Ali") == "exists"
  expect desk.send("FAMILY shah lahore safwa 1; pk9 Ali; PK1 Amina")
    == "ERR exists: PK1 is already in family KHAN"
  expect desk.refusal("FAMILY shah lahore safwa 1; pk9 Ali; PK9 Ali") == "usage"
}
