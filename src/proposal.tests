fn waiting(
  family: Name,
  turn: Int,
  seats: Size,
  wheelchairs: Size = 0,
  bags: Size = 0,
  district: Size = 0,
) -> Candidate {
  needs = Room { seats, wheelchairs, bags }
  Candidate { family, needs, rank: rank(district, needs), turn }
}

fn chosen(candidates: [Candidate]) -> Text {
  choose(candidates, Room { seats: 6, wheelchairs: 1, bags: 10 }).map(one => one.family).join(" ")
}

test "among equals, the longest wait goes first" {
  expect chosen([]) == ""
  expect chosen([waiting("A", 3, 3), waiting("B", 2, 3), waiting("C", 1, 3)]) == "C B"
}

test "a family that doesn't fit is passed over whole" {
  expect chosen([waiting("A", 1, 4), waiting("B", 2, 3), waiting("C", 3, 2)]) == "A C"
  expect chosen([waiting("A", 1, 1, bags: 11), waiting("B", 2, 1, bags: 10)]) == "B"
  expect chosen([waiting("A", 1, 1, wheelchairs: 1), waiting("B", 2, 1, wheelchairs: 1)]) == "A"
}

test "the bus's first district comes first, and wheelchairs within a district" {
  expect chosen([
    waiting("A", 1, 1, district: 1),
    waiting("B", 2, 1, wheelchairs: 1, district: 1),
    waiting("C", 3, 1),
  ]) == "C B A"
}
