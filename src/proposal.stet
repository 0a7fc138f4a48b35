// Decides which waiting families a bus takes.
import ./names { Name }
import ./room { Room }

// A complete family that a bus could take. Those of the same rank suit the bus equally well, and a
// lower rank suits it better. A lower turn has waited longer.
pub data Candidate { family: Name, needs: Room, rank: Int, turn: Int }

// A bus takes its districts or groups in order. In each, families with a wheelchair go first, so
// that their companions' seats aren't gone while the scarce places stand empty.
pub fn rank(source_position: Size, needs: Room) -> Int {
  2 * source_position + if needs.wheelchairs > 0 { 0 } else { 1 }
}

pub fn Candidate.is_ahead_of(self, other: Candidate) -> Bool {
  @rank < other.rank or (@rank == other.rank and @turn < other.turn)
}

// Whether there's room for `extra` beside the chosen, once `freed` is given up.
pub spec fn has_room(space: Room, chosen: [Candidate], extra: Room, freed: Room) -> Bool {
  chosen.sum(one => one.needs.seats) + extra.seats - freed.seats <= space.seats
    and chosen.sum(one => one.needs.wheelchairs) + extra.wheelchairs - freed.wheelchairs
      <= space.wheelchairs
    and chosen.sum(one => one.needs.bags) + extra.bags - freed.bags <= space.bags
}

// Goes down the line, and takes each family that still fits. One that doesn't fit keeps its place
// for the next bus.
pub fn choose(candidates: [Candidate], space: Room) -> List<Candidate> {
  // The chosen were all waiting, none is taken twice, and they fit together.
  claim every one in candidates {
    result.count(each => each == one) <= candidates.count(each => each == one)
  }

  claim every chosen in result { candidates.has(chosen) }
  claim has_room(space, result, room.nothing, room.nothing)

  // They're called in order, so among equals the longest wait is first.
  claim every i in 0..result.size {
    every j in 0..i { not result[i].is_ahead_of(result[j]) }
  }

  // Nobody is left behind whom the bus had room for.
  claim every left in candidates {
    result.has(left) or not has_room(space, result, left.needs, room.nothing)
  }

  // Nobody is left behind who could have had the place of an equal who came later.
  claim every left in candidates {
    every chosen in result {
      if left.rank == chosen.rank and left.turn < chosen.turn {
        result.has(left) or not has_room(space, result, left.needs, chosen.needs)
      }
    }
  }

  // When a family is taken, all who are ahead of it have been taken already, or no longer fit.
  claim every i, chosen in result {
    every left in candidates {
      if left.is_ahead_of(chosen) {
        result[..i].has(left) or not has_room(space, result[..i], left.needs, room.nothing)
      }
    }
  }

  line = candidates.sorted_by(one => (one.rank, one.turn))
  var taken = List<Candidate>(), free = space
  for at, candidate in line {
    invariant every one in candidates {
      taken.count(each => each == one) <= line[..at].count(each => each == one)
    }

    if candidate.needs.fits_in(free) {
      free = free.minus(candidate.needs)
      taken.push(candidate)
    }
  }

  taken
}

// Returns a family that would be wronged if `named` were given the free space.
pub fn first_overtaken(candidates: [Candidate], named: Candidate, space: Room) -> Candidate? {
  claim (result is none) == every other in candidates {
    other.rank > named.rank
      or other.turn >= named.turn
      or not has_room(space, [], other.needs, room.nothing)
  }

  overtaken = candidates.filter(other => {
    other.rank <= named.rank and other.turn < named.turn and other.needs.fits_in(space)
  })

  overtaken.min_by(other => other.turn)
}
