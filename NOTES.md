# Notes

## Open questions
- **When do two families suit a bus equally well?** Taken to be when both fit the room that's left, their hotels are in the same district, and both or neither need a wheelchair place. A bus takes its districts in the order given, and in each it takes wheelchair families first, since those places are scarce.
- **Is advice to wait any use once a bus is sealed?** Taken to be no. So when the advice is to wait, SEAL gives it and leaves the bus unsealed, and `SEAL bus NOW` overrules it.
- **Is boarding mode the bus's or the console's?** Taken to be both. Other consoles go on reporting arrivals and working on other buses.
- **Does a wheelchair user take a seat too?** Taken to be no: one wheelchair place, and no seat.

## Rules that must always hold
1. A family is never divided between buses, and no bus leaves with only part of one.
2. Nobody appears on two passenger lists.
3. No bus is sealed beyond its seats, its wheelchair places or its luggage room.
4. Among complete families who suit a bus equally well, the one waiting longest boards first.
5. A boarding bus takes only check-ins and swaps, until a head count agrees with its list.
6. A sealed passenger list never changes.
7. Nothing that the desk has confirmed is lost, even if the power fails.
