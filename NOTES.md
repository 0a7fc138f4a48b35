# Notes

## Rules that must always hold
1. A family is never divided between buses, and no bus leaves with only part of one.
2. Nobody appears on two passenger lists.
3. No bus is sealed beyond its seats, its wheelchair places or its luggage room.
4. Among complete families who suit a bus equally well, the one waiting longest boards first, and a hold never costs a family its place in line.
5. A boarding bus takes only check-ins and swaps, until a head count agrees with its list.
6. A sealed passenger list never changes, even one in an older data folder.
7. Nothing that the desk has confirmed is lost, even if the power fails.
8. A list is sealed with its hotels as they then stand, nearest first.
9. A chartered bus takes only its groups' families, and no ordinary bus takes a family while its group is held.
10. A passport correction changes one pilgrim's number and nothing else. It never costs a family its place in line, or its place on a bus.
11. AMEND never drops a pilgrim without naming them.
12. Until it leaves, a chartered bus shows or counts every ready family of its groups that it won't call.
13. A repeated report changes nothing.

## Other rules
- Commands, names and passports ignore case. A name is up to 32 letters, digits and hyphens, and a passport up to 20 letters and digits. Where two countries' numbers clash, put the country's code in front.
- A person's name is up to 200 bytes in any script. It can't hold `;`, `+` or the word "wheelchair", so that a mistyped flag is noticed. Nor can it hold control characters.
- Direction marks are dropped from anywhere in a member of FAMILY or AMEND, and nowhere else. That comes before anything else is checked, so they don't count toward a name's size. Zero-width spaces and joiners count as white space, so they alone aren't a name.
- FAMILY and AMEND refuse a name that holds a digit from 0 to 9 or the Arabic semicolon, and say so before anything else that's wrong with it. Commas are allowed.
- A new passport's digit is checked after the rest of its member, and before anybody is looked up. So PASSPORT refuses a number of letters alone even as a correction to itself.
- A name, or a passport of letters alone, in an older data folder stays as it was written, and its family can travel. An AMEND of that family has to meet today's rules.
- Each family and each departure needs a name of its own, even after it has left.
- Passenger lists are kept for good, and a passport that has traveled can't be registered again. So each season needs a new data folder.
- PASSPORT refuses a pilgrim on a boarding or a sealed bus with "ERR stage", from any console. That's checked last, so a number that's taken still gets "ERR exists", and correcting a number to itself is still accepted.
- A wheelchair user takes one wheelchair place, and no seat.
- Two families suit a bus equally well when both fit the room that's left, both or neither need a wheelchair place, and their hotels are in the same district or, on a chartered bus, they're in the same group. A family doesn't suit a bus while a swap sets it aside, nor an ordinary bus while its group is held.
- A family's wait begins when its last member is reported through, in the order of the reports. If AMEND drops members, it waits from the last arrival of those who stay, and so can move up the line.
- A proposal reserves nobody. BOARD calls whoever is proposed at that moment, and is refused if the list would be empty. If a family that the bus has set aside is in the hall, and would otherwise suit it and fit, the refusal says to CANCEL the bus and OPEN or CHARTER it again. Failing that, it says so if a held, ready family for an ordinary bus's districts would fit.
- CHARTER has OPEN's names, limits and quota. Each group needs a family without a bus, and a repeated group counts once.
- A chartered bus's stragglers are in order of the fewest to come, and then by name.
- A group is held while any unsealed bus is chartered for it, even one that's full or too small for its families, and with no time limit. The hold goes by the group that a family has now, whenever it was registered. It takes nobody off a bus.
- Where several buses hold a group, replies give the first by name. Names are ordered character by character, so B10 comes before B2.
- A swap that names a held family for an ordinary bus is refused just after its district is checked, so even if the family is incomplete or doesn't fit.
- RELEASE keeps a bus's passengers, whatever their districts, and its check-ins, head count, families set aside and time waited. It checks the bus before the districts, and a repeated district counts once.
- A repeated check-in changes nothing. A family with a MISSING member goes to the back of the line when that member is reported again.
- A family that's swapped off, or whose bus is canceled, keeps its place in line and loses its check-ins.
- A swap that MISSING ended stays ended, even if an AMEND makes the family complete by dropping its missing members.
- Where an older data folder doesn't say when a swap was made, a swapped-off family that's complete counts as having stayed so. It can be named in a swap.
- A named swap is refused if another family fits, has waited longer and suits the bus at least as well. There's no queue among the families that the bus has set aside, so a swap may name any of them. A family can't be swapped for itself.
- Boarding mode is both the bus's and the console's. Other consoles go on reporting arrivals and working on other buses.
- A dropped connection leaves its bus boarding. To give up a boarding bus, swap everyone off for `-`, COUNT 0 and CANCEL.
- A head count that agrees ends boarding mode for every console at that bus, and only a console's own BOARD puts it back.
- When the advice is to wait, SEAL gives it and leaves the bus unsealed. `SEAL bus NOW` overrules it.
- The SEAL that seals a bus doesn't name a ready family that it still proposed.
- Boarding a counted bus again takes a new head count, and doesn't restart its wait.
- A changed hotel's count of families has all that are in the hall or on an unsealed bus, whether or not they're through.
- Correcting a hotel takes nobody off a bus, even if the hotel leaves the bus's districts, and undoes no check-in or head count. It reaches an unsealed bus in an older data folder too.
- Stops at the same distance are in the order of their hotels' names.
- Neither an AMEND nor a repeated report renews a straggler's 15 minutes. A member who is MISSING, or whom AMEND dropped, no longer counts as the family's own arrival.
- An arrival counts for the tour group that its family had at the time, even after MISSING or an AMEND.
- Setting the clock back can lengthen the advice to wait, but never reorders the line.
- `HALL district`, GROUPS and GROUP cut their lists at 200, and a bus shows its first 10 stragglers and the first 10 whom it leaves behind. Each list counts its own rest.
- HALL's summary counts held families apart from the ready and the incomplete. GROUPS puts the groups with a ready family first, by their longest-waiting one, and then the rest by name.
- The quotas are 10,000 hotels, 50,000 families without a bus and 1,000 unsealed buses. A full hall still takes a family back from a bus, and an AMEND. A family has up to 60 members and 1,000 bags, a bus up to 200 seats, 200 wheelchair places and 2,000 bags, and a hotel is up to 2,000 km away.
- A console is closed after two idle hours, a line of over 16,384 bytes, a failed sign-in, or a first line that isn't a command. Blank lines are ignored, but one in place of LOGIN is a failed sign-in.
