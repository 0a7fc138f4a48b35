# Notes

## Rules that must always hold
1. A family is never divided between buses, and no bus leaves with only part of one.
2. Nobody appears on two passenger lists.
3. No bus is sealed beyond its seats, its wheelchair places or its luggage room.
4. Among complete families who suit a bus equally well, the one waiting longest boards first.
5. A boarding bus takes only check-ins and swaps, until a head count agrees with its list.
6. A list is sealed with its hotels as they then stand, nearest first, and never changes after that.
7. Nothing that the desk has confirmed is lost, even if the power fails.
8. A chartered bus takes only its groups' families, and no ordinary bus takes a family while its group is held. A hold never costs a family its place in line.
9. Until it leaves, a chartered bus shows or counts every ready family of its groups that it won't call.
10. A passport correction changes one pilgrim's number and nothing else. It never costs a family its place in line, or its place on a bus.
11. AMEND never drops a pilgrim without naming them.
12. A repeated report or check-in changes nothing.

## Other rules
SPEC.md and README.md give the rest.

### Names and passports
- Commands, passports and the names of things ignore case. Such a name is up to 32 letters, digits and hyphens, and a passport up to 20 letters and digits. Names are ordered character by character, so B10 comes before B2.
- A person's name is up to 200 bytes in any script. It can't hold a control character, `+` or the word "wheelchair", and zero-width spaces and joiners count as white space. One that an older data folder holds stays as it was written, but an AMEND has to meet these rules.
- A member's direction marks are dropped before anything is checked, so they don't count toward a name's size, and they're dropped nowhere else in a line. A digit or an Arabic semicolon in the name is reported before its other faults.
- A new passport's digit is checked after the rest of its member, and before anybody is looked up, so PASSPORT refuses letters alone even as a correction to itself. PASSPORT checks the bus's stage last, so on a boarding or a sealed bus a number that's taken still gets "ERR exists", and correcting a number to itself is accepted.

### The line
- Two families suit a bus equally well when both fit the room that's left, both or neither need a wheelchair place, and their hotels are in the same district or, on a chartered bus, they're in the same group. A family doesn't suit a bus that has set it aside, nor an ordinary bus while its group is held.
- The line goes by the order of the reports. A family with a MISSING member goes to the back when that member is reported again. If AMEND drops members, the family waits from the last arrival of those who stay, and so can move up.
- A family that's swapped off, or whose bus is canceled, keeps its place in line and loses its check-ins.
- A proposal reserves nobody. BOARD calls whoever is proposed at that moment, and is refused if the list would be empty. If a family that the bus has set aside would otherwise suit it and fit, the refusal says to CANCEL the bus and OPEN or CHARTER it again. Failing that, it says so if a held, ready family for the bus's districts would fit.

### Swaps
- A named swap is refused if another family fits, has waited longer and suits the bus at least as well. There's no queue among the families that the bus has set aside, so a swap may name any of them. A family can't be swapped for itself.
- Once a family has been incomplete it's no longer set aside, even if an AMEND completes it by dropping its missing members. Where an older data folder doesn't say when a swap was made, a swapped-off family that's complete counts as having stayed so.

### Charters and holds
- Each group that CHARTER names needs a family without a bus. RELEASE checks its bus before its districts, and keeps the passengers whatever their districts. A repeated group or district counts once.
- A hold goes by the group that a family has now, whenever it was registered. Where several buses hold a group, replies give the first by name. A swap that names a held family is refused just after its district is checked, so even if it's incomplete or doesn't fit.

### Waiting
- A straggler's 15 minutes aren't renewed by an AMEND. A member who is MISSING, or whom AMEND dropped, no longer counts as the family's own arrival, but still counts for the tour group that the family had at the time.
- Stragglers are in order of the fewest to come, and on a chartered bus then by name.
- Boarding a counted bus again doesn't restart its wait.

### Hotels and the hall
- Correcting a hotel takes nobody off a bus, even if the hotel leaves the bus's districts, and undoes no check-in or head count. Its reply counts every family of the hotel that's in the hall or on an unsealed bus, whether or not it's through.
- Stops at the same distance are in the order of their hotels' names.
- HALL's summary counts held families apart from the ready and the incomplete. GROUPS puts the groups with a ready family first, by their longest-waiting one, and then the rest by name.
- A full hall still takes a family back from a bus, and an AMEND.

### Consoles
- Boarding mode is both the bus's and the console's. Other consoles go on reporting arrivals and working on other buses. A head count that agrees ends the mode for every console at that bus, and only a console's own BOARD puts it back.
- A console is closed after a failed sign-in, or a first line that isn't a command. Blank lines are ignored, but one in place of LOGIN is a failed sign-in.
