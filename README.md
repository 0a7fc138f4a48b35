# Pilgrim Bus Boarding Desk

A TCP console that forms arriving pilgrims into busloads by hotel. It keeps families together, and says when a half-full bus should stop waiting. Any number of dispatchers can share it, and each change is on disk before it's confirmed.

    stet build
    tmp/main --listen 127.0.0.1:7300 --data data

Connect with any line client, such as `nc 127.0.0.1 7300`. Only this machine is served, unless you set `TOKENS=name:token,...` with long random tokens. Then every console has to begin with `LOGIN token`. There's no encryption, so use a trusted network or a tunnel.

## One bus
What the dispatcher types is marked with `>`.

    > HOTEL safwa ajyad 96
    OK SAFWA is in AJYAD, 96 km away
    > FAMILY khan lahore safwa 3; PK1 Amina Khan; PK2 Said Khan +wheelchair
    OK KHAN of LAHORE for SAFWA (1 seat, 1 wheelchair, 3 bags)
    > FAMILY shah lahore safwa 2; PK3 Ali Shah; PK4 Hawa Shah
    OK SHAH of LAHORE for SAFWA (2 seats, 0 wheelchairs, 2 bags)
    > ARRIVED PK1 PK2 PK3
    OK noted
      KHAN of LAHORE for SAFWA (1 seat, 1 wheelchair, 3 bags): ready for 0 min
      SHAH of LAHORE for SAFWA (2 seats, 0 wheelchairs, 2 bags): 1 of 2 through
    > OPEN b1 3 1 8 ajyad
    OK B1 to AJYAD is open, with room for 3 seats, 1 wheelchair, 8 bags
      proposed KHAN of LAHORE for SAFWA (1 seat, 1 wheelchair, 3 bags): ready for 0 min
      straggler SHAH of LAHORE for SAFWA (2 seats, 0 wheelchairs, 2 bags): 1 of 2 through
    > BOARD b1
    OK B1 to AJYAD is boarding, with room for 2 seats, 0 wheelchairs, 5 bags
      family KHAN of LAHORE for SAFWA (1 seat, 1 wheelchair, 3 bags)
        [ ] PK1 Amina Khan
        [ ] PK2 Said Khan +wheelchair
      straggler SHAH of LAHORE for SAFWA (2 seats, 0 wheelchairs, 2 bags): 1 of 2 through
    > CHECKIN PK1 PK2
    OK 2 of 2 checked in
    > COUNT 2
    OK B1 to AJYAD is counted, with room for 2 seats, 0 wheelchairs, 5 bags
      straggler SHAH of LAHORE for SAFWA (2 seats, 0 wheelchairs, 2 bags): 1 of 2 through
      advice: wait up to 30 min for stragglers
    > SEAL b1 NOW
    OK B1 was sealed at 2027-01-08T02:38:38.733Z with 2 passengers (1 seat, 1 wheelchair, 3 bags)
      stop 1: SAFWA in AJYAD, 96 km (1 seat, 1 wheelchair, 3 bags)
        family KHAN of LAHORE, 3 bags
          PK1 Amina Khan
          PK2 Said Khan +wheelchair
      advice: wait up to 30 min for stragglers

## Commands
| At the desk | |
|-|-|
| `HOTEL hotel district km` | Add or correct a hotel. A correction reaches every bus that isn't sealed yet, and its reply gives the old district and distance, and how many families that changes. A chain's second branch needs a name of its own. |
| `FAMILY family group hotel bags; passport full name [+wheelchair]; ...` | Register a whole family of a tour group. |
| `AMEND ...`, `REMOVE family` | Correct a family, written as for FAMILY, or forget it. It can't be on a bus. |
| `PASSPORT old new` | Correct the number of a pilgrim who is in the hall or on a counted bus. |
| `ARRIVED passport...`, `READY family...` | Report pilgrims, or whole families, as through passport control. A repeated name changes nothing, even if it's on a bus or has left. An unknown one refuses the whole report. |
| `MISSING passport` | Take a report back, for a pilgrim who isn't on a bus. |
| `HALL [district]`, `FIND family`, `WHO passport` | See who is waiting, or where somebody is. |
| `GROUPS`, `GROUP group` | See the tour groups that have a family without a bus, or all of one group's families, even those that have left. |
| `OPEN bus seats wheelchairs bags district...` | Open a bus, and see who is proposed. |
| `CHARTER bus seats wheelchairs bags group...` | Open a bus for these tour groups alone. |
| `RELEASE bus district...` | Make an open or a counted chartered bus an ordinary one, to fill its spare seats. |
| `SHOW bus`, `BUSES` | See one bus, or all that aren't sealed. |
| `BOARD bus` | Call the proposed families, and enter boarding mode. If the bus is already boarding, just join it. |
| `SEAL bus [NOW]` | Print a counted bus's final list, with its hotels as they now stand, nearest first. NOW overrules advice to wait. |
| `CANCEL bus` | Give up an open or a counted bus. |

| In boarding mode | |
|-|-|
| `CHECKIN passport...` | Tick pilgrims off at the door. |
| `SWAP off [on]` | Take a family off, and call the named one, or else the next in line. `-` stands for nobody. |
| `COUNT heads` | End the mode, if everyone has checked in and the number agrees. |
| `SHOW` | See this bus. |

HELP and QUIT work in both. A reply is a line that begins with `OK`, `WAIT`, `ERR reason:` or `BYE`, then any indented lines, and then an empty one. src/reply.stet lists the reasons. A refused command changes nothing, except that after `ERR unsure` the change may have been saved.

## Typing a family
Each member begins with a passport, which must hold a digit from 0 to 9, so that a first name isn't taken for one. So must PASSPORT's new number. **A real number without a digit needs one added.** One of letters alone in an older data folder still works in the other commands, and PASSPORT can correct it.

Put `;` between members. To catch a missing one, FAMILY and AMEND refuse a person's name that holds a digit from 0 to 9, or the Arabic semicolon (U+061B). Commas are allowed, as in `PK3 Shah, Ali`.

So two members with a comma, a space or any other mark in place of the `;` still become one pilgrim if the second has:
- no passport, as in `PK3 Ali, Hawa`
- a passport of letters alone, as in `PK3 Ali, PKX Hawa`
- a passport typed in other digits, such as Arabic or Persian ones, as in `PK3 Ali, PK٤ Hawa`.

Nor can the desk notice a member who is left out altogether. Check the seats and wheelchairs in the reply against the family in front of you.

AMEND takes the whole family again, and drops any member whose passport isn't in it. Its reply ends with a line for each of those, such as `dropped PK2 Said Khan: expected`.

A whole member can be pasted. The invisible direction marks that pasted Arabic often has (U+061C, U+200E, U+200F, U+202A to U+202E, and U+2066 to U+2069) are dropped from its passport, its name and its `+wheelchair`. A name with only white space left is refused as a missing one is.

## Correcting a passport number
    > PASSPORT PK1 PK7
    OK KHAN of LAHORE for SAFWA (1 seat, 1 wheelchair, 3 bags): on B1, which is counted
      [x] PK7 Amina Khan
      [x] PK2 Said Khan +wheelchair

AMEND takes a new number for a new person. PASSPORT keeps the person, with their arrival and their check-in, and replies as `WHO new` then would. The family keeps its place in line or on its bus, and no wait begins again. The old number is then free for somebody else, so exchange two numbers by way of a third. A number that another pilgrim has is refused.

A boarding bus takes only check-ins and swaps, and a sealed list never changes, so a passenger's number can't be changed on either (`ERR stage`). If a slip shows at the door, check the pilgrim in under the listed number, and **correct it after COUNT and before SEAL.**

## Who boards, and when to go
A bus takes its districts in the order given. In each it takes the families that need a wheelchair place and then the others, longest wait first. A family that doesn't fit is passed over, and keeps its place for the next bus.

A family that's swapped off is *set aside*: that bus doesn't propose it, though a swap can name it. This lasts only while the family stays complete. Once MISSING or AMEND makes it incomplete, every bus treats it as any other family, until it's swapped off afresh. A new family with a removed one's name isn't set aside.

After its stragglers, a bus shows the ready families of its districts or groups that it's leaving behind, longest wait first. So does the SEAL that seals it, though they're no part of the passenger list.
- `set aside KHAN ...` is one that it has set aside, whether or not it fits.
- `no room for SHAH ...` is one that wouldn't fit even were the bus empty or, on a chartered bus, any other that it doesn't propose.

From its first head count, a bus waits at most an hour times the share of its places that are empty, so 30 minutes when it's half full. It waits only for a family that would fit: a ready one, or a *straggler*, which is an incomplete one with a recent arrival. Either one of its own members is through and arrived under 15 minutes ago, or its tour group has had an arrival in that time.

## Chartered buses
    > CHARTER b1 4 0 9 lahore solo
    OK B1 for LAHORE, SOLO is open, with room for 4 seats, 0 wheelchairs, 9 bags

A chartered bus takes only its groups' families, whatever their districts. Its groups take the place of districts in who boards first. Every incomplete family of theirs that would fit is a straggler, even with no recent arrival, and the limits on waiting are the same.

A group is *held* while any unsealed bus is chartered for it. No ordinary bus then proposes, calls or waits for its families, a swap there can't name them, and they block no swap there. They keep their places in line, and a family that's already on a bus stays there. HALL and GROUPS show who is held.

A bus holds its groups until it's sealed, canceled or released. RELEASE keeps its passengers, check-ins, head count, families set aside and time waited, and it then fills by district.

## How sure it is
**Proved**

Passengers
- Nobody is on two passenger lists, twice on one, in two families, or both on a bus and in the hall. The desk knows a pilgrim by their passport number, so it can't tell if one is registered again under another.
- A family is never divided. It gets on a bus whole, once all of it is through, and gets off whole. BOARD, SWAP and CANCEL neither lose nor alter one. A family is whoever FAMILY or AMEND last said it was, so a dispatcher can still register its members apart.
- No bus ever lists more than its seats, its wheelchair places or its luggage room. That these stay as they were when it was opened is only tested.
- PASSPORT changes one pilgrim's number and nothing else, and costs no family its place in line or on a bus. It accepts a well-formed new number exactly when nobody has it, and the pilgrim is in the hall or on a counted bus.
- AMEND's reply has a line for every pilgrim that it drops. That line's wording, the lines' order, and that nobody else gets one are only tested.
- FAMILY, AMEND and PASSPORT never give anybody a passport without a digit. That they take one that has a digit is only tested.
- A report that names only pilgrims or families who are already through, in the hall or on any bus, is accepted and changes nothing. One that mixes them with newcomers is only tested.

Who boards first
- No family gets on, even by a named swap, ahead of one that fits, has waited longer and suits the bus at least as well. Families that the bus has set aside don't count, nor do held ones on an ordinary bus.
- A bus proposes and calls families by district or chartered group, then wheelchairs, then the longest wait. It leaves out nobody in line who would still fit. That covers a BOARD that starts boarding, and a SWAP that calls the next in line.
- BOARD turns a bus down only if it's sealed, or would have nobody on it.
- A family's wait begins when its last member is through, and a new arrival comes after those of all earlier commands. That a report marks the pilgrims it names, in the order named, is only tested.
- A pilgrim keeps their arrival through a second report or an AMEND. A family can still move up the line, if an AMEND drops the member who came last.
- A family that's swapped off is set aside by that bus alone, for exactly as long as it stays complete. That SWAP moves the families it names, and accepts a fair swap, is only tested.
- A chartered bus takes only its groups' families, and no ordinary bus takes a family while its group is held.
- Each ready family of a chartered bus's groups is either proposed or among those that it leaves behind. Printing or counting those, their labels and their order are only tested, and so is whom an ordinary bus leaves behind.
- CHARTER and RELEASE cost nobody their place in line, and RELEASE changes nothing about a bus but whom it's for. That a bus gets the groups or districts that were typed is only tested.

Boarding and sealing
- A console in boarding mode can change nothing but its own bus, by a check-in, a swap or a count. Entering and leaving the mode is only tested, and so is that another console can't cancel a boarding bus.
- A bus is sealed only after a head count. A count agrees exactly when everyone on the list has checked in and the number matches.
- A sealed list has exactly one line for each passenger, under their hotel's stop. Each hotel has one stop, nearest first, with the district and distance that it had at sealing. The families' headings, the stops' numbers and totals, and the order of ties are only tested.
- No command changes or removes a sealed bus, and its list always prints the same.
- The advice is never to wait for nobody, for over an hour in all, or for over 30 minutes in a bus that's at least half full. Finding the stragglers, counting the empty places, timing the wait and SEAL's following the advice are only tested. Setting the clock back can make the real wait longer.

All of these proofs share some limits:
- They're about the desk's records. Except as said above, reading names and numbers from a line, putting a reply into words and choosing the reason for a refusal are only tested.
- Where a rule says that a command is accepted, it still has to pass the checks below and be saved. That those checks let every good change through is only tested.
- They cover every change that the server can save, starting from an empty desk. They trust the store library, and assume that a data folder from an older build obeys the same rules.

Their exact terms are in src/whereabouts.stet, src/fairness.stet, src/turns.stet, src/bus.stet, src/manifest.stet, src/advice.stet, src/commands.stet, src/prospects.stet, src/protocol.stet and src/proofs/corrections.stet.

**Checked on every change,** which isn't saved if it breaks one of these:
- No family or passport is on two buses, twice on one, or both on a bus and in the hall.
- A family gets on or off whole.
- A family that becomes complete again is told apart from one that stayed complete, so that its old swaps stay ended.
- A new bus has nobody aboard, and a family that's typed in has nobody through. The proofs rely on this check.

**Only tested:** the rest, including the rules for a person's name, what HALL, GROUPS and GROUP show, what HOTEL says of a change, opening an older data folder, the quotas, sign-in, consoles that race, and crashes and power cuts. Random shifts are compared with a plain model, down to the advice's minutes and each word of a sealed list. They have several tour groups, buses that are chartered and released, hotels and passports that are corrected, lists that are read out again, every kind of swap, and a clock that moves both ways. test/run.stet runs the built server with 50,000 families waiting.
