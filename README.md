# Pilgrim Bus Boarding Desk

At Jeddah's pilgrim terminal, tour groups come through passport control a few people at a time, and have to be taken to their hotels by bus. This desk is a server that helps a dispatcher fill those buses. It proposes who should board each one, keeps every family together, says when a half-full bus should stop waiting, and prints the passenger list with its hotel stops.

Any number of dispatchers can share one desk, and each change is on disk before it's confirmed. Read [Limits to know](#limits-to-know) before your first shift.

## Starting the desk
Build the server and start it. It keeps its records in the folder that `--data` names.

    stet build
    tmp/main --listen 127.0.0.1:7300 --data data

Then connect with any line client, such as `nc 127.0.0.1 7300`. Each connection is called a *console*. The desk serves only its own machine, unless you set `TOKENS=name:token,...` with long random tokens. Every console then has to begin with `LOGIN token`.

## One bus, from start to end
The examples on this page make one session on a new desk. Type what follows each `>`, and you'll get the reply below it, apart from the times.

First add a hotel, with its district and its distance in km. Then register each family, with its tour group, its hotel, its number of bags and its members.

    > HOTEL safwa ajyad 96
    OK SAFWA is in AJYAD, 96 km away
    > FAMILY khan lahore safwa 3; PK1 Amina Khan; PK2 Said Khan +wheelchair
    OK KHAN of LAHORE for SAFWA (1 seat, 1 wheelchair, 3 bags)
    > FAMILY shah lahore safwa 2; PK3 Ali Shah; PK4 Hawa Shah
    OK SHAH of LAHORE for SAFWA (2 seats, 0 wheelchairs, 2 bags)

Report pilgrims as they come through passport control. A family is *complete*, or *ready*, once all of its members are through.

    > ARRIVED PK1 PK2 PK3
    OK noted
      KHAN of LAHORE for SAFWA (1 seat, 1 wheelchair, 3 bags): ready for 0 min
      SHAH of LAHORE for SAFWA (2 seats, 0 wheelchairs, 2 bags): 1 of 2 through

Open a bus, here with 3 seats, 1 wheelchair place and room for 8 bags, and say which districts it goes to. The desk proposes the ready families that fit, and shows the *stragglers*, who would fit but aren't all through.

    > OPEN b1 3 1 8 ajyad
    OK B1 to AJYAD is open, with room for 3 seats, 1 wheelchair, 8 bags
      proposed KHAN of LAHORE for SAFWA (1 seat, 1 wheelchair, 3 bags): ready for 0 min
      straggler SHAH of LAHORE for SAFWA (2 seats, 0 wheelchairs, 2 bags): 1 of 2 through

BOARD calls the proposed families, and puts your console in *boarding mode*. Check each pilgrim in at the door, and then count heads. The mode ends when your count agrees with the list.

    > BOARD b1
    OK B1 to AJYAD is boarding, with room for 2 seats, 0 wheelchairs, 5 bags
      family KHAN of LAHORE for SAFWA (1 seat, 1 wheelchair, 3 bags)
        [ ] PK1 Amina Khan
        [ ] PK2 Said Khan +wheelchair
      straggler SHAH of LAHORE for SAFWA (2 seats, 0 wheelchairs, 2 bags): 1 of 2 through
    > CHECKIN PK1 PK2
    OK 2 of 2 checked in
    > COUNT 2
    OK B1 to AJYAD is counted, with room for 2 seats, 0 wheelchairs, 5 bags
      straggler SHAH of LAHORE for SAFWA (2 seats, 0 wheelchairs, 2 bags): 1 of 2 through
      advice: wait up to 30 min for stragglers

SEAL makes the list final, unless the advice is to wait. To go anyway, add NOW.

    > SEAL b1
    WAIT B1 isn't sealed. To seal it anyway, say SEAL B1 NOW
      straggler SHAH of LAHORE for SAFWA (2 seats, 0 wheelchairs, 2 bags): 1 of 2 through
      advice: wait up to 30 min for stragglers
    > SEAL b1 NOW
    OK B1 was sealed at 2027-01-08T02:38:38.733Z with 2 passengers (1 seat, 1 wheelchair, 3 bags)
      stop 1: SAFWA in AJYAD, 96 km (1 seat, 1 wheelchair, 3 bags)
        family KHAN of LAHORE, 3 bags
          PK1 Amina Khan
          PK2 Said Khan +wheelchair
      advice: wait up to 30 min for stragglers

## Commands
| At the desk | |
|-|-|
| `HOTEL hotel district km` | Add or correct a hotel. A correction reaches every bus that isn't sealed yet, and its reply gives the old district and distance, and how many families that changes. |
| `FAMILY family group hotel bags; passport full name [+wheelchair]; ...` | Register a whole family of a tour group. |
| `AMEND ...`, `REMOVE family` | Correct a family, written as for FAMILY, or forget it. It can't be on a bus. |
| `PASSPORT old new` | Correct the number of a pilgrim who is in the hall or on a counted bus. |
| `ARRIVED passport...`, `READY family...` | Report pilgrims, or whole families, as through passport control. A repeated name changes nothing, even if it's on a bus or has left. An unknown one refuses the whole report. |
| `MISSING passport` | Take a report back, for a pilgrim who isn't on a bus. |
| `HALL [district]`, `FIND family`, `WHO passport` | See who is waiting, or where somebody is. |
| `GROUPS`, `GROUP group` | See the tour groups that have a family without a bus, or all of one group's families, even those that have left. |
| `OPEN bus seats wheelchairs bags district...` | Open a bus, and see who is proposed. |
| `CHARTER bus seats wheelchairs bags group...` | Open a bus for these tour groups alone. |
| `RELEASE bus district...` | Make an open or a counted chartered bus an ordinary one, to fill its spare seats. |
| `SHOW bus`, `BUSES` | See one bus, or all that aren't sealed. |
| `BOARD bus` | Call the proposed families, and enter boarding mode. If the bus is already boarding, just join it. |
| `SEAL bus [NOW]` | Print a counted bus's final list, with its hotels as they now stand, nearest first. NOW overrules advice to wait. |
| `CANCEL bus` | Give up an open or a counted bus. |

| In boarding mode | |
|-|-|
| `CHECKIN passport...` | Tick pilgrims off at the door. |
| `SWAP off [on]` | Take a family off, and call the named one, or else the next in line. `-` stands for nobody. |
| `COUNT heads` | End the mode, if everyone has checked in and the number agrees. |
| `SHOW` | See this bus. |

HELP and QUIT work in both. A reply is a line that begins with `OK`, `WAIT`, `ERR reason:` or `BYE`, then any indented lines, and then an empty one. src/reply.stet lists the reasons. A refused command changes nothing, except that after `ERR unsure` the change may have been saved.

## Typing a family
Put `;` before each member. A member is a passport, a name, and `+wheelchair` if they need a wheelchair place, which they then take in place of a seat.

Two checks catch typing slips. A new passport must hold a digit from 0 to 9, so that a first name isn't taken for one. A person's name can't hold such a digit or the Arabic semicolon (U+061B), so that a missing `;` is noticed. Commas are allowed, as in `PK3 Shah, Ali`.

You can paste a whole member. The desk drops the invisible direction marks that pasted Arabic often has (U+061C, U+200E, U+200F, U+202A to U+202E, and U+2066 to U+2069). It refuses a name that has only white space left.

AMEND takes the whole family again, and drops any member whose passport isn't in it. Its reply ends with a line for each of those, such as `dropped PK2 Said Khan: expected`.

## Correcting a passport number
AMEND takes a new number for a new person, so correct a mistyped one with PASSPORT.

    > PASSPORT PK3 PK7
    OK SHAH of LAHORE for SAFWA (2 seats, 0 wheelchairs, 2 bags): 1 of 2 through
      PK7 Ali Shah: through
      PK4 Hawa Shah: expected

The pilgrim keeps their arrival and their check-in, and the reply is what `WHO new` would then give. The family keeps its place in line or on its bus, and no wait begins again. A number that another pilgrim has is refused. The old number is free for somebody else, so you can exchange two numbers by way of a third.

## Who boards, and when to go
A bus takes its districts in the order given. In each it takes the families that need a wheelchair place and then the others, longest wait first. A family's wait begins when its last member is reported through. One that doesn't fit is passed over, and keeps its place for the next bus.

A family that's swapped off is *set aside*: that bus doesn't propose it, though a swap can name it. This lasts only while the family stays complete. Once MISSING or AMEND makes it incomplete, every bus treats it as any other family, until it's swapped off afresh. A new family with a removed one's name isn't set aside.

After its stragglers, a bus shows the ready families of its districts or groups that it's leaving behind, longest wait first. So does the SEAL that seals it, though they're no part of the passenger list.
- `set aside KHAN ...` is one that it has set aside, whether or not it fits.
- `no room for SHAH ...` is one that wouldn't fit even if the bus were empty. On a chartered bus, it's any other ready family that the bus doesn't propose.

From its first head count, a bus waits at most an hour times the share of its places that are empty, so 30 minutes when it's half full. It waits only for a ready family that would fit, or for a straggler. An incomplete family that would fit is a straggler if one of its own members came through under 15 minutes ago, or if its tour group has had an arrival in that time.

## Chartered buses
A chartered bus takes only the families of the tour groups that it names, whatever their districts.

    > CHARTER b2 4 0 9 lahore
    OK B2 for LAHORE is open, with room for 4 seats, 0 wheelchairs, 9 bags
      straggler SHAH of LAHORE for SAFWA (2 seats, 0 wheelchairs, 2 bags): 1 of 2 through

Its groups take the place of districts in who boards first. Every incomplete family of theirs that would fit is a straggler, even with no recent arrival, and the limits on waiting are the same.

A group is *held* while any unsealed bus is chartered for it. No ordinary bus then proposes, calls or waits for its families, a swap there can't name them, and they block no swap there. They keep their places in line, and a family that's already on a bus stays there. HALL and GROUPS show who is held.

A bus holds its groups until it's sealed, canceled or released. RELEASE keeps its passengers, check-ins, head count, families set aside and time waited, and it then fills by district.

## Limits to know
**When you register a family**
- A wheelchair need counts only as `+wheelchair`, so `WCHR` is taken as part of a name.
- A real passport number that has no digit needs one added. One of letters alone in an older data folder still works, but AMEND won't keep it, so correct it with PASSPORT first.
- Two members with no `;` between them become one pilgrim if the second has no passport (`PK3 Ali, Hawa`), one of letters alone (`PK3 Ali, PKX Hawa`) or one in other digits, such as Arabic or Persian ones (`PK3 Ali, PK٤ Hawa`). Nor can the desk notice a member who is left out. So check the seats and wheelchairs in the reply against the family in front of you.
- The desk knows a pilgrim only by their passport number, so it can't tell if one is registered again under another. It takes a family to be whoever FAMILY or AMEND last said, so it can't tell if you register its members apart.
- It knows a hotel only by its name, so a chain's second branch needs a name of its own.

**While a bus boards**
- A passenger's number can't be corrected while their bus is boarding. If a slip shows at the door, check the pilgrim in under the listed number, and **correct it after COUNT and before SEAL.**
- A dropped connection leaves its bus boarding, and BOARD joins it again. But BOARD on a counted bus needs a new count, even if it was meant only to rejoin.
- A boarding bus can't be canceled. To give one up, swap everyone off for `-`, and then say COUNT 0 and CANCEL.
- A hold has no time limit, and lasts even if the chartered bus is full or too small for its families. So cancel or release a charter that won't be used.

**When you seal a bus**
- The SEAL that seals a bus doesn't name a ready family that it still proposed, so SHOW it first.
- A wrong number on a sealed list stays, and its real holder needs a prefix such as the country's code. So does a pilgrim whose number clashes with one from another country.
- A sealed bus's passengers can't be put on another, even after a breakdown.

**When you run the desk**
- A piped file's last line is ignored if it has no line ending.
- The server has to be stopped before its data folder is restored.
- Sealed lists are kept for good, so their passports and the names of their buses and families can't be used again. Each season needs a new data folder.
- Setting the clock back can lengthen the advice to wait, though it never reorders the line.
- Nothing is encrypted, so use a trusted network or a tunnel.

**Sizes**
- The desk takes 10,000 hotels, 50,000 families without a bus and 1,000 unsealed buses.
- A family has up to 60 members and 1,000 bags. A bus has up to 200 seats, 200 wheelchair places and 2,000 bags, and a hotel is up to 2,000 km away.
- `HALL district`, GROUPS and GROUP show their first 200 lines. A bus shows its first 10 stragglers, and the first 10 families that it leaves behind. Each list counts its own rest.
- A console is closed after two idle hours, or a line of over 16,384 bytes.

## What is proved
The compiler proves these rules for every input, and for every change that the server can save, starting from an empty desk. They're about the desk's records, and say nothing of a reply's words unless they mention them. The proofs trust the store library, and assume that a data folder from an older build obeys the same rules. Where a rule says that a command is accepted, the change still has to pass the checks in the next section, and be saved.

**Passengers**
- No passport number is on two passenger lists, twice on one, in two families, or both on a bus and in the hall.
- A family is never divided. It gets on a bus whole, once all of it is through, and gets off whole. BOARD, SWAP and CANCEL neither lose nor alter one.
- No bus ever lists more than the seats, the wheelchair places or the luggage room in its record.
- PASSPORT changes one pilgrim's number and nothing else, and costs no family its place in line or on a bus. It changes a number to a well-formed new one exactly when nobody has that, and the pilgrim is in the hall or on a counted bus.
- AMEND's reply has a line for every pilgrim that it drops.
- FAMILY, AMEND and PASSPORT never give anybody a passport without a digit.
- A report that names only pilgrims or families who are already through, in the hall or on any bus, is accepted and changes nothing.

**Who boards first**
- No family gets on, even by a named swap, ahead of one that fits, has waited longer and suits the bus at least as well. Families that the bus has set aside don't count, nor do held ones on an ordinary bus.
- A bus proposes and calls families by district or chartered group, then wheelchairs, then the longest wait. It leaves out nobody in line who would still fit. That covers a BOARD that starts boarding, and a SWAP that calls the next in line.
- BOARD turns a bus down only if it's sealed, or would have nobody on it.
- A family's wait begins when its last member is through, and a new arrival comes after those of all earlier commands.
- A pilgrim keeps their arrival through a second report or an AMEND.
- A family that's swapped off is set aside by that bus alone, for exactly as long as it stays complete.
- A chartered bus takes only its groups' families, and no ordinary bus takes a family while its group is held.
- The desk finds each ready family of a chartered bus's groups to be either proposed or left behind.
- CHARTER and RELEASE cost nobody their place in line, and RELEASE changes nothing about a bus but whom it's for.

**Boarding and sealing**
- A console in boarding mode can ask for no change but a check-in, a swap or a count on its own bus.
- A bus is sealed only after a head count. A count agrees exactly when everyone on the list has checked in and the number matches.
- A sealed list has exactly one line for each passenger, under their hotel's stop. Each hotel has one stop, nearest first, with the district and distance that it had at sealing.
- No command changes or removes a sealed bus, and its list always prints the same.
- Given who is coming, how full the bus is and how long it has waited, the advice is never to wait for nobody, for over an hour in all, or for over 30 minutes in a bus that's at least half full.

The exact terms are in src/saving.stet, src/whereabouts.stet, src/fairness.stet, src/turns.stet, src/bus.stet, src/manifest.stet, src/advice.stet, src/commands.stet, src/prospects.stet, src/protocol.stet and src/proofs/corrections.stet.

## What is checked on every change
The server doesn't save a change that breaks one of these rules.
- No family or passport is on two buses, twice on one, or both on a bus and in the hall.
- A family gets on or off whole.
- A family that becomes complete again is told apart from one that stayed complete, so that its old swaps stay ended.
- A new bus has nobody on it, and a family that's typed in has nobody through. The proofs rely on this check.

## What is only tested
Everything else is only tested. These are the parts that lie closest to the proofs.
- **Reading a line.** Tests check that names and numbers are read as typed, that a passport with a digit is accepted, and that a person's name meets its rules. They also check that a bus gets the districts or groups that were typed, and keeps the room that it was opened with.
- **Reports.** Tests check that a report marks the pilgrims it names, in that order, even if it mixes newcomers with repeats.
- **Boarding.** Tests check that SWAP moves the families it names and accepts a fair swap, that a console enters and leaves boarding mode, and that another console can't cancel a boarding bus.
- **Waiting.** Tests check finding the stragglers, counting the empty places and timing the wait, and that SEAL follows the advice.
- **Those left behind.** Tests check whom an ordinary bus leaves behind, and how any bus labels, orders, prints and counts them.
- **Replies.** Tests check their words, and the reason for each refusal. That includes the wording and order of AMEND's lines and that nobody who stays gets one, a sealed list's headings, stop numbers, totals and ties, what HOTEL says of a change, and what HALL, GROUPS and GROUP show.
- **The server.** Tests check that the checks above let every good change through. They also cover older data folders, the quotas, sign-in, consoles that race, crashes and power cuts.

Random shifts are compared with a plain model in src/model/, down to the advice's minutes and each word of a sealed list. They have several tour groups, buses that are chartered and released, hotels and passports that are corrected, lists that are read out again, every kind of swap, and a clock that moves both ways. test/run.stet runs the built server with 50,000 families waiting, and src/readme.tests runs the examples on this page.
