# Reviews

## 2027-01-08, at a776e0b
**No bug found.**

### What was tried
All of it ran against the built server, except the clock, which was moved in a test that isn't committed.
- About 70,000 random commands from three consoles, with kills and restarts, against a model written for this review. Every refusal's reason, proposal, straggler, check-in and sealed list agreed.
- Odd text: joiners, direction marks, other scripts, control characters, names and lines at their limits, huge numbers, a line cut off by a dropped connection, an HTTP request, and wrong tokens.
- The largest desk: 10,000 hotels, 50,000 families, over 900 chartered buses, and a bus of 395 passengers for 2,500 districts. No reply that was timed took over 0.4 s.
- Eight consoles racing to fill buses, killed after 2,000 were sealed. Every confirmed list came back unchanged, and none of the 108,137 passengers was on two.
- A data folder in use by a second server, reached by a link, cut short, damaged, deleted or replaced while in use, and the two older folders in src/.
- The clock a second before and at the 15 and the 30 minutes, set back, and far in the future.

### For the owner to decide
None of these counts as a bug, but each was seen and could hurt somebody. The cases start from the five lines in TICKET.md.

1. **A wrong number on a sealed list is there for good, and shuts out its real holder.** Seal KHAN on B1, where PK1 should have been PK7. `PASSPORT PK1 PK7` gets "ERR stage: B1 is sealed". The real PK1 then gets "ERR exists" from FAMILY, while Amina can be registered a second time as PK7. The ticket says "in the hall or on a bus", and NOTES.md has this as its open question.
2. **A wrong number can't be corrected at the door,** where it's likeliest to show. While B1 is boarding, `PASSPORT PK1 PK7` gets "ERR mode" from the door's console and "ERR stage" from any other, and `CHECKIN PK7` gets "ERR not_listed". Nothing reminds the dispatcher between COUNT and SEAL, so forgetting leads to case 1.
3. **A member who is typed without a passport gets their first name as one.** `FAMILY np g safwa 1; Amina Khan; Said Khan` is accepted, with the passports AMINA and SAID and the name "Khan" twice. The reply doesn't show it. Should a passport need a digit?
4. **Two members can still become one,** as README.md warns. `PK5 Ali, Hawa`, `PK5 Ali, PKX Hawa` and `PK6 Ali, PK٤ Hawa` each register one pilgrim, so Hawa has no seat, and the family is complete without her.
5. **A wheelchair need that's written without the `+` or the word "wheelchair" gets a seat.** `T1 Ali WCHR` (the airlines' code) and `T1 Ali wheel chair` are taken as names.
6. **A forgotten charter strands its group,** even if nobody fits on it. After `READY khan` and `CHARTER c 1 0 9 lahore`, neither C nor an ordinary bus will board KHAN until C is canceled or released. The ordinary bus's refusal does say that families are held.
7. **Setting the clock back lengthens the advice to wait by as much.** A half-full chartered bus was counted, and the clock set back two hours. It said "wait up to 30 min" for all of those two hours. `SEAL bus NOW` still works.
8. **A data folder that's swapped under a running server isn't noticed at once.** The folder was renamed and a copy put in its place. The next `READY khan` was confirmed, but is only in the renamed folder. Fifteen seconds later, changes were refused and the log said why. This is the store library's way, but README.md could say to stop the server before a restore.

## 2027-01-08, at 5b38c51
**No bug found.** The code is as it was at the review above, so this one looked elsewhere.

### What was tried
All of it ran against the built server.
- Data folders from six earlier builds, back to d6babf0, upgraded in 120 chains with about 160,000 random commands. Every family, queue, proposal and sealed list was the same after each upgrade, whether the old server was stopped or killed. Going back to a build from before charters is refused, and loses nothing.
- HALL, GROUPS, GROUP, BUSES and WHO, compared with FIND and SHOW at 3,600 points of those runs.
- A whole season: 1.6 million passengers of one group on 32,000 sealed buses. It took 740 MB, restarted in 1.5 s, and GROUP answered in 0.5 s.
- A thousand piped SHOWs, and as many HALLs, on a full hall. Another console never waited over 0.11 s.
- Writes that fail during a COUNT and then work again, and memory that runs out. Each change was refused as unsaved, and each console kept the right mode.
- Piped input: CR LF, a byte order mark, lines after QUIT or after an overlong one, a shutdown during a batch, and the desk's own replies.
- Tokens with `/`, `;`, `:` or Arabic in them, an empty TOKENS, and the right token after 300 wrong ones from its address.
- A bus's limit on waiting by the real clock, across a kill.

### For the owner to decide
None of these counts as a bug, but each was seen and could hurt somebody. They're numbered on from the list above, and start from the same five lines.

9. **If a sealed bus breaks down, the desk can't put its passengers on another.** Seal KHAN on B1. CANCEL, BOARD, READY and REMOVE are all refused, and registering them again gets "ERR exists". That follows from rules 2 and 6, but the only way left to a new list is made-up passport numbers.
10. **An AMEND that names only the member to be corrected drops the others, and doesn't say so.** After `ARRIVED PK1`, `AMEND khan lahore safwa 2; PK1 Aminah Khan` forgets Said. Amina is at once ready, and is proposed without him. The only signs are "1 seat" and "ready" in the reply. Should it name whoever was dropped?
11. **A second hotel with the same name moves the first one's guests.** `HOTEL safwa aziziyah 110` gets the same reply as a new hotel would, and KHAN and SARI are then bound for AZIZIYAH. A chain can have a branch in each district. Should the reply say that it changed a hotel, and how many families that moves?
12. **Rejoining a bus can undo its head count.** BOARD is the way back after a dropped connection. If a colleague has counted B1 meanwhile and SARI is ready, it starts boarding again and calls SARI. The colleague's `SEAL b1 NOW` then gets "ERR stage" until there's a new count.
13. **A nearly full bus is sealed with no word of a ready family that would fill it.** With 48 of 50 seats counted and KHAN ready, SEAL answers WAIT for 2 min 24 s. After that it seals, says that its passengers have waited long enough, and doesn't mention KHAN.
14. **GROUP can hide the very families that are still waiting.** Once 200 of LAHORE's families with earlier names have left, `GROUP lahore` lists only those, and KHAN and SHAH are "and 2 more". The ticket asked for that order and that cut.
15. **A piped file's last line is ignored if it has no line ending,** with no reply. So a list of FAMILY lines that was saved that way loses its last family. The desk can't tell it from a line that was cut off, but README.md could warn of it.
