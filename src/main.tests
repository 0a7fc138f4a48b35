// These tests run the real main on a simulated network, disk and clock.
import tasks
import server/scenarios {
  checkpoint, close, power_loss, send_sigterm, set_disk_fault, start, wait, write_bytes, write_file,
}
import ./desk { families_in }
import ./fixtures { hotels, khan_swapped_off, three_couples, three_groups }

with scenarios

fn with_server(scenario: fn()) {
  scenarios.run(main, settings: ["--listen", "127.0.0.1:8090"], scenario)
}

// Starts the server on a data folder that has these files.
fn with_server_on(files: [(Str, [u8])], scenario: fn()) {
  scenarios.run(main, autostart: false, settings: ["--listen", "127.0.0.1:8090"], () => {
    for (name, contents) in files { write_file("data/{name}", contents) }
    start([])
    scenario()
  })
}

const token = "0123456789abcdef0123456789abcdef"

fn with_locked_server(scenario: fn()) {
  scenarios.run(main, settings: ["--listen", "127.0.0.1:8090", "TOKENS=huda:{token}"], scenario)
}

// Sends a line on the named console, which stays open. Returns the reply, or "" if there's none.
fn send(console: Str, line: Str) -> Text {
  write_bytes(console, "{line}\n", 10s).bytes().utf8_lossy().trim_end()
}

fn run(console: Str, lines: [Str]) {
  for line in lines { expect send(console, line).starts_with("OK") }
}

fn set_up(console: Str, fixture: [Str]) {
  run(console, hotels)
  run(console, fixture)
}

// Leaves one family of two ready, and two open buses that could each take it.
fn prepare_two_buses() {
  run("desk", [
    "HOTEL safwa ajyad 96",
    "FAMILY khan lahore safwa 1; pk1 Amina; pk2 Said",
    "READY khan",
    "OPEN b0 4 0 9 ajyad",
    "OPEN b1 4 0 9 ajyad",
  ])
}

test "each reply ends with an empty line, and blank lines get none" {
  with_server(() => {
    reply = write_bytes("desk", "\r\nhotel Safwa ajyad 96\r\n  \nquit\nHELP\n", 1s)
    expect reply.bytes() == "OK SAFWA is in AJYAD, 96 km away\n\nOK goodbye\n\n"
    expect reply.is_closed()
  })
}

test "a client that opens with something else is cut off, but a later slip is forgiven" {
  with_server(() => {
    reply = write_bytes("stranger", "EHLO there\nHOTEL safwa ajyad 96\n", 1s)
    expect reply.bytes() == "ERR unknown: no such command, try HELP\n\n"
    expect reply.is_closed()

    expect send("desk", "HELP").contains("\n  HOTEL hotel district km\n")
    expect not write_bytes("desk", "HOTLE\n", 1s).is_closed()
  })
}

test "HELP has every command, each with a line that says what it's for" {
  usages = [
    "HOTEL hotel district km",
    "FAMILY family group hotel bags; passport full name [+wheelchair]; ...",
    "FIND family",
    "WHO passport",
    "ARRIVED passport...",
    "READY family...",
    "MISSING passport",
    "HALL [district]",
    "GROUPS",
    "GROUP group",
    "AMEND family group hotel bags; passport full name [+wheelchair]; ...",
    "PASSPORT old new",
    "REMOVE family",
    "OPEN bus seats wheelchairs bags district...",
    "CHARTER bus seats wheelchairs bags group...",
    "RELEASE bus district...",
    "CANCEL bus",
    "SHOW [bus]",
    "BUSES",
    "BOARD bus",
    "CHECKIN passport...",
    "SWAP off [on]",
    "COUNT heads",
    "SEAL bus [NOW]",
    "LOGIN token",
    "HELP",
    "QUIT",
  ]

  with_server(() => {
    help = send("desk", "HELP")
    for usage in usages { expect help.contains("\n  {usage}\n      ") }
    expect help.lines().size == 1 + 2 * usages.size
  })
}

test "a line that's too long closes the console" {
  with_server(() => {
    expect send("desk", "HOTEL {"a".repeat(20_000)}") == "BYE that line is too long"
  })
}

test "a last line that has no line ending is ignored" {
  with_server(() => {
    set_up("desk", three_couples)
    reply = write_bytes("pipe", "HALL\nHOTEL noor mina 94", 1s)
    close("pipe")
    wait(1s)
    expect reply.bytes() == "{send("desk", "HALL")}\n\n"
    expect send("desk", "HALL mina") == "ERR not_found: no hotel is in district MINA"
  })
}

test "a change that can't be saved isn't confirmed" {
  with_server(() => {
    expect send("desk", "HOTEL safwa ajyad 96").starts_with("OK")
    set_disk_fault(:full)
    expect send("desk", "HOTEL noor ajyad 94")
      == "ERR unsaved: that couldn't be saved, and nothing changed"
    set_disk_fault(:ok)
    expect send("desk", "HOTEL noor ajyad 94").starts_with("OK")
  })
}

test "a shutdown doesn't wait for an idle console" {
  with_server(() => {
    expect send("desk", "HELP").starts_with("OK")
    since = checkpoint()
    send_sigterm()
    expect since.exit_codes() == [0]
    expect checkpoint().at - since.at < 1000
  })
}

test "when two consoles register one pilgrim at once, one succeeds, and that outlasts a power cut" {
  with_server(() => {
    expect send("desk", "HOTEL safwa ajyad 96").starts_with("OK")
    replies = simulate(only: [], () => {
      tasks.map_index(2, i => send("desk-{i}", "FAMILY f{i} lahore safwa 1; pk1 Amina"))
    })

    winner = replies.find_where(reply => reply.starts_with("OK")) else panic("neither succeeded")
    expect replies[1 - winner] == "ERR exists: PK1 is already in family F{winner}"

    power_loss()
    start([])
    expect send("later", "WHO pk1").starts_with("OK F{winner} ")
  })
}

test "when two buses call one family at once, only one gets it" {
  with_server(() => {
    prepare_two_buses()
    replies = simulate(only: [], () => tasks.map_index(2, i => send("door-{i}", "BOARD b{i}")))
    expect replies.count(reply => reply.contains("family KHAN")) == 1
    expect replies.count(reply => reply.starts_with("ERR empty")) == 1
  })
}

test "a leader's list that races a BOARD is noted either way, and outlasts a power cut" {
  with_server(() => {
    set_up("desk", three_couples)
    run("desk", ["READY khan", "OPEN b1 4 0 9 ajyad"])
    lines = ["BOARD b1", "ARRIVED ID1 PK1", "READY khan shah"]
    replies = simulate(only: [], () => tasks.map(lines, line => send(line, line)))
    expect replies.all(reply => reply.starts_with("OK"))
    power_loss()
    start([])

    expect send("later", "FIND sari").contains(": 1 of 2 through")
    expect send("later", "FIND shah").contains(": ready for ")
    expect send("later", "FIND khan").ends_with("[ ] PK1 Amina Khan\n  [ ] PK2 Said Khan")
  })
}

test "two consoles share a bus's boarding, and one head count ends it for both" {
  with_server(() => {
    prepare_two_buses()
    for i in 0..2 { run("door-{i}", ["BOARD b1"]) }
    expect send("door-1", "HALL").starts_with("ERR mode")
    run("desk", ["HALL"])

    replies =
      simulate(only: [], () => tasks.map_index(2, i => send("door-{i}", "CHECKIN pk{i + 1}")))
    expect replies.sorted() == ["OK 1 of 2 checked in", "OK 2 of 2 checked in"]
    run("door-0", ["COUNT 2"])
    run("door-1", ["HALL"])
  })
}

test "a console that has counted its bus isn't drawn back in when another boards it again" {
  with_server(() => {
    prepare_two_buses()
    run("door", ["BOARD b1", "CHECKIN pk1 pk2", "COUNT 2"])
    run("desk", ["BOARD b1"])
    run("door", ["FAMILY shah lahore safwa 1; pk3 Ali", "ARRIVED pk3"])
  })
}

test "a BOARD that was only meant to rejoin a counted bus takes a new count" {
  with_server(() => {
    set_up("first", three_couples)
    run("first", ["READY khan", "OPEN b1 4 0 9 ajyad", "BOARD b1", "CHECKIN PK1 PK2", "COUNT 2"])
    expect send("second", "BOARD b1").contains("[x] PK1 Amina Khan\n    [x] PK2 Said Khan")
    expect send("first", "SEAL b1 NOW") == "ERR stage: B1 is boarding"
    run("second", ["COUNT 2"])
    expect send("first", "SEAL b1 NOW").starts_with("OK B1 was sealed")
  })
}

test "a console that boarded a canceled bus can't swap on a new one with its name" {
  with_server(() => {
    prepare_two_buses()
    run("door", ["BOARD b1"])
    run("desk", ["BOARD b1", "SWAP khan -", "COUNT 0", "CANCEL b1"])
    run("desk", ["OPEN b1 9 0 9 ajyad", "BOARD b1"])
    expect send("door", "SWAP khan -") == "ERR mode: this console isn't boarding a bus, see BOARD"
  })
}

type Dispatcher = huda | omar | sami
type Errand = board | count | replace_bus | look
type Errands = List<(Dispatcher, Errand)> where it.size <= 20

fn is_in_boarding_mode(dispatcher: Dispatcher) -> Bool {
  send(dispatcher.name, "HALL").starts_with("ERR mode")
}

// It doesn't look at every console after each step, since one that stays silent has to be right
// too.
test "a console is in boarding mode from its own BOARD to the next agreed count" (
  errands: Errands,
) {
  with_server(() => {
    prepare_two_buses()
    run("other", ["FAMILY shah lahore safwa 1; pk3 Ali +wheelchair", "READY shah"])
    run("other", ["OPEN b2 1 1 9 ajyad", "BOARD b2"])

    var at_door = Set<Dispatcher>()
    for (dispatcher, errand) in errands {
      (console, is_at_door) = (dispatcher.name, at_door.has(dispatcher))
      match errand {
        :board => {
          expect send(console, "BOARD b1").starts_with(if is_at_door { "ERR mode" } else { "OK" })
          run(console, ["CHECKIN pk1 pk2"])
          expect send(console, "COUNT 3").starts_with("ERR count")
          at_door.add(dispatcher)
        }
        :count => {
          expect send(console, "COUNT 2").starts_with(if is_at_door { "OK" } else { "ERR mode" })
          if is_at_door { at_door.clear() }
        }
        :replace_bus => if at_door.is_empty() { run(console, ["CANCEL b1", "OPEN b1 4 0 9 ajyad"]) }
        :look => expect is_in_boarding_mode(dispatcher) == is_at_door
      }
    }

    for dispatcher in Dispatcher.all {
      expect is_in_boarding_mode(dispatcher) == at_door.has(dispatcher)
    }

    run("other", ["CHECKIN pk3"])
  })
}

test "a swap that loses a race with the head count is refused, even if the bus boards again" {
  with_server(() => {
    prepare_two_buses()
    lines = ["COUNT 2", "BOARD b1", "SWAP khan -"]
    for i in [0, 2] { run("door-{i}", ["BOARD b1", "CHECKIN pk1 pk2"]) }
    run("door-1", ["HALL"])

    replies = simulate(only: [], () => tasks.map_index(3, i => send("door-{i}", lines[i])))
    expect replies[1].starts_with("OK")
    if replies[0].starts_with("OK") {
      expect replies[2].starts_with("ERR mode")
    } else {
      expect replies[0].starts_with("ERR count") and replies[2].starts_with("OK")
    }
  })
}

fn expect_khan_in_one_place(board_reply: Str) {
  // A BOARD that lost its console may still be on its way to disk. Changes are saved in order, so
  // after this one it can't land between the two reads.
  if not board_reply.starts_with("OK") { run("reader", ["HOTEL noor ajyad 94"]) }

  is_on_bus = send("reader", "SHOW b1").contains("family KHAN")
  is_in_hall = send("reader", "HALL ajyad").contains("KHAN")
  expect is_on_bus != is_in_hall
  if board_reply.starts_with("OK") { expect is_on_bus }
  if board_reply.starts_with("ERR unsaved") { expect is_in_hall }
}

// This runs many times, with a crash, a power cut or a disk fault at each step of the change.
test "whatever fails, a family ends up in exactly one place, and a confirmed call is kept" {
  with_server(() => {
    prepare_two_buses()
    expect_khan_in_one_place(simulate(() => send("door", "BOARD b1")))
  })
}

test "a family ends up in exactly one place when its call outlives the console, on a slow disk" {
  faults = "random_fault(step, 1), random_fault(step, 2), random_fault(step, 4), order(4061160000), dice(1015290)"
  with_server(() => {
    prepare_two_buses()
    expect_khan_in_one_place(simulate(replay: faults, () => send("door", "BOARD b1")))
  })
}

test "whatever fails during a head count, no console is left boarding a counted bus" {
  with_server(() => {
    prepare_two_buses()
    run("door", ["BOARD b1", "CHECKIN pk1 pk2"])
    reply = simulate(() => send("door", "COUNT 2"))

    is_counted = send("reader", "SHOW b1").starts_with("OK B1 to AJYAD is counted")
    if reply.starts_with("OK") { expect is_counted }
    if is_counted { expect not send("door", "HALL").starts_with("ERR mode") }
  })
}

test "check-ins and a sealed list outlast power cuts" {
  with_server(() => {
    prepare_two_buses()
    run("first", ["BOARD b1", "CHECKIN pk1"])
    power_loss()
    start([])

    run("second", ["BOARD b1", "CHECKIN pk2", "COUNT 2", "SEAL b1"])
    list = send("second", "SHOW b1")
    power_loss()
    start([])
    expect list.starts_with("OK B1 was sealed") and send("third", "SHOW b1") == list
  })
}

fn check_in_khan_and_shah(console: Str) {
  run(console, ["READY khan shah", "OPEN b1 3 1 9 ajyad aziziyah", "BOARD b1"])
  run(console, ["CHECKIN PK1 PK2 PK3 PK4"])
}

test "a distance that's corrected after BOARD is sealed, and one corrected after SEAL isn't" {
  with_server(() => {
    set_up("first", three_couples)
    run("first", ["HOTEL safwa ajyad 960"])
    check_in_khan_and_shah("first")
    run("first", ["COUNT 4", "HOTEL safwa ajyad 96"])
    power_loss()
    start([])

    sealed = send("second", "SEAL b1")
    expect sealed.contains("stop 1: SAFWA in AJYAD, 96 km")
    expect sealed.contains("stop 2: RAWDA in AZIZIYAH, 103 km")
    expect families_in(sealed) == "KHAN SHAH"

    list = send("second", "SHOW b1")
    expect list == sealed.cut_last('\n').0
    run("second", ["HOTEL safwa misfalah 200"])
    power_loss()
    start([])
    expect send("third", "SHOW b1") == list
  })
}

test "a hotel that leaves a boarding bus's district keeps its guests aboard and checked in" {
  with_server(() => {
    set_up("door", three_couples)
    check_in_khan_and_shah("door")
    run("desk", ["HOTEL safwa misfalah 110"])
    run("door", ["COUNT 4"])

    sealed = send("door", "SEAL b1")
    expect sealed.contains(" with 4 passengers ")
    expect sealed.contains("stop 1: RAWDA in AZIZIYAH, 103 km")
    expect sealed.contains("stop 2: SAFWA in MISFALAH, 110 km")
    expect families_in(sealed) == "SHAH KHAN"
  })
}

test "a correction that races a SEAL is in the list wholly or not at all, and the list is final" {
  with_server(() => {
    set_up("desk", three_couples)
    check_in_khan_and_shah("desk")
    run("desk", ["COUNT 4"])
    lines = ["SEAL b1", "HOTEL safwa misfalah 110"]
    replies = simulate(only: [], () => tasks.map(lines, line => send(line, line)))
    expect replies[1].starts_with("OK")

    list = send("desk", "SHOW b1")
    expect list == replies[0].cut_last('\n').0
    expect list.contains("stop 1: SAFWA in AJYAD, 96 km")
      != list.contains("stop 2: SAFWA in MISFALAH, 110 km")
  })
}

// An older build wrote this folder. It sealed SHAH on B1 and counted NOOR on B2, with SAFWA at 96
// km, and was then told 99. BLANK is still in the hall. All three have names that FAMILY would
// refuse.
const before_name_rules = embed "older_data/before_name_rules/"

test "an older data folder keeps its names and its sealed list, and its other bus is corrected" {
  with_server_on(before_name_rules, () => {
    expect send("desk", "SHOW b1") == """
      OK B1 was sealed at 2027-01-08T07:02:11.278Z with 1 passenger (1 seat, 0 wheelchairs, 2 bags)
        stop 1: SAFWA in AJYAD, 96 km (1 seat, 0 wheelchairs, 2 bags)
          family SHAH of LAHORE, 2 bags
            PK3 Ali, PK4 Hawa
      """

    sealed = send("desk", "SEAL b2")
    expect sealed.contains("stop 1: SAFWA in AJYAD, 99 km") and sealed.contains(" PK5 Noor 2nd\n")

    run("desk", ["READY blank", "OPEN b3 2 0 9 ajyad", "BOARD b3", "CHECKIN PK6 PK7", "COUNT 2"])
    expect send("desk", "SEAL b3").contains(" PK6 \u{a0}\n      PK7 Ali\u{61b} Hawa\n")
  })
}

test "a passport in an older data folder is corrected with its name kept, unless it's sealed" {
  with_server_on(before_name_rules, () => {
    expect send("desk", "PASSPORT PK3 X3") == "ERR stage: B1 is sealed"
    expect send("desk", "PASSPORT PK5 X5").ends_with("is counted\n  [x] X5 Noor 2nd")
    expect send("desk", "PASSPORT PK7 X7").ends_with("\n  X7 Ali\u{61b} Hawa: expected")
  })
}

// The last build without charters wrote this one. It has `three_groups`, with KHAN counted on B1.
const before_charters = embed "older_data/before_charters/"

test "an older data folder's bus is ordinary, and keeps a family whose group is then held" {
  with_server_on(before_charters, () => {
    expect send("desk", "SHOW b1").starts_with("OK B1 to AJYAD is counted")

    run("desk", ["CHARTER b2 4 0 9 lahore"])
    expect send("desk", "GROUP lahore") == """
      OK 2 families of LAHORE
        KHAN of LAHORE for SAFWA (2 seats, 0 wheelchairs, 2 bags): on B1, which is counted
        SHAH of LAHORE for RAWDA (1 seat, 0 wheelchairs, 1 bag): 0 of 1 through
      """

    run("desk", ["CANCEL b1"])
    opened = send("desk", "OPEN b3 4 0 9 ajyad")
    expect opened.starts_with("OK") and families_in(opened) == ""
    expect families_in(send("desk", "SHOW b2")) == "KHAN"
  })
}

// The last build that took a passport of letters alone wrote this one. It has `three_couples`, and
// `FAMILY noor kano safwa 1; Amina Bello; Musa Bello`.
const before_passport_digits = embed "older_data/before_passport_digits/"

test "a passport of letters alone in an older data folder can be corrected, and can travel" {
  with_server_on(before_passport_digits, () => {
    run("desk", ["WHO musa", "MISSING musa"])
    expect send("desk", "ARRIVED amina musa").ends_with(": ready for 0 min")
    expect send("desk", "PASSPORT amina NG1")
      .ends_with("\n  NG1 Bello: through\n  MUSA Bello: through")

    run("desk", ["OPEN b1 2 0 9 ajyad", "BOARD b1"])
    expect send("desk", "CHECKIN NG1 musa") == "OK 2 of 2 checked in"
    run("desk", ["COUNT 2"])
    expect send("desk", "SEAL b1").contains(" NG1 Bello\n      MUSA Bello\n")
  })
}

test "a passport of letters alone in an older data folder can't be kept through an AMEND" {
  with_server_on(before_passport_digits, () => {
    expect send("desk", "AMEND noor kano safwa 2; AMINA Bello; MUSA Bello")
      == "ERR usage: a passport must hold a digit from 0 to 9, and AMINA has none"
    run("desk", ["PASSPORT amina NG1"])
    expect send("desk", "AMEND noor kano safwa 2; NG1 Amina Bello")
      .ends_with("\n  dropped MUSA Bello: expected")
  })
}

test "the end of a swap outlasts a power cut, and so does a fresh swap" {
  with_server(() => {
    set_up("first", khan_swapped_off)
    run("first", ["MISSING PK2", "ARRIVED PK2", "READY sari"])
    power_loss()
    start([])

    expect families_in(send("second", "BOARD b1")) == "SHAH KHAN"
    expect families_in(send("second", "SWAP khan")) == "SHAH SARI"
    power_loss()
    start([])

    run("third", ["BOARD b1"])
    expect families_in(send("third", "SWAP sari")) == "SHAH"
  })
}

test "when a lost member is found as another console seals the bus, it waits either way" {
  with_server(() => {
    set_up("desk", khan_swapped_off)
    run("desk", ["MISSING PK2"])
    replies =
      simulate(only: [], () => tasks.map(["SEAL b1", "ARRIVED PK2"], line => send(line, line)))
    expect replies[0].starts_with("WAIT") and replies[1].starts_with("OK")
    expect families_in(send("desk", "BOARD b1")) == "SHAH KHAN"
  })
}

test "when one console seals a bus as another cancels it, only one succeeds" {
  with_server(() => {
    prepare_two_buses()
    run("desk", ["BOARD b1", "CHECKIN pk1 pk2", "COUNT 2"])
    replies =
      simulate(only: [], () => tasks.map(["SEAL", "CANCEL"], verb => send(verb, "{verb} b1")))
    was_sealed = replies[0].starts_with("OK")
    expect replies[1].starts_with("OK") != was_sealed
    expect send("desk", "FIND khan").contains("on B1, which is sealed") == was_sealed
  })
}

test "when a charter races an ordinary bus for a group's last family, only one succeeds" {
  with_server(() => {
    prepare_two_buses()
    lines = ["CHARTER b2 4 0 9 lahore", "BOARD b1"]
    replies = simulate(only: [], () => tasks.map(lines, line => send(line, line)))
    if replies[0].starts_with("OK") {
      expect families_in(replies[0]) == "KHAN" and replies[1].ends_with("held for chartered buses")
    } else {
      expect replies[0].starts_with("ERR not_found") and families_in(replies[1]) == "KHAN"
    }
  })
}

test "when a release races a BOARD, the bus calls its group or its district, and says which" {
  with_server(() => {
    set_up("desk", three_groups)
    run("desk", ["READY shah musa", "CHARTER b1 4 0 9 lahore"])
    lines = ["RELEASE b1 ajyad", "BOARD b1"]
    replies = simulate(only: [], () => tasks.map(lines, line => send(line, line)))
    if replies[0].starts_with("OK") {
      expect replies[1].starts_with("OK B1 to AJYAD") and families_in(replies[1]) == "MUSA"
    } else {
      expect replies[0] == "ERR stage: B1 is boarding"
      expect replies[1].starts_with("OK B1 for LAHORE") and families_in(replies[1]) == "SHAH"
    }
  })
}

test "a hold outlasts a power cut" {
  with_server(() => {
    set_up("first", three_groups)
    run("first", ["READY khan sari musa", "CHARTER b1 4 0 9 lahore"])
    power_loss()
    start([])

    expect send("desk", "GROUPS") == """
      OK 3 groups waiting
        LAHORE: 1 ready (2 seats, 0 wheelchairs, 2 bags), 1 incomplete (1 seat, 0 wheelchairs, 1 bag), held for B1
        SOLO: 1 ready (2 seats, 0 wheelchairs, 2 bags), 0 incomplete (0 seats, 0 wheelchairs, 0 bags)
        KANO: 1 ready (1 seat, 0 wheelchairs, 1 bag), 0 incomplete (0 seats, 0 wheelchairs, 0 bags)
      """
    expect send("desk", "HALL").count(", 1 held") == 2

    run("door", ["OPEN b2 2 0 9 ajyad"])
    expect families_in(send("door", "BOARD b2")) == "SARI"
    expect send("door", "SWAP sari khan") == "ERR held: LAHORE is held for B1"
    run("desk", ["CANCEL b1"])
    run("door", ["SWAP sari khan"])
  })
}

test "a corrected passport outlasts a power cut, and its family keeps its wait and its place" {
  with_server(() => {
    set_up("first", three_couples)
    run("first", ["READY khan sari"])
    wait(10m)
    expect send("first", "PASSPORT pk1 pk7") == """
      OK KHAN of LAHORE for SAFWA (2 seats, 0 wheelchairs, 2 bags): ready for 10 min
        PK7 Amina Khan: through
        PK2 Said Khan: through
      """
    power_loss()
    start([])

    expect send("second", "WHO PK1").starts_with("ERR not_found")
    expect families_in(send("second", "OPEN b1 2 0 9 ajyad")) == "KHAN"
  })
}

test "when several consoles give out one number at once, one succeeds" {
  with_server(() => {
    set_up("desk", khan_swapped_off)
    lines = ["PASSPORT PK1 X1", "PASSPORT PK3 X1", "FAMILY noor kano safwa 1; X1 Noor"]
    replies = simulate(only: [], () => tasks.map(lines, line => send(line, line)))

    winner = replies.find_where(reply => reply.starts_with("OK")) else panic("none succeeded")
    family = ["KHAN", "SHAH", "NOOR"][winner]
    expect replies.count(reply => reply == "ERR exists: X1 is already in family {family}") == 2
    expect send("desk", "WHO X1").starts_with("OK {family} ")
  })
}

test "a passport correction that races a SEAL is on the final list exactly if it's confirmed" {
  with_server(() => {
    set_up("desk", khan_swapped_off)
    lines = ["SEAL b1 NOW", "PASSPORT PK3 PK7"]
    replies = simulate(only: [], () => tasks.map(lines, line => send(line, line)))

    list = send("desk", "SHOW b1")
    set_aside =
      "set aside KHAN of LAHORE for SAFWA (2 seats, 0 wheelchairs, 2 bags): ready for 0 min"
    expect "{list}\n  {set_aside}" == replies[0].cut_last('\n').0
    if replies[1].starts_with("OK") {
      expect list.contains(" PK7 Ali Shah")
    } else {
      expect replies[1] == "ERR stage: B1 is sealed" and list.contains(" PK3 Ali Shah")
    }
  })
}

test "whatever fails during a correction, a passenger has one number and is checked in" {
  with_server(() => {
    set_up("desk", khan_swapped_off)
    reply = simulate(() => send("desk", "PASSPORT PK3 PK7"))

    // After this change, one that lost its console can't land between the two reads.
    if not reply.starts_with("OK") { run("reader", ["HOTEL ritz ajyad 94"]) }

    is_corrected = send("reader", "WHO PK3").starts_with("ERR not_found")
    passport = if is_corrected { "PK7" } else { "PK3" }
    expect send("reader", "WHO {passport}").contains("is counted\n  [x] {passport} Ali Shah\n")
    if reply.starts_with("OK") { expect is_corrected }
    if reply.starts_with("ERR unsaved") { expect not is_corrected }
  })
}

test "the advice follows the server's clock" {
  with_server(() => {
    prepare_two_buses()
    run("desk", ["FAMILY shah lahore safwa 1; pk3 Ali", "BOARD b1", "CHECKIN pk1 pk2", "COUNT 2"])
    expect send("desk", "SEAL b1").starts_with("WAIT")
    wait(15m)
    run("desk", ["SEAL b1"])
  })
}

test "with tokens, nothing runs until a console has signed in" {
  with_locked_server(() => {
    for console, first_line in ["HALL", "LOGIN wrong", "HOTEL safwa ajyad 96"] {
      reply = write_bytes("stranger-{console}", "{first_line}\nHOTEL safwa ajyad 96\n", 1s)
      expect reply.bytes().starts_with("ERR denied") and reply.is_closed()
    }

    expect send("desk", "LOGIN {token}") == "OK welcome, huda"
    expect send("desk", "HALL ajyad") == "ERR not_found: no hotel is in district AJYAD"
  })
}

test "a stranger can't keep a console by sending a blank line" {
  with_locked_server(() => {
    reply = write_bytes("stranger", "\n", 1s)
    expect reply.bytes() == "ERR denied: begin with LOGIN token\n\n" and reply.is_closed()
  })
}

fn serve_two_consoles() -> u8 {
  {
    options = listener.Options { ..talk.options, max_connections: 2 }
    address = cli.read<Options>("boarding-desk").listen
    policy = access.from_settings()
    with saved_state.Store = database.open_in("data") {
      database.upkeep().run(() => serve(address, policy, options))
    }
  } catch _ {
    return 1
  }

  0
}

table Chatter | text: Str {
  silence     | ""
  space       | " "
  newline     | "\n"
  crlf        | "\r\n"
  noise       | "\u{1}é"
  help        | "HELP"
  query       | "HALL"
  login       | "LOGIN"
  guess       | "LOGIN wrong"
}

type Chatters = List<Chatter> where 1 <= it.size <= 4

test "whatever strangers keep sending, a dispatcher can sign in, and stays in" (
  chatters: Chatters,
) {
  settings = ["--listen", "127.0.0.1:8090", "TOKENS=huda:{token}"]
  scenarios.run(serve_two_consoles, settings: settings, () => {
    run("early", ["LOGIN {token}"])

    // A full listener leaves a new connection alone for its first five seconds.
    for second in 0..8 {
      if write_bytes("stranger", chatters[second % chatters.size].text, 10ms).is_closed() { break }
      wait(1s)
    }

    expect send("late", "LOGIN {token}") == "OK welcome, huda"
    run("early", ["HALL"])
  })
}
