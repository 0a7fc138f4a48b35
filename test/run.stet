// Runs the built server with a full hall, the largest families and buses, and many consoles at
// once.
import exec
import net
import settings
import tasks
import server/listener

const consoles = 100
const families_per_console = 500  // Together they fill the hall.
const doors = 8

unique type Client { socket: net.Conn, connection: listener.Connection }

fn Client.new(port: net.Port) -> Client {
  socket = net.connect("127.0.0.1", port)
  connection = listener.wrap_outgoing(socket.id(), 60s)
  Client { socket, connection }
}

// Returns the reply's lines, the first of which has to begin with `status`.
fn Client.ask(edit self, request: Str, status: Str = "OK") -> List<Text> {
  @connection.send("{request}\n")
  var lines = List<Text>()
  loop {
    line = @connection.read_line(100_000).utf8_lossy()
    if line.is_empty() { break }
    lines.push(line)
  }

  if not lines[0].starts_with(status) { panic("{request} got {lines[0]}") }
  lines
}

// Takes the largest bus from opening to sealing, and returns the passports on its passenger list.
fn Client.send_off(edit self, bus: Str, verb: Str = "OPEN", sources: Str = "ajyad") -> List<Text> {
  _ = @load(bus, verb, sources)
  @seal(bus)
}

// Takes the largest bus as far as its head count, and returns its passengers' passports.
fn Client.load(edit self, bus: Str, verb: Str = "OPEN", sources: Str = "ajyad") -> List<Text> {
  _ = @ask("{verb} {bus} 200 200 2000 {sources}")
  called = @ask("BOARD {bus}").filter_map(line => passport_after("    [ ] ", line))
  _ = @ask("CHECKIN {called.join(" ")}")
  _ = @ask("COUNT {called.size}")
  called
}

fn Client.seal(edit self, bus: Str) -> List<Text> {
  @ask("SEAL {bus}").filter_map(line => passport_after("      ", line))
}

fn passport_after(prefix: Str, line: Str) -> Text? { (try line.strip_prefix(prefix)).cut(' ').0 }

// Each batch has passports of its own.
fn largest_family(verb: Str, name: Str, batch: Int) -> Text {
  var line = "{verb} {name} tour safwa 300"
  for member in 0..60 {
    flag = if member % 2 == 0 { " +wheelchair" } else { "" }
    line.add("; {(batch * 60 + member).zero_pad(20)} {"n".repeat(200)}{flag}")
  }

  line
}

fn try_largest_families(edit desk: Client) {
  for family in 0..7 {
    _ = desk.ask(largest_family("FAMILY", "large-{family}", family))
    _ = desk.ask("READY large-{family}")
  }

  wrong = desk.load("large-1").last() else panic("nobody was called")
  right = "X1".repeat(10)
  _ = desk.ask("PASSPORT {wrong} {right}")
  passengers = desk.seal("large-1")
  if passengers.size != 360 { panic("six of the families fit") }
  if passengers.last() != right { panic("the list doesn't have the corrected number") }
  if desk.ask("ARRIVED {passengers.join(" ")}").size != 7 { panic("six families are repeated") }
  if desk.send_off("large-2").size != 60 { panic("the seventh takes the next bus") }

  _ = desk.ask(largest_family("FAMILY", "retyped", 7))
  if desk.ask(largest_family("AMEND", "retyped", 8)).size != 62 { panic("all 60 are dropped") }
  _ = desk.ask("REMOVE retyped")
}

fn fill_hall(port: net.Port) {
  _ = tasks.map_index(consoles, console => {
    var client = Client(port)
    for i in 0..families_per_console {
      id = console * families_per_console + i
      _ = client.ask("FAMILY f{id} tour-{console} safwa 2; a{id} Amina; b{id} Bilal")
      _ = client.ask("READY f{id}")
    }
  })
}

// A family that gets off a bus is never refused, so it can take the hall past its quota.
fn try_overfull_hall(edit desk: Client, port: net.Port) {
  var door = Client(port)
  _ = door.ask("OPEN broken 2 0 2 ajyad")
  called = door.ask("BOARD broken")[1].words().list()[1]
  _ = desk.ask("FAMILY extra tour safwa 1; x1 Extra")
  _ = door.ask("SWAP {called} -")

  _ = desk.ask("HALL", "OK 50,001 families")
  _ = desk.ask("FAMILY another tour safwa 1; x2 Another", "ERR full")
  _ = desk.ask("AMEND extra tomorrow safwa 1; x1 Extra +wheelchair")
}

// Holds every group that has a ready family, and sends a chartered bus off from the full hall.
fn try_charters(edit desk: Client) {
  groups = List.filled_by(consoles, console => "tour-{console}").join(" ")
  sheet = desk.ask("CHARTER all 200 200 2000 {groups}")
  if sheet.last() != "  and 49890 more" { panic("those who are left behind aren't all counted") }
  _ = desk.ask("OPEN ordinary 200 200 2000 ajyad")
  _ = desk.ask("BOARD ordinary", "ERR empty: the ready families that fit on ORDINARY are held")
  if not desk.ask("HALL")[1].ends_with("1 incomplete, 50000 held") { panic("somebody isn't held") }
  _ = desk.ask("GROUPS", "OK {consoles + 1} groups")

  if desk.send_off("coach", "CHARTER", groups).size != 200 { panic("the coach isn't exactly full") }
  if desk.ask("GROUP tour-0").last() != "  and 300 more" { panic("the group isn't cut short") }
  _ = desk.ask("RELEASE all ajyad")
}

fn main() {
  program = Env.get("PROGRAM") else panic("PROGRAM isn't set")
  port = settings.port("PORT") else panic("PORT isn't set")
  command = exec.any_program(program, ["--listen", "127.0.0.1:{port}"])
  :started(server) = exec.start(command, exec.Start { output: :pipe, error: :inherit })
    else panic("the server didn't start")
  if Exec.stream(server, :output)?.next() is none { panic("the server didn't start") }

  var desk = Client(port)
  _ = desk.ask("HOTEL safwa ajyad 96")
  try_largest_families(edit desk)

  fill_hall(port)
  _ = desk.ask("FAMILY extra tour safwa 1; x1 Extra", "ERR full")
  if desk.ask("HALL ajyad").last() != "  and 49800 more" { panic("the queue isn't cut short") }
  _ = desk.ask("PASSPORT a49999 c49999", "OK F49999 ")
  moved = desk.ask("HOTEL safwa ajyad 97").last()
  if moved != "  changed from AJYAD, 96 km, for 50,000 families" {
    panic("the guests are miscounted")
  }

  try_overfull_hall(edit desk, port)
  try_charters(edit desk)

  lists = tasks.map_index(doors, door => {
    var client = Client(port)
    client.send_off("b{door}")
  })

  passengers = lists.flat_map(list => copy list)
  if passengers.size != doors * 200 { panic("a bus isn't exactly full") }
  if Set.of(passengers).size != passengers.size { panic("somebody is on two lists") }

  if exec.stop(server, :term, 30s) is not :exited(0) { panic("the server didn't stop cleanly") }
}
