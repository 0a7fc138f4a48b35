// Handles one console. A change is confirmed only once it's on disk.
import error
import net
import server/listener
import server/rules
import ./access { Access }
import ./commands
import ./mode { Boarding }
import ./protocol { Change }
import ./queries
import ./reply { Refusal, framed }
import ./state { database }

const max_line_size = 16_384

pub const options: listener.Options = listener.Options {
  idle_timeout: 2h,  // A desk can be quiet between flights.
  shutdown_timeout: 4s,
  files_per_connection: 0,
  memory_per_connection: 128 << 10,
}

type Session {
  is_admitted: Bool,
  boarding: Boarding? = none,
  has_sent_command: Bool = false,
  is_over: Bool = false,
}

pub fn handle_connection(edit connection: listener.Connection, access: Access) {
  var session = Session { is_admitted: access.admits_without_login(connection.address()) }
  while not session.is_over {
    connection.mark_idle()  // A shutdown doesn't wait for a console that is between requests.
    line = connection.read_line(max_line_size)

    // A full listener only evicts those who haven't sent a line, so a stranger's first line has to
    // sign in, even if it's blank.
    if session.is_admitted and line.trim().is_empty() { continue }

    answer = if session.is_admitted {
      session.respond(line) catch refusal { refusal.reply() }
    } else {
      session.admit(line, access, connection.socket) catch refusal { refusal.reply() }
    }

    connection.send(framed(answer))
  }
}

// A console gets one try at signing in.
fn Session.admit(edit self, line: [u8], access: Access, socket: net.Conn) -> Text fails Refusal {
  @is_over = true
  if protocol.parse_verb(line) != :login { fail Refusal(:denied, "begin with LOGIN token") }
  :log_in(token) = protocol.parse(line) else panic("the line's verb is LOGIN")
  name = access.log_in(socket, token)
  self = Session { is_admitted: true, has_sent_command: true }
  "OK welcome, {name}"
}

fn Session.respond(edit self, line: [u8]) -> Text fails Refusal {
  // A client that opens with anything but a command may be speaking another protocol, so its later
  // lines mustn't run. After that, it's a dispatcher's typing slip.
  if protocol.parse_verb(line) is not none { @has_sent_command = true }
  if not @has_sent_command { @is_over = true }

  if @boarding is some(joined) and joined.is_over(database.state()) { @boarding = none }

  match protocol.parse(line, @boarding?.bus) {
    :query(query) => queries.answer(database.state(), query, Clock.now())
    :change(change) => {
      (confirmation, boarding) = save(change, @boarding)
      @boarding = boarding
      confirmation
    }
    :log_in(_) => fail Refusal(:mode, "this console is already admitted")
    :help => commands.help()
    :quit => {
      @is_over = true
      "OK goodbye"
    }
  }
}

fn save(change: Change, boarding: Boarding?) -> (Text, Boarding?) fails Refusal {
  database.change(
    rules.no_caller(),
    (state, tx) => mode.apply(edit state, boarding, change, tx.now),
  ) catch error.Error(failure) {
    Log.line("can't save a change: {failure}")
    if failure.had_no_effect() {
      fail Refusal(:unsaved, "that couldn't be saved, and nothing changed")
    }

    fail Refusal(:unsure, "that may or may not have been saved, so look before you repeat it")
  }
}

pub fn send_goodbye(socket: net.Conn, reason: listener.EndReason) {
  message = match reason {
    :full => "the desk has too many consoles"
    :idle => "this console was idle for too long"
    :draining => "the desk is shutting down"
    :too_long => "that line is too long"
    :stopped(_) | :closed | :aborted => return
  }

  _ = Net.write(socket, framed("BYE {message}"))
}
