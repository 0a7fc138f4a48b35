fn members_in(line: Str) -> Members {
  :change(:register(family) | :amend(family)) = parse(line) else panic("{line} has no family")
  family.members
}

fn refusal_of(line: Str) -> Text {
  _ = parse(line) catch refusal { return refusal.reply() }
  "accepted"
}

test "a malformed line is refused" {
  line = each(
    "HOTEL safwa ajyad",
    "HOTEL safwa ajyad 2001",
    "HOTEL safwa ajyad -1",
    "HOTEL safwa ajyad 99999999999999999999",
    "HOTEL -safwa ajyad 1",
    "HOTEL safwa ajyad 1; pk1 Ali",
    "FAMILY khan lahore safwa 1",
    "FAMILY khan lahore safwa 1;",
    "FAMILY khan lahore safwa 1; pk1",
    "FAMILY khan lahore safwa 1; pk1 +wheelchair",
    "FAMILY khan lahore safwa 1; pk-1 Ali",
    "FAMILY khan lahore safwa 1; pk1 Ali +weelchair",
    "FAMILY khan lahore safwa 1; pk1 Ali wheelchair",
    "FAMILY khan lahore safwa 1; pk1 Ali\u{1b}[2J",
  )
  expect parse(line) fails Refusal { reason: :usage, .. }
}

test "a family has 60 members at most" {
  var line = "FAMILY khan lahore safwa 1"
  for i in 0..60 { line.add("; pk{i} Ali") }
  expect parse(line) is :change(_)
  expect parse("{line}; pk60 Ali") fails Refusal { reason: :usage, .. }
}

table Separator    | text: Str {
  semicolon        | ";"
  arabic_semicolon | "\u{61b}"
  comma            | ","
  arabic_comma     | "\u{60c}"
  colon            | ":"
  word             | " and "
  nothing          | ""
}

type Digit = Int where 0 <= it <= 9
data LaterMember { separator: Separator, has_space: Bool, digit: Digit?, uses_wheelchair: Bool }
type LaterMembers = List<LaterMember> where it.size <= 3

test "however members are separated, a family has all who were typed, or is refused" (
  others: LaterMembers,
) {
  var line = "{each("FAMILY", "AMEND")} shah lahore safwa 2; PK3 Shah, Ali"
  var passports: List<Text> = ["PK3"]
  for index, member in others {
    // Without a digit in the passport, only a semicolon of either kind can show a new member.
    is_marked = member.separator is :semicolon | :arabic_semicolon
    number = if member.digit is some(digit) { "{digit}" } else if is_marked { "" } else { "0" }
    passport = "{"A".repeat(index + 1)}{number}"
    line.add("{member.separator.text}{if member.has_space { " " } else { "" }}{passport} حواء")
    if member.uses_wheelchair { line.add(" +wheelchair") }
    passports.push(passport)
  }

  slip = others.find_where(member => member.separator is not :semicolon or member.digit is none)
  at = slip else {
    expect members_in(line).map(member => member.passport).join(" ") == passports.join(" ")
    return
  }

  // A member's passport is checked after their name, which the next member may have run into.
  if others[at..].first_items(2).all(member => member.separator is :semicolon) {
    expect refusal_of(line).ends_with("a digit from 0 to 9, and {passports[at + 1]} has none")
  } else {
    expect refusal_of(line).ends_with("Put ; between members")
  }
}

test "nothing after a command's name makes the parser panic" (verb: Verb, rest: List<u8>) {
  _ = parse(concat([verb.name, " ", rest])) catch _ { return }
}

test "a Persian name may hold a zero-width non-joiner" {
  expect parse("FAMILY alizadeh tehran safwa 1; ir1 علی\u{200c}زاده") is :change(_)
}

const direction_marks =
  "\u{61c}\u{200e}\u{200f}\u{202a}\u{202b}\u{202c}\u{202d}\u{202e}\u{2066}\u{2067}\u{2068}\u{2069}"

// Returns the name that's kept, or else the refusal.
fn read_name(name: Str, flag: Str = "") -> Text {
  members_in("FAMILY shah lahore safwa 2; PK3 {name} {flag}")[0].name catch refusal {
    refusal.reply()
  }
}

table Piece  | text: Str {
  latin      | "Ali"
  arabic     | "علي"
  space      | " "
  no_break   | "\u{a0}"
  non_joiner | "\u{200c}"
  wheel      | "wheel"
  chair      | "chair"
  digit      | "4"
  escape     | "\u{1b}"
}

type Pieces = List<(Piece, Bool)> where it.size <= 6

test "a name with direction marks is read just as it is without them" (pieces: Pieces) {
  plain = pieces.map(((piece, _)) => piece.text).join("")
  for mark in direction_marks.chars {
    var marked = "{mark}"
    for (piece, has_mark) in pieces {
      marked.add(piece.text)
      if has_mark { marked.push_char(mark) }
    }

    for flag in ["", "+wheelchair"] { expect read_name(marked, flag) == read_name(plain, flag) }
  }
}

test "direction marks don't count toward a name's 200 bytes" {
  longest = "ع".repeat(100)
  expect read_name("{direction_marks}{longest}") == longest
  expect read_name("{direction_marks}{longest}a").starts_with("ERR usage")
}

test "white space of any kind is a missing name" {
  // Unicode's White_Space leaves out the two spaces that have no width.
  for code in 0..=0xfeff {
    c = Char.of(u32(code)) else continue
    if not c.is_space() and c is not '\u{200b}' | '\u{feff}' { continue }
    for name in ["{c}", "{c} \u{200f}{c}"] {
      expect read_name(name) == read_name("") and read_name(name, "+wheelchair") == read_name("")
    }
  }
}

test "a control character in a name is refused, unless it separates words" {
  code = each(0..0xa0)
  if 0x20 <= code < 0x7f or u8(code).is_space() { return }
  expect read_name("\u{200f}Ali{Char(u8(code))}Shah").starts_with("ERR usage")
}

test "a direction mark is dropped from anywhere in a member" {
  head = "{each("FAMILY", "AMEND")} shah lahore safwa 2;"
  members = " PK3 Ali +wheelchair; PK4 Hawa "
  for mark in direction_marks.chars {
    for at in 0..=members.size {
      expect members_in("{head}{members[..at]}{mark}{members[at..]}") == members_in(head + members)
    }
  }
}

test "a direction mark anywhere else is refused" {
  line = each(
    "FAMILY \u{200f}shah lahore safwa 2; PK3 Ali",
    "AMEND shah lahore\u{200f} safwa 2; PK3 Ali",
    "FAMILY shah lahore safwa 2\u{200f}; PK3 Ali",
    "ARRIVED \u{200f}PK3",
    "WHO PK3\u{200e}",
  )
  expect parse(line) fails Refusal { reason: :usage, .. }
}
