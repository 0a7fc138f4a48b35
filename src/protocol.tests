fn members_in(line: Str) -> Members {
  :change(:register(family) | :amend(family)) = parse(line) else panic("{line} has no family")
  family.members
}

fn refusal_of(line: Str) -> Text {
  _ = parse(line) catch refusal { return refusal.reply() }
  "accepted"
}

test "a malformed line is refused" {
  line = each(
    "HOTEL safwa ajyad",
    "HOTEL safwa ajyad 2001",
    "HOTEL safwa ajyad -1",
    "HOTEL safwa ajyad 99999999999999999999",
    "HOTEL -safwa ajyad 1",
    "HOTEL safwa ajyad 1; pk1 Ali",
    "FAMILY khan lahore safwa 1",
    "FAMILY khan lahore safwa 1;",
    "FAMILY khan lahore safwa 1; pk1",
    "FAMILY khan lahore safwa 1; pk1 +wheelchair",
    "FAMILY khan lahore safwa 1; pk-1 Ali",
    "FAMILY khan lahore safwa 1; pk1 Ali +weelchair",
    "FAMILY khan lahore safwa 1; pk1 Ali wheelchair",
    "FAMILY khan lahore safwa 1; pk1 Ali\u{1b}[2J",
  )
  expect parse(line) fails Refusal { reason: :usage, .. }
}

test "a family has 60 members at most" {
  var line = "FAMILY khan lahore safwa 1"
  for i in 0..60 { line.add("; pk{i} Ali") }
  expect parse(line) is :change(_)
  expect parse("{line}; pk60 Ali") fails Refusal { reason: :usage, .. }
}

table Separator    | text: Str {
  semicolon        | ";"
  arabic_semicolon | "\u{61b}"
  comma            | ","
  arabic_comma     | "\u{60c}"
  colon            | ":"
  word             | " and "
  nothing          | ""
}

type Digit = Int where 0 <= it <= 9
data LaterMember { separator: Separator, has_space: Bool, digit: Digit?, uses_wheelchair: Bool }
type LaterMembers = List<LaterMember> where it.size <= 3

test "however members are separated, a family has all who were typed, or is refused" (
  others: LaterMembers,
) {
  var line = "{each("FAMILY", "AMEND")} shah lahore safwa 2; PK Shah, Ali"
  var passports: List<Text> = ["PK"]
  for index, member in others {
    // Without a digit in the passport, only a semicolon of either kind can show a new member.
    is_marked = member.separator is :semicolon | :arabic_semicolon
    number = if member.digit is some(digit) { "{digit}" } else if is_marked { "" } else { "0" }
    passport = "{"A".repeat(index + 1)}{number}"
    line.add("{member.separator.text}{if member.has_space { " " } else { "" }}{passport} حواء")
    if member.uses_wheelchair { line.add(" +wheelchair") }
    passports.push(passport)
  }

  if others.all(member => member.separator is :semicolon) {
    expect members_in(line).map(member => member.passport).join(" ") == passports.join(" ")
  } else {
    expect refusal_of(line).ends_with("Put ; between members")
  }
}

test "nothing after a command's name makes the parser panic" (verb: Verb, rest: List<u8>) {
  _ = parse(concat([verb.name, " ", rest])) catch _ { return }
}

test "a Persian name may hold a zero-width non-joiner" {
  expect parse("FAMILY alizadeh tehran safwa 1; ir1 علی\u{200c}زاده") is :change(_)
}
