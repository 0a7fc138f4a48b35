test "a malformed line is refused" {
  line = each(
    "HOTEL safwa ajyad",
    "HOTEL safwa ajyad 2001",
    "HOTEL safwa ajyad -1",
    "HOTEL safwa ajyad 99999999999999999999",
    "HOTEL -safwa ajyad 1",
    "HOTEL safwa ajyad 1; pk1 Ali",
    "FAMILY khan lahore safwa 1",
    "FAMILY khan lahore safwa 1;",
    "FAMILY khan lahore safwa 1; pk1",
    "FAMILY khan lahore safwa 1; pk1 +wheelchair",
    "FAMILY khan lahore safwa 1; pk-1 Ali",
    "FAMILY khan lahore safwa 1; pk1 Ali +weelchair",
    "FAMILY khan lahore safwa 1; pk1 Ali wheelchair",
    "FAMILY khan lahore safwa 1; pk1 Ali\u{1b}[2J",
  )
  expect parse(line) fails Refusal { reason: :usage, .. }
}

test "a family has 60 members at most" {
  var line = "FAMILY khan lahore safwa 1"
  for i in 0..60 { line.add("; pk{i} Ali") }
  expect parse(line) is :change(_)
  expect parse("{line}; pk60 Ali") fails Refusal { reason: :usage, .. }
}

test "nothing after a command's name makes the parser panic" (verb: Verb, rest: List<u8>) {
  _ = parse(concat([verb.name, " ", rest])) catch _ { return }
}

test "a Persian name may hold a zero-width non-joiner" {
  expect parse("FAMILY alizadeh tehran safwa 1; ir1 علی\u{200c}زاده") is :change(_)
}
