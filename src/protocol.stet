// Parses a line into a request. Every name and number is checked here.
import ./hotel { Hotel, Km, max_km }
import ./names { Name }
import ./reply { Refusal }

pub table Verb | usage: Str                | purpose: Str {
  hotel        | "HOTEL hotel district km" | "add or correct a hotel"
  help         | "HELP"                    | "list the commands"
  quit         | "QUIT"                    | "close this console"
}

pub type Request = change(Change) | help | quit

pub type Change = | set_hotel(name: Name, hotel: Hotel)

pub fn parse(bytes: [u8]) -> Request {
  verb = parse_verb(bytes) else fail Refusal(:unknown, "no such command, try HELP")
  line = bytes.utf8() else fail Refusal(:usage, "the line isn't UTF-8")
  words = line.words().list()
  match (verb, words[1..]) {
    (:hotel, [name, district, km]) => :change(:set_hotel(parse_name(name), Hotel {
      district: parse_name(district),
      km: parse_number(km, "km", 0, max_km),
    }))
    (:help, []) => :help
    (:quit, []) => :quit
    else => fail Refusal(:usage, verb.usage)
  }
}

pub fn parse_verb(line: [u8]) -> Verb? {
  word = try line.words().first()
  Verb.from_name((try word.utf8()).lower_ascii())
}

fn parse_name(word: Str) -> Name {
  Name.of(word.upper_ascii())
    else fail Refusal(:usage, "a name is 1 to 32 letters, digits and hyphens, with no hyphen first")
}

fn parse_number(word: Str, what: Str, low: Int, high: Int) -> Int {
  claim if succeeds { low <= result <= high }

  if word.parse_digits(10) is some(number) and low <= number <= high { return number }
  fail Refusal(:usage, "{what} must be a number from {low} to {high}")
}
