// Parses a line into a request. Every name and number is checked here.
import ./bus { Bus, max_luggage, max_places }
import ./dispatch { Replacement }
import ./family { Family, Members, Pilgrim, max_bags, max_members }
import ./hotel { Hotel, max_km }
import ./names { FullName, Name, Passport }
import ./reply { Refusal }
import ./room { Room }

pub table Verb | usage: Str                                    | purpose: Str {
  hotel        | "HOTEL hotel district km"                     | "add or correct a hotel"
  family       | "FAMILY family group hotel bags; passport full name [+wheelchair]; ..." | "register a family"
  find         | "FIND family"                                 | "show where a family and its members are"
  who          | "WHO passport"                                | "the same, for a pilgrim's family"
  arrived      | "ARRIVED passport..."                         | "report pilgrims who are through passport control"
  ready        | "READY family..."                             | "report that whole families are through"
  missing      | "MISSING passport"                            | "take back a report, for a pilgrim who can't be found"
  hall         | "HALL [district]"                             | "show who is waiting for a bus"
  groups       | "GROUPS"                                      | "list the tour groups that have a family without a bus"
  group        | "GROUP group"                                 | "show where each of a tour group's families is"
  amend        | "AMEND family group hotel bags; passport full name [+wheelchair]; ..." | "correct a family that isn't on a bus"
  passport     | "PASSPORT old new"                            | "correct the number of a pilgrim in the hall or on a counted bus"
  remove       | "REMOVE family"                               | "forget a family that needs no bus"
  open         | "OPEN bus seats wheelchairs bags district..." | "open a bus, and see who is proposed for it"
  charter      | "CHARTER bus seats wheelchairs bags group..." | "open a bus for these tour groups alone"
  release      | "RELEASE bus district..."                     | "make a chartered bus an ordinary one, to fill its spare seats"
  cancel       | "CANCEL bus"                                  | "give up a bus, whose families keep their places in line"
  show         | "SHOW [bus]"                                  | "show a bus, or in boarding mode your own"
  buses        | "BUSES"                                       | "list the buses that aren't sealed"
  board        | "BOARD bus"                                   | "call the proposed families, and enter boarding mode"
  checkin      | "CHECKIN passport..."                         | "in boarding mode, tick off pilgrims at the door"
  swap         | "SWAP off [on]"                               | "in boarding mode, change one family for another (- is nobody)"
  count        | "COUNT heads"                                 | "end boarding mode, if the head count agrees"
  seal         | "SEAL bus [NOW]"                              | "print a counted bus's final list (NOW overrules advice to wait)"
  login        | "LOGIN token"                                 | "sign in, if the desk has tokens"
  help         | "HELP"                                        | "list the commands"
  quit         | "QUIT"                                        | "close this console"
}

pub type Request = query(Query) | change(Change) | log_in(token: Text) | help | quit

pub type Query =
  | find_family(Name)
  | find_pilgrim(Passport)
  | hall
  | queue(district: Name)
  | groups
  | group(Name)
  | show(bus: Name)
  | buses

pub type Change =
  | set_hotel(name: Name, hotel: Hotel)
  | register(Family)
  | arrived(List<Passport>)
  | ready(List<Name>)
  | missing(Passport)
  | amend(Family)
  | correct_passport(wrong: Passport, right: Passport)
  | remove(family: Name)
  | open(Bus)
  | release(bus: Name, districts: List<Name>)
  | cancel(bus: Name)
  | board(bus: Name)
  | check_in(bus: Name, passports: List<Passport>)
  | swap(bus: Name, off: Name?, on: Replacement)
  | count(bus: Name, heads: Int)
  | seal(bus: Name, overrules_advice: Bool)

// `boarding` is the bus that the console is boarding, if it's in that mode.
pub fn parse(bytes: [u8], boarding: Name? = none) -> Request {
  // In boarding mode, the only changes are those made at that bus's door.
  claim if succeeds and boarding is some(bus) and result is :change(change) {
    change.is_at_door_of(bus)
  }

  // No word without a digit can become anybody's passport.
  claim if succeeds and result is :change(change) { change.has_a_digit_in_each_new_passport() }

  verb = parse_verb(bytes) else fail Refusal(:unknown, "no such command, try HELP")
  line = bytes.utf8() else fail Refusal(:usage, "the line isn't UTF-8")
  match verb {
    :login => {
      [_, token] = line.words().list() else fail Refusal(:usage, verb.usage)
      :log_in(token)
    }
    :help => :help
    :quit => :quit
    else => if boarding is some(bus) {
      parse_at_door(verb, line, bus)
    } else {
      parse_at_desk(verb, line)
    }
  }
}

spec fn Change.is_at_door_of(self, bus: Name) -> Bool {
  match self {
    :check_in(name, _) | :swap(name, _, _) | :count(name, _) => name == bus
    else => false
  }
}

spec fn Change.has_a_digit_in_each_new_passport(self) -> Bool {
  match self {
    :register(family) | :amend(family) => every one in family.members { has_digit(one.passport) }
    :correct_passport(_, right) => has_digit(right)
    else => true
  }
}

spec fn has_digit(passport: Passport) -> Bool {
  any c in passport.bytes { c is '0'..='9' }
}

fn parse_at_door(verb: Verb, line: Str, bus: Name) -> Request {
  words = line.words().list()
  match (verb, words[1..]) {
    (:checkin, [_, ..]) => :change(:check_in(bus, words[1..].map(word => parse_passport(word))))
    (:swap, [off]) => :change(:swap(bus, parse_name_or_dash(off), :next_in_line))
    (:swap, [off, "-"]) => :change(:swap(bus, parse_name(off), :nobody))
    (:swap, [off, on]) => :change(:swap(bus, parse_name_or_dash(off), :family(parse_name(on))))
    (:count, [heads]) => :change(:count(bus, parse_number(heads, "heads", 0, 2 * max_places)))
    (:show, []) => :query(:show(bus))
    (:show, [name]) if name.equals_no_case_ascii(bus) => :query(:show(bus))
    (:checkin | :swap | :count, _) => fail Refusal(:usage, verb.usage)
    else =>
      fail Refusal(:mode, "boarding {bus} takes only check-ins and swaps until a COUNT agrees")
  }
}

fn parse_at_desk(verb: Verb, line: Str) -> Request {
  (head, members) = line.cut(';')
  if (members is not none) != (verb is :family | :amend) { fail Refusal(:usage, verb.usage) }

  words = head.words().list()
  match (verb, words[1..]) {
    (:hotel, [name, district, km]) => :change(:set_hotel(parse_name(name), Hotel {
      district: parse_name(district),
      km: parse_number(km, "km", 0, max_km),
    }))
    (:family, [_, _, _, _]) if members is some(list) =>
      :change(:register(parse_family(words[1..], list)))
    (:find, [name]) => :query(:find_family(parse_name(name)))
    (:who, [passport]) => :query(:find_pilgrim(parse_passport(passport)))
    (:arrived, [_, ..]) => :change(:arrived(words[1..].map(word => parse_passport(word))))
    (:ready, [_, ..]) => :change(:ready(words[1..].map(word => parse_name(word))))
    (:missing, [passport]) => :change(:missing(parse_passport(passport)))
    (:hall, []) => :query(:hall)
    (:hall, [district]) => :query(:queue(parse_name(district)))
    (:groups, []) => :query(:groups)
    (:group, [name]) => :query(:group(parse_name(name)))
    (:amend, [_, _, _, _]) if members is some(list) =>
      :change(:amend(parse_family(words[1..], list)))
    (:passport, [wrong, right]) =>
      :change(:correct_passport(parse_passport(wrong), parse_new_passport(right)))
    (:remove, [name]) => :change(:remove(parse_name(name)))
    (:open | :charter, [_, _, _, _, _, ..]) => :change(:open(parse_bus(verb, words[1..])))
    (:release, [name, _, ..]) =>
      :change(:release(parse_name(name), words[2..].map(word => parse_name(word))))
    (:cancel, [name]) => :change(:cancel(parse_name(name)))
    (:show, [name]) => :query(:show(parse_name(name)))
    (:buses, []) => :query(:buses)
    (:seal, [name]) => :change(:seal(parse_name(name), false))
    (:seal, [name, word]) if word.equals_no_case_ascii("now") =>
      :change(:seal(parse_name(name), true))
    (:board, [name]) => :change(:board(parse_name(name)))
    (:checkin | :swap | :count, _) =>
      fail Refusal(:mode, "this console isn't boarding a bus, see BOARD")
    else => fail Refusal(:usage, verb.usage)
  }
}

pub fn parse_verb(line: [u8]) -> Verb? {
  word = try line.words().first()
  Verb.from_name((try word.utf8()).lower_ascii())
}

fn parse_bus(verb: Verb, words: [Str]) -> Bus {
  [name, seats, wheelchairs, bags, ..] = words else panic("the caller matched these words")
  capacity = Room {
    seats: parse_number(seats, "seats", 1, max_places),
    wheelchairs: parse_number(wheelchairs, "wheelchairs", 0, max_places),
    bags: parse_number(bags, "bags", 0, max_luggage),
  }

  (bus, sources) = (parse_name(name), words[4..].map(word => parse_name(word)))
  if verb is :charter { Bus.chartered(bus, capacity, sources) } else { Bus(bus, capacity, sources) }
}

fn parse_family(words: [Str], members: Str) -> Family {
  [name, group, hotel, bags] = words else panic("the caller matched four words")
  Family {
    name: parse_name(name),
    group: parse_name(group),
    hotel: parse_name(hotel),
    bags: parse_number(bags, "bags", 0, max_bags),
    members: parse_members(members),
  }
}

fn parse_members(text: Str) -> Members {
  claim if succeeds {
    every one in result { has_digit(one.passport) }
  }

  var members = List<Pilgrim>()
  for part in text.split(';') { members.push(parse_pilgrim(part)) }
  Members.of(members) else fail Refusal(
    :usage,
    "a family has 1 to {max_members} members, each with their own passport",
  )
}

fn parse_pilgrim(text: Str) -> Pilgrim {
  claim if succeeds { has_digit(result.passport) }

  usage =
    Refusal(:usage, "a member is a passport, a name of up to 200 bytes, and +wheelchair if needed")
  unmarked = without_direction_marks(text)
  var words = unmarked.words().list()
  uses_wheelchair = words.last() is some(last) and last.equals_no_case_ascii("+wheelchair")
  if uses_wheelchair { _ = words.pop() }
  passport = words.first() else fail usage
  written = words[1..].join(" ")

  // These mean that the next member has run into this one's name.
  if written.char_list().any(c => c is '0'..='9' | '\u{61b}') {
    fail Refusal(
      :usage,
      "a person's name can't hold a digit or an Arabic semicolon. Put ; between members",
    )
  }

  name = FullName.of(written) else fail usage
  if name.is_blank() { fail usage }

  // A mistyped flag mustn't pass for part of the name, or its owner would be given a seat.
  if name.has('+') or name.lower_ascii().contains("wheelchair") { fail usage }
  Pilgrim { passport: parse_new_passport(passport), name, uses_wheelchair }
}

fn without_direction_marks(text: Str) -> Text {
  var kept = ""
  for c in text.chars {
    match c {
      '\u{61c}' | '\u{200e}' | '\u{200f}' | '\u{202a}'..='\u{202e}' | '\u{2066}'..='\u{2069}' => {}
      else => kept.push_char(c)
    }
  }

  kept
}

fn parse_passport(word: Str) -> Passport {
  Passport.of(word.upper_ascii())
    else fail Refusal(:usage, "a passport is 1 to 20 letters and digits")
}

// A word of letters alone is probably the first name of a member who was typed with no passport.
// Older data folders have such passports, so they're refused only when they're given out.
fn parse_new_passport(word: Str) -> Passport {
  passport = parse_passport(word)
  if not passport.bytes.any(c => c.is_digit()) {
    fail Refusal(:usage, "a passport must hold a digit from 0 to 9, and {passport} has none")
  }

  passport
}

fn parse_name(word: Str) -> Name {
  Name.of(word.upper_ascii())
    else fail Refusal(:usage, "a name is 1 to 32 letters, digits and hyphens, with no hyphen first")
}

fn parse_name_or_dash(word: Str) -> Name? {
  if word == "-" { none } else { parse_name(word) }
}

fn parse_number(word: Str, what: Str, low: Int, high: Int) -> Int {
  claim if succeeds { low <= result <= high }

  if word.parse_digits(10) is some(number) and low <= number <= high { return number }
  fail Refusal(:usage, "{what} must be a number from {low} to {high}")
}
