// The words in which the model expects the desk to answer.
import ./rules { Model, ModelFamily, ModelHotel, district_names }

pub fn place_text(hotel: ModelHotel) -> Text { "{district_names[hotel.district]}, {hotel.km} km" }

pub fn member_text(model: Model, family: ModelFamily, f: Int, m: Int) -> Text {
  "{model.passport(f, m)} Name{if m < family.needs[1] { " +wheelchair" } else { "" }}"
}

// Returns the lines for the ready families that the bus has to say that it's leaving.
pub fn left_behind_lines(model: Model, b: Int) -> List<Text> {
  var filled = copy model
  filled.fill(b)

  var lines = List<Text>()
  for f in model.line() {
    if filled.is_listed(f) or model.choice(b, f) is none or model.is_kept_from(b, f) { continue }
    is_too_big = [0, 1, 2].any(kind => model.families[f].needs[kind] > model.buses[b].space[kind])
    if model.buses[b].set_aside.has(f) {
      lines.push("set aside {waiting_text(model, f)}")
    } else if model.is_chartered(b) or is_too_big {
      lines.push("no room for {waiting_text(model, f)}")
    }
  }

  if lines.size <= 10 { lines } else { lines[..10] + ["and {lines.size - 10} more"] }
}

pub fn advice_text(model: Model, b: Int) -> Text? {
  bus = model.buses[b]
  if bus.stage is not :counted or bus.listed.is_empty() { return none }

  places = bus.space[0] + bus.space[1]
  if model.heads(b) == places { return "go, since every place is taken" }

  // This counts off minutes until the wait's share of an hour reaches the empty share of the bus.
  waited = model.since(bus.waiting_since else panic("it was counted with passengers"))
  var minutes = 0
  while (waited + 60 * minutes) * places < 3_600 * (places - model.heads(b)) { minutes += 1 }

  if minutes == 0 { return "go, since its passengers have waited long enough" }
  if model.line().any(f => model.can_call(b, f)) {
    return "wait, and BOARD again for the proposed families"
  }

  if model.stragglers(b).is_empty() { return "go, since nobody who would fit is on the way" }
  "wait up to {minutes} min for stragglers"
}

pub fn amount(count: Int, noun: Str) -> Text { "{count} {noun}{if count == 1 { "" } else { "s" }}" }

pub fn families_text(count: Int) -> Text {
  if count == 1 { "1 family" } else { "{count} families" }
}

pub fn load_text(model: Model, families: [Int]) -> Text {
  nouns = ["seat", "wheelchair", "bag"]
  [0, 1, 2]
    .map(kind => amount(families.sum(f => model.families[f].needs[kind]), nouns[kind]))
    .join(", ")
}

pub fn family_text(model: Model, f: Int) -> Text {
  "F{f} of G{model.families[f].group} for H{model.families[f].hotel} ({load_text(model, [f])})"
}

pub fn waiting_text(model: Model, f: Int) -> Text {
  (family, reports) = (model.families[f], model.through.filter(one => one.family == f))
  status = if model.to_come(f) == 0 {
    "ready for {model.since(reports[reports.size - 1].at) / 60} min"
  } else {
    "{reports.size} of {family.size()} through"
  }

  "{family_text(model, f)}: {status}"
}

pub fn whereabouts(model: Model, f: Int) -> Text {
  b = model.buses.find_where(bus => bus.listed.has(f)) else return waiting_text(model, f)
  "{family_text(model, f)}: on B{b}, which is {model.buses[b].stage.name}"
}

// Returns a sealed bus's list, from just after the time on its first line.
pub fn passenger_list(model: Model, b: Int) -> Text {
  bus = model.buses[b]
  var text = "{amount(model.heads(b), "passenger")} ({load_text(model, bus.listed)})"
  hotels = Set.of(bus.listed.map(f => model.families[f].hotel)).keys()
  for index, h in hotels.sorted_by(each => (bus.hotels[each].km, each)) {
    guests = bus.listed.filter(f => model.families[f].hotel == h)
    place = "H{h} in {place_text(bus.hotels[h])}"
    text.add("\n  stop {index + 1}: {place} ({load_text(model, guests)})")
    for f in guests {
      family = model.families[f]
      text.add("\n    family F{f} of G{family.group}, {amount(family.needs[2], "bag")}")
      for m in 0..family.size() { text.add("\n      {member_text(model, family, f, m)}") }
    }
  }

  text
}

pub fn tally(model: Model, families: [Int], kind: Str) -> Text {
  "{families.size} {kind} ({load_text(model, families)})"
}

pub fn indented(lines: [Text]) -> Text { lines.map(line => "\n  {line}").join("") }
