// The words in which the model expects the desk to answer.
import ./rules { Load, Model, ModelFamily, ModelHotel, district_names }

pub fn place_text(hotel: ModelHotel) -> Text { "{district_names[hotel.district]}, {hotel.km} km" }

pub fn member_text(model: Model, family: ModelFamily, f: Int, m: Int) -> Text {
  "{model.passport(f, m)} Name{if m < family.needs.wheelchairs { " +wheelchair" } else { "" }}"
}

pub fn left_behind_lines(model: Model, b: Int) -> List<Text> {
  lines = model.left_behind(b).map(f => {
    label = if model.buses[b].set_aside.has(f) { "set aside" } else { "no room for" }
    "{label} {waiting_text(model, f)}"
  })

  if lines.size <= 10 { lines } else { lines[..10] + ["and {lines.size - 10} more"] }
}

pub fn advice_text(model: Model, b: Int) -> Text? {
  match try model.advice(b) {
    :full => "go, since every place is taken"
    :waited_enough => "go, since its passengers have waited long enough"
    :nobody_coming => "go, since nobody who would fit is on the way"
    :board_again => "wait, and BOARD again for the proposed families"
    :wait(minutes) => "wait up to {minutes} min for stragglers"
  }
}

pub fn amount(count: Int, noun: Str) -> Text { "{count} {noun}{if count == 1 { "" } else { "s" }}" }

pub fn families_text(count: Int) -> Text {
  if count == 1 { "1 family" } else { "{count} families" }
}

fn load_text(model: Model, families: [Int]) -> Text {
  Load { seats, wheelchairs, bags } = model.load_of(families)
  "{amount(seats, "seat")}, {amount(wheelchairs, "wheelchair")}, {amount(bags, "bag")}"
}

fn family_text(model: Model, f: Int) -> Text {
  "F{f} of G{model.families[f].group} for H{model.families[f].hotel} ({load_text(model, [f])})"
}

pub fn waiting_text(model: Model, f: Int) -> Text {
  (family, reports) = (model.families[f], model.through.filter(one => one.family == f))
  status = if model.to_come(f) == 0 {
    "ready for {model.since(reports[reports.size - 1].at) / 60} min"
  } else {
    "{reports.size} of {family.size()} through"
  }

  "{family_text(model, f)}: {status}"
}

pub fn whereabouts(model: Model, f: Int) -> Text {
  b = model.buses.find_where(bus => bus.listed.has(f)) else return waiting_text(model, f)
  "{family_text(model, f)}: on B{b}, which is {model.buses[b].stage.name}"
}

// Returns a sealed bus's list, from just after the time on its first line.
pub fn passenger_list(model: Model, b: Int) -> Text {
  bus = model.buses[b]
  var text = "{amount(model.heads(b), "passenger")} ({load_text(model, bus.listed)})"
  hotels = Set.of(bus.listed.map(f => model.families[f].hotel)).keys()
  for index, h in hotels.sorted_by(each => (bus.hotels[each].km, each)) {
    guests = bus.listed.filter(f => model.families[f].hotel == h)
    place = "H{h} in {place_text(bus.hotels[h])}"
    text.add("\n  stop {index + 1}: {place} ({load_text(model, guests)})")
    for f in guests {
      family = model.families[f]
      text.add("\n    family F{f} of G{family.group}, {amount(family.needs.bags, "bag")}")
      for m in 0..family.size() { text.add("\n      {member_text(model, family, f, m)}") }
    }
  }

  text
}

pub fn tally(model: Model, families: [Int], kind: Str) -> Text {
  "{families.size} {kind} ({load_text(model, families)})"
}

pub fn indented(lines: [Text]) -> Text { lines.map(line => "\n  {line}").join("") }
