// Compares what the desk shows with what the model says, without changing either.
import ../desk { advice_in, families_in }
import ./rules { bus_count, family_count, group_count }
import ./shift { Shift }
import ./wording

pub fn compare_all(edit shift: Shift) {
  shift.desk.reconnect()
  for b in 0..bus_count {
    sheet = shift.desk.send("SHOW b{b}")
    if shift.model.buses[b].stage is :sealed {
      expect sheet.cut_text(" with ").1 == wording.passenger_list(shift.model, b)
      if sheet.contains("stop 3") { shift.reached.add(:three_stops) }
      if sheet.count("  family ") > sheet.count("  stop ") { shift.reached.add(:shared_stop) }
    } else {
      compare_families(shift, b, sheet)
      compare_left_behind(edit shift, b, sheet)
      compare_advice(edit shift, b, sheet)
    }
  }

  if shift.kind.has_charters() {
    compare_groups(edit shift)
    compare_group(edit shift, shift.rng.below(group_count))
  }
}

fn compare_groups(edit shift: Shift) {
  ready = shift.model.line().filter(f => not shift.model.is_listed(f))
  var order = Set.of(ready.map(f => shift.model.families[f].group))
  for g in 0..group_count {
    if not shift.model.waiting_of(g).is_empty() { order.add(g) }
  }

  var expected = "OK {wording.amount(order.size, "group")} waiting"
  for g in order {
    waiting = shift.model.waiting_of(g)
    expected.add(
      "\n  G{g}: {wording.tally(shift.model, waiting.filter(f => ready.has(f)), "ready")}"
    )
    expected.add(
      ", {wording.tally(shift.model, waiting.filter(f => not ready.has(f)), "incomplete")}"
    )
    if shift.model.holder(g) is some(b) { expected.add(", held for B{b}") }
  }

  expect shift.desk.send("GROUPS") == expected
}

fn compare_group(edit shift: Shift, g: Int) {
  own = List.filled_by(family_count, f => f).filter(f => shift.model.families[f].group == g)
  if own.is_empty() {
    expect shift.desk.refusal("GROUP g{g}") == "not_found"
    return
  }

  var expected = "OK {wording.families_text(own.size)} of G{g}"
  for f in own.sorted_by(each => "F{each}") {
    found = shift.desk.send("FIND f{f}")
    expected.add("\n  {found.lines()[0].trim_prefix("OK ")}")
  }

  expect shift.desk.send("GROUP g{g}") == expected
}

fn compare_families(shift: Shift, b: Int, sheet: Str) {
  var filled = copy shift.model
  filled.fill(b)
  expect families_in(sheet) == filled.buses[b].listed.map(f => "F{f}").join(" ")

  proposed = filled.buses[b].listed[shift.model.buses[b].listed.size..]
  expect lines_of("proposed", sheet) == proposed.map(f => wording.waiting_text(shift.model, f))

  // The ten with the fewest members to come are shown, and an ordinary bus's ties may be in any
  // order.
  stragglers = shift.model.stragglers(b)
  shown = lines_of("straggler", sheet).map(line => {
    stragglers.first_where(f => wording.waiting_text(shift.model, f) == line)
      else panic("{line} is no straggler")
  })

  fewest = stragglers.map(f => shift.model.to_come(f)).sorted()
  expect shown.map(f => shift.model.to_come(f)) == fewest.first_items(10)
  expect Set.of(shown).size == shown.size
  if shift.model.is_chartered(b) { expect shown == stragglers.first_items(10) }
}

fn lines_of(kind: Str, sheet: Str) -> List<Text> {
  var found = List<Text>()
  for line in sheet.lines() {
    if line.strip_prefix("  {kind} ") is some(rest) { found.push(rest) }
  }

  found
}

// Those who are left behind come after everything but the advice, and nowhere else.
pub fn compare_left_behind(edit shift: Shift, b: Int, reply: Str) {
  expected = wording.indented(wording.left_behind_lines(shift.model, b))
  body = reply.cut_text("\n  advice: ").0
  expect body.ends_with(expected)
  rest = body.trim_suffix(expected)
  expect not rest.contains("set aside") and not rest.contains("no room for")

  if expected.contains("set aside") { shift.reached.add(:set_aside_shown) }
  if expected.contains("no room for") {
    if shift.model.is_chartered(b) {
      shift.reached.add(:no_room_on_charter)
    } else {
      shift.reached.add(:too_big_shown)
    }
  }
}

fn compare_advice(edit shift: Shift, b: Int, sheet: Str) {
  expect advice_in(sheet) == wording.advice_text(shift.model, b)

  if sheet.contains("every place is taken") { shift.reached.add(:full_bus) }
  if sheet.contains("BOARD again") { shift.reached.add(:ready_family) }
  if sheet.contains("for stragglers") { shift.reached.add(:straggler) }
  if sheet.contains("long enough") and sheet.contains("  straggler ") {
    shift.reached.add(:time_is_up)
  }

  if shift.model.stragglers(b).any(f => not shift.model.is_group_coming(f)) {
    shift.reached.add(:straggler_of_quiet_group)
  }

  if sheet.contains("nobody") and not shift.model.expected_by(b).is_empty() {
    shift.reached.add(:quiet_group)
  }
}
