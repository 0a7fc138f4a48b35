// Runs random shifts through the desk's own protocol, beside a plain model of the rules that shares
// no code with it.
import random
import ./desk { Desk, families_in }

const family_count = 12
const max_family_size = 3
const bus_count = 3
const hotel_count = 5
const group_count = 3
const district_names: List<Str> = ["AJYAD", "AZIZIYAH"]

data ModelHotel { district: Int, km: Int }

fn ModelHotel.place(self) -> Text { "{district_names[@district]}, {@km} km" }

// Any wheelchair user is the first member.
data ModelFamily {
  group: Int,
  hotel: Int,
  needs: [Int; 3],  // seats, wheelchairs and bags
  is_checked_in: Bool = false,
}

fn ModelFamily.size(self) -> Int { @needs[0] + @needs[1] }

type ModelStage = open | boarding | counted | sealed

data ModelBus {
  districts: List<Int> = [],
  groups: List<Int>? = none,  // If it's chartered.
  space: [Int; 3],
  stage: ModelStage = :open,
  listed: List<Int> = [],
  set_aside: List<Int> = [],      // Swapped off, and complete ever since.
  hotels: List<ModelHotel> = [],  // As they stood when it was sealed.
  waiting_since: Int? = none,
}

// The model's times are in seconds.
data Report { family: Int, member: Int, at: Int }

data Model {
  hotels: List<ModelHotel> = [],
  families: List<ModelFamily> = [],
  buses: List<ModelBus> = [],
  through: List<Report> = [],              // In the order they were made.
  last_heard_from: Map<Int, Int> = Map(),  // The time of each tour group's latest report.
  now: Int = 0,
  swaps_ended: Int = 0,
  corrected: Map<(Int, Int), Text> = Map(),
}

// The model knows a pilgrim as member m of family f, and only uses passports to talk to the desk.
// A family that has no member m keeps that number for one who may join it.
fn Model.passport(self, f: Int, m: Int) -> Text { @corrected.get((f, m)) else "F{f}M{m}" }

fn Model.member_text(self, family: ModelFamily, f: Int, m: Int) -> Text {
  "{@passport(f, m)} Name{if m < family.needs[1] { " +wheelchair" } else { "" }}"
}

fn Model.to_come(self, f: Int) -> Int {
  @families[f].size() - @through.count(one => one.family == f)
}

// Returns the complete families, in the order in which their last members were reported.
fn Model.line(self) -> List<Int> {
  latest_first = Set.of(@through.reversed().map(one => one.family)).keys()
  latest_first.reversed().filter(f => @to_come(f) == 0)
}

// Anybody who is on a bus is through already.
fn Model.note(edit self, f: Int, m: Int) {
  if @through.any(one => one.family == f and one.member == m) { return }
  @through.push(Report { family: f, member: m, at: @now })
  @last_heard_from[@families[f].group] = @now
}

fn Model.district(self, f: Int) -> Int { @hotels[@families[f].hotel].district }

fn Model.is_listed(self, f: Int) -> Bool { @buses.any(bus => bus.listed.has(f)) }

fn Model.has_left(self, f: Int) -> Bool {
  @buses.any(bus => bus.stage is :sealed and bus.listed.has(f))
}

fn Model.heads(self, b: Int) -> Int { @buses[b].listed.sum(f => @families[f].size()) }

// Returns the first bus that holds a tour group.
fn Model.holder(self, group: Int) -> Int? {
  @buses.find_where(bus => bus.stage is not :sealed and bus.groups is some(own) and own.has(group))
}

fn Model.is_kept_from(self, b: Int, f: Int) -> Bool {
  not @is_chartered(b) and @holder(@families[f].group) is not none
}

fn Model.could_take(self, b: Int, f: Int) -> Bool {
  @has_place_for(b, f) and not @is_kept_from(b, f)
}

// Whether the family is in the hall, is of one of the bus's groups or districts, and would fit.
fn Model.has_place_for(self, b: Int, f: Int) -> Bool {
  (family, bus) = (@families[f], @buses[b])
  fits = [0, 1, 2].all(
    kind => bus.listed.sum(g => @families[g].needs[kind]) + family.needs[kind] <= bus.space[kind]
  )
  fits and @choice(b, f) is not none and not @is_listed(f)
}

fn Model.is_chartered(self, b: Int) -> Bool { @buses[b].groups is not none }

// Returns 0 for the first group or district that the bus was given, and so on.
fn Model.choice(self, b: Int, f: Int) -> Int? {
  if @buses[b].groups is some(groups) { return groups.find(@families[f].group) }
  @buses[b].districts.find(@district(f))
}

// Returns a tour group's families without a bus.
fn Model.waiting_of(self, group: Int) -> List<Int> {
  List
    .filled_by(family_count, f => f)
    .filter(f => @families[f].group == group and not @is_listed(f))
}

fn Model.can_call(self, b: Int, f: Int) -> Bool {
  @could_take(b, f) and not @buses[b].set_aside.has(f)
}

// The lower this is, the better the family suits the bus.
fn Model.preference(self, b: Int, f: Int) -> (Int, Bool) {
  (@choice(b, f) else group_count, @families[f].needs[1] == 0)
}

fn Model.put_on(edit self, b: Int, f: Int) { @buses[b].listed.push(f) }

fn Model.take_off(edit self, b: Int, f: Int) {
  @families[f].is_checked_in = false
  @buses[b].listed.retain(g => g != f)
  @buses[b].set_aside.push(f)
}

fn Model.fill(edit self, b: Int) {
  for f in @line().sorted_by(g => @preference(b, g)) {
    if @can_call(b, f) { @put_on(b, f) }
  }
}

fn Model.can_name(self, b: Int, f: Int) -> Bool {
  line = @line()
  place = line.find(f) else return false
  @could_take(b, f)
    and not line[..place].any(g => @can_call(b, g) and @preference(b, g) <= @preference(b, f))
}

fn Model.since(self, time: Int) -> Int { max(@now - time, 0) }

// Returns the incomplete families that the bus could take.
fn Model.expected_by(self, b: Int) -> List<Int> {
  List.filled_by(family_count, f => f).filter(f => @to_come(f) > 0 and @could_take(b, f))
}

fn Model.is_group_coming(self, f: Int) -> Bool {
  @last_heard_from.get(@families[f].group) is some(time) and @since(time) < 15 * 60
}

fn Model.stragglers(self, b: Int) -> List<Int> {
  if @is_chartered(b) { return @expected_by(b).sorted_by(f => (@to_come(f), "F{f}")) }
  @expected_by(b).filter(f => {
    @is_group_coming(f) or @through.any(one => one.family == f and @since(one.at) < 15 * 60)
  })
}

// Returns the lines for the ready families that the bus has to say that it's leaving.
fn Model.left_behind(self, b: Int) -> List<Text> {
  var filled = copy self
  filled.fill(b)

  var lines = List<Text>()
  for f in @line() {
    if filled.is_listed(f) or @choice(b, f) is none or @is_kept_from(b, f) { continue }
    is_too_big = [0, 1, 2].any(kind => @families[f].needs[kind] > @buses[b].space[kind])
    if @buses[b].set_aside.has(f) {
      lines.push("set aside {@waiting_text(f)}")
    } else if @is_chartered(b) or is_too_big {
      lines.push("no room for {@waiting_text(f)}")
    }
  }

  if lines.size <= 10 { lines } else { lines[..10] + ["and {lines.size - 10} more"] }
}

fn Model.advice(self, b: Int) -> Text? {
  bus = @buses[b]
  if bus.stage is not :counted or bus.listed.is_empty() { return none }

  places = bus.space[0] + bus.space[1]
  if @heads(b) == places { return "go, since every place is taken" }

  // This counts off minutes until the wait's share of an hour reaches the empty share of the bus.
  waited = @since(bus.waiting_since else panic("it was counted with passengers"))
  var minutes = 0
  while (waited + 60 * minutes) * places < 3_600 * (places - @heads(b)) { minutes += 1 }

  if minutes == 0 { return "go, since its passengers have waited long enough" }
  if @line().any(f => @can_call(b, f)) { return "wait, and BOARD again for the proposed families" }
  if @stragglers(b).is_empty() { return "go, since nobody who would fit is on the way" }
  "wait up to {minutes} min for stragglers"
}

// A swap sets a family aside only for as long as it stays complete, whatever ends that.
fn Model.end_swaps(edit self) {
  complete = @line()
  @swaps_ended += @buses.sum(bus => bus.set_aside.count(f => not complete.has(f)))
  for edit bus in @buses { bus.set_aside.retain(f => complete.has(f)) }
}

fn amount(count: Int, noun: Str) -> Text { "{count} {noun}{if count == 1 { "" } else { "s" }}" }

fn families_text(count: Int) -> Text {
  if count == 1 { "1 family" } else { "{count} families" }
}

fn Model.load_text(self, families: [Int]) -> Text {
  nouns = ["seat", "wheelchair", "bag"]
  [0, 1, 2].map(kind => amount(families.sum(f => @families[f].needs[kind]), nouns[kind])).join(", ")
}

fn Model.family_text(self, f: Int) -> Text {
  "F{f} of G{@families[f].group} for H{@families[f].hotel} ({@load_text([f])})"
}

fn Model.waiting_text(self, f: Int) -> Text {
  (family, reports) = (@families[f], @through.filter(one => one.family == f))
  status = if @to_come(f) == 0 {
    "ready for {@since(reports[reports.size - 1].at) / 60} min"
  } else {
    "{reports.size} of {family.size()} through"
  }

  "{@family_text(f)}: {status}"
}

fn Model.whereabouts(self, f: Int) -> Text {
  b = @buses.find_where(bus => bus.listed.has(f)) else return @waiting_text(f)
  "{@family_text(f)}: on B{b}, which is {@buses[b].stage.name}"
}

// Returns a sealed bus's list, from just after the time on its first line.
fn Model.passenger_list(self, b: Int) -> Text {
  bus = @buses[b]
  var text = "{amount(@heads(b), "passenger")} ({@load_text(bus.listed)})"
  hotels = Set.of(bus.listed.map(f => @families[f].hotel)).keys()
  for index, h in hotels.sorted_by(each => (bus.hotels[each].km, each)) {
    guests = bus.listed.filter(f => @families[f].hotel == h)
    place = "H{h} in {bus.hotels[h].place()}"
    text.add("\n  stop {index + 1}: {place} ({@load_text(guests)})")
    for f in guests {
      family = @families[f]
      text.add("\n    family F{f} of G{family.group}, {amount(family.needs[2], "bag")}")
      for m in 0..family.size() { text.add("\n      {@member_text(family, f, m)}") }
    }
  }

  text
}

type Situation =
  | exchange
  | exchange_out_of_turn
  | all_set_aside
  | three_stops
  | shared_stop
  | corrected_stop
  | held_bus
  | full_bus
  | time_is_up
  | ready_family
  | straggler
  | straggler_of_quiet_group
  | quiet_group
  | set_aside_shown
  | too_big_shown
  | sealed_leaving_some
  | newcomer_with_passenger
  | newcomer_with_departed

type CharterSituation =
  | sealed_charter
  | refused_charter
  | outsider_named
  | charter_set_aside
  | no_room_on_charter
  | all_held
  | held_named
  | released_with_stranger
  | released_with_swap

type PassportSituation =
  | unknown
  | unchanged
  | taken
  | held
  | set_aside
  | boarding
  | counted
  | sealed

data Shift {
  rng: random.Rng,
  desk: Desk,
  has_charters: Bool,
  model: Model = Model {},
  reached: Set<Situation> = Set(),
  reached_by_charter: Set<CharterSituation> = Set(),
  reached_by_passport: Set<PassportSituation> = Set(),
}

// With few distances to draw from, hotels often tie.
fn Shift.describe_hotel(edit self, h: Int) -> ModelHotel {
  hotel = ModelHotel { district: @rng.below(2), km: [9, 95, 100][@rng.below(3)] }
  reply = @desk.send("HOTEL h{h} {district_names[hotel.district]} {hotel.km}")

  var expected = "OK H{h} is in {hotel.place()} away"
  if @model.hotels.get(h) is some(earlier) and earlier != hotel {
    guests = List
      .filled_by(family_count, f => f)
      .count(f => { @model.families[f].hotel == h and not @model.has_left(f) })

    expected.add("\n  changed from {earlier.place()}, for {families_text(guests)}")
  }

  expect reply == expected
  hotel
}

// Draws a family's details, and sends them with FAMILY or AMEND.
fn Shift.describe_family(edit self, verb: Str, f: Int) -> ModelFamily {
  (hotel, size, bags) = (@rng.below(hotel_count), 1 + @rng.below(max_family_size), @rng.below(4))
  wheelchairs = if @rng.below(4) == 0 { 1 } else { 0 }
  family = ModelFamily {
    group: @rng.below(group_count),
    hotel,
    needs: [size - wheelchairs, wheelchairs, bags],
  }

  var line = "{verb} f{f} g{family.group} h{hotel} {bags}"
  for m in 0..size { line.add("; {@model.member_text(family, f, m)}") }
  @desk.run([line])
  family
}

fn Shift.open_bus(edit self, b: Int) -> ModelBus {
  space: [Int; 3] = [1 + @rng.below(9), @rng.below(3), @rng.below(12)]
  if @has_charters and @rng.below(2) == 0 {
    groups = List.filled_by(1 + @rng.below(3), _ => @rng.below(group_count))
    line = "CHARTER b{b} {space[0]} {space[1]} {space[2]} {groups.map(g => "g{g}").join(" ")}"
    if @attempt(line, groups.all(g => not @model.waiting_of(g).is_empty())) {
      return ModelBus { groups, space }
    }

    @reached_by_charter.add(:refused_charter)
  }

  (districts, names) = @draw_districts()
  @desk.run(["OPEN b{b} {space[0]} {space[1]} {space[2]} {names}"])
  ModelBus { districts, space }
}

fn Shift.draw_districts(edit self) -> (List<Int>, Text) {
  first = @rng.below(2)
  districts: List<Int> = if @rng.below(2) == 0 { [first] } else { [first, 1 - first] }
  names = districts.map(district => district_names[district]).join(" ")
  (districts, names)
}

fn Shift.release(edit self, b: Int) {
  (districts, names) = @draw_districts()
  reply = @desk.send("RELEASE b{b} {names}")
  if not @model.is_chartered(b) or @model.buses[b].stage is :boarding | :sealed {
    expect reply.starts_with("ERR stage")
    return
  }

  expect reply == @desk.send("SHOW b{b}")
  @model.buses[b].groups = none
  @model.buses[b].districts = districts

  bus = @model.buses[b]
  if bus.listed.any(f => @model.choice(b, f) is none) {
    @reached_by_charter.add(:released_with_stranger)
  }

  if not bus.set_aside.is_empty() { @reached_by_charter.add(:released_with_swap) }
}

// Sends the line, and expects it to be accepted exactly if `should_accept`.
fn Shift.attempt(edit self, line: Str, should_accept: Bool) -> Bool {
  expect @desk.send(line).starts_with("OK") == should_accept
  should_accept
}

fn Shift.report(edit self, f: Int, is_through: Bool) {
  m = @rng.below(@model.families[f].size())
  verb = if is_through { "ARRIVED" } else { "MISSING" }
  if not @attempt("{verb} {@model.passport(f, m)}", is_through or not @model.is_listed(f)) {
    return
  }

  if is_through {
    @model.note(f, m)
  } else {
    @model.through.retain(one => one.family != f or one.member != m)
  }
}

// Reads out a list of pilgrims or of families, wherever they are. It may repeat a name, or end with
// an unknown one.
fn Shift.read_out(edit self) {
  by_family = @rng.below(3) == 0
  named = List.filled_by(2 + @rng.below(3), _ => @rng.below(family_count))
  var line = if by_family { "READY" } else { "ARRIVED" }, noted = copy @model
  for f in named {
    size = @model.families[f].size()
    if by_family {
      line.add(" f{f}")
      for m in 0..size { noted.note(f, m) }
    } else {
      m = @rng.below(size)
      line.add(" {@model.passport(f, m)}")
      noted.note(f, m)
    }
  }

  if @rng.below(4) == 0 {
    expect @desk.refusal("{line} X9") == "not_found"
    return
  }

  expect @desk.send(line) == "OK noted{indented(Set.of(named).map(f => noted.whereabouts(f)))}"
  if noted.through.size > @model.through.size {
    if named.any(f => noted.has_left(f)) { @reached.add(:newcomer_with_departed) }
    if named.any(f => noted.is_listed(f) and not noted.has_left(f)) {
      @reached.add(:newcomer_with_passenger)
    }
  }

  @model = noted
}

// These steps often end a wait at a limit, or a second short of it. The last sets the clock back.
fn Shift.pass_time(edit self) {
  @model.now += [1, 59, 60, 300, 300, 300, 600, 899, 900, -300][@rng.below(10)]
  @desk.now = Moment.from_seconds(@model.now)
}

fn Shift.correct_hotel(edit self) {
  h = @rng.below(hotel_count)
  hotel = @describe_hotel(h)
  is_stop = @model.buses.any(
    bus => bus.stage is :counted and bus.listed.any(f => @model.families[f].hotel == h)
  )
  if is_stop and hotel != @model.hotels[h] { @reached.add(:corrected_stop) }
  @model.hotels[h] = hotel
}

fn Shift.amend(edit self, f: Int) {
  if @model.is_listed(f) { return }
  family = @describe_family("AMEND", f)
  @model.through.retain(one => one.family != f or one.member < family.size())
  @model.families[f] = family
}

fn Shift.correct_passport(edit self) {
  (f, m) = (@rng.below(family_count), @rng.below(max_family_size))
  (g, n) = (@rng.below(family_count), @rng.below(max_family_size))
  (wrong, right) = (@model.passport(f, m), @model.passport(g, n))
  @desk.reconnect()
  found = @desk.send("FIND f{f}")
  reply = @desk.send("PASSPORT {wrong} {right}")

  if m >= @model.families[f].size() {
    expect reply == "ERR not_found: nobody has passport {wrong}"
    @reached_by_passport.add(:unknown)
  } else if wrong == right {
    expect reply == found
    @reached_by_passport.add(:unchanged)
  } else if n < @model.families[g].size() {
    expect reply == "ERR exists: {right} is already in family F{g}"
    @reached_by_passport.add(:taken)
  } else if @model.buses.find_where(bus => bus.listed.has(f)) is some(b)
      and @model.buses[b].stage is :boarding | :sealed {
    stage = @model.buses[b].stage
    expect reply == "ERR stage: B{b} is {stage.name}"
    @reached_by_passport.add(if stage is :sealed { :sealed } else { :boarding })
  } else {
    expect reply == found.replace(" {wrong} ", " {right} ") and reply == @desk.send("WHO {right}")
    expect @desk.refusal("WHO {wrong}") == "not_found"
    @model.corrected[(f, m)] = right
    @model.corrected[(g, n)] = wrong

    if @model.is_listed(f) {
      @reached_by_passport.add(:counted)
    } else if @model.buses.any(bus => bus.set_aside.has(f)) {
      @reached_by_passport.add(:set_aside)
    } else if @model.holder(@model.families[f].group) is not none {
      @reached_by_passport.add(:held)
    }
  }
}

// Removes the family, and registers another under its name.
fn Shift.replace_family(edit self, f: Int) {
  if not @attempt("REMOVE f{f}", not @model.is_listed(f)) { return }
  @model.through.retain(one => one.family != f)
  @model.families[f] = @describe_family("FAMILY", f)
}

fn Shift.board(edit self, b: Int) -> Bool {
  stage = @model.buses[b].stage
  if stage is :open | :counted { @model.fill(b) }
  reply = @desk.send("BOARD b{b}")
  if stage is :sealed {
    expect reply == "ERR stage: B{b} is sealed"
  } else if stage is :boarding or @model.heads(b) > 0 {
    expect reply.starts_with("OK")
    @compare_left_behind(b, reply)
    @model.buses[b].stage = :boarding
  } else if @model.line().any(f => @model.could_take(b, f)) {
    verb = if @model.is_chartered(b) { "CHARTER" } else { "OPEN" }
    expect reply
      == "ERR empty: B{b} has set aside every ready family that fits. CANCEL it and {verb} it again to take them"
    if @model.is_chartered(b) { @reached_by_charter.add(:charter_set_aside) }
    @reached.add(:all_set_aside)
  } else if @model.line().any(f => @model.has_place_for(b, f)) {
    expect reply == "ERR empty: the ready families that fit on B{b} are held for chartered buses"
    @reached_by_charter.add(:all_held)
  } else {
    expect reply == "ERR empty: no ready family fits on B{b}"
  }

  @model.buses[b].stage is :boarding
}

// Names a family, with or without taking another off. It's mostly one that's ready in the hall.
fn Shift.swap_by_name(edit self, b: Int, off: Int?) {
  var swapped = copy @model
  if off is some(f) { swapped.take_off(b, f) }
  ready = swapped.line().filter(f => not swapped.is_listed(f))
  named = ready.get(@rng.below(ready.size + 1)) else @rng.below(family_count)
  line = "SWAP {if off is some(f) { "f{f}" } else { "-" }} f{named}"

  if off == named {
    expect @desk.refusal(line) == "on_bus"
  } else if swapped.can_name(b, named) {
    @desk.run([line])
    swapped.put_on(b, named)
    @model = swapped
    if off is not none { @reached.add(:exchange) }
  } else if swapped.is_chartered(b)
      and not swapped.is_listed(named)
      and swapped.choice(b, named) is none {
    expect @desk.send(line)
      == "ERR group: B{b} isn't chartered for G{swapped.families[named].group}"
    @reached_by_charter.add(:outsider_named)
  } else if swapped.is_kept_from(b, named)
      and not swapped.is_listed(named)
      and swapped.choice(b, named) is not none {
    group = swapped.families[named].group
    holder = swapped.holder(group) else panic("it's held")
    expect @desk.send(line) == "ERR held: G{group} is held for B{holder}"
    @reached_by_charter.add(:held_named)
  } else {
    would_jump = ready.has(named) and swapped.could_take(b, named)
    expect @desk.send(line).starts_with(if would_jump { "ERR queue" } else { "ERR" })
    if would_jump and off is not none { @reached.add(:exchange_out_of_turn) }
  }
}

fn Shift.work_at_door(edit self, b: Int) {
  @swap_by_name(b, none)
  for f in copy @model.buses[b].listed {
    match @rng.below(12) {
      0 | 1 => {
        @desk.run(["SWAP f{f}"])
        @model.take_off(b, f)
        @model.fill(b)
      }
      2 => {
        @desk.run(["SWAP f{f} -"])
        @model.take_off(b, f)
      }
      3 => {
        @desk.run(["SWAP -"])
        @model.fill(b)
      }
      4 | 5 => @swap_by_name(b, f)
      else => {}
    }
  }

  for f in copy @model.buses[b].listed {
    if @rng.below(8) == 0 { continue }
    for m in 0..@model.families[f].size() { @desk.run(["CHECKIN {@model.passport(f, m)}"]) }
    @model.families[f].is_checked_in = true
  }

  extra_heads = @rng.below(2)
  agrees = extra_heads == 0 and @model.buses[b].listed.all(f => @model.families[f].is_checked_in)
  reply = @desk.send("COUNT {@model.heads(b) + extra_heads}")
  expect reply.starts_with("OK") == agrees
  if agrees {
    @compare_left_behind(b, reply)
    now = @model.now
    edit bus = @model.buses[b]
    bus.stage = :counted
    if bus.waiting_since is none { bus.waiting_since = now }
    if bus.listed.is_empty() { bus.waiting_since = none }
  }
}

fn Shift.seal(edit self, b: Int) {
  insists = @rng.below(2) == 0
  reply = @desk.send("SEAL b{b}{if insists { " NOW" } else { "" }}")
  advice = @model.advice(b)
  expect advice_in(reply) == advice

  status = match advice {
    none => "ERR"
    some(words) => if insists or words.starts_with("go") { "OK" } else { "WAIT" }
  }

  expect reply.starts_with(status)
  if status != "ERR" { @compare_left_behind(b, reply) }
  if status == "OK" {
    @model.buses[b].hotels = @model.hotels
    left = indented(@model.left_behind(b))
    expect reply.contains(" with {@model.passenger_list(b)}{left}\n  advice: ")
    if not left.is_empty() { @reached.add(:sealed_leaving_some) }
    @model.buses[b].stage = :sealed
    if @model.is_chartered(b) { @reached_by_charter.add(:sealed_charter) }
  }

  if status == "WAIT" { @reached.add(:held_bus) }
}

fn advice_in(reply: Str) -> Text? { try reply.cut_text("\n  advice: ").1 }

fn Shift.step(edit self) {
  @desk.reconnect()
  (f, b) = (@rng.below(family_count), @rng.below(bus_count))
  stage = @model.buses[b].stage
  match @rng.below(if @has_charters { 32 } else { 31 }) {
    0 | 6 => @report(f, false)
    1..=3 => if @board(b) { @work_at_door(b) }
    4 => @seal(b)
    5 => if @attempt("CANCEL b{b}", stage is :open | :counted) {
      for g in copy @model.buses[b].listed { @model.families[g].is_checked_in = false }
      @model.buses[b] = ModelBus { space: [0, 0, 0] }
      @model.buses[b] = @open_bus(b)
    }
    7..=9 => @amend(f)
    10 => @replace_family(f)
    11 | 12 => @correct_hotel()
    13..=16 => @pass_time()
    17 => @read_out()
    31 => @release(b)
    else => @report(f, true)
  }

  @model.end_swaps()
}

fn Shift.compare(edit self) {
  @desk.reconnect()
  for b in 0..bus_count {
    sheet = @desk.send("SHOW b{b}")
    if @model.buses[b].stage is :sealed {
      expect sheet.cut_text(" with ").1 == @model.passenger_list(b)
      if sheet.contains("stop 3") { @reached.add(:three_stops) }
      if sheet.count("  family ") > sheet.count("  stop ") { @reached.add(:shared_stop) }
    } else {
      @compare_families(b, sheet)
      @compare_left_behind(b, sheet)
      @compare_advice(b, sheet)
    }
  }

  if @has_charters {
    @compare_groups()
    @compare_group(@rng.below(group_count))
  }
}

fn Model.tally(self, families: [Int], kind: Str) -> Text {
  "{families.size} {kind} ({@load_text(families)})"
}

fn Shift.compare_groups(edit self) {
  ready = @model.line().filter(f => not @model.is_listed(f))
  var order = Set.of(ready.map(f => @model.families[f].group))
  for g in 0..group_count {
    if not @model.waiting_of(g).is_empty() { order.add(g) }
  }

  var expected = "OK {amount(order.size, "group")} waiting"
  for g in order {
    waiting = @model.waiting_of(g)
    expected.add("\n  G{g}: {@model.tally(waiting.filter(f => ready.has(f)), "ready")}")
    expected.add(", {@model.tally(waiting.filter(f => not ready.has(f)), "incomplete")}")
    if @model.holder(g) is some(b) { expected.add(", held for B{b}") }
  }

  expect @desk.send("GROUPS") == expected
}

fn Shift.compare_group(edit self, g: Int) {
  own = List.filled_by(family_count, f => f).filter(f => @model.families[f].group == g)
  if own.is_empty() {
    expect @desk.refusal("GROUP g{g}") == "not_found"
    return
  }

  var expected = "OK {families_text(own.size)} of G{g}"
  for f in own.sorted_by(each => "F{each}") {
    found = @desk.send("FIND f{f}")
    expected.add("\n  {found.lines()[0].trim_prefix("OK ")}")
  }

  expect @desk.send("GROUP g{g}") == expected
}

fn Shift.compare_families(self, b: Int, sheet: Str) {
  var filled = copy @model
  filled.fill(b)
  expect families_in(sheet) == filled.buses[b].listed.map(f => "F{f}").join(" ")

  proposed = filled.buses[b].listed[@model.buses[b].listed.size..]
  expect lines_of("proposed", sheet) == proposed.map(f => @model.waiting_text(f))

  // The ten with the fewest members to come are shown, and an ordinary bus's ties may be in any
  // order.
  stragglers = @model.stragglers(b)
  shown = lines_of("straggler", sheet).map(line => {
    stragglers.first_where(f => @model.waiting_text(f) == line) else panic("{line} is no straggler")
  })

  fewest = stragglers.map(f => @model.to_come(f)).sorted()
  expect shown.map(f => @model.to_come(f)) == fewest.first_items(10)
  expect Set.of(shown).size == shown.size
  if @model.is_chartered(b) { expect shown == stragglers.first_items(10) }
}

fn lines_of(kind: Str, sheet: Str) -> List<Text> {
  var found = List<Text>()
  for line in sheet.lines() {
    if line.strip_prefix("  {kind} ") is some(rest) { found.push(rest) }
  }

  found
}

fn indented(lines: [Text]) -> Text { lines.map(line => "\n  {line}").join("") }

// Those who are left behind come after everything but the advice, and nowhere else.
fn Shift.compare_left_behind(edit self, b: Int, reply: Str) {
  expected = indented(@model.left_behind(b))
  body = reply.cut_text("\n  advice: ").0
  expect body.ends_with(expected)
  rest = body.trim_suffix(expected)
  expect not rest.contains("set aside") and not rest.contains("no room for")

  if expected.contains("set aside") { @reached.add(:set_aside_shown) }
  if expected.contains("no room for") {
    if @model.is_chartered(b) {
      @reached_by_charter.add(:no_room_on_charter)
    } else {
      @reached.add(:too_big_shown)
    }
  }
}

fn Shift.compare_advice(edit self, b: Int, sheet: Str) {
  expect advice_in(sheet) == @model.advice(b)

  if sheet.contains("every place is taken") { @reached.add(:full_bus) }
  if sheet.contains("BOARD again") { @reached.add(:ready_family) }
  if sheet.contains("for stragglers") { @reached.add(:straggler) }
  if sheet.contains("long enough") and sheet.contains("  straggler ") { @reached.add(:time_is_up) }
  if @model.stragglers(b).any(f => not @model.is_group_coming(f)) {
    @reached.add(:straggler_of_quiet_group)
  }

  if sheet.contains("nobody") and not @model.expected_by(b).is_empty() {
    @reached.add(:quiet_group)
  }
}

fn run_shift(seed: Int, has_charters: Bool, corrects_passports: Bool = false) -> Shift {
  var shift = Shift { rng: random.new(u64(seed)), desk: Desk([]), has_charters }
  for h in 0..hotel_count {
    hotel = shift.describe_hotel(h)
    shift.model.hotels.push(hotel)
  }

  for f in 0..family_count {
    family = shift.describe_family("FAMILY", f)
    shift.model.families.push(family)
  }

  for b in 0..bus_count {
    bus = shift.open_bus(b)
    shift.model.buses.push(bus)
  }

  // Every other shift begins with a crowded hall.
  for _ in 0..40 * (seed % 2) {
    f = shift.rng.below(family_count)
    shift.report(f, true)
  }

  for _ in 0..250 {
    shift.step()
    if corrects_passports { shift.correct_passport() }
    shift.compare()
  }

  shift
}

test "every bus has the list, the offers and the advice that the model says" {
  set_time_limit(120s)
  shifts = List.filled_by(60, seed => run_shift(seed, has_charters: false))

  // The shifts get far enough to matter.
  expect shifts.sum(shift => shift.model.buses.count(bus => bus.stage is :sealed)) >= 20
  expect shifts.sum(shift => shift.model.swaps_ended) >= 20
  for situation in Situation.all {
    expect shifts.count(shift => shift.reached.has(situation)) >= 3
  }
}

test "the desk agrees with the model when some buses are chartered" {
  set_time_limit(120s)
  shifts = List.filled_by(60, seed => run_shift(seed, has_charters: true))
  for situation in CharterSituation.all {
    expect shifts.count(shift => shift.reached_by_charter.has(situation)) >= 3
  }
}

test "the desk agrees with the model when passports are corrected between its other commands" {
  set_time_limit(120s)
  shifts = List.filled_by(30, seed => run_shift(seed, has_charters: true, corrects_passports: true))
  for situation in PassportSituation.all {
    expect shifts.count(shift => shift.reached_by_passport.has(situation)) >= 3
  }
}
