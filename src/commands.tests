// Runs random shifts through the desk's own protocol, beside a plain model of the rules that shares
// no code with it.
import random
import ./desk { Desk, families_in }

const family_count = 12
const bus_count = 3
const hotel_count = 5
const district_names: List<Str> = ["AJYAD", "AZIZIYAH"]

data ModelHotel { district: Int, km: Int }

// Family f has the passports F{f}M0, F{f}M1 and so on, with any wheelchair user first.
data ModelFamily {
  hotel: Int,
  needs: [Int; 3],  // seats, wheelchairs and bags
  is_checked_in: Bool = false,
}

fn ModelFamily.size(self) -> Int { @needs[0] + @needs[1] }

fn ModelFamily.member_text(self, f: Int, m: Int) -> Text {
  "F{f}M{m} Name{if m < @needs[1] { " +wheelchair" } else { "" }}"
}

type ModelStage = open | boarding | counted | sealed

data ModelBus {
  districts: List<Int>,
  space: [Int; 3],
  stage: ModelStage = :open,
  listed: List<Int> = [],
  set_aside: List<Int> = [],            // Swapped off, and complete ever since.
  stops: Map<Int, ModelHotel> = Map(),  // Each hotel, as it stood when it became a stop.
}

data Model {
  hotels: List<ModelHotel> = [],
  families: List<ModelFamily> = [],
  buses: List<ModelBus> = [],
  through: List<(Int, Int)> = [],  // Each family and member, in the order they were reported.
  has_anyone_arrived: Bool = false,
  swaps_ended: Int = 0,
}

fn Model.to_come(self, f: Int) -> Int { @families[f].size() - @through.count(one => one.0 == f) }

// Returns the complete families, in the order in which their last members were reported.
fn Model.line(self) -> List<Int> {
  latest_first = Set.of(@through.reversed().map(one => one.0)).keys()
  latest_first.reversed().filter(f => @to_come(f) == 0)
}

fn Model.district(self, f: Int) -> Int { @hotels[@families[f].hotel].district }

fn Model.is_listed(self, f: Int) -> Bool { @buses.any(bus => bus.listed.has(f)) }

fn Model.heads(self, b: Int) -> Int { @buses[b].listed.sum(f => @families[f].size()) }

// Whether the family is in the hall, for one of the bus's districts, and would fit.
fn Model.could_take(self, b: Int, f: Int) -> Bool {
  (family, bus) = (@families[f], @buses[b])
  fits = [0, 1, 2].all(
    kind => bus.listed.sum(g => @families[g].needs[kind]) + family.needs[kind] <= bus.space[kind]
  )
  fits and bus.districts.has(@district(f)) and not @is_listed(f)
}

fn Model.can_call(self, b: Int, f: Int) -> Bool {
  @could_take(b, f) and not @buses[b].set_aside.has(f)
}

// The lower this is, the better the family suits the bus.
fn Model.preference(self, b: Int, f: Int) -> (Bool, Bool) {
  (@district(f) != @buses[b].districts[0], @families[f].needs[1] == 0)
}

fn Model.put_on(edit self, b: Int, f: Int) {
  h = @families[f].hotel
  if not @buses[b].listed.any(g => @families[g].hotel == h) { @buses[b].stops[h] = @hotels[h] }
  @buses[b].listed.push(f)
}

fn Model.take_off(edit self, b: Int, f: Int) {
  @families[f].is_checked_in = false
  @buses[b].listed.retain(g => g != f)
  @buses[b].set_aside.push(f)
}

fn Model.fill(edit self, b: Int) {
  for f in @line().sorted_by(g => @preference(b, g)) {
    if @can_call(b, f) { @put_on(b, f) }
  }
}

fn Model.can_name(self, b: Int, f: Int) -> Bool {
  line = @line()
  place = line.find(f) else return false
  @could_take(b, f)
    and not line[..place].any(g => @can_call(b, g) and @preference(b, g) <= @preference(b, f))
}

// All the families are in one tour group, and no time passes.
fn Model.stragglers(self, b: Int) -> List<Int> {
  List
    .filled_by(family_count, f => f)
    .filter(f => @has_anyone_arrived and @to_come(f) > 0 and @could_take(b, f))
}

// A swap sets a family aside only for as long as it stays complete, whatever ends that.
fn Model.end_swaps(edit self) {
  complete = @line()
  @swaps_ended += @buses.sum(bus => bus.set_aside.count(f => not complete.has(f)))
  for edit bus in @buses { bus.set_aside.retain(f => complete.has(f)) }
}

fn amount(count: Int, noun: Str) -> Text { "{count} {noun}{if count == 1 { "" } else { "s" }}" }

fn Model.load_text(self, families: [Int]) -> Text {
  nouns = ["seat", "wheelchair", "bag"]
  [0, 1, 2].map(kind => amount(families.sum(f => @families[f].needs[kind]), nouns[kind])).join(", ")
}

// Returns a sealed bus's list, from just after the time on its first line.
fn Model.passenger_list(self, b: Int) -> Text {
  bus = @buses[b]
  var text = "{amount(@heads(b), "passenger")} ({@load_text(bus.listed)})"
  hotels = Set.of(bus.listed.map(f => @families[f].hotel)).keys()
  for index, h in hotels.sorted_by(each => (bus.stops[each].km, each)) {
    guests = bus.listed.filter(f => @families[f].hotel == h)
    place = "H{h} in {district_names[bus.stops[h].district]}, {bus.stops[h].km} km"
    text.add("\n  stop {index + 1}: {place} ({@load_text(guests)})")
    for f in guests {
      family = @families[f]
      text.add("\n    family F{f} of TOUR, {amount(family.needs[2], "bag")}")
      for m in 0..family.size() { text.add("\n      {family.member_text(f, m)}") }
    }
  }

  text
}

type Situation = exchange | exchange_out_of_turn | three_stops | shared_stop

data Shift { rng: random.Rng, desk: Desk, model: Model = Model {}, reached: Set<Situation> = Set() }

// With few distances to draw from, hotels often tie.
fn Shift.describe_hotel(edit self, h: Int) -> ModelHotel {
  hotel = ModelHotel { district: @rng.below(2), km: [9, 95, 100][@rng.below(3)] }
  @desk.run(["HOTEL h{h} {district_names[hotel.district]} {hotel.km}"])
  hotel
}

// Draws a family's details, and sends them with FAMILY or AMEND.
fn Shift.describe_family(edit self, verb: Str, f: Int) -> ModelFamily {
  (hotel, size, bags) = (@rng.below(hotel_count), 1 + @rng.below(3), @rng.below(4))
  wheelchairs = if @rng.below(4) == 0 { 1 } else { 0 }
  family = ModelFamily { hotel, needs: [size - wheelchairs, wheelchairs, bags] }
  var line = "{verb} f{f} tour h{hotel} {bags}"
  for m in 0..size { line.add("; {family.member_text(f, m)}") }
  @desk.run([line])
  family
}

fn Shift.open_bus(edit self, b: Int) -> ModelBus {
  space: [Int; 3] = [1 + @rng.below(9), @rng.below(3), @rng.below(12)]
  first = @rng.below(2)
  districts: List<Int> = if @rng.below(2) == 0 { [first] } else { [first, 1 - first] }
  names = districts.map(district => district_names[district]).join(" ")
  @desk.run(["OPEN b{b} {space[0]} {space[1]} {space[2]} {names}"])
  ModelBus { districts, space }
}

// Sends the line, and expects it to be accepted exactly if `should_accept`.
fn Shift.attempt(edit self, line: Str, should_accept: Bool) -> Bool {
  expect @desk.send(line).starts_with("OK") == should_accept
  should_accept
}

fn Shift.report(edit self, f: Int, is_through: Bool) {
  m = @rng.below(@model.families[f].size())
  verb = if is_through { "ARRIVED" } else { "MISSING" }
  if not @attempt("{verb} f{f}m{m}", not @model.is_listed(f)) { return }

  if is_through {
    @model.through.push_unique((f, m))
    @model.has_anyone_arrived = true
  } else {
    @model.through.retain(one => one != (f, m))
  }
}

fn Shift.amend(edit self, f: Int) {
  if @model.is_listed(f) { return }
  family = @describe_family("AMEND", f)
  @model.through.retain(((g, m)) => g != f or m < family.size())
  @model.families[f] = family
}

// Removes the family, and registers another under its name.
fn Shift.replace_family(edit self, f: Int) {
  if not @attempt("REMOVE f{f}", not @model.is_listed(f)) { return }
  @model.through.retain(one => one.0 != f)
  @model.families[f] = @describe_family("FAMILY", f)
}

fn Shift.board(edit self, b: Int) -> Bool {
  stage = @model.buses[b].stage
  if stage is :open | :counted { @model.fill(b) }
  can_board = stage is :boarding or (stage is not :sealed and @model.heads(b) > 0)
  if can_board { @model.buses[b].stage = :boarding }
  @attempt("BOARD b{b}", can_board)
}

// Names a family, with or without taking another off. It's mostly one that's ready in the hall.
fn Shift.swap_by_name(edit self, b: Int, off: Int?) {
  var swapped = copy @model
  if off is some(f) { swapped.take_off(b, f) }
  ready = swapped.line().filter(f => not swapped.is_listed(f))
  named = ready.get(@rng.below(ready.size + 1)) else @rng.below(family_count)
  line = "SWAP {if off is some(f) { "f{f}" } else { "-" }} f{named}"

  if off == named {
    expect @desk.refusal(line) == "on_bus"
  } else if swapped.can_name(b, named) {
    @desk.run([line])
    swapped.put_on(b, named)
    @model = swapped
    if off is not none { @reached.add(:exchange) }
  } else {
    would_jump = ready.has(named) and swapped.could_take(b, named)
    expect @desk.send(line).starts_with(if would_jump { "ERR queue" } else { "ERR" })
    if would_jump and off is not none { @reached.add(:exchange_out_of_turn) }
  }
}

fn Shift.work_at_door(edit self, b: Int) {
  @swap_by_name(b, none)
  for f in copy @model.buses[b].listed {
    match @rng.below(12) {
      0 | 1 => {
        @desk.run(["SWAP f{f}"])
        @model.take_off(b, f)
        @model.fill(b)
      }
      2 => {
        @desk.run(["SWAP f{f} -"])
        @model.take_off(b, f)
      }
      3 => {
        @desk.run(["SWAP -"])
        @model.fill(b)
      }
      4 | 5 => @swap_by_name(b, f)
      else => {}
    }
  }

  for f in copy @model.buses[b].listed {
    if @rng.below(8) == 0 { continue }
    for m in 0..@model.families[f].size() { @desk.run(["CHECKIN f{f}m{m}"]) }
    @model.families[f].is_checked_in = true
  }

  extra_heads = @rng.below(2)
  agrees = extra_heads == 0 and @model.buses[b].listed.all(f => @model.families[f].is_checked_in)
  if @attempt("COUNT {@model.heads(b) + extra_heads}", agrees) { @model.buses[b].stage = :counted }
}

fn Shift.step(edit self) {
  @desk.reconnect()
  (f, b) = (@rng.below(family_count), @rng.below(bus_count))
  stage = @model.buses[b].stage
  match @rng.below(27) {
    0 | 6 => @report(f, false)
    1..=3 => if @board(b) { @work_at_door(b) }
    4 => if @attempt("SEAL b{b} NOW", stage is :counted and @model.heads(b) > 0) {
      @model.buses[b].stage = :sealed
    }
    5 => if @attempt("CANCEL b{b}", stage is :open | :counted) {
      for g in copy @model.buses[b].listed { @model.families[g].is_checked_in = false }
      @model.buses[b] = @open_bus(b)
    }
    7..=9 => @amend(f)
    10 => @replace_family(f)
    11 | 12 => {
      h = @rng.below(hotel_count)
      hotel = @describe_hotel(h)
      @model.hotels[h] = hotel
    }
    else => @report(f, true)
  }

  @model.end_swaps()
}

fn Shift.compare(edit self) {
  @desk.reconnect()
  for b in 0..bus_count {
    sheet = @desk.send("SHOW b{b}")
    shown = families_in(sheet)
    var filled = copy @model
    is_sealed = filled.buses[b].stage is :sealed
    if not is_sealed { filled.fill(b) }
    expected = filled.buses[b].listed.map(f => "F{f}")

    if is_sealed {
      expect sheet.cut_text(" with ").1 == @model.passenger_list(b)
      if sheet.contains("stop 3") { @reached.add(:three_stops) }
      if sheet.count("  family ") > sheet.count("  stop ") { @reached.add(:shared_stop) }
    } else {
      expect shown == expected.join(" ")

      stragglers = @model.stragglers(b)
      expect sheet.count("  straggler ") == min(stragglers.size, 10)
      expect stragglers.count(f => sheet.contains("  straggler F{f} ")) == min(stragglers.size, 10)

      // No bus is told to go while somebody who could be on it is ready or on the way.
      can_seal = @model.buses[b].stage is :counted and @model.heads(b) > 0
      is_anyone_coming = filled.heads(b) > @model.heads(b) or not stragglers.is_empty()
      expect sheet.contains("advice: wait") == (can_seal and is_anyone_coming)
    }
  }
}

test "every bus lists and is offered the families that the model says" {
  set_time_limit(120s)
  var sealed_count = 0, swaps_ended = 0, reached = Map<Situation, Int>()
  for seed in 0..60 {
    var shift = Shift { rng: random.new(u64(seed)), desk: Desk([]) }
    for h in 0..hotel_count {
      hotel = shift.describe_hotel(h)
      shift.model.hotels.push(hotel)
    }

    for f in 0..family_count {
      family = shift.describe_family("FAMILY", f)
      shift.model.families.push(family)
    }

    for b in 0..bus_count {
      bus = shift.open_bus(b)
      shift.model.buses.push(bus)
    }

    // Every other shift begins with a crowded hall.
    for _ in 0..40 * (seed % 2) {
      f = shift.rng.below(family_count)
      shift.report(f, true)
    }

    for _ in 0..200 {
      shift.step()
      shift.compare()
    }

    sealed_count += shift.model.buses.count(bus => bus.stage is :sealed)
    swaps_ended += shift.model.swaps_ended
    for situation in shift.reached { reached.increment(situation) }
  }

  // The shifts get far enough to matter.
  expect sealed_count >= 20 and swaps_ended >= 20
  for situation in Situation.all { expect (reached.get(situation) else 0) >= 3 }
}
