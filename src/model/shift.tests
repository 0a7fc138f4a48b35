// Drives random shifts through the desk's own protocol, and takes each step in the model too.
import random
import ../desk { Desk, advice_in }
import ./actions
import ./comparisons { compare_all, compare_left_behind }
import ./rules {
  Load, Model, ModelBus, ModelFamily, ModelHotel, bus_count, district_names, family_count,
  group_count, hotel_count, max_family_size,
}
import ./situations { ShiftKind, Situation }
import ./wording

pub data Shift {
  rng: random.Rng,
  desk: Desk,
  kind: ShiftKind,
  model: Model = Model {},
  reached: Set<Situation> = Set(),
}

// With few distances to draw from, hotels often tie.
fn Shift.describe_hotel(edit self, h: Int) -> ModelHotel {
  hotel = ModelHotel { district: @rng.below(2), km: [9, 95, 100][@rng.below(3)] }
  reply = @desk.send("HOTEL h{h} {district_names[hotel.district]} {hotel.km}")

  var expected = "OK H{h} is in {wording.place_text(hotel)} away"
  if @model.hotels.get(h) is some(earlier) and earlier != hotel {
    guests = List
      .filled_by(family_count, f => f)
      .count(f => { @model.families[f].hotel == h and not @model.has_left(f) })

    expected.add(
      "\n  changed from {wording.place_text(earlier)}, for {wording.families_text(guests)}"
    )
  }

  expect reply == expected
  hotel
}

// Draws a family's details, and sends them with FAMILY or AMEND.
fn Shift.describe_family(edit self, verb: Str, f: Int) -> ModelFamily {
  (hotel, size, bags) = (@rng.below(hotel_count), 1 + @rng.below(max_family_size), @rng.below(4))
  wheelchairs = if @rng.below(4) == 0 { 1 } else { 0 }
  family = ModelFamily {
    group: @rng.below(group_count),
    hotel,
    needs: Load { seats: size - wheelchairs, wheelchairs, bags },
  }

  var line = "{verb} f{f} g{family.group} h{hotel} {bags}"
  for m in 0..size { line.add("; {wording.member_text(@model, family, f, m)}") }
  @desk.run([line])
  family
}

fn Shift.open_bus(edit self, b: Int) -> ModelBus {
  space = Load { seats: 1 + @rng.below(9), wheelchairs: @rng.below(3), bags: @rng.below(12) }
  numbers = "{space.seats} {space.wheelchairs} {space.bags}"
  if @kind.has_charters() and @rng.below(2) == 0 {
    groups = List.filled_by(1 + @rng.below(3), _ => @rng.below(group_count))
    line = "CHARTER b{b} {numbers} {groups.map(g => "g{g}").join(" ")}"
    if @attempt(line, groups.all(g => not @model.waiting_of(g).is_empty())) {
      return ModelBus { groups, space }
    }

    @reached.add(:refused_charter)
  }

  (districts, names) = @draw_districts()
  @desk.run(["OPEN b{b} {numbers} {names}"])
  ModelBus { districts, space }
}

fn Shift.draw_districts(edit self) -> (List<Int>, Text) {
  first = @rng.below(2)
  districts: List<Int> = if @rng.below(2) == 0 { [first] } else { [first, 1 - first] }
  names = districts.map(district => district_names[district]).join(" ")
  (districts, names)
}

fn Shift.release(edit self, b: Int) {
  (districts, names) = @draw_districts()
  reply = @desk.send("RELEASE b{b} {names}")
  if not @model.is_chartered(b) or @model.buses[b].stage is :boarding | :sealed {
    expect reply.starts_with("ERR stage")
    return
  }

  expect reply == @desk.send("SHOW b{b}")
  @model.buses[b].groups = none
  @model.buses[b].districts = districts

  bus = @model.buses[b]
  if bus.listed.any(f => @model.choice(b, f) is none) { @reached.add(:released_with_stranger) }

  if not bus.set_aside.is_empty() { @reached.add(:released_with_swap) }
}

// Sends the line, and expects it to be accepted exactly if `should_accept`.
fn Shift.attempt(edit self, line: Str, should_accept: Bool) -> Bool {
  expect @desk.send(line).starts_with("OK") == should_accept
  should_accept
}

fn Shift.report_arrival(edit self, f: Int) {
  m = @rng.below(@model.families[f].size())
  @desk.run(["ARRIVED {@model.passport(f, m)}"])
  @model.note(f, m)
}

fn Shift.report_missing(edit self, f: Int) {
  m = @rng.below(@model.families[f].size())
  if @attempt("MISSING {@model.passport(f, m)}", not @model.is_listed(f)) { @model.take_back(f, m) }
}

// Reads out a list of pilgrims or of families, wherever they are. It may repeat a name, or end with
// an unknown one.
fn Shift.read_out(edit self) {
  by_family = @rng.below(3) == 0
  named = List.filled_by(2 + @rng.below(3), _ => @rng.below(family_count))
  var line = if by_family { "READY" } else { "ARRIVED" }, noted = copy @model
  for f in named {
    size = @model.families[f].size()
    if by_family {
      line.add(" f{f}")
      for m in 0..size { noted.note(f, m) }
    } else {
      m = @rng.below(size)
      line.add(" {@model.passport(f, m)}")
      noted.note(f, m)
    }
  }

  if @rng.below(4) == 0 {
    expect @desk.refusal("{line} X9") == "not_found"
    return
  }

  expect @desk.send(line)
    == "OK noted{wording.indented(Set.of(named).map(f => wording.whereabouts(noted, f)))}"
  if noted.through.size > @model.through.size {
    if named.any(f => noted.has_left(f)) { @reached.add(:newcomer_with_departed) }
    if named.any(f => noted.is_listed(f) and not noted.has_left(f)) {
      @reached.add(:newcomer_with_passenger)
    }
  }

  @model = noted
}

// These steps often end a wait at a limit, or a second short of it. The last sets the clock back.
fn Shift.pass_time(edit self) {
  @model.now += [1, 59, 60, 300, 300, 300, 600, 899, 900, -300][@rng.below(10)]
  @desk.now = Moment.from_seconds(@model.now)
}

fn Shift.correct_hotel(edit self) {
  h = @rng.below(hotel_count)
  hotel = @describe_hotel(h)
  is_stop = @model.buses.any(
    bus => bus.stage is :counted and bus.listed.any(f => @model.families[f].hotel == h)
  )
  if is_stop and hotel != @model.hotels[h] { @reached.add(:corrected_stop) }
  @model.hotels[h] = hotel
}

fn Shift.amend(edit self, f: Int) {
  if @model.is_listed(f) { return }
  family = @describe_family("AMEND", f)
  @model.amend(f, family)
}

fn Shift.correct_passport(edit self) {
  (f, m) = (@rng.below(family_count), @rng.below(max_family_size))
  (g, n) = (@rng.below(family_count), @rng.below(max_family_size))
  (wrong, right) = (@model.passport(f, m), @model.passport(g, n))
  @desk.reconnect()
  found = @desk.send("FIND f{f}")
  reply = @desk.send("PASSPORT {wrong} {right}")

  if m >= @model.families[f].size() {
    expect reply == "ERR not_found: nobody has passport {wrong}"
    @reached.add(:unknown_passport)
  } else if wrong == right {
    expect reply == found
    @reached.add(:unchanged_passport)
  } else if n < @model.families[g].size() {
    expect reply == "ERR exists: {right} is already in family F{g}"
    @reached.add(:taken_passport)
  } else if @model.buses.find_where(bus => bus.listed.has(f)) is some(b)
      and @model.buses[b].stage is :boarding | :sealed {
    stage = @model.buses[b].stage
    expect reply == "ERR stage: B{b} is {stage.name}"
    @reached.add(if stage is :sealed { :refused_once_sealed } else { :refused_while_boarding })
  } else {
    expect reply == found.replace(" {wrong} ", " {right} ") and reply == @desk.send("WHO {right}")
    expect @desk.refusal("WHO {wrong}") == "not_found"
    @model.corrected[(f, m)] = right
    @model.corrected[(g, n)] = wrong

    if @model.is_listed(f) {
      @reached.add(:corrected_while_counted)
    } else if @model.buses.any(bus => bus.set_aside.has(f)) {
      @reached.add(:corrected_while_set_aside)
    } else if @model.holder(@model.families[f].group) is not none {
      @reached.add(:corrected_while_held)
    }
  }
}

// Removes the family, and registers another under its name.
fn Shift.replace_family(edit self, f: Int) {
  if not @attempt("REMOVE f{f}", not @model.is_listed(f)) { return }
  family = @describe_family("FAMILY", f)
  @model.replace_family(f, family)
}

fn Shift.board(edit self, b: Int) -> Bool {
  stage = @model.buses[b].stage
  if stage is :open | :counted { @model.fill(b) }
  reply = @desk.send("BOARD b{b}")
  if stage is :sealed {
    expect reply == "ERR stage: B{b} is sealed"
  } else if stage is :boarding or @model.heads(b) > 0 {
    expect reply.starts_with("OK")
    compare_left_behind(edit self, b, reply)
    @model.buses[b].stage = :boarding
  } else if @model.line().any(f => @model.could_take(b, f)) {
    verb = if @model.is_chartered(b) { "CHARTER" } else { "OPEN" }
    expect reply
      == "ERR empty: B{b} has set aside every ready family that fits. CANCEL it and {verb} it again to take them"
    if @model.is_chartered(b) { @reached.add(:charter_set_aside) }
    @reached.add(:all_set_aside)
  } else if @model.line().any(f => @model.has_place_for(b, f)) {
    expect reply == "ERR empty: the ready families that fit on B{b} are held for chartered buses"
    @reached.add(:all_held)
  } else {
    expect reply == "ERR empty: no ready family fits on B{b}"
  }

  @model.buses[b].stage is :boarding
}

// Names a family, with or without taking another off. It's mostly one that's ready in the hall.
fn Shift.swap_by_name(edit self, b: Int, off: Int?) {
  var swapped = copy @model
  if off is some(f) { swapped.take_off(b, f) }
  ready = swapped.line().filter(f => not swapped.is_listed(f))
  named = ready.get(@rng.below(ready.size + 1)) else @rng.below(family_count)
  line = "SWAP {if off is some(f) { "f{f}" } else { "-" }} f{named}"

  if off == named {
    expect @desk.refusal(line) == "on_bus"
  } else if swapped.can_name(b, named) {
    @desk.run([line])
    swapped.put_on(b, named)
    @model = swapped
    if off is not none { @reached.add(:exchange) }
  } else if swapped.is_chartered(b)
      and not swapped.is_listed(named)
      and swapped.choice(b, named) is none {
    expect @desk.send(line)
      == "ERR group: B{b} isn't chartered for G{swapped.families[named].group}"
    @reached.add(:outsider_named)
  } else if swapped.is_kept_from(b, named)
      and not swapped.is_listed(named)
      and swapped.choice(b, named) is not none {
    group = swapped.families[named].group
    holder = swapped.holder(group) else panic("it's held")
    expect @desk.send(line) == "ERR held: G{group} is held for B{holder}"
    @reached.add(:held_named)
  } else {
    would_jump = ready.has(named) and swapped.could_take(b, named)
    expect @desk.send(line).starts_with(if would_jump { "ERR queue" } else { "ERR" })
    if would_jump and off is not none { @reached.add(:exchange_out_of_turn) }
  }
}

fn Shift.work_at_door(edit self, b: Int) {
  @swap_by_name(b, none)
  for f in copy @model.buses[b].listed {
    match actions.draw_at_door(edit @rng) {
      :swap_for_next => {
        @desk.run(["SWAP f{f}"])
        @model.take_off(b, f)
        @model.fill(b)
      }
      :swap_for_nobody => {
        @desk.run(["SWAP f{f} -"])
        @model.take_off(b, f)
      }
      :call_more => {
        @desk.run(["SWAP -"])
        @model.fill(b)
      }
      :swap_for_named => @swap_by_name(b, f)
      :leave_on => {}
    }
  }

  for f in copy @model.buses[b].listed {
    if @rng.below(8) == 0 { continue }
    for m in 0..@model.families[f].size() { @desk.run(["CHECKIN {@model.passport(f, m)}"]) }
    @model.families[f].is_checked_in = true
  }

  extra_heads = @rng.below(2)
  agrees = extra_heads == 0 and @model.buses[b].listed.all(f => @model.families[f].is_checked_in)
  reply = @desk.send("COUNT {@model.heads(b) + extra_heads}")
  expect reply.starts_with("OK") == agrees
  if agrees {
    compare_left_behind(edit self, b, reply)
    @model.count_heads(b)
  }
}

fn Shift.seal(edit self, b: Int) {
  insists = @rng.below(2) == 0
  reply = @desk.send("SEAL b{b}{if insists { " NOW" } else { "" }}")
  expect advice_in(reply) == wording.advice_text(@model, b)

  status = match @model.advice(b) {
    none => "ERR"
    some(:board_again | :wait(_)) if not insists => "WAIT"
    some(_) => "OK"
  }

  expect reply.starts_with(status)
  if status != "ERR" { compare_left_behind(edit self, b, reply) }
  if status == "OK" {
    left = wording.indented(wording.left_behind_lines(@model, b))
    @model.seal(b)
    expect reply.contains(" with {wording.passenger_list(@model, b)}{left}\n  advice: ")
    if not left.is_empty() { @reached.add(:sealed_leaving_some) }
    if @model.is_chartered(b) { @reached.add(:sealed_charter) }
  }

  if status == "WAIT" { @reached.add(:held_bus) }
}

// Cancels the bus, and opens another under its name.
fn Shift.replace_bus(edit self, b: Int) {
  if not @attempt("CANCEL b{b}", @model.buses[b].stage is :open | :counted) { return }
  @model.cancel(b)
  @model.buses[b] = @open_bus(b)
}

fn Shift.step(edit self) {
  @desk.reconnect()
  (f, b) = (@rng.below(family_count), @rng.below(bus_count))
  match actions.draw(edit @rng, @kind) {
    :report_missing => @report_missing(f)
    :board => if @board(b) { @work_at_door(b) }
    :seal => @seal(b)
    :replace_bus => @replace_bus(b)
    :amend => @amend(f)
    :replace_family => @replace_family(f)
    :correct_hotel => @correct_hotel()
    :pass_time => @pass_time()
    :read_out => @read_out()
    :report_arrival => @report_arrival(f)
    :release => @release(b)
  }

  @model.end_swaps()
}

fn run_shift(seed: Int, kind: ShiftKind) -> Shift {
  var shift = Shift { rng: random.new(u64(seed)), desk: Desk([]), kind }
  for h in 0..hotel_count {
    hotel = shift.describe_hotel(h)
    shift.model.hotels.push(hotel)
  }

  for f in 0..family_count {
    family = shift.describe_family("FAMILY", f)
    shift.model.families.push(family)
  }

  for b in 0..bus_count {
    bus = shift.open_bus(b)
    shift.model.buses.push(bus)
  }

  // Every other shift begins with a crowded hall.
  for _ in 0..40 * (seed % 2) {
    f = shift.rng.below(family_count)
    shift.report_arrival(f)
  }

  for _ in 0..250 {
    shift.step()
    if kind is :passports { shift.correct_passport() }
    compare_all(edit shift)
  }

  shift
}

// Runs this many shifts, and expects each situation of their kind to come up in at least three.
fn run_shifts(count: Size, kind: ShiftKind) -> List<Shift> {
  shifts = List.filled_by(count, seed => run_shift(seed, kind))
  for situation in Situation.all {
    if situation.kind == kind {
      expect shifts.count(shift => shift.reached.has(situation)) >= 3
    }
  }

  shifts
}

test "every bus has the list, the offers and the advice that the model says" {
  set_time_limit(120s)
  shifts = run_shifts(60, :ordinary)

  // The shifts get far enough to matter.
  expect shifts.sum(shift => shift.model.buses.count(bus => bus.stage is :sealed)) >= 20
  expect shifts.sum(shift => shift.model.swaps_ended) >= 20
}

test "the desk agrees with the model when some buses are chartered" {
  set_time_limit(120s)
  _ = run_shifts(60, :charters)
}

test "the desk agrees with the model when passports are corrected between its other commands" {
  set_time_limit(120s)
  _ = run_shifts(30, :passports)
}
