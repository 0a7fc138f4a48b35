// Runs random shifts through the desk's own protocol, beside a plain model of the rules that shares
// no code with it.
import random
import ./desk { Desk, families_in }

const family_count = 12
const bus_count = 3

// Family f has the passports F{f}M0, F{f}M1 and so on. A district is 0 or 1.
data ModelFamily {
  district: Int,
  needs: [Int; 3],  // seats, wheelchairs and bags
  is_through: List<Bool>,
  is_checked_in: Bool = false,
}

type ModelStage = open | boarding | counted | sealed

data ModelBus {
  districts: List<Int>,
  space: [Int; 3],
  stage: ModelStage = :open,
  listed: List<Int> = [],
  swapped_off: List<Int> = [],
}

data Model {
  families: List<ModelFamily> = [],
  buses: List<ModelBus> = [],
  line: List<Int> = [],  // The complete families, in the order in which they became so.
}

fn Model.is_listed(self, f: Int) -> Bool { @buses.any(bus => bus.listed.has(f)) }

fn Model.heads(self, b: Int) -> Int { @buses[b].listed.sum(f => @families[f].is_through.size) }

fn Model.fill(edit self, b: Int) {
  for district in copy @buses[b].districts {
    for wants_wheelchair in [true, false] {
      for f in copy @line {
        (family, bus) = (@families[f], @buses[b])
        fits = [0, 1, 2].all(
          kind => bus.listed.sum(g => @families[g].needs[kind]) + family.needs[kind]
            <= bus.space[kind]
        )
        suits = family.district == district and (family.needs[1] > 0) == wants_wheelchair
        if fits and suits and not @is_listed(f) and not bus.swapped_off.has(f) {
          @buses[b].listed.push(f)
        }
      }
    }
  }
}

data Shift { rng: random.Rng, desk: Desk, model: Model = Model {} }

fn Shift.add_family(edit self, f: Int) {
  (district, size, bags) = (@rng.below(2), 1 + @rng.below(3), @rng.below(4))
  wheelchairs = if @rng.below(4) == 0 { 1 } else { 0 }
  var line = "FAMILY f{f} tour {["safwa", "rawda"][district]} {bags}"
  for m in 0..size {
    line.add("; f{f}m{m} Name{if m < wheelchairs { " +wheelchair" } else { "" }}")
  }

  @desk.run([line])
  @model.families.push(ModelFamily {
    district,
    needs: [size - wheelchairs, wheelchairs, bags],
    is_through: List.filled(size, false),
  })
}

fn Shift.open_bus(edit self, b: Int) -> ModelBus {
  space: [Int; 3] = [1 + @rng.below(7), @rng.below(3), @rng.below(10)]
  first = @rng.below(2)
  districts: List<Int> = if @rng.below(2) == 0 { [first] } else { [first, 1 - first] }
  names = districts.map(district => ["ajyad", "aziziyah"][district]).join(" ")
  @desk.run(["OPEN b{b} {space[0]} {space[1]} {space[2]} {names}"])
  ModelBus { districts, space }
}

// Sends the line, and expects it to be accepted exactly if `should_accept`.
fn Shift.attempt(edit self, line: Str, should_accept: Bool) -> Bool {
  expect @desk.send(line).starts_with("OK") == should_accept
  should_accept
}

fn Shift.report(edit self, f: Int, is_through: Bool) {
  m = @rng.below(@model.families[f].is_through.size)
  verb = if is_through { "ARRIVED" } else { "MISSING" }
  if not @attempt("{verb} f{f}m{m}", not @model.is_listed(f)) { return }

  @model.families[f].is_through[m] = is_through
  if @model.families[f].is_through.has(false) {
    @model.line.retain(g => g != f)
  } else {
    @model.line.push_unique(f)
  }
}

fn Shift.board(edit self, b: Int) -> Bool {
  stage = @model.buses[b].stage
  if stage is :open | :counted { @model.fill(b) }
  can_board = stage is :boarding or (stage is not :sealed and @model.heads(b) > 0)
  if can_board { @model.buses[b].stage = :boarding }
  @attempt("BOARD b{b}", can_board)
}

fn Shift.work_at_door(edit self, b: Int) {
  for f in copy @model.buses[b].listed {
    match @rng.below(6) {
      0 => {
        @desk.run(["SWAP f{f}"])
        @model.families[f].is_checked_in = false
        @model.buses[b].listed.retain(g => g != f)
        @model.buses[b].swapped_off.push(f)
        @model.fill(b)
      }
      1 => {}
      else => {
        for m in 0..@model.families[f].is_through.size { @desk.run(["CHECKIN f{f}m{m}"]) }
        @model.families[f].is_checked_in = true
      }
    }
  }

  extra_heads = @rng.below(2)
  agrees = extra_heads == 0 and @model.buses[b].listed.all(f => @model.families[f].is_checked_in)
  if @attempt("COUNT {@model.heads(b) + extra_heads}", agrees) { @model.buses[b].stage = :counted }
}

fn Shift.step(edit self) {
  @desk.reconnect()
  (f, b) = (@rng.below(family_count), @rng.below(bus_count))
  stage = @model.buses[b].stage
  match @rng.below(20) {
    0 => @report(f, false)
    1..=3 => if @board(b) { @work_at_door(b) }
    4 => if @attempt("SEAL b{b} NOW", stage is :counted and @model.heads(b) > 0) {
      @model.buses[b].stage = :sealed
    }
    5 => if @attempt("CANCEL b{b}", stage is :open | :counted) {
      for g in copy @model.buses[b].listed { @model.families[g].is_checked_in = false }
      @model.buses[b] = @open_bus(b)
    }
    else => @report(f, true)
  }
}

fn Shift.compare(edit self) {
  @desk.reconnect()
  for b in 0..bus_count {
    shown = families_in(@desk.send("SHOW b{b}"))
    var filled = copy @model
    is_sealed = filled.buses[b].stage is :sealed
    if not is_sealed { filled.fill(b) }
    expected = filled.buses[b].listed.map(f => "F{f}")

    // A sealed list is in the order of its stops.
    if is_sealed {
      expect shown.words().list().sorted().join(" ") == expected.sorted().join(" ")
    } else {
      expect shown == expected.join(" ")
    }
  }
}

test "every bus lists and is offered the families that the model says" {
  set_time_limit(120s)
  var sealed_count = 0
  for seed in 0..40 {
    var shift = Shift { rng: random.new(u64(seed)), desk: Desk([]) }
    for f in 0..family_count { shift.add_family(f) }
    for b in 0..bus_count {
      bus = shift.open_bus(b)
      shift.model.buses.push(bus)
    }

    for _ in 0..200 {
      shift.step()
      shift.compare()
    }

    sealed_count += shift.model.buses.count(bus => bus.stage is :sealed)
  }

  expect sealed_count >= 20  // The shifts get far enough to matter.
}
