// A plain model of the desk's rules, which shares no code with the desk. It knows a family as `f`,
// a member as `m`, a bus as `b` and a hotel as `h`, which are all positions in its lists.

pub const family_count = 12
pub const max_family_size = 3
pub const bus_count = 3
pub const hotel_count = 5
pub const group_count = 3
pub const district_names: List<Str> = ["AJYAD", "AZIZIYAH"]

pub data ModelHotel { district: Int, km: Int }

// What a family needs, or what a bus has.
pub data Load { seats: Int, wheelchairs: Int, bags: Int }

fn Load.places(self) -> Int { @seats + @wheelchairs }

fn Load.is_within(self, space: Load) -> Bool {
  @seats <= space.seats and @wheelchairs <= space.wheelchairs and @bags <= space.bags
}

// Any wheelchair user is the first member.
pub data ModelFamily { group: Int, hotel: Int, needs: Load, is_checked_in: Bool = false }

pub fn ModelFamily.size(self) -> Int { @needs.places() }

pub type ModelStage = open | boarding | counted | sealed

pub data ModelBus {
  districts: List<Int> = [],
  groups: List<Int>? = none,  // If it's chartered.
  space: Load,
  stage: ModelStage = :open,
  listed: List<Int> = [],
  set_aside: List<Int> = [],      // Swapped off, and complete ever since.
  hotels: List<ModelHotel> = [],  // As they stood when it was sealed.
  waiting_since: Int? = none,
}

// The model's times are in seconds.
pub data Report { family: Int, member: Int, at: Int }

pub data Model {
  hotels: List<ModelHotel> = [],
  families: List<ModelFamily> = [],
  buses: List<ModelBus> = [],
  through: List<Report> = [],              // In the order they were made.
  last_heard_from: Map<Int, Int> = Map(),  // The time of each tour group's latest report.
  now: Int = 0,
  swaps_ended: Int = 0,
  corrected: Map<(Int, Int), Text> = Map(),
}

// The model knows a pilgrim as member m of family f, and only uses passports to talk to the desk.
// A family that has no member m keeps that number for one who may join it.
pub fn Model.passport(self, f: Int, m: Int) -> Text { @corrected.get((f, m)) else "F{f}M{m}" }

pub fn Model.to_come(self, f: Int) -> Int {
  @families[f].size() - @through.count(one => one.family == f)
}

// Returns the complete families, in the order in which their last members were reported.
pub fn Model.line(self) -> List<Int> {
  latest_first = Set.of(@through.reversed().map(one => one.family)).keys()
  latest_first.reversed().filter(f => @to_come(f) == 0)
}

// Anybody who is on a bus is through already.
pub fn Model.note(edit self, f: Int, m: Int) {
  if @through.any(one => one.family == f and one.member == m) { return }
  @through.push(Report { family: f, member: m, at: @now })
  @last_heard_from[@families[f].group] = @now
}

pub fn Model.take_back(edit self, f: Int, m: Int) {
  @through.retain(one => one.family != f or one.member != m)
}

// The members who stay keep their reports.
pub fn Model.amend(edit self, f: Int, family: ModelFamily) {
  @through.retain(one => one.family != f or one.member < family.size())
  @families[f] = family
}

pub fn Model.replace_family(edit self, f: Int, family: ModelFamily) {
  @through.retain(one => one.family != f)
  @families[f] = family
}

fn Model.district(self, f: Int) -> Int { @hotels[@families[f].hotel].district }

pub fn Model.is_listed(self, f: Int) -> Bool { @buses.any(bus => bus.listed.has(f)) }

pub fn Model.has_left(self, f: Int) -> Bool {
  @buses.any(bus => bus.stage is :sealed and bus.listed.has(f))
}

pub fn Model.heads(self, b: Int) -> Int { @buses[b].listed.sum(f => @families[f].size()) }

pub fn Model.load_of(self, families: [Int]) -> Load {
  Load {
    seats: families.sum(f => @families[f].needs.seats),
    wheelchairs: families.sum(f => @families[f].needs.wheelchairs),
    bags: families.sum(f => @families[f].needs.bags),
  }
}

// Returns the first bus that holds a tour group.
pub fn Model.holder(self, group: Int) -> Int? {
  @buses.find_where(bus => bus.stage is not :sealed and bus.groups is some(own) and own.has(group))
}

pub fn Model.is_kept_from(self, b: Int, f: Int) -> Bool {
  not @is_chartered(b) and @holder(@families[f].group) is not none
}

pub fn Model.could_take(self, b: Int, f: Int) -> Bool {
  @has_place_for(b, f) and not @is_kept_from(b, f)
}

// Whether the family is in the hall, is of one of the bus's groups or districts, and would fit.
pub fn Model.has_place_for(self, b: Int, f: Int) -> Bool {
  fits = @load_of(@buses[b].listed + [f]).is_within(@buses[b].space)
  fits and @choice(b, f) is not none and not @is_listed(f)
}

pub fn Model.is_chartered(self, b: Int) -> Bool { @buses[b].groups is not none }

// Returns 0 for the first group or district that the bus was given, and so on.
pub fn Model.choice(self, b: Int, f: Int) -> Int? {
  if @buses[b].groups is some(groups) { return groups.find(@families[f].group) }
  @buses[b].districts.find(@district(f))
}

// Returns a tour group's families without a bus.
pub fn Model.waiting_of(self, group: Int) -> List<Int> {
  List
    .filled_by(family_count, f => f)
    .filter(f => @families[f].group == group and not @is_listed(f))
}

fn Model.can_call(self, b: Int, f: Int) -> Bool {
  @could_take(b, f) and not @buses[b].set_aside.has(f)
}

// The lower this is, the better the family suits the bus.
fn Model.preference(self, b: Int, f: Int) -> (Int, Bool) {
  (@choice(b, f) else group_count, @families[f].needs.wheelchairs == 0)
}

pub fn Model.put_on(edit self, b: Int, f: Int) { @buses[b].listed.push(f) }

pub fn Model.take_off(edit self, b: Int, f: Int) {
  @families[f].is_checked_in = false
  @buses[b].listed.retain(g => g != f)
  @buses[b].set_aside.push(f)
}

pub fn Model.fill(edit self, b: Int) {
  for f in @line().sorted_by(g => @preference(b, g)) {
    if @can_call(b, f) { @put_on(b, f) }
  }
}

// A bus waits from its first count with passengers.
pub fn Model.count_heads(edit self, b: Int) {
  now = @now
  edit bus = @buses[b]
  bus.stage = :counted
  if bus.waiting_since is none { bus.waiting_since = now }
  if bus.listed.is_empty() { bus.waiting_since = none }
}

pub fn Model.seal(edit self, b: Int) {
  @buses[b].hotels = @hotels
  @buses[b].stage = :sealed
}

// This leaves a bus that lists and holds nobody in its position.
pub fn Model.cancel(edit self, b: Int) {
  for f in copy @buses[b].listed { @families[f].is_checked_in = false }
  @buses[b] = ModelBus { space: Load { seats: 0, wheelchairs: 0, bags: 0 } }
}

pub fn Model.can_name(self, b: Int, f: Int) -> Bool {
  line = @line()
  place = line.find(f) else return false
  @could_take(b, f)
    and not line[..place].any(g => @can_call(b, g) and @preference(b, g) <= @preference(b, f))
}

pub fn Model.since(self, time: Int) -> Int { max(@now - time, 0) }

// Returns the incomplete families that the bus could take.
pub fn Model.expected_by(self, b: Int) -> List<Int> {
  List.filled_by(family_count, f => f).filter(f => @to_come(f) > 0 and @could_take(b, f))
}

pub fn Model.is_group_coming(self, f: Int) -> Bool {
  @last_heard_from.get(@families[f].group) is some(time) and @since(time) < 15 * 60
}

pub fn Model.stragglers(self, b: Int) -> List<Int> {
  if @is_chartered(b) { return @expected_by(b).sorted_by(f => (@to_come(f), "F{f}")) }
  @expected_by(b).filter(f => {
    @is_group_coming(f) or @through.any(one => one.family == f and @since(one.at) < 15 * 60)
  })
}

// Returns the ready families that the bus has to say that it's leaving.
pub fn Model.left_behind(self, b: Int) -> List<Int> {
  var filled = copy self
  filled.fill(b)
  @line().filter(f => {
    is_too_big = not @families[f].needs.is_within(@buses[b].space)
    not filled.is_listed(f)
      and @choice(b, f) is not none
      and not @is_kept_from(b, f)
      and (@buses[b].set_aside.has(f) or @is_chartered(b) or is_too_big)
  })
}

pub type ModelAdvice = full | waited_enough | nobody_coming | board_again | wait(minutes: Int)

pub fn Model.advice(self, b: Int) -> ModelAdvice? {
  bus = @buses[b]
  if bus.stage is not :counted or bus.listed.is_empty() { return none }

  places = bus.space.places()
  if @heads(b) == places { return :full }

  // This counts off minutes until the wait's share of an hour reaches the empty share of the bus.
  waited = @since(bus.waiting_since else panic("it was counted with passengers"))
  var minutes = 0
  while (waited + 60 * minutes) * places < 3_600 * (places - @heads(b)) { minutes += 1 }

  if minutes == 0 { return :waited_enough }
  if @line().any(f => @can_call(b, f)) { return :board_again }
  if @stragglers(b).is_empty() { :nobody_coming } else { :wait(minutes) }
}

// A swap sets a family aside only for as long as it stays complete, whatever ends that.
pub fn Model.end_swaps(edit self) {
  complete = @line()
  @swaps_ended += @buses.sum(bus => bus.set_aside.count(f => not complete.has(f)))
  for edit bus in @buses { bus.set_aside.retain(f => complete.has(f)) }
}
