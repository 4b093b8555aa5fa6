// Plans the rest of the day in one pass. It keeps taking the fire whose next drop is due first, and
// sends it the aircraft that can meet that drop best. planner.stet compares several passes.
part proofs/draft

import bitset { BitSet }
import ./circuit { Circuit, Run }
import ./clock { Minute, Span, minutes_per_day }
import ./flight { Flight, drop_minutes }
import ./gaps
import ./geography { Meters, flying_minutes }
import ./rules
import ./scenario { Aircraft, Fire, Scenario }
import ./traffic { Traffic, limits_hold_with_one_more, tracks_one_more }
import ./work { Budget }

// This bounds the work of a pass. It's over twelve flights each for the largest fleet.
pub const max_flights = 1_000

// A pass waits up to this long for a circuit of the length that it favors.
const minutes_for_favored = 10

// How a pass treats one fire. It aims for a drop every `spacing` minutes, and sends an aircraft to
// refuel early unless it would leave at least `stagger` minutes apart from every other.
pub data Tactic {
  spacing: Int,
  stagger: Int = 0,
  favored_period: Int? = none,  // Circuits of one length keep in step with each other.
  hurries: Bool = false,        // It takes the soonest drop, however long the circuit.
  drops_singly: Bool = false,   // A flight of one circuit hardly counts against a limit.
  turn: Size? = none,           // A flight ends after this many drops outside `sustainable`.
  goes_first: Bool = false,     // It's served before a fire whose drop is due in the same minute.
  last_due: Int = 0,            // A drop is due in this minute, even if the one before was recent.

  // In these minutes it never aims slower than the pace, and only in these does it drop singly.
  sustainable: BitSet = BitSet.new(),
}

// A first drop counts as a later one if its circuit isn't the favored one.
fn Tactic.weigh_drop(self, first_drop: Int, circuit: Circuit) -> Int {
  is_favored = @favored_period is none or @favored_period == circuit.period()
  if is_favored { first_drop } else { first_drop + minutes_for_favored }
}

fn Tactic.cost(self, counts_as: Int, minutes_per_drop: Int) -> Int {
  if @hurries { counts_as } else { counts_as + minutes_per_drop }
}

fn Tactic.circuits_in_turn(self, run: Run) -> Size {
  claim result <= run.count and (result > 0 or run.count == 0)

  var left: Int = @turn else return run.count
  for index in 0..run.count {
    if not @sustainable.has(run.drop_time(index)) { left -= 1 }
    if left <= 0 { return index + 1 }
  }

  run.count
}

// How one aircraft would work one fire, and then fly to a base, usually the nearest that suits it.
pub data Approach { circuits: List<Circuit>, to_base: Size, minutes_to_base: Size }

// The distances that a pass needs many times.
pub type Chart {
  pub readonly approaches: List<List<Approach>>,  // by fire and aircraft
  base_to_source: List<List<Meters>>,
}

// The last `returning` aircraft have to land at their own bases.
pub fn Chart.new(scenario: Scenario, returning: Size = 0) -> Chart {
  claim result.is_for(scenario)

  count = scenario.aircraft.size
  Chart {
    approaches: scenario.fires.map(fire => List.filled_by(count, index => {
      approach(scenario, scenario.aircraft[index], fire, returns: index >= count - returning)
    })),
    base_to_source: scenario.bases.map(base => {
      scenario.sources.map(source => base.position.meters_to(source.position))
    }),
  }
}

pub fn Chart.minutes_to_first_drop(self, aircraft: Aircraft, base: Size, circuit: Circuit) -> Int {
  flying_minutes(@base_to_source[base][circuit.source], aircraft.speed) + circuit.lead()
}

fn approach(scenario: Scenario, aircraft: Aircraft, fire: Fire, returns: Bool) -> Approach {
  claim result.is_for(scenario, aircraft, fire)

  to_base = if returns {
    aircraft.base
  } else {
    scenario.bases.find_min_by(base => {
      (not base.suits.has(aircraft.kind), fire.position.meters_to(base.position))
    }) else panic("an aircraft has a base")
  }

  base = scenario.bases[to_base]
  distance = fire.position.meters_to(base.position)
  Approach {
    circuits: if base.suits.has(aircraft.kind) {
      circuit.choices(scenario, aircraft, fire)
    } else {
      []
    },
    to_base,
    minutes_to_base: flying_minutes(distance, aircraft.speed),
  }
}

// Where an aircraft is after its last flight, and when it can leave.
data Readiness { base: Size, at: Int }

pub fn earliest_takeoff(aircraft: Aircraft, scenario: Scenario, now: Minute) -> Minute {
  max(now, max(scenario.sunrise, aircraft.duty_starts))
}

// What one fire still needs.
type Demand {
  pace: Int,
  tactic: Tactic,
  dry: BitSet,  // the minutes that no drop covers yet
  cursor: Int,  // The pass is done with the minutes before this.
  drops: List<Minute> = [],
  departures: List<Minute> = [],  // each flight's last drop
}

// Leaves dry just the gaps between the first drop and the last, from `margin` minutes into each.
fn Demand.aim_into_gaps(edit self, margin: Int) {
  @dry.clear()
  window = Span { from: @drops.min() else return, until: @drops.max() else return }
  for gap in gaps.find(@drops, window, @pace) { _ = @dry.add_range(gap.from + margin, gap.until) }
}

fn Demand.next_dry(self, from: Int) -> Size {
  claim result >= min(from, minutes_per_day)

  @dry.first_from(from) else minutes_per_day
}

// When the pass wants the next drop after this one.
fn Demand.due_after(self, drop: Int) -> Int {
  on_pace = @tactic.sustainable.first_from(drop + @pace) else minutes_per_day
  due = min(drop + @tactic.spacing, on_pace)
  if drop < @tactic.last_due { min(due, @tactic.last_due) } else { due }
}

fn Demand.add_flight(edit self, drops: [Minute]) {
  for drop in drops {
    for minute in drop..@due_after(drop) { @dry.remove(minute) }
  }

  @drops.extend(drops)
  if drops.last() is some(last) { @departures.push(last) }
}

// Returns how many of the run's circuits to fly.
fn Demand.circuits_wanted(self, run: Run) -> Size {
  claim result <= run.count and (result > 0 or run.count == 0)

  var count = @tactic.circuits_in_turn(run)
  if @tactic.drops_singly and @tactic.sustainable.first_from(run.first_drop) is some(from) {
    while count > 1 and run.drop_time(count - 1) >= from { count -= 1 }
  }

  // The last ones aren't flown if other aircraft already cover their minutes.
  while count > 1 and not @is_useful(run.drop_time(count - 1)) { count -= 1 }

  // There's nothing to stagger for if this run finishes the job.
  if @next_dry(@due_after(run.drop_time(count - 1))) == minutes_per_day { return count }
  for fewer in reverse 1..count + 1 {
    leaves = run.drop_time(fewer - 1)
    if @departures.all(other => (other - leaves).abs() >= @tactic.stagger) { return fewer }
  }

  count
}

fn Demand.is_useful(self, drop: Int) -> Bool { @next_dry(drop) < @due_after(drop) }

// A flight before its timetable is written out. Its first drop `counts_as` being in that minute,
// and `cost` adds the time that it spends on each drop.
data Sortie {
  aircraft: Size,
  fire: Size,
  from_base: Size,
  takes_off: Int,
  run: Run,
  counts_as: Int,
  cost: Int,
}

pub type Draft {
  scenario: read Scenario,
  chart: read Chart,
  claimed: ProofOnly<List<Flight>>,
  traffic: Traffic,
  fleet: List<Readiness>,
  demands: List<Demand>,
  sorties: List<Sortie> = [],
  budget: Budget,
  pub readonly work: Int = 0,  // roughly how many drops the pass tried or booked
}
  claim @chart.is_for(@scenario)
  // Its sorties, once written out as flights, keep a safe plan safe.
  claim every new: List<Flight> {
    if are_written_as(@chart, @sorties, new) {
      accounts_for(@scenario, @fleet, @traffic, @claimed, new)
    }
  }

pub spec fn Draft.is_around(self, scenario: Scenario, claimed: [Flight]) -> Bool {
  identical(@scenario, scenario) and @claimed == claimed
}

// Plans around the flights that are claimed, with one tactic for each fire.
pub fn Draft.new(
  scenario: Scenario,
  chart: Chart,
  now: Minute,
  claimed: [Flight],
  tactics: [Tactic],
  budget: Budget,
) -> Draft {
  proved require chart.is_for(scenario)
  claim result.is_around(scenario, claimed)

  var draft = Draft.unfilled(scenario, chart, now, claimed, tactics, budget)
  draft.fill(max_flights - claimed.size)
  draft.work += draft.demands.sum(demand => demand.drops.size)
  draft
}

// Returns more flights, for the gaps that these leave between a fire's first drop and its last.
// With those too, no aircraft that's left without a flight could drop in such a gap.
pub fn fill_gaps(scenario: Scenario, chart: Chart, now: Minute, flights: [Flight]) -> List<Flight> {
  proved require chart.is_for(scenario)
  claim rules.can_join(scenario, flights, result)

  tactics = scenario.fires.map(fire => Tactic { spacing: fire.pace, hurries: true })
  var draft = Draft.unfilled(scenario, chart, now, flights, tactics, work.for_filling_gaps)
  for edit demand in draft.demands { demand.aim_into_gaps(demand.pace) }
  draft.fill(max_flights - flights.size)

  // An idle aircraft that can't meet an overdue drop may still shorten a gap with an earlier one.
  var idle = List.filled_by(scenario.aircraft.size, index => index)
  idle.retain(index => {
    flights.all(it => it.aircraft != index) and draft.sorties.all(it => it.aircraft != index)
  })

  for index, fire in scenario.fires {
    for margin in [fire.pace.ceil_div(2), 1] {
      draft.demands[index].aim_into_gaps(margin)
      for aircraft in copy idle {
        if flights.size + draft.sorties.size >= max_flights { break }
        draft.book(draft.best_source(aircraft, index, now) else continue)
        draft.demands[index].aim_into_gaps(margin)
        idle.retain(other => other != aircraft)
      }
    }
  }

  draft.flights()
}

fn Draft.unfilled(
  scenario: Scenario,
  chart: Chart,
  now: Minute,
  claimed: [Flight],
  tactics: [Tactic],
  budget: Budget,
) -> Draft {
  proved require chart.is_for(scenario)
  claim result.is_around(scenario, claimed)

  var fleet = scenario.aircraft.map(aircraft => {
    Readiness { base: aircraft.base, at: earliest_takeoff(aircraft, scenario, now) }
  })

  var demands = List.filled_by(scenario.fires.size, fire => {
    var dry = BitSet.new()
    _ = dry.add_range(scenario.fires[fire].starts, scenario.fires[fire].ends)
    Demand { pace: scenario.fires[fire].pace, tactic: tactics[fire], dry, cursor: now }
  })

  for done, flight in claimed {
    invariant is_ready_after(scenario, fleet, claimed[..done])

    refueled = flight.lands + scenario.aircraft[flight.aircraft].refuel_minutes
    at = max(fleet[flight.aircraft].at, refueled)
    fleet[flight.aircraft] = Readiness { base: flight.to_base, at }
    for fire in flight.fires() { demands[fire].add_flight(flight.drops_on(fire)) }
  }

  Draft {
    scenario,
    chart,
    claimed: proof_only(claimed),
    traffic: Traffic(scenario, claimed),
    fleet,
    demands,
    budget,
  }
}

// The new flights. Each aircraft's are in the order that it flies them.
pub fn Draft.flights(self) -> List<Flight> {
  claim rules.can_join(@scenario, @claimed, result)

  flights = @sorties.map(sortie => @flight_of(sortie))
  flights
}

// Every drop on a fire, claimed or new.
pub fn Draft.drops_on(self, fire: Size) -> [Minute] { @demands[fire].drops }

fn Draft.fill(edit self, most: Int) {
  while @sorties.size < most and not @budget.stops_at(@work) {
    fire =
      @demands.find_min_by(it => (it.next_dry(it.cursor), not it.tactic.goes_first)) else return
    due = @demands[fire].next_dry(@demands[fire].cursor)
    if due == minutes_per_day { return }

    sortie = @best_sortie(fire, due) else {
      @demands[fire].cursor = minutes_per_day
      continue
    }

    // An aircraft that would wait on the ground for room is offered to the other fires first.
    is_held_up = sortie.run.first_drop > due and sortie.takes_off > @fleet[sortie.aircraft].at
    @demands[fire].cursor = sortie.run.first_drop
    if not is_held_up or not @budget.is_patient_at(@work) { @book(sortie) }
  }
}

fn Draft.is_rushed(self) -> Bool { @budget.rushes_at(@work) }

// Of the aircraft that can drop soonest, returns the one that spends the least time on each drop.
fn Draft.best_sortie(edit self, fire: Size, due: Int) -> Sortie? {
  claim if result is some(sortie) { @can_book(sortie) }

  var best: Sortie? = none
  for aircraft in 0..@fleet.size {
    if best is some(found) and found.counts_as == due and @is_rushed() { break }
    if best is some(found) and @fleet[aircraft].at >= found.counts_as { continue }

    // Looking for room on a crowded day is slow, and a later drop than the best is seldom chosen.
    latest = if best is some(found) and @is_rushed() { found.counts_as } else { minutes_per_day }
    sortie = @best_source(aircraft, fire, due, latest) else continue
    if best is not some(found) or (sortie.counts_as, sortie.cost) < (found.counts_as, found.cost) {
      best = sortie
    }
  }

  best
}

// Weighs how soon a source gives the first drop against how much time each drop takes.
fn Draft.best_source(
  edit self,
  aircraft: Size,
  fire: Size,
  due: Int,
  latest: Int = minutes_per_day,
) -> Sortie? {
  claim if result is some(sortie) { @can_book(sortie) }

  soonest = max(due, @fleet[aircraft].at)
  var best: Sortie? = none
  for circuit in @chart.approaches[fire][aircraft].circuits {
    // The circuits only get longer from here.
    least_cost = @demands[fire].tactic.cost(soonest, circuit.period())
    if best is some(found) and least_cost >= found.cost { break }
    sortie = @earliest_sortie(aircraft, fire, circuit, due, latest) else continue
    if best is not some(found) or sortie.cost < found.cost { best = sortie }
  }

  best
}

// Returns the longest sortie on this circuit whose first drop meets the earliest dry minute that it
// can, or none if the aircraft can't fly the circuit with a first drop by `latest`.
fn Draft.earliest_sortie(
  edit self,
  index: Size,
  fire: Size,
  circuit: Circuit,
  due: Int,
  latest: Int,
) -> Sortie? {
  proved require @chart.approaches.get(fire) is some(row)
    and row.get(index) is some(it)
    and it.circuits.has(circuit)
  claim if result is some(sortie) { @can_book(sortie) }

  (aircraft, ready) = (@scenario.aircraft[index], @fleet[index])
  (at_source, at_fire) = (@traffic.sources[circuit.source], @traffic.fires[fire])
  to_first_drop = @chart.minutes_to_first_drop(aircraft, ready.base, circuit)
  homebound = @chart.approaches[fire][index].minutes_to_base

  var drop = max(due, ready.at + to_first_drop)
  loop {
    invariant drop >= ready.at + to_first_drop

    @work += 1
    drop = @demands[fire].next_dry(drop)
    takes_off = drop - to_first_drop
    lands_by = latest_landing(aircraft, @scenario, takes_off)
    deadline = min(lands_by - homebound, @scenario.fires[fire].ends - 1)
    if drop > deadline or drop > latest { return none }

    run = circuit.longest_run(drop, deadline, at_source, at_fire)
    if run.count > 0 {
      minutes_used = run.last_drop() + homebound + aircraft.refuel_minutes - takes_off
      counts_as = @demands[fire].tactic.weigh_drop(drop, circuit)
      cost = @demands[fire].tactic.cost(counts_as, minutes_used.ceil_div(run.count))
      return Sortie {
        aircraft: index,
        fire,
        from_base: ready.base,
        takes_off,
        run,
        counts_as,
        cost,
      }
    }

    source_has_room = at_source.next_chance(drop - circuit.lead(), circuit.fill) + circuit.lead()
    fire_has_room = at_fire.next_free(drop - drop_minutes) + drop_minutes
    drop = max(drop + 1, max(source_has_room, fire_has_room))
  }
}

fn latest_landing(aircraft: Aircraft, scenario: Scenario, takes_off: Int) -> Int {
  claim aircraft.endurance_minutes - (result - takes_off) >= scenario.reserve_minutes
  claim aircraft.duty_ends - result >= scenario.reserve_minutes
  claim scenario.sunset - result >= scenario.reserve_minutes

  tanks_run_dry = takes_off + aircraft.endurance_minutes
  min(tanks_run_dry, min(aircraft.duty_ends, scenario.sunset)) - scenario.reserve_minutes
}

fn Draft.book(edit self, take sortie: Sortie) {
  proved require @can_book(sortie)

  spec (whole, fleet, traffic, sorties) = (sortie.run, @fleet, @traffic, @sorties)
  edit run = sortie.run
  run.count = @demands[sortie.fire].circuits_wanted(run)
  proof circuit.fewer_circuits_end_sooner(whole, run)
  @demands[sortie.fire].add_flight(List.filled_by(run.count, index => run.drop_time(index)))
  @traffic.sources[run.circuit.source].book(run.span_at_source())
  @traffic.fires[sortie.fire].book(run.span_at_fire())

  Approach { to_base, minutes_to_base, .. } = @chart.approaches[sortie.fire][sortie.aircraft]
  refueled = run.last_drop() + minutes_to_base + @scenario.aircraft[sortie.aircraft].refuel_minutes
  @fleet[sortie.aircraft] = Readiness { base: to_base, at: refueled }
  prove every new: List<Flight> {
    if are_written_as(@chart, sorties + [sortie], new) {
      accounts_for(@scenario, @fleet, @traffic, @claimed, new)
    }
  } by {
    spec last = new.size - 1
    booking_is_accounted_for(
      @scenario,
      @chart,
      sortie,
      new[last],
      @claimed,
      new[..last],
      fleet,
      traffic,
      @fleet,
      @traffic,
    )
  }

  @sorties.push(sortie)
}

fn Draft.flight_of(self, sortie: Sortie) -> Flight {
  claim sortie.is_written_as(@chart, result)

  Sortie { aircraft, fire, from_base, takes_off, run, .. } = sortie
  Approach { to_base, minutes_to_base, .. } = @chart.approaches[fire][aircraft]
  lands = run.last_drop() + minutes_to_base
  Flight { aircraft, fire, from_base, takes_off, stops: run.stops(fire), to_base, lands }
}
