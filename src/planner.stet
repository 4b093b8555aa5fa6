// Plans the rest of the day in one pass. It keeps taking the fire whose next drop is due first, and
// sends it the aircraft that can meet that drop best. safety.stet checks the answer.
import bitset { BitSet }
import ./circuit { Circuit, Run }
import ./clock { Minute, minutes_per_day }
import ./flight { Flight, drop_minutes }
import ./geography { Meters, flying_minutes }
import ./scenario { Aircraft, Fire, Scenario }
import ./traffic { Traffic }

// This bounds the work of a plan. It's over twelve flights each for the largest fleet.
pub const max_flights = 1_000

// How one aircraft would work one fire, and then fly to the nearest base that suits it.
data Approach { circuits: List<Circuit>, to_base: Size, minutes_to_base: Size }

// The distances that a pass needs many times.
type Chart {
  approaches: List<List<Approach>>,  // by fire and aircraft
  base_to_source: List<List<Meters>>,
}

fn Chart.new(scenario: Scenario) -> Chart {
  Chart {
    approaches: scenario.fires.map(
      fire => scenario.aircraft.map(it => approach(scenario, it, fire))
    ),
    base_to_source: scenario.bases.map(base => {
      scenario.sources.map(source => base.position.meters_to(source.position))
    }),
  }
}

fn approach(scenario: Scenario, aircraft: Aircraft, fire: Fire) -> Approach {
  to_base = scenario.bases.find_min_by(base => {
    (not base.suits.has(aircraft.kind), fire.position.meters_to(base.position))
  }) else panic("an aircraft has a base")

  distance = fire.position.meters_to(scenario.bases[to_base].position)
  Approach {
    circuits: circuit.choices(scenario, aircraft, fire),
    to_base,
    minutes_to_base: flying_minutes(distance, aircraft.speed),
  }
}

// Where an aircraft is after its last flight, and when it can leave.
data Readiness { base: Size, at: Int }

// `dry` is the minutes that no drop covers yet. The pass is done with those before `cursor`.
type Demand { dry: BitSet, cursor: Int }

fn Demand.next_dry(self, from: Int) -> Size { @dry.first_from(from) else minutes_per_day }

fn Demand.cover(edit self, drop: Int, minutes: Int) {
  for minute in drop..drop + minutes { @dry.remove(minute) }
}

// A flight before its timetable is written out.
data Sortie { aircraft: Size, fire: Size, from_base: Size, takes_off: Int, run: Run, cost: Int }

type Draft {
  scenario: read Scenario,
  chart: read Chart,
  traffic: Traffic,
  fleet: List<Readiness>,
  demands: List<Demand>,
  sorties: List<Sortie> = [],
}

fn Draft.new(scenario: Scenario, chart: Chart, now: Minute, claimed: [Flight]) -> Draft {
  var fleet = scenario.aircraft.map(aircraft => {
    Readiness { base: aircraft.base, at: max(now, max(scenario.sunrise, aircraft.duty_starts)) }
  })

  var demands = scenario.fires.map(fire => {
    var dry = BitSet.new()
    _ = dry.add_range(fire.starts, fire.ends)
    Demand { dry, cursor: now }
  })

  for flight in claimed {
    refueled = flight.lands + scenario.aircraft[flight.aircraft].refuel_minutes
    fleet[flight.aircraft] = Readiness { base: flight.to_base, at: max(now, refueled) }
    for drop in flight.drop_times() {
      demands[flight.fire].cover(drop, scenario.fires[flight.fire].pace)
    }
  }

  Draft { scenario, chart, traffic: Traffic(scenario, claimed), fleet, demands }
}

// Returns the flights to offer, given those that are claimed. Each aircraft's are in order.
pub fn plan(scenario: Scenario, now: Minute, claimed: [Flight]) -> List<Flight> {
  chart = Chart(scenario)
  var draft = Draft(scenario, chart, now, claimed)
  draft.fill(max_flights - claimed.size)
  draft.sorties.map(sortie => draft.flight_of(sortie))
}

fn Draft.fill(edit self, most: Int) {
  while @sorties.size < most {
    fire = @demands.find_min_by(demand => demand.next_dry(demand.cursor)) else return
    due = @demands[fire].next_dry(@demands[fire].cursor)
    if due == minutes_per_day { return }

    sortie = @best_sortie(fire, due) else {
      @demands[fire].cursor = minutes_per_day
      continue
    }

    // An aircraft that would wait on the ground for room is offered to the other fires first.
    is_held_up = sortie.run.first_drop > due and sortie.takes_off > @fleet[sortie.aircraft].at
    @demands[fire].cursor = sortie.run.first_drop
    if not is_held_up { @book(sortie) }
  }
}

// Of the aircraft that can drop soonest, returns the one that spends the least time on each drop.
fn Draft.best_sortie(self, fire: Size, due: Int) -> Sortie? {
  var best: Sortie? = none
  for aircraft, ready in @fleet {
    if best is some(found) and ready.at >= found.run.first_drop { continue }
    sortie = @best_source(aircraft, fire, due) else continue
    if best is not some(found)
        or (sortie.run.first_drop, sortie.cost) < (found.run.first_drop, found.cost) {
      best = sortie
    }
  }

  best
}

// Weighs how soon a source gives the first drop against how much time each drop takes.
fn Draft.best_source(self, aircraft: Size, fire: Size, due: Int) -> Sortie? {
  soonest = max(due, @fleet[aircraft].at)
  var best: Sortie? = none
  for circuit in @chart.approaches[fire][aircraft].circuits {
    // The circuits only get longer from here.
    if best is some(found) and soonest + circuit.period() >= found.cost { break }
    sortie = @earliest_sortie(aircraft, fire, circuit, due) else continue
    if best is not some(found) or sortie.cost < found.cost { best = sortie }
  }

  best
}

// Returns the longest sortie on this circuit whose first drop meets the earliest dry minute that it
// can, or none if the aircraft can't fly the circuit today.
fn Draft.earliest_sortie(self, index: Size, fire: Size, circuit: Circuit, due: Int) -> Sortie? {
  (aircraft, ready) = (@scenario.aircraft[index], @fleet[index])
  (at_source, at_fire) = (@traffic.sources[circuit.source], @traffic.fires[fire])
  outbound = flying_minutes(@chart.base_to_source[ready.base][circuit.source], aircraft.speed)
  to_first_drop = outbound + circuit.lead()
  homebound = @chart.approaches[fire][index].minutes_to_base

  var drop = max(due, ready.at + to_first_drop)
  loop {
    drop = @demands[fire].next_dry(drop)
    takes_off = drop - to_first_drop
    lands_by = latest_landing(aircraft, @scenario, takes_off)
    deadline = min(lands_by - homebound, @scenario.fires[fire].ends - 1)
    if drop > deadline { return none }

    run = circuit.longest_run(drop, deadline, at_source, at_fire)
    if run.count > 0 {
      minutes_used = run.last_drop() + homebound + aircraft.refuel_minutes - takes_off
      cost = drop + minutes_used.ceil_div(run.count)
      return Sortie { aircraft: index, fire, from_base: ready.base, takes_off, run, cost }
    }

    source_has_room = at_source.next_free(drop - circuit.lead()) + circuit.lead()
    fire_has_room = at_fire.next_free(drop - drop_minutes) + drop_minutes
    drop = max(drop + 1, max(source_has_room, fire_has_room))
  }
}

fn latest_landing(aircraft: Aircraft, scenario: Scenario, takes_off: Int) -> Int {
  tanks_run_dry = takes_off + aircraft.endurance_minutes
  min(tanks_run_dry, min(aircraft.duty_ends, scenario.sunset)) - scenario.reserve_minutes
}

fn Draft.book(edit self, take sortie: Sortie) {
  pace = @scenario.fires[sortie.fire].pace
  edit demand = @demands[sortie.fire]
  edit run = sortie.run

  // The last circuits aren't flown if others already cover their minutes.
  while run.count > 1
      and demand.next_dry(run.last_drop()) >= min(run.last_drop() + pace, minutes_per_day) {
    run.count -= 1
  }

  for index in 0..run.count { demand.cover(run.drop_time(index), pace) }
  @traffic.sources[run.circuit.source].book(run.span_at_source())
  @traffic.fires[sortie.fire].book(run.span_at_fire())

  Approach { to_base, minutes_to_base, .. } = @chart.approaches[sortie.fire][sortie.aircraft]
  refueled = run.last_drop() + minutes_to_base + @scenario.aircraft[sortie.aircraft].refuel_minutes
  @fleet[sortie.aircraft] = Readiness { base: to_base, at: refueled }
  @sorties.push(sortie)
}

fn Draft.flight_of(self, sortie: Sortie) -> Flight {
  Sortie { aircraft, fire, from_base, takes_off, run, .. } = sortie
  Approach { to_base, minutes_to_base, .. } = @chart.approaches[fire][aircraft]
  lands = run.last_drop() + minutes_to_base
  Flight { aircraft, fire, from_base, takes_off, stops: run.stops(), to_base, lands }
}
