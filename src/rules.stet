// What it means for a plan to be safe, which is rules 1 to 3 of NOTES.md and the first half of 4.
// None of this runs. safety.stet's check is proved to accept just these plans.
part proofs/rules

import ./flight { Flight, Place, Stop, Task }
import ./geography { Position, can_fly }
import ./scenario { Scenario }

// Each aircraft's flights are listed in the order that it flies them.
pub spec fn is_safe_plan(scenario: Scenario, flights: [Flight]) -> Bool {
  is_workable(scenario, flights) and every flight in flights { uses_fit_water(scenario, flight) }
}

// A safe plan is still safe with these new flights after it.
pub spec fn can_join(scenario: Scenario, flights: [Flight], new: [Flight]) -> Bool {
  not is_safe_plan(scenario, flights) or is_safe_plan(scenario, flights + new)
}

// The rules that closing a source can't break.
pub spec fn is_workable(scenario: Scenario, flights: [Flight]) -> Bool {
  (every flight in flights { is_flyable(scenario, flight) })
    and leave_from_last_landing(scenario, flights)
    and is_refueled_between(scenario, flights)
    and keeps_limits(scenario, flights)
}

pub spec fn is_flyable(scenario: Scenario, flight: Flight) -> Bool {
  opaque
  aircraft = scenario.aircraft.get(flight.aircraft) else return false
  base = scenario.bases.get(flight.to_base) else return false
  lands_with_reserve(scenario, flight)
    and base.suits.has(aircraft.kind)
    and (every i in 0..flight.stops.size { can_make_stop(scenario, flight, i) })
    and can_reach(scenario, flight, flight.stops.size, base.position, flight.lands)
}

pub spec fn lands_with_reserve(scenario: Scenario, flight: Flight) -> Bool {
  aircraft = scenario.aircraft.get(flight.aircraft) else return false
  fuel_left = aircraft.endurance_minutes - (flight.lands - flight.takes_off)
  fuel_left >= scenario.reserve_minutes
    and aircraft.duty_ends - flight.lands >= scenario.reserve_minutes
    and scenario.sunset - flight.lands >= scenario.reserve_minutes
    and flight.takes_off >= aircraft.duty_starts
    and flight.takes_off >= scenario.sunrise
}

// There's time to get to this stop and to do its task, and there's water on board for a drop.
pub spec fn can_make_stop(scenario: Scenario, flight: Flight, index: Int) -> Bool {
  aircraft = scenario.aircraft.get(flight.aircraft) else return false
  stop = flight.stops.get(index) else return false
  can_reach_stop(scenario, flight, index) and match stop.task {
    :fill(_) => stop.leaves - stop.arrives >= aircraft.fill_minutes
    :drop(_) => stop.leaves > stop.arrives and is_loaded_after(flight.stops[..index])
    :turn(_) => stop.leaves >= stop.arrives
  }
}

// It has filled, and has done nothing since but turn.
pub spec fn is_loaded_after(stops: [Stop]) -> Bool {
  stops.last_where(stop => stop.task is not :turn(_))?.task is some(:fill(_))
}

pub spec fn can_reach_stop(scenario: Scenario, flight: Flight, index: Int) -> Bool {
  stop = flight.stops.get(index) else return false
  position = where_is(scenario, stop.task) else return false
  can_reach(scenario, flight, index, position, stop.arrives)
}

// After `done` of its stops, the aircraft is fast enough to be at `to` by this minute.
pub spec fn can_reach(
  scenario: Scenario,
  flight: Flight,
  done: Int,
  to: Position,
  minute: Int,
) -> Bool {
  aircraft = scenario.aircraft.get(flight.aircraft) else return false
  from = position_after(scenario, flight, done) else return false
  can_fly(aircraft.speed, from, to, minute - time_after(flight, done))
}

pub spec fn position_after(scenario: Scenario, flight: Flight, done: Int) -> Position? {
  last = flight.stops.get(done - 1) else return scenario.bases.get(flight.from_base)?.position
  where_is(scenario, last.task)
}

pub spec fn time_after(flight: Flight, done: Int) -> Int {
  flight.stops.get(done - 1)?.leaves else flight.takes_off
}

pub spec fn where_is(scenario: Scenario, task: Task) -> Position? {
  match task {
    :fill(source) => scenario.sources.get(source)?.position
    :drop(fire) => scenario.fires.get(fire)?.position
    :turn(position) => position
  }
}

pub spec fn uses_fit_water(scenario: Scenario, flight: Flight) -> Bool {
  every stop in flight.stops { has_fit_water(scenario, flight.aircraft, stop) }
}

// If it's a fill, the water suits the aircraft, and is open until the fill is finished.
pub spec fn has_fit_water(scenario: Scenario, aircraft: Int, stop: Stop) -> Bool {
  :fill(index) = stop.task else return true
  source = scenario.sources.get(index) else return false
  kind = scenario.aircraft.get(aircraft)?.kind else return false
  source.suits.has(kind) and (source.closed_at is not some(closed_at) or stop.leaves <= closed_at)
}

pub spec fn leave_from_last_landing(scenario: Scenario, flights: [Flight]) -> Bool {
  every i, flight in flights {
    scenario.aircraft.get(flight.aircraft) is some(aircraft)
      and flight.from_base == base_after(flights[..i], flight.aircraft, aircraft.base)
  }
}

// Where an aircraft that began the day at `home` is after these flights.
pub spec fn base_after(flights: [Flight], aircraft: Int, home: Int) -> Int {
  claim result == (flights.last_where(it => it.aircraft == aircraft)?.to_base else home)

  last = flights.last() else return home
  if last.aircraft == aircraft { return last.to_base }
  base_after(flights[..flights.size - 1], aircraft, home)
}

pub spec fn is_refueled_between(scenario: Scenario, flights: [Flight]) -> Bool {
  every i, later in flights {
    every j in 0..i {
      if flights[j].aircraft == later.aircraft {
        scenario.aircraft.get(later.aircraft) is some(aircraft)
          and later.takes_off - flights[j].lands >= aircraft.refuel_minutes
      }
    }
  }
}

pub spec fn keeps_limits(scenario: Scenario, flights: [Flight]) -> Bool {
  (every i, source in scenario.sources { is_never_over(flights, :source(i), source.limit) })
    and every i, fire in scenario.fires { is_never_over(flights, :fire(i), fire.limit) }
}

pub spec fn is_never_over(flights: [Flight], place: Place, limit: Int) -> Bool {
  every minute: Int { crowd_at(flights, place, minute) <= limit }
}

pub spec fn crowd_at(flights: [Flight], place: Place, minute: Int) -> Int {
  flights.count(flight => is_assigned(flight, place, minute))
}

// It has arrived at the place by this minute, and has yet to leave it for the last time.
pub spec fn is_assigned(flight: Flight, place: Place, minute: Int) -> Bool {
  flight.stops.any(stop => is_at(stop.task, place) and stop.arrives <= minute)
    and flight.stops.any(stop => is_at(stop.task, place) and minute < stop.leaves)
}

pub spec fn is_at(task: Task, place: Place) -> Bool {
  match task {
    :fill(source) => place == :source(source)
    :drop(fire) => place == :fire(fire)
    :turn(_) => false
  }
}
