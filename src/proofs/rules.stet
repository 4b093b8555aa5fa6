// How the rules carry over when a plan gains or loses a flight, or its scenario changes.
part of rules

pub proof fn one_more_flight(scenario: Scenario, flights: [Flight], flight: Flight) {
  require is_safe_plan(scenario, flights) and keeps_limits(scenario, flights + [flight])
  require is_flyable(scenario, flight) and uses_fit_water(scenario, flight)
  require flight.aircraft < scenario.aircraft.size
  require flight.from_base
    == base_after(flights, flight.aircraft, scenario.aircraft[flight.aircraft].base)
  require every other in flights {
    other.aircraft != flight.aircraft
      or other.lands + scenario.aircraft[flight.aircraft].refuel_minutes <= flight.takes_off
  }

  claim is_safe_plan(scenario, flights + [flight])
}

// An aircraft is at one stop at a time, between its takeoff and its landing.
pub proof fn stops_are_in_order(scenario: Scenario, flight: Flight) {
  require is_flyable(scenario, flight)
  claim flight.takes_off <= flight.lands
  claim every stop in flight.stops {
    flight.takes_off <= stop.arrives <= stop.leaves <= flight.lands
  }

  claim every j, later in flight.stops {
    every i in 0..j { flight.stops[i].leaves <= later.arrives }
  }

  prove every i, stop in flight.stops { time_after(flight, i) <= stop.arrives <= stop.leaves }

  prove time_after(flight, 0) == flight.takes_off
}

// Two flights that start alike are alike so far.
pub proof fn same_start(scenario: Scenario, a: Flight, b: Flight, done: Int) {
  require a.aircraft == b.aircraft and a.from_base == b.from_base and a.takes_off == b.takes_off
  require 0 <= done <= a.stops.size and done <= b.stops.size
  require every i in 0..done { a.stops[i] == b.stops[i] }

  claim every i in 0..done {
    can_make_stop(scenario, a, i) == can_make_stop(scenario, b, i)
  }

  claim position_after(scenario, a, done) == position_after(scenario, b, done)
  claim time_after(a, done) == time_after(b, done)
}

pub proof fn one_less_flight(scenario: Scenario, flights: [Flight], last: Flight) {
  require is_safe_plan(scenario, flights + [last])
  claim is_safe_plan(scenario, flights)
  claim is_flyable(scenario, last) and uses_fit_water(scenario, last)
  claim last.aircraft < scenario.aircraft.size
  claim last.from_base == base_after(flights, last.aircraft, scenario.aircraft[last.aircraft].base)
  claim every other in flights {
    other.aircraft != last.aircraft
      or other.lands + scenario.aircraft[last.aircraft].refuel_minutes <= last.takes_off
  }
}

pub proof fn stays_safe(was: Scenario, now: Scenario, flights: [Flight]) {
  claim if now.only_opens_up(was) and is_safe_plan(was, flights) { is_safe_plan(now, flights) }

  stays_workable(was, now, flights)
}

pub proof fn stays_workable(was: Scenario, now: Scenario, flights: [Flight]) {
  spec has_reserves = every flight in flights { lands_with_reserve(now, flight) }
  spec duties_fit = has_reserves or was.aircraft.is_prefix_of(now.aircraft)

  claim if now.builds_on(was) and duties_fit and is_workable(was, flights) {
    is_workable(now, flights)
  }

  if now.builds_on(was) and duties_fit and is_workable(was, flights) {
    prove every flight in flights { is_flyable(now, flight) } by { stays_flyable(was, now, flight) }

    prove every i in was.fires.size..now.fires.size { is_never_over(flights, :fire(i), 0) } by {
      nobody_goes_to_a_new_place(was, flights, :fire(i))
    }
  }
}

proof fn stays_flyable(was: Scenario, now: Scenario, flight: Flight) {
  require now.builds_on(was) and is_flyable(was, flight)
  require lands_with_reserve(now, flight) or was.aircraft.is_prefix_of(now.aircraft)
  claim is_flyable(now, flight)

  prove every i in 0..flight.stops.size + 1 {
    position_after(was, flight, i) is none
      or position_after(now, flight, i) == position_after(was, flight, i)
  }
}

proof fn nobody_goes_to_a_new_place(scenario: Scenario, flights: [Flight], place: Place) {
  require every flight in flights { is_flyable(scenario, flight) }
  require match place {
    :source(i) => i >= scenario.sources.size
    :fire(i) => i >= scenario.fires.size
  }

  claim is_never_over(flights, place, 0)

  prove every flight in flights {
    every i, stop in flight.stops { not is_at(stop.task, place) }
  } by {
    prove can_make_stop(scenario, flight, i)
  }
}
