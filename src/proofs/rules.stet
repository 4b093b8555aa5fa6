part of rules

pub proof fn one_more_flight(scenario: Scenario, flights: [Flight], flight: Flight) {
  require is_safe_plan(scenario, flights) and keeps_limits(scenario, flights + [flight])
  require is_flyable(scenario, flight) and uses_fit_water(scenario, flight)
  require flight.aircraft < scenario.aircraft.size
  require flight.from_base
    == base_after(flights, flight.aircraft, scenario.aircraft[flight.aircraft].base)
  require every other in flights {
    other.aircraft != flight.aircraft
      or other.lands + scenario.aircraft[flight.aircraft].refuel_minutes <= flight.takes_off
  }

  claim is_safe_plan(scenario, flights + [flight])

  prove every i in 0..flights.size + 1 { (flights + [flight])[..i] == flights[..i] }
}

// An aircraft is at one stop at a time, between its takeoff and its landing.
pub proof fn stops_are_in_order(scenario: Scenario, flight: Flight) {
  require is_flyable(scenario, flight)
  claim flight.takes_off <= flight.lands
  claim every stop in flight.stops {
    flight.takes_off <= stop.arrives <= stop.leaves <= flight.lands
  }

  claim every j, later in flight.stops {
    every i in 0..j { flight.stops[i].leaves <= later.arrives }
  }

  prove every i, stop in flight.stops { time_after(flight, i) <= stop.arrives <= stop.leaves } by {
    prove can_make_stop(scenario, flight, i)
  }

  prove time_after(flight, flight.stops.size) <= flight.lands
  prove every j in 0..flight.stops.size + 1 {
    every i in 0..j + 1 { time_after(flight, i) <= time_after(flight, j) }
  } by {
    time_goes_on(flight, i, j)
  }

  prove every i, stop in flight.stops { stop.leaves == time_after(flight, i + 1) }
  prove time_after(flight, 0) == flight.takes_off
}

proof fn time_goes_on(flight: Flight, from: Int, to: Int) {
  require 0 <= from <= to <= flight.stops.size
  require every i, stop in flight.stops { time_after(flight, i) <= stop.leaves }
  claim time_after(flight, from) <= time_after(flight, to)
  decreases to

  if from < to { time_goes_on(flight, from, to - 1) }
}

// Two flights that start alike are alike so far.
pub proof fn same_start(scenario: Scenario, a: Flight, b: Flight, done: Int) {
  require a.aircraft == b.aircraft and a.fire == b.fire
  require a.from_base == b.from_base and a.takes_off == b.takes_off
  require 0 <= done <= a.stops.size and done <= b.stops.size
  require every i in 0..done { a.stops[i] == b.stops[i] }

  claim every i in 0..done {
    can_make_stop(scenario, a, i) == can_make_stop(scenario, b, i)
  }

  claim position_after(scenario, a, done) == position_after(scenario, b, done)
  claim time_after(a, done) == time_after(b, done)
}
