part of rules

pub proof fn one_more_flight(scenario: Scenario, flights: [Flight], flight: Flight) {
  require is_safe_plan(scenario, flights) and keeps_limits(scenario, flights + [flight])
  require is_flyable(scenario, flight) and uses_fit_water(scenario, flight)
  require flight.aircraft < scenario.aircraft.size
  require flight.from_base
    == base_after(flights, flight.aircraft, scenario.aircraft[flight.aircraft].base)
  require every other in flights {
    other.aircraft != flight.aircraft
      or other.lands + scenario.aircraft[flight.aircraft].refuel_minutes <= flight.takes_off
  }

  claim is_safe_plan(scenario, flights + [flight])

  prove every i in 0..flights.size + 1 { (flights + [flight])[..i] == flights[..i] }
}
