// What the planner and the diversions both need to know of a run.
part of circuit

// A flight that can reach the water in time after `done` stops can fly a run from there.
pub proof fn run_can_be_flown(scenario: Scenario, flight: Flight, done: Int, run: Run) {
  require 0 <= done <= flight.stops.size
    and run.count > 0
    and run.has_stops(flight.fire, flight.stops[done..])
  require flight.aircraft < scenario.aircraft.size and flight.fire < scenario.fires.size
  require run.circuit.suits(
    scenario,
    scenario.aircraft[flight.aircraft],
    scenario.fires[flight.fire],
  )
  require rules.can_reach(
    scenario,
    flight,
    done,
    scenario.sources[run.circuit.source].position,
    run.starts(),
  )

  claim every i in done..flight.stops.size { rules.can_make_stop(scenario, flight, i) }
  claim rules.position_after(scenario, flight, flight.stops.size)
    == scenario.fires[flight.fire].position
  claim rules.time_after(flight, flight.stops.size) == run.ends()
}

pub proof fn fewer_circuits_end_sooner(run: Run, fewer: Run) {
  require fewer.circuit == run.circuit and fewer.first_drop == run.first_drop
  require fewer.count <= run.count
  claim fewer.ends() <= run.ends()
}
