// What an aircraft in the air does when its source closes. It drops any water that it has, and then
// carries on from another source, or else goes to its base.
//
// It always lands at the base that was planned, and no later. So it keeps its reserve and its turn
// to refuel, and its next flight is still possible.
import ./circuit { Run }
import ./clock { Minute }
import ./flight { Flight, Stop }
import ./geography { Position, flying_minutes }
import ./scenario { Scenario }
import ./traffic { Traffic }

// `others` is the traffic of every other claimed flight.
pub fn divert(scenario: Scenario, flight: Flight, now: Minute, others: Traffic) -> Flight {
  aircraft = scenario.aircraft[flight.aircraft]
  flown = stops_until_free(scenario, flight, now)
  (here, leaves) = departure(scenario, flight, flown)
  base = scenario.bases[flight.to_base].position
  fire = scenario.fires[flight.fire]
  homebound = flying_minutes(fire.position.meters_to(base), aircraft.speed)

  direct = flying_minutes(here.meters_to(base), aircraft.speed)
  var best = Flight { ..flight, stops: flown, lands: leaves + direct }
  for circuit in circuit.choices(scenario, aircraft, fire) {
    water = scenario.sources[circuit.source].position
    first_drop = leaves + flying_minutes(here.meters_to(water), aircraft.speed) + circuit.lead()
    (at_source, at_fire) = (others.sources[circuit.source], others.fires[flight.fire])
    run = circuit.longest_run(first_drop, flight.lands - homebound, at_source, at_fire)
    if run.count == 0 { continue }

    // The stops already flown may stretch its stay at a place, so the whole flight has to fit.
    rerouted = Flight { ..flight, stops: flown + run.stops(), lands: run.last_drop() + homebound }
    if rerouted.drop_times().size > best.drop_times().size and others.has_room_for(rerouted) {
      best = rerouted
    }
  }

  best
}

// The stops before the first fill that can't be finished. If the aircraft is already on its way
// there, they end with the point where it turns.
fn stops_until_free(scenario: Scenario, flight: Flight, now: Minute) -> List<Stop> {
  index = flight.next_fill(now) else panic("only a flight that still needs water is diverted")
  var stops = copy flight.stops[..index]
  (from, left) = departure(scenario, flight, stops)
  if left >= now { return stops }

  fill = flight.stops[index]
  water = flight.position_of(fill, scenario)
  here = if now >= fill.arrives {
    water
  } else {
    from.part_way_to(water, F64(now - left) / F64(fill.arrives - left))
  }

  // Rounding can put that point just past what the aircraft has had time to fly.
  speed = scenario.aircraft[flight.aircraft].speed
  turns = max(now, left + flying_minutes(from.meters_to(here), speed))
  stops.push(Stop { task: :turn(here), arrives: turns, leaves: turns })
  stops
}

// Where and when the aircraft sets off after these stops.
fn departure(scenario: Scenario, flight: Flight, stops: [Stop]) -> (Position, Minute) {
  last = stops.last() else return (scenario.bases[flight.from_base].position, flight.takes_off)
  (flight.position_of(last, scenario), last.leaves)
}
