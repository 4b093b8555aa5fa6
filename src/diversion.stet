// What an aircraft in the air does when its source closes. It drops any water that it has, and then
// carries on from another source, or else goes to its base.
//
// It always lands at the base that was planned, and no later. So it keeps its reserve and its turn
// to refuel, and its next flight is still possible.
part proofs/diversion

import ./circuit { Run }
import ./clock { Minute }
import ./flight { Flight, Place, Stop }
import ./geography { Position, flying_minutes }
import ./rules
import ./scenario { Scenario }
import ./traffic { Traffic }

// `others` is the traffic of every other claimed flight.
pub fn divert(scenario: Scenario, flight: Flight, now: Minute, others: Traffic) -> Flight {
  claim if can_divert(scenario, flight, now) {
    is_safe_diversion(scenario, flight, now, others, result)
  }

  aircraft = scenario.aircraft[flight.aircraft]
  flown = stops_until_free(scenario, flight, now)
  (here, leaves) = departure(scenario, flight, flown)
  base = scenario.bases[flight.to_base].position
  fire = scenario.fires[flight.fire]
  homebound = flying_minutes(fire.position.meters_to(base), aircraft.speed)

  direct = flying_minutes(here.meters_to(base), aircraft.speed)
  if leaves + direct > flight.lands { return fly_dry(scenario, flight, now) }

  var best = Flight { ..flight, stops: flown, lands: leaves + direct }
  prove if can_divert(scenario, flight, now) {
    is_safe_diversion(scenario, flight, now, others, best)
  } by {
    going_home_is_safe(scenario, flight, now, others, best)
  }

  for circuit in circuit.choices(scenario, aircraft, fire) {
    water = scenario.sources[circuit.source].position
    soonest = leaves + flying_minutes(here.meters_to(water), aircraft.speed) + circuit.lead()
    first_drop = max(soonest, fire.starts)
    (at_source, at_fire) = (others.sources[circuit.source], others.fires[flight.fire])
    run = circuit.longest_run(first_drop, flight.lands - homebound, at_source, at_fire)
    if run.count == 0 { continue }

    // The stops already flown may stretch its stay at a place, so the whole flight has to fit.
    rerouted = Flight {
      ..flight,
      stops: flown + run.stops(flight.fire),
      lands: run.last_drop() + homebound,
    }

    if rerouted.drop_times().size > best.drop_times().size and others.has_room_for(rerouted) {
      prove if can_divert(scenario, flight, now) {
        is_safe_diversion(scenario, flight, now, others, rerouted)
      } by {
        rerouting_is_safe(scenario, flight, now, others, flown, run, rerouted)
      }

      best = rerouted
    }
  }

  best
}

// Follows the planned route with no more water. The way straight to the base is never longer than
// that, but no proof knows it of distances in floats, and a closure mustn't depend on it.
fn fly_dry(scenario: Scenario, flight: Flight, now: Minute) -> Flight {
  claim if can_divert(scenario, flight, now) {
    is_safe_alone(scenario, flight, now, result) and takes_no_more_room(result, flight)
  }

  first = flight.next_fill(now) else panic("only a flight that still needs water is diverted")
  stops = List.filled_by(flight.stops.size, index => {
    stop = flight.stops[index]
    if index < first { stop } else { Stop { ..stop, task: :turn(stop.position(scenario)) } }
  })

  dry = Flight { ..flight, stops }
  prove if can_divert(scenario, flight, now) {
    is_safe_alone(scenario, flight, now, dry) and takes_no_more_room(dry, flight)
  } by {
    flying_dry_is_safe(scenario, flight, now, first, dry)
  }

  dry
}

// The stops before the first fill that can't be finished. If the aircraft is already on its way
// there, they end with the point where it turns.
fn stops_until_free(scenario: Scenario, flight: Flight, now: Minute) -> List<Stop> {
  claim if can_divert(scenario, flight, now) { is_free_after(scenario, flight, now, result) }

  index = flight.next_fill(now) else panic("only a flight that still needs water is diverted")
  var stops = copy flight.stops[..index]
  (from, left) = departure(scenario, flight, stops)
  prove if can_divert(scenario, flight, now) { is_cut_at(flight, now, index) } by {
    rules.stops_are_in_order(scenario, flight)
  }

  prove if can_divert(scenario, flight, now) {
    every i in 0..index { rules.can_make_stop(scenario, Flight { ..flight, stops }, i) }
  } by {
    rules.same_start(scenario, flight, Flight { ..flight, stops }, index)
  }

  if left >= now { return stops }

  fill = flight.stops[index]
  water = fill.position(scenario)
  here = if now >= fill.arrives {
    water
  } else {
    from.part_way_to(water, F64(now - left) / F64(fill.arrives - left))
  }

  // Rounding can put that point just past what the aircraft has had time to fly.
  speed = scenario.aircraft[flight.aircraft].speed
  turns = max(now, left + flying_minutes(from.meters_to(here), speed))
  stops.push(Stop { task: :turn(here), arrives: turns, leaves: turns })
  prove if can_divert(scenario, flight, now) {
    every i in 0..index + 1 { rules.can_make_stop(scenario, Flight { ..flight, stops }, i) }
  } by {
    rules.same_start(scenario, flight, Flight { ..flight, stops }, index)
  }

  stops
}

// Where and when the aircraft sets off after these stops.
fn departure(scenario: Scenario, flight: Flight, stops: [Stop]) -> (Position, Minute) {
  claim rules.position_after(scenario, Flight { ..flight, stops }, stops.size) == result.0
  claim rules.time_after(Flight { ..flight, stops }, stops.size) == result.1

  last = stops.last() else return (scenario.bases[flight.from_base].position, flight.takes_off)
  (last.position(scenario), last.leaves)
}
