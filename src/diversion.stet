// What an aircraft in the air does when its source closes, its fire is put out or it's redirected.
//
// It always lands at the base that was planned, and no later. So it keeps its reserve and its turn
// to refuel, and its next flight is still possible.
part proofs/diversion

import ./circuit { Run }
import ./clock { Minute }
import ./flight { Flight, Place, Stop, drop_minutes }
import ./geography { Position, flying_minutes }
import ./rules
import ./scenario { Scenario }
import ./traffic { Traffic }

// Its source has closed. It drops any water that it has, and then carries on from another source,
// or else goes to its base. `others` is the traffic of every other claimed flight.
pub fn divert(scenario: Scenario, flight: Flight, now: Minute, others: Traffic) -> Flight {
  claim if can_divert(scenario, flight, now) {
    is_safe_diversion(scenario, flight, now, others, result)
  }

  claim result.fire == flight.fire

  kept = flight.next_fill(now) else panic("only a flight that still needs water is diverted")
  prove if can_divert(scenario, flight, now) { is_cut_at(flight, now, kept) } by {
    rules.stops_are_in_order(scenario, flight)
  }

  flown = stops_until_free(scenario, flight, now, kept)
  home = go_home(scenario, flight, proof_only(now), flown)
    else return fly_dry(scenario, flight, now, kept)
  carry_on(scenario, flight, now, others, home)
}

// Its fire is out. It goes straight to its base, with any water that it has.
pub fn send_home(scenario: Scenario, flight: Flight, now: Minute) -> Flight {
  require now <= flight.lands
  claim if can_divert(scenario, flight, now) {
    is_safe_alone(scenario, flight, now, result) and takes_no_more_room(result, flight)
  }

  claim result.fire == flight.fire
  claim every stop in result.stops { stop.leaves <= now or stop.task is :turn(_) }

  kept = flight.stops_done(now)
  prove if can_divert(scenario, flight, now) { is_cut_at(flight, now, kept) } by {
    rules.stops_are_in_order(scenario, flight)
  }

  flown = stops_until_free(scenario, flight, now, kept)
  go_home(scenario, flight, proof_only(now), flown) else fly_dry(scenario, flight, now, kept)
}

// It takes any water that it has straight to the new fire, and then carries on there. Returns none
// if it could make no drop.
pub fn redirect(
  scenario: Scenario,
  was: Flight,
  fire: Size,
  now: Minute,
  others: Traffic,
) -> Flight? {
  claim if result is some(new) { new.fire == fire and new.needs(:fire(fire), now) }
  claim if result is some(new) and can_divert(scenario, was, now) {
    is_safe_diversion(scenario, was, now, others, new)
  }

  flight = Flight { ..was, fire }
  kept = flight.stops_done(now)
  prove if can_divert(scenario, was, now) {
    can_divert(scenario, flight, now) and is_cut_at(flight, now, kept)
  } by {
    rules.stops_are_in_order(scenario, was)
    rules.same_start(scenario, was, flight, was.stops.size)
  }

  var stops = stops_until_free(scenario, flight, now, kept)
  if stops.last_where(stop => stop.task is not :turn(_))?.task is some(:fill(_)) {
    (here, leaves) = departure(scenario, flight, stops)
    distance = here.meters_to(scenario.fires[fire].position)
    arrives = leaves + flying_minutes(distance, scenario.aircraft[flight.aircraft].speed)
    if arrives + drop_minutes >= scenario.fires[fire].ends { return none }
    spec flown = stops
    stops.push(Stop { task: :drop(fire), arrives, leaves: arrives + drop_minutes })
    prove if can_divert(scenario, flight, now) { is_free_after(scenario, flight, now, stops) } by {
      rules.same_start(
        scenario,
        Flight { ..flight, stops: flown },
        Flight { ..flight, stops },
        flown.size,
      )
    }
  }

  home = try go_home(scenario, flight, proof_only(now), stops)
  if not others.has_room_for(home) { return none }
  redirected = carry_on(scenario, flight, now, others, home)
  if redirected.needs(:fire(fire), now) { redirected } else { none }
}

// Flies to the base after these stops, or returns none if it would land later than planned.
fn go_home(
  scenario: Scenario,
  flight: Flight,
  now: ProofOnly<Minute>,
  take stops: List<Stop>,
) -> Flight? {
  claim if result is some(home) { home.stops == old stops and home.fire == flight.fire }
  claim if result is some(home)
      and can_divert(scenario, flight, now)
      and is_free_after(scenario, flight, now, old stops) {
    is_safe_alone(scenario, flight, now, home)
  }

  (here, leaves) = departure(scenario, flight, stops)
  base = scenario.bases[flight.to_base].position
  lands = leaves + flying_minutes(here.meters_to(base), scenario.aircraft[flight.aircraft].speed)
  if lands > flight.lands { return none }
  home = Flight { ..flight, stops, lands }
  prove if can_divert(scenario, flight, now) and is_free_after(scenario, flight, now, home.stops) {
    is_safe_alone(scenario, flight, now, home)
  } by {
    going_home_is_safe(scenario, flight, now, home)
  }

  home
}

// Adds circuits to `home`, from the source that gives the most drops, if any has room.
fn carry_on(
  scenario: Scenario,
  flight: Flight,
  now: Minute,
  others: Traffic,
  home: Flight,
) -> Flight {
  claim result.fire == flight.fire or result == home
  claim if can_carry_on(scenario, flight, now, others, home) {
    is_safe_diversion(scenario, flight, now, others, result)
  }

  (aircraft, fire) = (scenario.aircraft[flight.aircraft], scenario.fires[flight.fire])
  flown = home.stops
  (here, leaves) = departure(scenario, flight, flown)
  base = scenario.bases[flight.to_base].position
  homebound = flying_minutes(fire.position.meters_to(base), aircraft.speed)
  deadline = min(flight.lands - homebound, fire.ends - 1)

  var best = home
  for circuit in circuit.choices(scenario, aircraft, fire) {
    water = scenario.sources[circuit.source].position
    soonest = leaves + flying_minutes(here.meters_to(water), aircraft.speed) + circuit.lead()
    first_drop = max(soonest, fire.starts)
    (at_source, at_fire) = (others.sources[circuit.source], others.fires[flight.fire])
    run = circuit.longest_run(first_drop, deadline, at_source, at_fire)
    if run.count == 0 { continue }

    // The stops already flown may stretch its stay at a place, so the whole flight has to fit.
    rerouted = Flight {
      ..flight,
      stops: flown + run.stops(flight.fire),
      lands: run.last_drop() + homebound,
    }

    if rerouted.drop_times().size > best.drop_times().size and others.has_room_for(rerouted) {
      prove if can_carry_on(scenario, flight, now, others, home) {
        is_safe_diversion(scenario, flight, now, others, rerouted)
      } by {
        rerouting_is_safe(scenario, flight, now, others, flown, run, rerouted)
      }

      best = rerouted
    }
  }

  best
}

// Follows the planned route with no fill or drop after the first `kept` stops. The way straight to
// the base is never longer than that, but no proof knows it of distances in floats, and a closure
// mustn't depend on it.
fn fly_dry(scenario: Scenario, flight: Flight, now: Minute, kept: Size) -> Flight {
  claim if can_divert(scenario, flight, now)
      and is_cut_at(flight, now, kept)
      and now <= flight.lands {
    is_safe_alone(scenario, flight, now, result) and takes_no_more_room(result, flight)
  }

  stops = List.filled_by(flight.stops.size, index => {
    stop = flight.stops[index]
    if index < kept { stop } else { Stop { ..stop, task: :turn(stop.position(scenario)) } }
  })

  dry = Flight { ..flight, stops }
  prove if can_divert(scenario, flight, now)
      and is_cut_at(flight, now, kept)
      and now <= flight.lands {
    is_safe_alone(scenario, flight, now, dry) and takes_no_more_room(dry, flight)
  } by {
    flying_dry_is_safe(scenario, flight, now, kept, dry)
  }

  dry
}

// The stops before the one at `index`. If the aircraft has already left the last of those, they end
// with the point where it turns.
fn stops_until_free(scenario: Scenario, flight: Flight, now: Minute, index: Size) -> List<Stop> {
  claim if can_divert(scenario, flight, now) and is_cut_at(flight, now, index) {
    is_free_after(scenario, flight, now, result)
  }

  claim every i, stop in result {
    stop.task is :turn(_) or (i < index and flight.stops.get(i) == stop)
  }

  var stops = copy flight.stops[..index]
  (from, left) = departure(scenario, flight, stops)
  prove if can_divert(scenario, flight, now) {
    every i in 0..index { rules.can_make_stop(scenario, Flight { ..flight, stops }, i) }
  }

  if left >= now { return stops }

  (to, arrives) = if flight.stops.get(index) is some(next) {
    (next.position(scenario), next.arrives)
  } else {
    (scenario.bases[flight.to_base].position, flight.lands)
  }

  here = if now >= arrives {
    to
  } else {
    from.part_way_to(to, F64(now - left) / F64(arrives - left))
  }

  // Rounding can put that point just past what the aircraft has had time to fly.
  speed = scenario.aircraft[flight.aircraft].speed
  turns = max(now, left + flying_minutes(from.meters_to(here), speed))
  stops.push(Stop { task: :turn(here), arrives: turns, leaves: turns })
  prove if can_divert(scenario, flight, now) {
    every i in 0..index + 1 { rules.can_make_stop(scenario, Flight { ..flight, stops }, i) }
  } by {
    // Until the turn, its stops are those of the flight as it was planned.
    rules.same_start(scenario, flight, Flight { ..flight, stops }, index)
  }

  stops
}

// Where and when the aircraft sets off after these stops.
fn departure(scenario: Scenario, flight: Flight, stops: [Stop]) -> (Position, Minute) {
  claim rules.position_after(scenario, Flight { ..flight, stops }, stops.size) == result.0
  claim rules.time_after(Flight { ..flight, stops }, stops.size) == result.1

  last = stops.last() else return (scenario.bases[flight.from_base].position, flight.takes_off)
  (last.position(scenario), last.leaves)
}
