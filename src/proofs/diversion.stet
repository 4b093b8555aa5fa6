// Why each way of diverting a flight is safe.
part of diversion

// The timetable could be flown, and the fills that are finished were at fit water.
pub spec fn can_divert(scenario: Scenario, flight: Flight, now: Int) -> Bool {
  rules.is_flyable(scenario, flight) and every stop in flight.stops {
    stop.leaves > now or rules.has_fit_water(scenario, flight.aircraft, stop)
  }
}

pub spec fn is_safe_diversion(
  scenario: Scenario,
  was: Flight,
  now: Minute,
  others: Traffic,
  new: Flight,
) -> Bool {
  is_safe_alone(scenario, was, now, new) and (others.can_take(new) or takes_no_more_room(new, was))
}

pub spec fn is_safe_alone(scenario: Scenario, was: Flight, now: Minute, new: Flight) -> Bool {
  rules.is_flyable(scenario, new)
    and rules.uses_fit_water(scenario, new)
    and new.carries_on(was, now)
}

pub spec fn takes_no_more_room(new: Flight, was: Flight) -> Bool {
  every stop in new.stops { stop.task is :turn(_) or was.stops.has(stop) }
}

// The stops before `index` need no more water, and the rest are unfinished.
spec fn is_cut_at(flight: Flight, now: Int, index: Int) -> Bool {
  index <= flight.stops.size and every i, stop in flight.stops {
    if i < index { stop.task is not :fill(_) or stop.leaves <= now } else { stop.leaves > now }
  }
}

// These stops can be made. They have all that's finished, and add to that nothing but a turn.
spec fn is_free_after(scenario: Scenario, flight: Flight, now: Int, stops: List<Stop>) -> Bool {
  start = Flight { ..flight, stops }
  (every i in 0..stops.size { rules.can_make_stop(scenario, start, i) })
    and rules.uses_fit_water(scenario, start)
    and rules.time_after(start, stops.size) >= now
    and (every i, stop in flight.stops { stop.leaves > now or stops.get(i) == stop })
    and every i, stop in stops {
      stop.leaves > now
        or flight.stops.get(i) == stop
        or (stop.task is :turn(_) and stop.leaves == now)
    }
}

// Going home is safe, and leaves the aircraft free to fly more circuits first.
spec fn can_carry_on(
  scenario: Scenario,
  flight: Flight,
  now: Minute,
  others: Traffic,
  home: Flight,
) -> Bool {
  can_divert(scenario, flight, now)
    and is_free_after(scenario, flight, now, home.stops)
    and is_safe_diversion(scenario, flight, now, others, home)
}

// It's the same flight as far as its takeoff and its base go, and lands no later.
spec fn has_same_ends(new: Flight, was: Flight) -> Bool {
  new == Flight { ..was, stops: new.stops, lands: new.lands } and new.lands <= was.lands
}

proof fn going_home_is_safe(scenario: Scenario, flight: Flight, now: Minute, home: Flight) {
  require rules.is_flyable(scenario, flight) and has_same_ends(home, flight)
  require is_free_after(scenario, flight, now, home.stops)
  require scenario.bases.get(flight.to_base) is some(base)
    and rules.can_reach(
      scenario,
      Flight { ..flight, stops: home.stops },
      home.stops.size,
      base.position,
      home.lands,
    )
  claim is_safe_alone(scenario, flight, now, home)

  rules.same_start(scenario, Flight { ..flight, stops: home.stops }, home, home.stops.size)
}

proof fn rerouting_is_safe(
  scenario: Scenario,
  flight: Flight,
  now: Minute,
  others: Traffic,
  flown: List<Stop>,
  run: Run,
  new: Flight,
) {
  require rules.is_flyable(scenario, flight) and has_same_ends(new, flight) and others.can_take(new)
  require is_free_after(scenario, flight, now, flown) and flown.is_prefix_of(new.stops)
  require run.count > 0 and run.has_stops(flight.fire, new.stops[flown.size..])
  require scenario.aircraft.get(flight.aircraft) is some(aircraft)
    and scenario.fires.get(flight.fire) is some(fire)
    and scenario.bases.get(flight.to_base) is some(base)
    and scenario.sources.get(run.circuit.source) is some(source)
    and run.circuit.suits(scenario, aircraft, fire)
    and rules.can_reach(
      scenario,
      Flight { ..flight, stops: flown },
      flown.size,
      source.position,
      run.starts(),
    )
    and geography.can_fly(aircraft.speed, fire.position, base.position, new.lands - run.ends())
  claim is_safe_diversion(scenario, flight, now, others, new)

  rules.same_start(scenario, Flight { ..flight, stops: flown }, new, flown.size)
  circuit.run_can_be_flown(scenario, new, flown.size, run)
  prove rules.is_flyable(scenario, new)
  prove every i in flown.size..new.stops.size {
    new.stops[i].leaves > now and rules.has_fit_water(scenario, new.aircraft, new.stops[i])
  }
}

proof fn flying_dry_is_safe(
  scenario: Scenario,
  flight: Flight,
  now: Minute,
  first: Size,
  dry: Flight,
) {
  require can_divert(scenario, flight, now)
    and is_cut_at(flight, now, first)
    and now <= flight.lands
  require has_same_ends(dry, flight)
    and dry.lands == flight.lands
    and dry.stops.size == flight.stops.size
  require every i, stop in dry.stops {
    was = flight.stops[i]
    if i < first {
      stop == was
    } else {
      stop.arrives == was.arrives
        and stop.leaves == was.leaves
        and stop.task is :turn(at)
        and rules.where_is(scenario, was.task) == at
    }
  }

  claim is_safe_alone(scenario, flight, now, dry) and takes_no_more_room(dry, flight)

  prove every i in 0..dry.stops.size + 1 {
    rules.position_after(scenario, dry, i) == rules.position_after(scenario, flight, i)
      and rules.time_after(dry, i) == rules.time_after(flight, i)
  }
}

// Putting a diversion in place of its flight breaks no rule for any other.
pub proof fn plan_stays_workable(
  scenario: Scenario,
  flights: [Flight],
  index: Int,
  now: Minute,
  others: Traffic,
  new: Flight,
) {
  require 0 <= index < flights.size and rules.is_workable(scenario, flights)
  require others.tracks(scenario, flights.without(index))
  require is_safe_diversion(scenario, flights[index], now, others, new)
  claim rules.is_workable(scenario, flights.with_item_at(index, new))

  spec after = flights.with_item_at(index, new)

  prove every place: Place {
    every minute: Int {
      rest = rules.crowd_at(flights.without(index), place, minute)
      rules.crowd_at(flights, place, minute)
          == rest + Int(rules.is_assigned(flights[index], place, minute))
        and rules.crowd_at(after, place, minute)
          == rest + Int(rules.is_assigned(new, place, minute))
    }
  }

  if takes_no_more_room(new, flights[index]) {
    prove every place: Place {
      every minute: Int {
        not rules.is_assigned(new, place, minute)
          or rules.is_assigned(flights[index], place, minute)
      }
    }
  }
}
