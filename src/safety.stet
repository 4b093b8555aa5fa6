// The check that every saved plan has to pass. It reads only the timetables and the scenario, and
// shares none of the planner's scheduling, so a slip there can't hide itself here.
import ./flight { Flight, Place, Stop, drop_minutes }
import ./geography { Position, flying_minutes }
import ./scenario { Aircraft, Scenario }

// Each aircraft's flights have to be listed in the order that it flies them.
pub fn is_safe(scenario: Scenario, flights: [Flight]) -> Bool {
  flights.all(flight => is_safe_alone(scenario, flight))
    and follow_on(scenario, flights)
    and are_within_limits(scenario, flights)
}

fn is_safe_alone(scenario: Scenario, flight: Flight) -> Bool {
  aircraft = scenario.aircraft[flight.aircraft]
  keeps_reserve(scenario, aircraft, flight)
    and scenario.bases[flight.to_base].suits.has(aircraft.kind)
    and flight.stops.all(stop => is_sound_stop(scenario, aircraft, stop))
    and fills_before_each_drop(flight.stops)
    and has_time_for_each_leg(scenario, aircraft, flight)
}

fn keeps_reserve(scenario: Scenario, aircraft: Aircraft, flight: Flight) -> Bool {
  reserve_ends = flight.lands + scenario.reserve_minutes
  flight.takes_off >= max(scenario.sunrise, aircraft.duty_starts)
    and reserve_ends <= flight.takes_off + aircraft.endurance_minutes
    and reserve_ends <= aircraft.duty_ends
    and reserve_ends <= scenario.sunset
}

fn is_sound_stop(scenario: Scenario, aircraft: Aircraft, stop: Stop) -> Bool {
  minutes = stop.leaves - stop.arrives
  match stop.task {
    :fill(index) => {
      source = scenario.sources[index]
      is_open = source.closed_at is not some(closed_at) or stop.leaves <= closed_at
      is_open and source.suits.has(aircraft.kind) and minutes >= aircraft.fill_minutes
    }
    :drop => minutes >= drop_minutes
    :turn(_) => minutes >= 0
  }
}

fn fills_before_each_drop(stops: [Stop]) -> Bool {
  every i, stop in stops {
    stop.task is not :drop or (i > 0 and stops[i - 1].task is :fill(_))
  }
}

fn has_time_for_each_leg(scenario: Scenario, aircraft: Aircraft, flight: Flight) -> Bool {
  var here = scenario.bases[flight.from_base].position, leaves = flight.takes_off
  for stop in flight.stops {
    next = flight.position_of(stop, scenario)
    if not can_fly(aircraft, here, next, stop.arrives - leaves) { return false }
    (here, leaves) = (next, stop.leaves)
  }

  can_fly(aircraft, here, scenario.bases[flight.to_base].position, flight.lands - leaves)
}

fn can_fly(aircraft: Aircraft, from: Position, to: Position, minutes: Int) -> Bool {
  minutes >= flying_minutes(from.meters_to(to), aircraft.speed)
}

// Each flight leaves from where its aircraft last landed, after there was time to refuel.
fn follow_on(scenario: Scenario, flights: [Flight]) -> Bool {
  every i, flight in flights {
    aircraft = scenario.aircraft[flight.aircraft]
    earlier = flights[..i]
    last = earlier.last_where(other => other.aircraft == flight.aircraft)
    flight.from_base == (last?.to_base else aircraft.base) and earlier.all(other => {
      other.aircraft != flight.aircraft or other.lands + aircraft.refuel_minutes <= flight.takes_off
    })
  }
}

fn are_within_limits(scenario: Scenario, flights: [Flight]) -> Bool {
  sources_are = every i, source in scenario.sources {
    is_within_limit(flights, :source(i), source.limit)
  }

  fires_are = every i, fire in scenario.fires { is_within_limit(flights, :fire(i), fire.limit) }
  sources_are and fires_are
}

// A crowd only grows when someone arrives, so those are the only minutes to count.
fn is_within_limit(flights: [Flight], place: Place, limit: Size) -> Bool {
  spans = flights.map(flight => flight.span_at(place))
  spans.all(span => span.is_empty() or spans.count(other => other.has(span.from)) <= limit)
}
