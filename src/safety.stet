// The check that every saved plan has to pass. It reads only the timetables and the scenario, and
// shares none of the planner's scheduling, so a slip there can't hide itself here.
import ./clock { Span }
import ./flight { Flight, Place, Stop, drop_minutes }
import ./geography { Position, flying_minutes }
import ./scenario { Aircraft, Scenario }

spec fn lands_with_reserve(scenario: Scenario, flight: Flight) -> Bool {
  aircraft = scenario.aircraft.get(flight.aircraft) else return false
  fuel_left = aircraft.endurance_minutes - (flight.lands - flight.takes_off)
  fuel_left >= scenario.reserve_minutes
    and aircraft.duty_ends - flight.lands >= scenario.reserve_minutes
    and scenario.sunset - flight.lands >= scenario.reserve_minutes
    and flight.takes_off >= aircraft.duty_starts
    and flight.takes_off >= scenario.sunrise
}

spec fn uses_fit_water(scenario: Scenario, flight: Flight) -> Bool {
  aircraft = scenario.aircraft.get(flight.aircraft) else return false
  every stop in flight.stops {
    if stop.task is :fill(index) {
      scenario.sources.get(index) is some(source)
        and source.suits.has(aircraft.kind)
        and (source.closed_at is not some(closed_at) or stop.leaves <= closed_at)
    }
  }
}

spec fn is_refueled_between(scenario: Scenario, flights: [Flight]) -> Bool {
  every i, later in flights {
    every j in 0..i {
      if flights[j].aircraft == later.aircraft {
        scenario.aircraft.get(later.aircraft) is some(aircraft)
          and later.takes_off - flights[j].lands >= aircraft.refuel_minutes
      }
    }
  }
}

// It has arrived at the place by this minute, and has yet to leave it for the last time.
spec fn is_assigned(flight: Flight, place: Place, minute: Int) -> Bool {
  flight.stops.any(stop => flight.is_stop_at(stop, place) and stop.arrives <= minute)
    and flight.stops.any(stop => flight.is_stop_at(stop, place) and minute < stop.leaves)
}

spec fn is_never_over(flights: [Flight], place: Place, limit: Int) -> Bool {
  every minute: Int {
    flights.count(flight => is_assigned(flight, place, minute)) <= limit
  }
}

// Each aircraft's flights have to be listed in the order that it flies them.
pub fn is_safe(scenario: Scenario, flights: [Flight]) -> Bool {
  claim if result {
    every flight in flights { lands_with_reserve(scenario, flight) }
  }

  claim if result {
    every flight in flights { uses_fit_water(scenario, flight) }
  }

  claim if result { is_refueled_between(scenario, flights) }
  claim if result {
    every i, source in scenario.sources { is_never_over(flights, :source(i), source.limit) }
  }

  claim if result {
    every i, fire in scenario.fires { is_never_over(flights, :fire(i), fire.limit) }
  }

  flights.all(flight => is_safe_alone(scenario, flight))
    and follow_on(scenario, flights)
    and are_within_limits(scenario, flights)
}

fn is_safe_alone(scenario: Scenario, flight: Flight) -> Bool {
  aircraft = scenario.aircraft[flight.aircraft]
  keeps_reserve(scenario, aircraft, flight)
    and scenario.bases[flight.to_base].suits.has(aircraft.kind)
    and flight.stops.all(stop => is_sound_stop(scenario, aircraft, stop))
    and fills_before_each_drop(flight.stops)
    and has_time_for_each_leg(scenario, aircraft, flight)
}

fn keeps_reserve(scenario: Scenario, aircraft: Aircraft, flight: Flight) -> Bool {
  reserve_ends = flight.lands + scenario.reserve_minutes
  flight.takes_off >= max(scenario.sunrise, aircraft.duty_starts)
    and reserve_ends <= flight.takes_off + aircraft.endurance_minutes
    and reserve_ends <= aircraft.duty_ends
    and reserve_ends <= scenario.sunset
}

fn is_sound_stop(scenario: Scenario, aircraft: Aircraft, stop: Stop) -> Bool {
  minutes = stop.leaves - stop.arrives
  match stop.task {
    :fill(index) => {
      source = scenario.sources[index]
      is_open = source.closed_at is not some(closed_at) or stop.leaves <= closed_at
      is_open and source.suits.has(aircraft.kind) and minutes >= aircraft.fill_minutes
    }
    :drop => minutes >= drop_minutes
    :turn(_) => minutes >= 0
  }
}

fn fills_before_each_drop(stops: [Stop]) -> Bool {
  every i, stop in stops {
    stop.task is not :drop or (i > 0 and stops[i - 1].task is :fill(_))
  }
}

fn has_time_for_each_leg(scenario: Scenario, aircraft: Aircraft, flight: Flight) -> Bool {
  var here = scenario.bases[flight.from_base].position, leaves = flight.takes_off
  for stop in flight.stops {
    next = flight.position_of(stop, scenario)
    if not can_fly(aircraft, here, next, stop.arrives - leaves) { return false }
    (here, leaves) = (next, stop.leaves)
  }

  can_fly(aircraft, here, scenario.bases[flight.to_base].position, flight.lands - leaves)
}

fn can_fly(aircraft: Aircraft, from: Position, to: Position, minutes: Int) -> Bool {
  minutes >= flying_minutes(from.meters_to(to), aircraft.speed)
}

// Each flight leaves from where its aircraft last landed, after there was time to refuel.
fn follow_on(scenario: Scenario, flights: [Flight]) -> Bool {
  every i, flight in flights {
    aircraft = scenario.aircraft[flight.aircraft]
    earlier = flights[..i]
    last = earlier.last_where(other => other.aircraft == flight.aircraft)
    flight.from_base == (last?.to_base else aircraft.base) and earlier.all(other => {
      other.aircraft != flight.aircraft or other.lands + aircraft.refuel_minutes <= flight.takes_off
    })
  }
}

fn are_within_limits(scenario: Scenario, flights: [Flight]) -> Bool {
  sources_are = every i, source in scenario.sources {
    is_within_limit(flights, :source(i), source.limit)
  }

  fires_are = every i, fire in scenario.fires { is_within_limit(flights, :fire(i), fire.limit) }
  sources_are and fires_are
}

// A crowd only grows when someone arrives, so those are the only minutes to count.
fn is_within_limit(flights: [Flight], place: Place, limit: Size) -> Bool {
  claim if result { is_never_over(flights, place, limit) }

  spans = flights.map(flight => flight.span_at(place))
  holds = spans.all(span => span.is_empty() or spans.count(other => other.has(span.from)) <= limit)
  prove if holds { is_never_over(flights, place, limit) } by {
    prove every minute: Int {
      flights.count(flight => is_assigned(flight, place, minute)) <= limit
    } by {
      arrivals_are_enough(spans, limit, minute)
    }
  }

  holds
}

spec fn crowd(spans: [Span], minute: Int) -> Int {
  spans.count(span => span.from <= minute < span.until)
}

// Step back from any minute to the last one in which someone arrived. The crowd was no smaller
// then.
proof fn arrivals_are_enough(spans: [Span], limit: Size, minute: Int) {
  require every span in spans { span.until <= span.from or crowd(spans, span.from) <= limit }
  claim crowd(spans, minute) <= limit
  decreases max(minute + 1, 0)

  if minute >= 0 and not spans.any(span => span.from == minute and minute < span.until) {
    arrivals_are_enough(spans, limit, minute - 1)
  }
}
