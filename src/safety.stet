// The check that every saved plan has to pass. It reads only the timetables and the scenario, and
// shares none of the planner's scheduling, so a slip there can't hide itself here.
import ./clock { Span }
import ./flight { Flight, Place, Stop, drop_minutes }
import ./geography { Position, flying_minutes }
import ./rules { crowd_at, is_never_over }
import ./scenario { Aircraft, Scenario }

// Each aircraft's flights have to be listed in the order that it flies them.
pub fn is_safe(scenario: Scenario, flights: [Flight]) -> Bool {
  claim result == rules.is_safe_plan(scenario, flights)

  flights.all(flight => is_safe_alone(scenario, flight))
    and follow_on(scenario, flights)
    and are_within_limits(scenario, flights)
}

fn is_safe_alone(scenario: Scenario, flight: Flight) -> Bool {
  claim result == (rules.is_flyable(scenario, flight) and rules.uses_fit_water(scenario, flight))

  aircraft = scenario.aircraft[flight.aircraft]
  keeps_reserve(scenario, aircraft, flight)
    and scenario.bases[flight.to_base].suits.has(aircraft.kind)
    and flight.stops.all(stop => is_sound_stop(scenario, aircraft, stop))
    and fills_before_each_drop(flight.stops)
    and has_time_for_each_leg(scenario, aircraft, flight)
}

fn keeps_reserve(scenario: Scenario, aircraft: Aircraft, flight: Flight) -> Bool {
  reserve_ends = flight.lands + scenario.reserve_minutes
  flight.takes_off >= max(scenario.sunrise, aircraft.duty_starts)
    and reserve_ends <= flight.takes_off + aircraft.endurance_minutes
    and reserve_ends <= aircraft.duty_ends
    and reserve_ends <= scenario.sunset
}

fn is_sound_stop(scenario: Scenario, aircraft: Aircraft, stop: Stop) -> Bool {
  minutes = stop.leaves - stop.arrives
  match stop.task {
    :fill(index) => {
      source = scenario.sources[index]
      is_open = source.closed_at is not some(closed_at) or stop.leaves <= closed_at
      is_open and source.suits.has(aircraft.kind) and minutes >= aircraft.fill_minutes
    }
    :drop(_) => minutes >= drop_minutes
    :turn(_) => minutes >= 0
  }
}

fn fills_before_each_drop(stops: [Stop]) -> Bool {
  claim result == every i, stop in stops {
    stop.task is not :drop(_) or rules.is_loaded_after(stops[..i])
  }

  var is_loaded = false
  for stop in stops {
    if stop.task is :drop(_) and not is_loaded { return false }
    if stop.task is not :turn(_) { is_loaded = stop.task is :fill(_) }
  }

  true
}

fn has_time_for_each_leg(scenario: Scenario, aircraft: Aircraft, flight: Flight) -> Bool {
  proved require scenario.aircraft.get(flight.aircraft) == aircraft
  claim result
    == ((every i in 0..flight.stops.size { rules.can_reach_stop(scenario, flight, i) })
      and scenario.bases.get(flight.to_base) is some(base)
      and rules.can_reach(scenario, flight, flight.stops.size, base.position, flight.lands))

  var here = scenario.bases[flight.from_base].position, leaves = flight.takes_off
  for done, stop in flight.stops {
    invariant rules.position_after(scenario, flight, done) == here
    invariant rules.time_after(flight, done) == leaves
    invariant every i in 0..done { rules.can_reach_stop(scenario, flight, i) }

    next = stop.position(scenario)
    if not can_fly(aircraft, here, next, stop.arrives - leaves) { return false }
    (here, leaves) = (next, stop.leaves)
  }

  can_fly(aircraft, here, scenario.bases[flight.to_base].position, flight.lands - leaves)
}

fn can_fly(aircraft: Aircraft, from: Position, to: Position, minutes: Int) -> Bool {
  claim result == geography.can_fly(aircraft.speed, from, to, minutes)

  minutes >= flying_minutes(from.meters_to(to), aircraft.speed)
}

// Each flight leaves from where its aircraft last landed, after there was time to refuel.
fn follow_on(scenario: Scenario, flights: [Flight]) -> Bool {
  claim result
    == (rules.leave_from_last_landing(scenario, flights)
      and rules.is_refueled_between(scenario, flights))

  every i, flight in flights {
    aircraft = scenario.aircraft[flight.aircraft]
    earlier = flights[..i]
    last = earlier.last_where(other => other.aircraft == flight.aircraft)
    flight.from_base == (last?.to_base else aircraft.base) and earlier.all(other => {
      other.aircraft != flight.aircraft or other.lands + aircraft.refuel_minutes <= flight.takes_off
    })
  }
}

fn are_within_limits(scenario: Scenario, flights: [Flight]) -> Bool {
  claim result == rules.keeps_limits(scenario, flights)

  sources_are = every i, source in scenario.sources {
    is_within_limit(flights, :source(i), source.limit)
  }

  fires_are = every i, fire in scenario.fires { is_within_limit(flights, :fire(i), fire.limit) }
  sources_are and fires_are
}

// A crowd only grows when someone arrives, so those are the only minutes to count.
fn is_within_limit(flights: [Flight], place: Place, limit: Size) -> Bool {
  claim result == is_never_over(flights, place, limit)

  spans = flights.map(flight => flight.span_at(place))
  holds = spans.all(span => span.is_empty() or spans.count(other => other.has(span.from)) <= limit)
  prove if holds { is_never_over(flights, place, limit) } by {
    prove every minute: Int { crowd_at(flights, place, minute) <= limit } by {
      arrivals_are_enough(spans, limit, minute)
    }
  }

  prove if is_never_over(flights, place, limit) { holds } by {
    prove every span in spans { crowd_at(flights, place, span.from) <= limit }
  }

  holds
}

spec fn crowd(spans: [Span], minute: Int) -> Int {
  spans.count(span => span.from <= minute < span.until)
}

// Step back from any minute to the last one in which someone arrived. The crowd was no smaller
// then.
proof fn arrivals_are_enough(spans: [Span], limit: Size, minute: Int) {
  require every span in spans { span.until <= span.from or crowd(spans, span.from) <= limit }
  claim crowd(spans, minute) <= limit
  decreases max(minute + 1, 0)

  if minute >= 0 and not spans.any(span => span.from == minute and minute < span.until) {
    arrivals_are_enough(spans, limit, minute - 1)
  }
}
