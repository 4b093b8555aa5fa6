// One aircraft's loop between a source and a fire: fill, fly, drop and fly back.
part proofs/circuit

import ./clock { Span }
import ./flight { Flight, Stop, drop_minutes }
import ./geography { can_fly, flying_minutes }
import ./rules
import ./scenario { Aircraft, Fire, Minutes, Scenario }
import ./traffic { Airspace }

// `leg` is the flying time between the source and the fire.
pub data Circuit { source: Size, fill: Minutes, leg: Size }

// Its water is open and suits the aircraft, which has time to fill, and to fly the leg both ways.
pub spec fn Circuit.suits(self, scenario: Scenario, aircraft: Aircraft, fire: Fire) -> Bool {
  source = scenario.sources.get(@source) else return false
  source.closed_at is none
    and source.suits.has(aircraft.kind)
    and @fill == aircraft.fill_minutes
    and can_fly(aircraft.speed, source.position, fire.position, @leg)
    and can_fly(aircraft.speed, fire.position, source.position, @leg)
}

// Returns the circuits that this aircraft could fly at this fire, shortest first.
pub fn choices(scenario: Scenario, aircraft: Aircraft, fire: Fire) -> List<Circuit> {
  claim every circuit in result { circuit.suits(scenario, aircraft, fire) }

  var circuits = List<Circuit>()
  for index, source in scenario.sources {
    if source.closed_at is none and source.suits.has(aircraft.kind) {
      leg = flying_minutes(source.position.meters_to(fire.position), aircraft.speed)

      // The one flying time serves for both ways.
      proof geography.is_as_far_back(source.position, fire.position)
      circuits.push(Circuit { source: index, fill: aircraft.fill_minutes, leg })
    }
  }

  circuits.sort_by(circuit => circuit.leg)
  circuits
}

// The minutes from reaching the water to having dropped it.
pub fn Circuit.lead(self) -> Int { @fill + @leg + drop_minutes }

// The minutes from one drop to the next.
pub fn Circuit.period(self) -> Int { @lead() + @leg }

// A circuit that's flown `count` times without a pause.
pub data Run { circuit: Circuit, first_drop: Int, count: Size }

// The minutes in which it reaches the water and makes its last drop.
pub spec fn Run.starts(self) -> Int { @first_drop - 1 - @circuit.leg - @circuit.fill }

pub spec fn Run.ends(self) -> Int {
  opaque

  claim @count == 0 or result >= @first_drop

  @first_drop + (@count - 1) * (@circuit.fill + 2 * @circuit.leg + 1)
}

pub spec fn Run.has_room(self, source: Airspace, fire: Airspace) -> Bool {
  source.is_clear(@starts(), @ends() - 1 - @circuit.leg) and fire.is_clear(@first_drop - 1, @ends())
}

// These are its stops: a fill and a drop for each circuit, with a leg between any two.
pub spec fn Run.has_stops(self, fire: Size, stops: [Stop]) -> Bool {
  stops.size == 2 * @count
    and (stops.last() is not some(last) or last.leaves == @ends())
    and every i, stop in stops {
      stop.arrives == (if i == 0 { @starts() } else { stops[i - 1].leaves + @circuit.leg })
        and if i % 2 == 0 { @is_fill(stop) } else { @is_drop(fire, stop) }
    }
}

spec fn Run.is_fill(self, stop: Stop) -> Bool {
  stop.task == :fill(@circuit.source)
    and stop.leaves == stop.arrives + @circuit.fill
    and @starts() <= stop.arrives
    and stop.leaves <= @ends() - 1 - @circuit.leg
}

spec fn Run.is_drop(self, fire: Size, stop: Stop) -> Bool {
  stop.task == :drop(fire)
    and stop.leaves == stop.arrives + 1
    and @first_drop <= stop.leaves <= @ends()
}

// Returns as many circuits as end by `deadline` and before either place is full, which may be 0.
pub fn Circuit.longest_run(
  self,
  first_drop: Int,
  deadline: Int,
  source: Airspace,
  fire: Airspace,
) -> Run {
  claim result.circuit == self and result.first_drop == first_drop
  claim if result.count > 0 { result.ends() <= deadline and result.has_room(source, fire) }

  source_allows = source.next_full(first_drop - @lead()) + @leg + drop_minutes
  fire_allows = fire.next_full(first_drop - drop_minutes)
  last = min(deadline, min(source_allows, fire_allows))
  Run { circuit: self, first_drop, count: drops_between(first_drop, last, @period()) }
}

fn drops_between(first: Int, last: Int, period: Int) -> Size {
  require period > 0
  claim if result > 0 { first + (result - 1) * period <= last }
  claim first + result * period > last

  if last < first { 0 } else { (last - first) / period + 1 }
}

pub fn Run.drop_time(self, index: Int) -> Int { @first_drop + index * @circuit.period() }

pub fn Run.last_drop(self) -> Int {
  claim result == @ends()

  @drop_time(@count - 1)
}

pub fn Run.span_at_source(self) -> Span {
  Span { from: @first_drop - @circuit.lead(), until: @last_drop() - drop_minutes - @circuit.leg }
}

pub fn Run.span_at_fire(self) -> Span {
  Span { from: @first_drop - drop_minutes, until: @last_drop() }
}

pub fn Run.stops(self, fire: Size) -> List<Stop> {
  claim @has_stops(fire, result)

  var stops = List<Stop>()
  for index in 0..@count {
    invariant stops.size == 2 * index
    invariant stops.last() is not some(last)
      or last.leaves == @first_drop + (index - 1) * (@circuit.fill + 2 * @circuit.leg + 1)

    drop = @drop_time(index)
    prove @first_drop <= drop <= @ends()
    at_water = drop - @circuit.lead()
    stops.push(Stop {
      task: :fill(@circuit.source),
      arrives: at_water,
      leaves: at_water + @circuit.fill,
    })

    stops.push(Stop { task: :drop(fire), arrives: drop - drop_minutes, leaves: drop })
  }

  stops
}
