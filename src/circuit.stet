// One aircraft's loop between a source and a fire: fill, fly, drop and fly back.
import ./clock { Span }
import ./flight { Stop, drop_minutes }
import ./geography { flying_minutes }
import ./scenario { Aircraft, Fire, Minutes, Scenario }
import ./traffic { Airspace }

// `leg` is the flying time between the source and the fire.
pub data Circuit { source: Size, fill: Minutes, leg: Size }

// Returns the circuits that this aircraft could fly at this fire, shortest first.
pub fn choices(scenario: Scenario, aircraft: Aircraft, fire: Fire) -> List<Circuit> {
  claim every circuit in result {
    scenario.sources.get(circuit.source) is some(source)
      and source.closed_at is none
      and source.suits.has(aircraft.kind)
  }

  var circuits = List<Circuit>()
  for index, source in scenario.sources {
    if source.closed_at is none and source.suits.has(aircraft.kind) {
      leg = flying_minutes(source.position.meters_to(fire.position), aircraft.speed)
      circuits.push(Circuit { source: index, fill: aircraft.fill_minutes, leg })
    }
  }

  circuits.sort_by(circuit => circuit.leg)
  circuits
}

// The minutes from reaching the water to having dropped it.
pub fn Circuit.lead(self) -> Int { @fill + @leg + drop_minutes }

// The minutes from one drop to the next.
pub fn Circuit.period(self) -> Int { @lead() + @leg }

// A circuit that's flown `count` times without a pause.
pub data Run { circuit: Circuit, first_drop: Int, count: Size }

// Returns as many circuits as end by `deadline` and before either place is full, which may be 0.
pub fn Circuit.longest_run(
  self,
  first_drop: Int,
  deadline: Int,
  source: Airspace,
  fire: Airspace,
) -> Run {
  claim if result.count > 0 { result.last_drop() <= deadline }

  source_allows = source.next_full(first_drop - @lead()) + @leg + drop_minutes
  fire_allows = fire.next_full(first_drop - drop_minutes)
  last = min(deadline, min(source_allows, fire_allows))
  Run { circuit: self, first_drop, count: drops_between(first_drop, last, @period()) }
}

fn drops_between(first: Int, last: Int, period: Int) -> Size {
  require period > 0
  claim if result > 0 { first + (result - 1) * period <= last }
  claim first + result * period > last

  if last < first { 0 } else { (last - first) / period + 1 }
}

pub fn Run.drop_time(self, index: Int) -> Int { @first_drop + index * @circuit.period() }

pub fn Run.last_drop(self) -> Int { @drop_time(@count - 1) }

pub fn Run.span_at_source(self) -> Span {
  Span { from: @first_drop - @circuit.lead(), until: @last_drop() - drop_minutes - @circuit.leg }
}

pub fn Run.span_at_fire(self) -> Span {
  Span { from: @first_drop - drop_minutes, until: @last_drop() }
}

pub fn Run.stops(self) -> List<Stop> {
  var stops = List<Stop>()
  for index in 0..@count {
    drop = @drop_time(index)
    at_water = drop - @circuit.lead()
    stops.push(Stop {
      task: :fill(@circuit.source),
      arrives: at_water,
      leaves: at_water + @circuit.fill,
    })

    stops.push(Stop { task: :drop, arrives: drop - drop_minutes, leaves: drop })
  }

  stops
}
