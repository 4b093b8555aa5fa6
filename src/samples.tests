// A small scenario with round numbers, for the tests of other modules. Everything is on one line of
// longitude, and a place that's `n` minutes north is that long a flight from the base.
import ./clock { Span }
import ./flight { Flight }
import ./gaps
import ./geography { Position }
import ./scenario { Aircraft, Base, Fire, Scenario, Source }

// At 300 km/h, a minute is a little more than this many degrees.
pub fn north(minutes: Int) -> Position { Position(39.0 + F64(minutes) * 0.0449, -8.0) }

pub fn amphibian(name: Str) -> Aircraft {
  Aircraft {
    name,
    kind: :light_amphibian,
    base: 0,
    speed: 300,
    endurance_minutes: 180,
    fill_minutes: 1,
    refuel_minutes: 30,
    duty_starts: 480,
    duty_ends: 1_200,
  }
}

pub fn lake(name: Str, minutes_north: Int) -> Source {
  Source { name, position: north(minutes_north), suits: [:light_amphibian], limit: 4 }
}

// The lake is 6 minutes from the base and the fire is 10, so a circuit takes 10 minutes, and it
// takes two aircraft to keep the pace.
pub fn valley(aircraft_count: Int) -> Scenario {
  Scenario {
    sunrise: 390,
    sunset: 1_230,
    reserve_minutes: 30,
    bases: [Base { name: "Base", position: north(0), suits: [:light_amphibian, :helicopter] }],
    sources: [lake("Lake", 6)],
    fires: [
      Fire { name: "Fire", position: north(10), limit: 4, pace: 5, starts: 600, ends: 1_080 },
    ],
    aircraft: List.filled_by(aircraft_count, i => amphibian("A{i}")),
  }
}

// The length of each gap over a fire, if these flights are flown.
pub fn gap_minutes(scenario: Scenario, flights: [Flight], fire: Size = 0) -> List<Int> {
  Fire { starts, ends, pace, .. } = scenario.fires[fire]
  drops = flights.filter(flight => flight.fire == fire).flat_map(flight => flight.drop_times())
  gaps.find(drops, Span { from: starts, until: ends }, pace).map(gap => gap.until - gap.from)
}
