// Small scenarios for the tests of other modules. The valley has round numbers: everything is on
// one line of longitude, and a place that's `n` minutes north is that long a flight from the base.
import random { Rng }
import ./clock { ClockTime, Minute, Span }
import ./flight { Flight }
import ./gaps
import ./geography { Position }
import ./scenario { Aircraft, AircraftLimit, Base, Fire, Kind, Minutes, Scenario, Source }

// At 300 km/h, a minute is a little more than this many degrees.
pub fn north(minutes: Int) -> Position { Position(39.0 + F64(minutes) * 0.0449, -8.0) }

pub fn amphibian(name: Str) -> Aircraft {
  Aircraft {
    name,
    kind: :light_amphibian,
    base: 0,
    speed: 300,
    endurance_minutes: 180,
    fill_minutes: 1,
    refuel_minutes: 30,
    duty_starts: 480,
    duty_ends: 1_200,
  }
}

pub fn lake(name: Str, minutes_north: Int) -> Source {
  Source { name, position: north(minutes_north), suits: [:light_amphibian], limit: 4 }
}

// README.md's daylight and reserve, with nothing entered.
pub const empty_day = Scenario { sunrise: 390, sunset: 1_230, reserve_minutes: 30 }

pub fn valley_base() -> Base {
  Base { name: "Base", position: north(0), suits: [:light_amphibian, :helicopter] }
}

// The lake is 6 minutes from the base and the fire is 10, so a circuit takes 10 minutes, and it
// takes two aircraft to keep the pace.
pub fn valley(aircraft_count: Int) -> Scenario {
  Scenario {
    ..empty_day,
    bases: [valley_base()],
    sources: [lake("Lake", 6)],
    fires: [
      Fire { name: "Fire", position: north(10), limit: 4, pace: 5, starts: 600, ends: 1_080 },
    ],
    aircraft: List.filled_by(aircraft_count, i => amphibian("A{i}")),
  }
}

pub fn between(edit rng: Rng, low: Int, high: Int) -> Int { low + rng.below(high - low + 1) }

pub fn at(time: Str) -> Minute { ClockTime.read(time)?.minute else panic("that isn't a time") }

// README.md's example, whose clock is at 10:00.
pub fn example_day(aircraft_count: Int, pace: Minutes) -> Scenario {
  Scenario {
    ..empty_day,
    bases: [Base { name: "Proença", position: Position(39.73, -7.87), suits: [:light_amphibian] }],
    sources: [
      Source { ..lake("Cabril", 0), position: Position(39.93, -8.12), limit: 3 },
      Source { ..lake("Tejo", 0), position: Position(39.66, -8.05), limit: 3 },
    ],
    fires: [
      Fire {
        name: "Sertã",
        position: Position(39.83, -8.1),
        limit: 3,
        pace,
        starts: 600,
        ends: 1_230,
      },
    ],
    aircraft: List.filled_by(aircraft_count, i => Aircraft { ..amphibian("A{i + 1}"), speed: 270 }),
  }
}

// The gaps over a fire, if these flights are flown.
pub fn gaps_over(scenario: Scenario, flights: [Flight], fire: Size = 0) -> List<Span> {
  Fire { starts, ends, pace, .. } = scenario.fires[fire]
  drops = flights.flat_map(flight => flight.drops_on(fire))
  gaps.find(drops, Span { from: starts, until: ends }, pace)
}

// The gaps that reach into this time. The pace is kept through it if there are none, so the tests
// of a kept pace differ just in the time that they ask about.
pub fn lapses(gaps: [Span], from: Int, until: Int) -> List<Span> {
  gaps.filter(gap => gap.until > from and gap.from < until)
}

pub fn gap_minutes(scenario: Scenario, flights: [Flight], fire: Size = 0) -> List<Int> {
  gaps_over(scenario, flights, fire).map(gap => gap.until - gap.from)
}

// The parts of a day like README.md's. Its bases and its water suit every kind of aircraft.
pub fn base_at(lat: F64, lon: F64) -> Base {
  Base { name: "Base", position: Position(lat, lon), suits: Kind.all.map(kind => kind) }
}

pub fn water_at(lat: F64, lon: F64, limit: AircraftLimit) -> Source {
  Source { name: "Water", position: Position(lat, lon), suits: Kind.all.map(kind => kind), limit }
}

pub fn fire_at(lat: F64, lon: F64, limit: AircraftLimit, pace: Minutes) -> Fire {
  Fire { name: "Fire", position: Position(lat, lon), limit, pace, starts: 600, ends: 1_230 }
}

pub fn amphibians(count: Int, base: Size = 0) -> List<Aircraft> {
  List.filled(count, Aircraft { ..amphibian("A"), speed: 270, base })
}

// The longest that any fire goes without a drop, until 19:00.
pub fn longest_dry(scenario: Scenario, flights: [Flight]) -> Int {
  var longest = 0
  for index, fire in scenario.fires {
    drops = flights.flat_map(flight => flight.drops_on(index))
    for dry in gaps.find(drops, Span { from: fire.starts, until: min(fire.ends, 1_140) }, 0) {
      longest = max(longest, dry.until - dry.from)
    }
  }

  longest
}
