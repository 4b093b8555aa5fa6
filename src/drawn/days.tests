// The days that this folder's tests draw, and what they measure in a plan. An ample day's fleet is
// enough for its fires. A shared day's may not be.
import random { Rng }
import /src/clock { Minute, Span }
import /src/flight { Flight }
import /src/geography { Position, flying_minutes }
import /src/samples {
  amphibian, amphibians, base_at, between, empty_day, gaps_over, lake, lapses, longest_dry,
  valley_base, water_at,
}
import /src/scenario { Aircraft, Base, Fire, Scenario, Source }

pub const start = 600
const speed = 270

// A plan may give up this much at either end of the time that aircraft can cover.
pub const a_few_minutes = 5

pub fn near(edit rng: Rng, place: Position, degrees: F64) -> Position {
  (north, east) = (rng.float() * 2.0 - 1.0, rng.float() * 2.0 - 1.0)
  Position(place.latitude() + north * degrees, place.longitude() + east * degrees)
}

fn minutes(from: Position, to: Position) -> Int { flying_minutes(from.meters_to(to), speed) }

// A day whose fleet is known to be enough for each fire, in the time that `enough_in` has for it.
// That's worked out here by plain arithmetic, with nothing of the planner's.
pub data AmpleDay { scenario: Scenario, enough_in: List<Span> = [] }

// How many aircraft a fire has room for.
pub type Room = plenty | just_enough | one

// Each fire has its own water, and two aircraft for each that has to be on station. A flight stays
// on station for longer than a refueling takes, so those two could simply take turns. A fire with
// room for one has enough aircraft for each to refuel after a single drop.
pub fn draw_ample_day(edit rng: Rng, duty_ends: Minute, room: Room = :plenty) -> AmpleDay {
  var day = AmpleDay { scenario: Scenario { ..empty_day, bases: [valley_base()] } }
  base = day.scenario.bases[0].position
  aircraft = Aircraft { ..amphibian("A"), speed, duty_ends }
  lands_by = min(duty_ends, day.scenario.sunset) - day.scenario.reserve_minutes
  for _ in 0..[1, 1, 2, 3][rng.below(4)] {
    position = near(edit rng, base, 0.25)
    water = near(edit rng, position, 0.15)
    (pace, leg) = (between(edit rng, 3, 15), minutes(water, position))
    on_station = (2 * leg + 2).ceil_div(pace)
    to_first_drop = minutes(base, water) + leg + 2
    round_trip = to_first_drop + minutes(position, base) + aircraft.refuel_minutes
    (limit, fleet) = match room {
      :plenty => (80, 2 * on_station)
      :just_enough => (on_station, 2 * on_station)
      :one => (1, round_trip.ceil_div(pace) + 1)
    }

    ends = [1_230, 1_230, between(edit rng, 900, 1_230)][rng.below(3)]

    day.scenario.sources.push(Source { ..lake("Lake", 0), position: water, limit: 80 })
    day.scenario.fires.push(Fire { name: "Fire", position, limit, pace, starts: start, ends })
    day.scenario.aircraft.grow_by(fleet, aircraft)
    day.enough_in.push(Span {
      from: start + to_first_drop + a_few_minutes,
      until: min(ends, lands_by - minutes(position, base) - a_few_minutes),
    })
  }

  day
}

// It has several fires, of which the first is urgent and the last isn't.
pub fn draw_ample_urgent_day(edit rng: Rng) -> AmpleDay {
  loop {
    var day =
      draw_ample_day(edit rng, duty_ends: 1_200, room: [Room.plenty, :just_enough][rng.below(2)])
    if day.scenario.fires.size == 1 { continue }
    for index in 0..between(edit rng, 1, day.scenario.fires.size - 1) {
      day.scenario.fires[index].is_urgent = true
    }

    return day
  }
}

// Each fire's lapses in the time that arithmetic says its pace can be kept. A gap that begins
// within one pace of that time's end isn't one, since no drop is overdue until after it.
pub fn AmpleDay.lapses_while_enough(self, flights: [Flight]) -> List<Span> {
  var found = List<Span>()
  for index, enough in @enough_in {
    pace = @scenario.fires[index].pace
    found += lapses(gaps_over(@scenario, flights, index), enough.from, enough.until - pace)
  }

  found
}

// Its fires share their water and a fleet of any size, and may start late or end early. Some crews
// work half the day, and some aircraft are slower.
pub fn draw_shared_day(edit rng: Rng, fire_count: Int, paces: [Int]) -> Scenario {
  var scenario = copy empty_day
  middle = Position(39.75, -8.05)
  for _ in 0..between(edit rng, 1, 2) {
    scenario.bases.push(Base { ..base_at(0.0, 0.0), position: near(edit rng, middle, 0.2) })
  }

  for _ in 0..between(edit rng, 1, 2) {
    water = water_at(0.0, 0.0, limit: between(edit rng, 1, 3))
    scenario.sources.push(Source { ..water, position: near(edit rng, middle, 0.2) })
  }

  for _ in 0..fire_count {
    scenario.fires.push(Fire {
      name: "Fire",
      position: near(edit rng, middle, 0.2),
      limit: between(edit rng, 1, 3),
      pace: paces[rng.below(paces.size)],
      starts: [start, start, between(edit rng, start, 900)][rng.below(3)],
      ends: [1_230, between(edit rng, 1_080, 1_200)][rng.below(2)],
    })
  }

  scenario.aircraft = amphibians(between(edit rng, 3, 12))
  for edit aircraft in scenario.aircraft {
    aircraft.base = rng.below(scenario.bases.size)
    match rng.below(12) {
      0 => aircraft.duty_starts = between(edit rng, 700, 900)
      1 => aircraft.duty_ends = between(edit rng, 840, 1_100)
      2 => (aircraft.speed, aircraft.endurance_minutes) = (200, 120)
      else => {}
    }
  }

  scenario
}

// Just the first of its fires is urgent.
pub fn draw_shared_urgent_day(edit rng: Rng) -> Scenario {
  fire_count = between(edit rng, 2, 3)
  var scenario = draw_shared_day(edit rng, fire_count, paces: [8, 10, 15, 20, 30, 30])
  scenario.fires[0].is_urgent = true
  scenario
}

// A fire's lapses between its first drop and its last, or all day if it has none. This is for days
// on which nothing says when the fleet is enough.
pub fn lapses_between_drops(scenario: Scenario, flights: [Flight], index: Size) -> List<Span> {
  (fire, drops) = (scenario.fires[index], flights.flat_map(flight => flight.drops_on(index)))
  lapses(
    gaps_over(scenario, flights, index),
    drops.min() else fire.starts,
    drops.max() else fire.ends,
  )
}

// No fire has such a lapse, and none goes dry for over an hour until 19:00.
pub fn serves_every_fire(scenario: Scenario, flights: [Flight]) -> Bool {
  longest_dry(scenario, flights) <= 60 and every index in 0..scenario.fires.size {
    lapses_between_drops(scenario, flights, index).is_empty()
  }
}
