// Draws days whose fleet is known to be enough, and expects the pace to be kept. What's enough is
// worked out here by plain arithmetic, with nothing of the planner's.
import random { Rng }
import ./clock { Minute, Span }
import ./draft { Chart }
import ./exercise { Exercise, with_offers }
import ./flight { Flight }
import ./geography { Position, flying_minutes }
import ./outlook
import ./planner
import ./safety
import ./samples {
  amphibian, amphibians, base_at, between, empty_day, fire_at, gaps_over, lake, lapses, longest_dry,
  valley_base, water_at,
}
import ./scenario { Aircraft, Base, Fire, Scenario, Source }

const start = 600
const speed = 270

// A plan may give up this much at either end of the time that aircraft can cover.
const a_few_minutes = 5

fn near(edit rng: Rng, place: Position, degrees: F64) -> Position {
  (north, east) = (rng.float() * 2.0 - 1.0, rng.float() * 2.0 - 1.0)
  Position(place.latitude() + north * degrees, place.longitude() + east * degrees)
}

fn minutes(from: Position, to: Position) -> Int { flying_minutes(from.meters_to(to), speed) }

// `to_keep` has, for each fire, the time in which its pace has to be kept.
data Day { scenario: Scenario, to_keep: List<Span> = [] }

// How many aircraft a fire has room for.
type Room = plenty | just_enough | one

// Each fire has its own water, and two aircraft for each that has to be on station. A flight stays
// on station for longer than a refueling takes, so those two could simply take turns. A fire with
// room for one has enough aircraft for each to refuel after a single drop.
fn draw_day(edit rng: Rng, duty_ends: Minute, room: Room = :plenty) -> Day {
  var day = Day { scenario: Scenario { ..empty_day, bases: [valley_base()] } }
  base = day.scenario.bases[0].position
  aircraft = Aircraft { ..amphibian("A"), speed, duty_ends }
  lands_by = min(duty_ends, day.scenario.sunset) - day.scenario.reserve_minutes
  for _ in 0..[1, 1, 2, 3][rng.below(4)] {
    position = near(edit rng, base, 0.25)
    water = near(edit rng, position, 0.15)
    (pace, leg) = (between(edit rng, 3, 15), minutes(water, position))
    on_station = (2 * leg + 2).ceil_div(pace)
    to_first_drop = minutes(base, water) + leg + 2
    round_trip = to_first_drop + minutes(position, base) + aircraft.refuel_minutes
    (limit, fleet) = match room {
      :plenty => (80, 2 * on_station)
      :just_enough => (on_station, 2 * on_station)
      :one => (1, round_trip.ceil_div(pace) + 1)
    }

    ends = [1_230, 1_230, between(edit rng, 900, 1_230)][rng.below(3)]

    day.scenario.sources.push(Source { ..lake("Lake", 0), position: water, limit: 80 })
    day.scenario.fires.push(Fire { name: "Fire", position, limit, pace, starts: start, ends })
    day.scenario.aircraft.grow_by(fleet, aircraft)
    day.to_keep.push(Span {
      from: start + to_first_drop + a_few_minutes,
      until: min(ends, lands_by - minutes(position, base) - a_few_minutes),
    })
  }

  day
}

// Each fire's lapses in the time that arithmetic says its pace can be kept. A gap that begins
// within one pace of that time's end isn't one, since no drop is overdue until after it.
fn Day.lapses_while_enough(self, flights: [Flight]) -> List<Span> {
  var found = List<Span>()
  for index, enough in @to_keep {
    pace = @scenario.fires[index].pace
    found += lapses(gaps_over(@scenario, flights, index), enough.from, enough.until - pace)
  }

  found
}

// The first plan is safe and has no lapse, and so is the next, once pilots have claimed some of it.
fn Day.expect_no_lapses(self, edit rng: Rng) {
  flights = planner.plan(@scenario, start, [])
  now = between(edit rng, start, 1_000)
  claimed_until = @scenario.aircraft.map(_ => now + [0, 0, 100, 600][rng.below(4)])
  claimed = flights.filter(flight => flight.takes_off < claimed_until[flight.aircraft])
  for plan in [flights, claimed + planner.plan(@scenario, now, claimed)] {
    expect safety.is_safe(@scenario, plan) and @lapses_while_enough(plan) == []
  }
}

test "a fleet that's enough keeps the pace, however long its fires burn after it has left" {
  var rng = random.new(u64(each(0..200)))
  draw_day(edit rng, duty_ends: between(edit rng, 1_000, 1_260)).expect_no_lapses(edit rng)
}

test "a fleet that's enough keeps the pace, though a few other crews work longer and can't" {
  var rng = random.new(u64(each(0..200)))
  var day = draw_day(edit rng, duty_ends: between(edit rng, 900, 1_050))
  late_crew = Aircraft { ..day.scenario.aircraft[0], duty_ends: 1_200 }
  day.scenario.aircraft.grow_by(between(edit rng, 1, 2), late_crew)
  day.expect_no_lapses(edit rng)
}

test "a fleet that's enough keeps the pace within tight limits, whatever other water there is" {
  var rng = random.new(u64(each(0..250)))
  var day = draw_day(edit rng, duty_ends: 1_200, room: each(Room.just_enough, :one))
  by_the_base = near(edit rng, day.scenario.bases[0].position, 0.1)
  day.scenario.sources.push(Source { ..day.scenario.sources[0], position: by_the_base })
  day.expect_no_lapses(edit rng)
}

test "a fleet that's enough keeps the pace when other kinds of aircraft join it" {
  var rng = random.new(u64(each(0..200)))
  var day = draw_day(edit rng, duty_ends: 1_200, room: each(Room.plenty, :just_enough))
  for _ in 0..between(edit rng, 1, 4) {
    day.scenario.aircraft.insert(0, Aircraft {
      ..amphibian("B"),
      speed: between(edit rng, 180, 350),
      endurance_minutes: between(edit rng, 120, 240),
    })
  }

  day.expect_no_lapses(edit rng)
}

// Its fires share their water and a fleet of any size, and may start late or end early. Some crews
// work half the day, and some aircraft are slower.
fn draw_shared_day(edit rng: Rng, fire_count: Int, paces: [Int]) -> Scenario {
  var scenario = copy empty_day
  middle = Position(39.75, -8.05)
  for _ in 0..between(edit rng, 1, 2) {
    scenario.bases.push(Base { ..base_at(0.0, 0.0), position: near(edit rng, middle, 0.2) })
  }

  for _ in 0..between(edit rng, 1, 2) {
    water = water_at(0.0, 0.0, limit: between(edit rng, 1, 3))
    scenario.sources.push(Source { ..water, position: near(edit rng, middle, 0.2) })
  }

  for _ in 0..fire_count {
    scenario.fires.push(Fire {
      name: "Fire",
      position: near(edit rng, middle, 0.2),
      limit: between(edit rng, 1, 3),
      pace: paces[rng.below(paces.size)],
      starts: [start, start, between(edit rng, start, 900)][rng.below(3)],
      ends: [1_230, between(edit rng, 1_080, 1_200)][rng.below(2)],
    })
  }

  scenario.aircraft = amphibians(between(edit rng, 3, 12))
  for edit aircraft in scenario.aircraft {
    aircraft.base = rng.below(scenario.bases.size)
    match rng.below(12) {
      0 => aircraft.duty_starts = between(edit rng, 700, 900)
      1 => aircraft.duty_ends = between(edit rng, 840, 1_100)
      2 => (aircraft.speed, aircraft.endurance_minutes) = (200, 120)
      else => {}
    }
  }

  scenario
}

// Asking for a slower pace mustn't be a way to cut a wait of hours by a third or more.
fn expect_no_better_if_slower(scenario: Scenario) {
  flights = planner.plan(scenario, start, [])
  expect safety.is_safe(scenario, flights)
  dry = longest_dry(scenario, flights)
  if dry < 100 { return }
  for pace in [15, 30, 60] {
    var slower = copy scenario
    for edit fire in slower.fires {
      if not fire.is_urgent { fire.pace = max(fire.pace, pace) }
    }

    expect 2 * dry < 3 * longest_dry(scenario, planner.plan(slower, start, []))
  }
}

test "a faster pace leaves no fire dry for hours that a slower one would serve" {
  set_time_limit(120s)

  var rng = random.new(u64(each(0..120)))
  fire_count = between(edit rng, 2, 4)
  expect_no_better_if_slower(draw_shared_day(edit rng, fire_count, paces: [2, 4, 6, 10, 20]))
}

// A day with several fires, of which the first is urgent and the last isn't.
fn draw_urgent_day(edit rng: Rng) -> Day {
  loop {
    var day = draw_day(edit rng, duty_ends: 1_200, room: [Room.plenty, :just_enough][rng.below(2)])
    if day.scenario.fires.size == 1 { continue }
    for index in 0..between(edit rng, 1, day.scenario.fires.size - 1) {
      day.scenario.fires[index].is_urgent = true
    }

    return day
  }
}

test "a day that keeps every pace unmarked still keeps them, even with few aircraft to spare" {
  set_time_limit(120s)

  var rng = random.new(u64(each(0..100)))
  var day = draw_urgent_day(edit rng)
  day.scenario.aircraft.truncate(day.scenario.aircraft.size - rng.below(3))
  var unmarked = copy day.scenario
  for edit fire in unmarked.fires { fire.is_urgent = false }
  if day.lapses_while_enough(planner.plan(unmarked, start, [])).is_empty() {
    flights = planner.plan(day.scenario, start, [])
    expect safety.is_safe(day.scenario, flights) and day.lapses_while_enough(flights) == []
  }
}

fn is_overdue(gaps: [Span], fire: Fire, minute: Int) -> Bool {
  gaps.any(gap => gap.from + fire.pace <= minute < gap.until)
}

test "offers to other fires cost urgent ones no pace, however short the fleet and whatever is claimed" {
  set_time_limit(120s)

  var rng = random.new(u64(each(0..100)))
  var scenario = draw_urgent_day(edit rng).scenario
  scenario.aircraft.truncate(between(edit rng, 1, scenario.aircraft.size))
  scenario.bases.push(Base {
    ..scenario.bases[0],
    position: near(edit rng, scenario.bases[0].position, 0.3),
  })

  for edit fire in scenario.fires {
    fire.starts = [start, between(edit rng, start, 880)][rng.below(2)]
  }

  now = between(edit rng, start, 800)
  claimed = planner.plan(scenario, start, []).filter(flight => flight.takes_off < now)

  var alone = copy scenario
  for edit fire in alone.fires {
    if not fire.is_urgent { fire.ends = fire.starts }
    fire.is_urgent = false
  }

  (flights, best) =
    (claimed + planner.plan(scenario, now, claimed), claimed + planner.plan(alone, now, claimed))
  expect safety.is_safe(scenario, flights)
  for index, fire in scenario.fires {
    drops = best.flat_map(flight => flight.drops_on(index)).filter(drop => drop >= now)
    if not fire.is_urgent or drops.is_empty() { continue }
    (gaps, gaps_alone) = (gaps_over(scenario, flights, index), gaps_over(scenario, best, index))
    in_order = drops.sorted()
    for minute in in_order[0] + a_few_minutes..in_order[drops.size - 1] - a_few_minutes {
      expect is_overdue(gaps_alone, fire, minute) or not is_overdue(gaps, fire, minute)
    }
  }
}

// Just the first of its fires is urgent.
fn draw_shared_urgent_day(edit rng: Rng) -> Scenario {
  fire_count = between(edit rng, 2, 3)
  var scenario = draw_shared_day(edit rng, fire_count, paces: [8, 10, 15, 20, 30, 30])
  scenario.fires[0].is_urgent = true
  scenario
}

// Each gap over the first fire is within one that it has when it's the only fire, except that a gap
// at the start may end a few minutes later, and one at the end may begin a few minutes sooner.
fn costs_urgent_nothing(scenario: Scenario, flights: [Flight]) -> Bool {
  fire = scenario.fires[0]
  alone = Scenario { ..scenario, fires: [fire] }
  anyway = gaps_over(alone, planner.plan(alone, start, []))
  gaps_over(scenario, flights).all(gap => anyway.any(it => {
    (it.from <= gap.from and gap.until <= it.until)
      or (gap.from == fire.starts and it.from == gap.from and gap.until <= it.until + a_few_minutes)
      or (gap.until == fire.ends and it.until == gap.until and gap.from >= it.from - a_few_minutes)
  }))
}

test "other fires give an urgent one no new gap, and at most a few minutes on one at either end" {
  set_time_limit(120s)

  var rng = random.new(u64(each(0..200)))
  scenario = draw_shared_urgent_day(edit rng)
  flights = planner.plan(scenario, start, [])
  expect safety.is_safe(scenario, flights) and costs_urgent_nothing(scenario, flights)
}

test "a faster pace leaves no fire dry for hours beside an urgent one that keeps its own" {
  set_time_limit(120s)

  var rng = random.new(u64(each(0..60)))
  scenario = draw_shared_urgent_day(edit rng)
  if lapses_between_drops(scenario, planner.plan(scenario, start, []), 0).is_empty() {
    expect_no_better_if_slower(scenario)
  }
}

// A fire's lapses between its first drop and its last, or all day if it has none. This is for days
// on which nothing says when the fleet is enough.
fn lapses_between_drops(scenario: Scenario, flights: [Flight], index: Size) -> List<Span> {
  (fire, drops) = (scenario.fires[index], flights.flat_map(flight => flight.drops_on(index)))
  lapses(
    gaps_over(scenario, flights, index),
    drops.min() else fire.starts,
    drops.max() else fire.ends,
  )
}

// No fire has such a lapse, and none goes dry for over an hour until 19:00.
fn serves_every_fire(scenario: Scenario, flights: [Flight]) -> Bool {
  longest_dry(scenario, flights) <= 60 and every index in 0..scenario.fires.size {
    lapses_between_drops(scenario, flights, index).is_empty()
  }
}

// Where the unmarked plan would cost the urgent fire its pace, rule 10 may have to win.
test "marking a fire leaves a day that keeps every pace as good as it was" {
  set_time_limit(120s)

  var rng = random.new(u64(each(0..200)))
  scenario = draw_shared_urgent_day(edit rng)
  var unmarked = copy scenario
  unmarked.fires[0].is_urgent = false
  before = planner.plan(unmarked, start, [])
  if not serves_every_fire(scenario, before) or not costs_urgent_nothing(scenario, before) {
    return
  }

  after = planner.plan(scenario, start, [])
  for index in 0..scenario.fires.size {
    expect lapses_between_drops(scenario, after, index) == []
    expect gaps_over(scenario, after, index).size <= gaps_over(scenario, before, index).size
  }
}

test "an aircraft that an urgent fire needs in the afternoon serves another in the morning" {
  set_time_limit(120s)

  var rng = random.new(u64(each(0..100)))
  var scenario = draw_urgent_day(edit rng).scenario
  scenario.aircraft.truncate(between(edit rng, 1, 3))
  scenario.bases.push(Base {
    ..scenario.bases[0],
    position: near(edit rng, scenario.bases[0].position, 0.3),
  })

  for edit fire in scenario.fires {
    if fire.is_urgent { fire.starts = 840 }
  }

  flights = planner.plan(scenario, start, [])
  expect safety.is_safe(scenario, flights)
  expect flights.any(flight => flight.takes_off == start)
}

// A drawn day, with the flights claimed that take off in its first minutes.
fn under_way(edit rng: Rng, take scenario: Scenario) -> Exercise {
  var exercise = with_offers(Exercise { name: "Drill", instructor: "ann", scenario, now: start })
  first = exercise.flights().map(it => it.takes_off).min() else panic("nothing flies")
  until = first + [0, 10, 60][rng.below(3)]
  for offer in exercise.assignments.filter(it => it.flight.takes_off <= until) {
    exercise.claim_for("pilot {offer.flight.aircraft}", offer.number)
  }

  exercise
}

// The squares of the overdue minutes, as NOTES.md compares them: while the fleet is enough, while
// it can be there at all, and all day. The hours are the outlook's, and the rest is worked out
// here.
fn lateness(exercise: Exercise, flights: [Flight]) -> [Int; 3] {
  scenario = exercise.scenario
  claimed = exercise.assignments.filter(it => it.pilot is not none).map(it => it.flight)
  var squares = [0; 3]
  for index, hours in outlook.of_fires(scenario, Chart(scenario), exercise.now, claimed) {
    for gap in gaps_over(scenario, flights, index) {
      from = gap.from + scenario.fires[index].pace
      all = gap.until - from
      for which, minutes in [hours.sustainable, hours.coverable] {
        count = minutes.count_in(from, gap.until)
        squares[which] += (if count == all { all } else { max(count - a_few_minutes, 0) }).pow(2)
      }

      squares[2] += all.pow(2)
    }
  }

  squares
}

test "once something is claimed, a change that only helps gives no worse a plan" {
  set_time_limit(120s)

  var rng = random.new(u64(each(0..80)))
  var exercise = under_way(edit rng, draw_shared_day(edit rng, 2, paces: [3, 4, 6, 10, 20, 45]))
  for change in 0..3 {
    before = exercise.flights()
    index = rng.below(exercise.scenario.aircraft.size)
    aircraft = exercise.scenario.aircraft[index]
    match change {
      0 => exercise.set_duty_end(index, aircraft.duty_ends + [20, 60][rng.below(2)])
      1 => exercise.edit_scenario(it => it.aircraft.push(aircraft))
      else => exercise.edit_scenario(it => it.sources.push(water_at(39.75, -8.05, limit: 1)))
    }

    // Only ending a wait of over an hour is worth more.
    (scenario, after) = (exercise.scenario, exercise.flights())
    (was_dry, is_dry) = (longest_dry(scenario, before), longest_dry(scenario, after))
    expect lateness(exercise, after) <= lateness(exercise, before)
      or (was_dry > 60 and is_dry < was_dry)
  }
}

test "once something is claimed, neither a mark nor a new fire loses a pace that comes first" {
  set_time_limit(120s)

  var rng = random.new(u64(each(0..80)))
  var exercise = under_way(edit rng, draw_shared_day(edit rng, 2, paces: [3, 4, 6, 10, 20, 45]))
  if not serves_every_fire(exercise.scenario, exercise.flights()) { return }

  exercise.edit_scenario(it => it.fires[0].is_urgent = true)
  for index in 0..2 {
    expect lapses_between_drops(exercise.scenario, exercise.flights(), index) == []
  }

  exercise.edit_scenario(it => it.fires.push(fire_at(39.9, -8.2, limit: 2, pace: 10)))
  expect lapses_between_drops(exercise.scenario, exercise.flights(), 0) == []
}
