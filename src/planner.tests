// Days that were chosen by hand, each for one thing that the planner has to get right. The tests in
// drawn/ try days that are drawn at random.
import ./clock { Span }
import ./exercise { Exercise }
import ./geography { Position }
import ./safety
import ./samples {
  amphibian, amphibians, at, base_at, empty_day, example_day, fire_at, gap_minutes, gaps_over,
  lapses, longest_dry, north, valley, water_at,
}
import ./scenario { Aircraft, Base, Fire, Source }

fn safe_plan(scenario: Scenario, now: Minute = 540) -> List<Flight> {
  flights = plan(scenario, now, [])
  expect safety.is_safe(scenario, flights)
  flights
}

fn unstaggered(scenario: Scenario) -> List<Flight> {
  chart = Chart(scenario)
  tactics = scenario.fires.map(it => Tactic { spacing: it.pace })
  Draft(scenario, chart, 540, [], tactics, work.for_tuning).flights()
}

test "one of two aircraft that launch together refuels early, so one spare can relieve both" {
  scenario = valley(3)
  expect gap_minutes(scenario, unstaggered(scenario)) == [10, 10, 10, 10]

  flights = safe_plan(scenario)
  expect gap_minutes(scenario, flights) == []
  expect flights[0].drop_times().size == 13 and flights[1].drop_times().size < 13
}

test "these fleets are the smallest that could keep their pace, and they do" {
  (pace, refuel_minutes) = (each(2, 3, 5), each(15, 30, 60))

  // A full flight covers 130 minutes, and the next can start 12 minutes and a refueling later.
  on_station = 10.ceil_div(pace)
  var scenario = valley((on_station * (142 + refuel_minutes)).ceil_div(130))
  (scenario.fires[0].pace, scenario.fires[0].limit, scenario.sources[0].limit) = (pace, 8, 8)
  for edit aircraft in scenario.aircraft { aircraft.refuel_minutes = refuel_minutes }
  expect gap_minutes(scenario, safe_plan(scenario)) == []
}

test "with too few aircraft, they still don't all leave at once" {
  scenario = valley(2)
  expect gap_minutes(scenario, unstaggered(scenario)).max() == 47
  expect gap_minutes(scenario, safe_plan(scenario)).max() == 10
}

test "two fires share a fleet" {
  var scenario = valley(5)
  scenario.sources[0].limit = 6
  scenario.fires.push(Fire { ..scenario.fires[0], name: "South", position: north(2), pace: 10 })
  flights = safe_plan(scenario)
  for fire in 0..2 { expect gap_minutes(scenario, flights, fire) == [] }
}

test "the largest fleet is staggered as well as a small one" {
  var alone = valley(4)
  alone.fires[0].pace = 4
  expect gap_minutes(alone, unstaggered(alone)).size == 8
  expect gap_minutes(alone, safe_plan(alone)) == [8, 8]

  // Twenty such valleys, whose aircraft have under 1% of time to spare at this pace.
  (base, water, fire) = (alone.bases[0], alone.sources[0], alone.fires[0])
  var scenario = copy empty_day
  for index in 0..20 {
    south = index * 25
    scenario.bases.push(Base { ..base, position: north(south) })
    scenario.fires.push(Fire { ..fire, position: north(south + 10) })
    for minutes in [6, 18] {
      scenario.sources.push(Source { ..water, position: north(south + minutes) })
    }

    for _ in 0..4 {
      scenario.aircraft.push(Aircraft { ..amphibian("A"), base: index })
    }
  }

  flights = safe_plan(scenario)
  for index in 0..20 { expect gap_minutes(scenario, flights, index) == [8, 8] }
}

fn gaps_from_ten(scenario: Scenario) -> List<Span> {
  gaps_over(scenario, safe_plan(scenario, at("10:00")))
}

// There's no lapse between these drops, and just one gap on each side. The first drop is in exactly
// that minute, and the last may be later.
fn expect_just_two_gaps(found: [Span], first_drop: Str, last_drop: Str) {
  expect lapses(found, at(first_drop), at(last_drop)) == [] and found.size == 2
  expect found[0] == Span { from: at("10:00"), until: at(first_drop) }
  expect found[1].until == at("20:30")
}

test "the example day keeps every pace from 4 minutes to 15" {
  found = gaps_from_ten(example_day(3, each(4..16)))
  expect lapses(found, at("10:12"), at("19:00")) == []
}

test "two aircraft keep the example day's slower paces" {
  found = gaps_from_ten(example_day(2, each(8, 12)))
  expect lapses(found, at("10:12"), at("19:00")) == []
}

test "four aircraft keep the example day's pace from one source" {
  var scenario = example_day(4, 4)
  scenario.sources = [Source { ..scenario.sources[0], position: Position(39.72, -8.01), limit: 4 }]
  scenario.fires[0].limit = 4
  expect_just_two_gaps(gaps_from_ten(scenario), "10:09", "18:31")
}

test "six aircraft keep the example day's pace after Cabril closes" {
  var scenario = example_day(6, 4)
  for edit source in scenario.sources { source.limit = 4 }
  scenario.fires[0].limit = 4

  var exercise = Exercise { name: "Drill", instructor: "ann", scenario, now: at("10:00") }
  _ = exercise.close_source(0)
  expect safety.is_safe(exercise.scenario, exercise.flights())
  expect_just_two_gaps(exercise.gaps_over(0), "10:11", "18:31")
}

test "two aircraft are too few for the example day, but fly until evening with only short gaps" {
  found = gaps_from_ten(example_day(2, 4))
  expect found.size > 2 and found[0].until == at("10:12")
  expect found[1..found.size - 1].all(gap => gap.until - gap.from <= 8)
  expect found[found.size - 1].from >= at("19:00")
}

test "an evening with too few crews doesn't cost the pace earlier in the day" {
  var scenario = example_day(4, each(4..16))
  for index in 0..3 { scenario.aircraft[index].duty_ends = at("17:00") }
  expect lapses(gaps_from_ten(scenario), at("10:12"), at("16:00")) == []
}

test "a sooner first drop doesn't fill a fire's limit with a circuit that's too long" {
  // This water gives a drop at 10:09, but its circuit takes 10 minutes, and Cabril's takes 8.
  var scenario = example_day(6, 4)
  scenario.sources.push(Source { ..scenario.sources[0], position: Position(39.72, -8.01) })
  scenario.fires[0].limit = 2
  expect_just_two_gaps(gaps_from_ten(scenario), "10:12", "19:00")
}

test "a fire with room for one is served a drop at a time, if one aircraft's circuit is too long" {
  var scenario = example_day(8, 7)
  scenario.fires[0].limit = 1
  expect_just_two_gaps(gaps_from_ten(scenario), "10:11", "19:00")
}

test "a faster aircraft doesn't spoil the pace that the others could keep without it" {
  var scenario = example_day(5, 4)
  scenario.aircraft[0].speed = 400
  expect lapses(gaps_from_ten(scenario), at("10:12"), at("19:00")) == []
}

// The valley's fire, and an urgent one that's 4 minutes the other side of the lake.
fn with_urgent(aircraft_count: Int, starts: Str, ends: Str) -> Scenario {
  var scenario = valley(aircraft_count)
  scenario.fires.push(Fire {
    ..scenario.fires[0],
    name: "Village",
    position: north(2),
    starts: at(starts),
    ends: at(ends),
    is_urgent: true,
  })

  scenario
}

test "the other fires get the time before an urgent fire starts, and after it ends" {
  var scenario = with_urgent(3, "14:00", "15:00")
  if each(false, true) {
    scenario.bases.push(Base { ..scenario.bases[0], position: north(12) })
  }

  flights = safe_plan(scenario)
  expect gaps_over(scenario, flights, 1) == []
  expect gaps_over(scenario, flights)
    .all(gap => gap.from >= at("12:45") and gap.until <= at("16:00"))
}

test "the other fires get the time between two urgent ones" {
  var scenario = with_urgent(3, "10:00", "11:00")
  scenario.fires.push(Fire { ..scenario.fires[1], starts: at("16:00"), ends: at("17:00") })
  flights = safe_plan(scenario)
  for fire in 1..3 { expect gaps_over(scenario, flights, fire) == [] }
  expect lapses(gaps_over(scenario, flights), at("12:00"), at("14:45")) == []
}

test "an aircraft that can only shorten a gap still flies" {
  // The first is away from 12:00 until 12:52, and the second can drop only from 12:01 to 12:03.
  var scenario = valley(2)
  scenario.fires[0].pace = 10
  (scenario.aircraft[1].duty_starts, scenario.aircraft[1].duty_ends) = (at("11:49"), at("12:43"))
  flights = safe_plan(scenario).filter(flight => flight.aircraft == 1)
  expect flights.size == 1 and at("12:01") <= flights[0].drop_times()[0] <= at("12:03")
}

test "two fires take turns at water that has room for one" {
  var scenario = example_day(8, 4)
  scenario.sources[0].limit = 1
  scenario.fires.push(fire_at(39.88, -8.15, limit: 3, pace: 4))
  has_tejo = each(true, false)
  if not has_tejo { scenario.sources.truncate(1) }
  if each(false, true) {
    for edit fire in scenario.fires { fire.is_urgent = true }
  }

  var exercise = Exercise { name: "Drill", instructor: "ann", scenario, now: at("10:00") }
  if has_tejo { _ = exercise.close_source(1) }
  flights = if has_tejo { exercise.flights() } else { safe_plan(exercise.scenario, at("10:00")) }
  expect longest_dry(exercise.scenario, flights) <= 20
}

test "three fires take turns at water that has room for one" {
  scenario = Scenario {
    ..empty_day,
    bases: [base_at(39.89, -8.1)],
    sources: [water_at(39.72, -8.06, limit: 1)],
    aircraft: amphibians(12),
    fires: [
      fire_at(39.62, -7.91, limit: 1, pace: 4),
      fire_at(39.59, -7.87, limit: 3, pace: 8),
      fire_at(39.79, -8.07, limit: 2, pace: 5),
    ],
  }

  expect longest_dry(scenario, safe_plan(scenario, at("10:00"))) <= 30
}

// Village is urgent, and Far is added.
test "another fire doesn't take an urgent one's last drop" {
  village = Fire { ..fire_at(39.65, -8.04, limit: 2, pace: 30), ends: at("19:50"), is_urgent: true }
  var scenario = Scenario {
    ..empty_day,
    bases: [base_at(39.82, -8.07)],
    sources: [water_at(39.67, -7.97, limit: 1)],
    aircraft: amphibians(5),
    fires: [village],
  }

  expect gaps_from_ten(scenario) == []
  scenario.fires.push(fire_at(39.11, -7.8, limit: 1, pace: 30))
  flights = safe_plan(scenario, at("10:00"))
  expect gaps_over(scenario, flights) == []
  expect gap_minutes(scenario, flights, 1).size == 1 and longest_dry(scenario, flights) == 30
}

test "another fire doesn't leave an urgent one a gap where its crews change" {
  early = Aircraft { ..amphibians(1, base: 1)[0], duty_ends: at("14:30") }
  late = Aircraft { ..amphibians(1)[0], duty_starts: at("14:00") }
  village = Fire {
    ..fire_at(39.73, -8.24, limit: 3, pace: 10),
    starts: at("12:00"),
    is_urgent: true,
  }

  var scenario = Scenario {
    ..empty_day,
    bases: [base_at(39.8, -8.14), base_at(39.85, -8.3)],
    sources: [water_at(39.63, -8.36, limit: 1), water_at(39.81, -8.24, limit: 1)],
    aircraft: [early, early, late, late, early],
    fires: [village],
  }

  expect gaps_from_ten(scenario) == [Span { from: at("19:26"), until: at("20:30") }]
  scenario.fires.push(Fire { ..fire_at(39.69, -7.92, limit: 2, pace: 20), ends: at("16:45") })
  found = gaps_from_ten(scenario)
  expect found.size == 1 and found[0].from >= at("19:21")
}

test "marking a fire doesn't cost another its pace" {
  scenario = Scenario {
    ..empty_day,
    bases: [base_at(39.63, -7.89), base_at(39.51, -7.84)],
    sources: [water_at(39.67, -8.08, limit: 3), water_at(39.51, -8.15, limit: 3)],
    aircraft: amphibians(1) + amphibians(4, base: 1),
    fires: [
      Fire {
        ..fire_at(39.56, -7.9, limit: 2, pace: 10),
        starts: at("10:30"),
        ends: at("19:00"),
        is_urgent: each(false, true),
      },
      Fire { ..fire_at(39.77, -7.91, limit: 3, pace: 10), starts: at("11:00"), ends: at("19:00") },
    ],
  }

  flights = safe_plan(scenario, at("10:00"))
  expect gaps_over(scenario, flights) == []
  expect gaps_over(scenario, flights, 1).all(gap => gap.until <= at("11:15"))
}

test "marking a fire doesn't cost it its own last drop" {
  light = amphibians(1)[0]
  helicopter = Aircraft { ..light, kind: :helicopter, speed: 200, endurance_minutes: 120 }
  scenario = Scenario {
    ..empty_day,
    bases: [base_at(39.81, -8.13), base_at(39.71, -8.18)],
    sources: [
      water_at(39.59, -7.91, limit: 6),
      Source { ..water_at(39.7, -7.93, limit: 3), suits: [:helicopter] },
    ],
    aircraft: [
      Aircraft { ..helicopter, base: 1 },
      Aircraft { ..light, kind: :heavy_amphibian, speed: 330, endurance_minutes: 240 },
      helicopter,
      Aircraft { ..light, duty_starts: at("14:00") },
    ],
    fires: [
      Fire {
        ..fire_at(39.59, -8.14, limit: 6, pace: 20),
        ends: at("19:45"),
        is_urgent: each(false, true),
      },
      Fire { ..fire_at(39.61, -7.97, limit: 3, pace: 15), ends: at("18:45") },
    ],
  }

  flights = safe_plan(scenario, at("10:00"))
  for fire in 0..2 { expect gaps_over(scenario, flights, fire) == [] }
}

test "a plan that keeps every pace but for an urgent fire's last drop gains that drop" {
  scenario = Scenario {
    ..empty_day,
    bases: [base_at(39.71, -8.14)],
    sources: [water_at(39.89, -7.97, limit: 1)],
    aircraft: amphibians(12),
    fires: [
      Fire { ..fire_at(39.86, -7.85, limit: 3, pace: 30), is_urgent: true },
      fire_at(39.72, -8.16, limit: 2, pace: 20),
      Fire { ..fire_at(39.68, -8.2, limit: 6, pace: 8), ends: at("18:58") },
    ],
  }

  // Alone, its last drop is at 19:17. Unmarked, it's at 19:11.
  flights = safe_plan(scenario, at("10:00"))
  expect gaps_over(scenario, flights).all(gap => gap.from >= at("19:12"))
  for fire in 1..3 {
    expect gaps_over(scenario, flights, fire).all(gap => gap.from == 600 or gap.until == 1_230)
  }
}
