// Holds the plan for a day with urgent fires up to the planner's own for two other days: with those
// fires alone, and with no marks. Many of the fleets are too small.
import random
import /src/clock { Span }
import /src/flight { Flight }
import /src/planner
import /src/safety
import /src/samples { between, gaps_over }
import /src/scenario { Base, Fire, Scenario }
import ./days {
  a_few_minutes, draw_ample_urgent_day, draw_shared_urgent_day, lapses_between_drops, near,
  serves_every_fire, start,
}

fn is_overdue(gaps: [Span], fire: Fire, minute: Int) -> Bool {
  gaps.any(gap => gap.from + fire.pace <= minute < gap.until)
}

// Each gap over the first fire is within one that it has when it's the only fire, except that a gap
// at the start may end a few minutes later, and one at the end may begin a few minutes sooner.
fn costs_urgent_nothing(scenario: Scenario, flights: [Flight]) -> Bool {
  fire = scenario.fires[0]
  alone = Scenario { ..scenario, fires: [fire] }
  anyway = gaps_over(alone, planner.plan(alone, start, []))
  gaps_over(scenario, flights).all(gap => anyway.any(it => {
    (it.from <= gap.from and gap.until <= it.until)
      or (gap.from == fire.starts and it.from == gap.from and gap.until <= it.until + a_few_minutes)
      or (gap.until == fire.ends and it.until == gap.until and gap.from >= it.from - a_few_minutes)
  }))
}

test "offers to other fires cost urgent ones no pace, however short the fleet and whatever is claimed" {
  set_time_limit(120s)

  var rng = random.new(u64(each(0..100)))
  var scenario = draw_ample_urgent_day(edit rng).scenario
  scenario.aircraft.truncate(between(edit rng, 1, scenario.aircraft.size))
  scenario.bases.push(Base {
    ..scenario.bases[0],
    position: near(edit rng, scenario.bases[0].position, 0.3),
  })

  for edit fire in scenario.fires {
    fire.starts = [start, between(edit rng, start, 880)][rng.below(2)]
  }

  now = between(edit rng, start, 800)
  claimed = planner.plan(scenario, start, []).filter(flight => flight.takes_off < now)

  var alone = copy scenario
  for edit fire in alone.fires {
    if not fire.is_urgent { fire.ends = fire.starts }
    fire.is_urgent = false
  }

  (flights, best) =
    (claimed + planner.plan(scenario, now, claimed), claimed + planner.plan(alone, now, claimed))
  expect safety.is_safe(scenario, flights)
  for index, fire in scenario.fires {
    drops = best.flat_map(flight => flight.drops_on(index)).filter(drop => drop >= now)
    if not fire.is_urgent or drops.is_empty() { continue }
    (gaps, gaps_alone) = (gaps_over(scenario, flights, index), gaps_over(scenario, best, index))
    in_order = drops.sorted()
    for minute in in_order[0] + a_few_minutes..in_order[drops.size - 1] - a_few_minutes {
      expect is_overdue(gaps_alone, fire, minute) or not is_overdue(gaps, fire, minute)
    }
  }
}

test "other fires give an urgent one no new gap, and at most a few minutes on one at either end" {
  set_time_limit(120s)

  var rng = random.new(u64(each(0..200)))
  scenario = draw_shared_urgent_day(edit rng)
  flights = planner.plan(scenario, start, [])
  expect safety.is_safe(scenario, flights) and costs_urgent_nothing(scenario, flights)
}

test "a day that keeps every pace unmarked still keeps them, even with few aircraft to spare" {
  set_time_limit(120s)

  var rng = random.new(u64(each(0..100)))
  var day = draw_ample_urgent_day(edit rng)
  day.scenario.aircraft.truncate(day.scenario.aircraft.size - rng.below(3))
  var unmarked = copy day.scenario
  for edit fire in unmarked.fires { fire.is_urgent = false }
  if day.lapses_while_enough(planner.plan(unmarked, start, [])).is_empty() {
    flights = planner.plan(day.scenario, start, [])
    expect safety.is_safe(day.scenario, flights) and day.lapses_while_enough(flights) == []
  }
}

// Where the unmarked plan would cost the urgent fire its pace, rule 10 may have to win.
test "marking a fire leaves a day that keeps every pace as good as it was" {
  set_time_limit(120s)

  var rng = random.new(u64(each(0..200)))
  scenario = draw_shared_urgent_day(edit rng)
  var unmarked = copy scenario
  unmarked.fires[0].is_urgent = false
  before = planner.plan(unmarked, start, [])
  if not serves_every_fire(scenario, before) or not costs_urgent_nothing(scenario, before) {
    return
  }

  after = planner.plan(scenario, start, [])
  for index in 0..scenario.fires.size {
    expect lapses_between_drops(scenario, after, index) == []
    expect gaps_over(scenario, after, index).size <= gaps_over(scenario, before, index).size
  }
}

test "an aircraft that an urgent fire needs in the afternoon serves another in the morning" {
  set_time_limit(120s)

  var rng = random.new(u64(each(0..100)))
  var scenario = draw_ample_urgent_day(edit rng).scenario
  scenario.aircraft.truncate(between(edit rng, 1, 3))
  scenario.bases.push(Base {
    ..scenario.bases[0],
    position: near(edit rng, scenario.bases[0].position, 0.3),
  })

  for edit fire in scenario.fires {
    if fire.is_urgent { fire.starts = 840 }
  }

  flights = planner.plan(scenario, start, [])
  expect safety.is_safe(scenario, flights)
  expect flights.any(flight => flight.takes_off == start)
}
