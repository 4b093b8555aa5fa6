import ./safety
import ./samples { amphibian, gap_minutes, north, valley }
import ./scenario { Aircraft, Base, Fire, Source }

fn safe_plan(scenario: Scenario) -> List<Flight> {
  flights = plan(scenario, 540, [])
  expect safety.is_safe(scenario, flights)
  flights
}

fn unstaggered(scenario: Scenario) -> List<Flight> {
  chart = Chart(scenario)
  Draft(scenario, chart, 540, [], scenario.fires.map(it => Tactic { spacing: it.pace })).flights()
}

test "one of two aircraft that launch together refuels early, so one spare can relieve both" {
  scenario = valley(3)
  expect gap_minutes(scenario, unstaggered(scenario)) == [10, 10, 10, 10]

  flights = safe_plan(scenario)
  expect gap_minutes(scenario, flights) == []
  expect flights[0].drop_times().size == 13 and flights[1].drop_times().size < 13
}

test "these fleets are the smallest that could keep their pace, and they do" {
  (pace, refuel_minutes) = (each(2, 3, 5), each(15, 30, 60))

  // A full flight covers 130 minutes, and the next can start 12 minutes and a refueling later.
  on_station = 10.ceil_div(pace)
  var scenario = valley((on_station * (142 + refuel_minutes)).ceil_div(130))
  (scenario.fires[0].pace, scenario.fires[0].limit, scenario.sources[0].limit) = (pace, 8, 8)
  for edit aircraft in scenario.aircraft { aircraft.refuel_minutes = refuel_minutes }
  expect gap_minutes(scenario, safe_plan(scenario)) == []
}

test "with too few aircraft, they still don't all leave at once" {
  scenario = valley(2)
  expect gap_minutes(scenario, unstaggered(scenario)).max() == 47
  expect gap_minutes(scenario, safe_plan(scenario)).max() == 10
}

test "two fires share a fleet" {
  var scenario = valley(5)
  scenario.sources[0].limit = 6
  scenario.fires.push(Fire { ..scenario.fires[0], name: "South", position: north(2), pace: 10 })
  flights = safe_plan(scenario)
  for fire in 0..2 { expect gap_minutes(scenario, flights, fire) == [] }
}

test "the largest fleet is staggered as well as a small one" {
  var scenario = valley(0)
  (base, water, fire) = (scenario.bases[0], scenario.sources[0], scenario.fires[0])
  (scenario.bases, scenario.sources, scenario.fires) = ([], [], [])

  // Twenty valleys, each with four aircraft, which have under 1% of time to spare at this pace.
  for index in 0..20 {
    south = index * 25
    scenario.bases.push(Base { ..base, position: north(south) })
    scenario.fires.push(Fire { ..fire, position: north(south + 10), pace: 4 })
    for minutes in [6, 18] {
      scenario.sources.push(Source { ..water, position: north(south + minutes) })
    }

    for _ in 0..4 {
      scenario.aircraft.push(Aircraft { ..amphibian("A"), base: index })
    }
  }

  var alone = valley(4)
  alone.fires[0].pace = 4
  expect gap_minutes(alone, unstaggered(alone)).size == 8
  expect gap_minutes(alone, safe_plan(alone)) == [8, 8]

  flights = safe_plan(scenario)
  for index in 0..20 { expect gap_minutes(scenario, flights, index) == [8, 8] }
}
