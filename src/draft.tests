import ./safety
import ./samples { amphibian, gap_minutes, lake, north, valley }
import ./scenario { Base }

fn plan(scenario: Scenario, now: Minute, claimed: [Flight]) -> List<Flight> {
  chart = Chart(scenario)
  tactics = scenario.fires.map(fire => Tactic { spacing: fire.pace })
  Draft(scenario, chart, now, claimed, tactics, work.for_tuning).flights()
}

fn safe_plan(scenario: Scenario, now: Minute = 540) -> List<Flight> {
  flights = plan(scenario, now, [])
  expect safety.is_safe(scenario, flights)
  flights
}

test "a lone aircraft flies every circuit that its fuel allows" {
  // It has 150 minutes: 12 to the first drop, 10 for each after that, and 10 to get home.
  first = safe_plan(valley(1))[0]
  expect (first.takes_off, first.drop_times().size, first.lands) == (588, 13, 730)
}

test "enough aircraft keep the pace all day, and spare ones stay on the ground" {
  flights = safe_plan(valley(9))
  expect gap_minutes(valley(9), flights) == []
  expect flights.sum(flight => flight.drop_times().size) == 480 / 5
}

test "the nearest water is used only if it suits the aircraft and is open" {
  var scenario = valley(2)
  scenario.sources.push(lake("Pond", 9))
  expect safe_plan(scenario).all(flight => flight.sources() == [1])

  if each(true, false) {
    scenario.sources[1].suits = [:helicopter]
  } else {
    scenario.sources[1].closed_at = 500
  }

  expect safe_plan(scenario)[0].sources() == [0]
}

test "when the nearest water is full, the next aircraft goes further" {
  var scenario = valley(4)
  scenario.sources[0].limit = 1
  scenario.sources.push(lake("River", 14))
  expect gap_minutes(scenario, safe_plan(scenario)) == []
}

test "an aircraft lands at the nearest base that can take it" {
  var scenario = valley(1)
  scenario.bases.push(Base { name: "Helipad", position: north(10), suits: [:helicopter] })
  scenario.bases.push(Base { name: "Strip", position: north(12), suits: [:light_amphibian] })
  flights = safe_plan(scenario)
  expect (flights[0].from_base, flights[0].to_base, flights[1].from_base) == (0, 2, 2)
}

test "nothing flies without water, range, duty time or daylight" {
  var scenario = valley(2)
  match each(0..4) {
    0 => scenario.sources = []
    1 => scenario.fires[0].position = north(75)
    2 => for edit aircraft in scenario.aircraft { aircraft.duty_ends = 639 }
    else => scenario.sunset = 639
  }

  expect safe_plan(scenario) == []
}

test "a distant fire isn't starved by a near one" {
  var scenario = valley(2)
  scenario.fires.push(Fire { ..scenario.fires[0], name: "Far", position: north(16) })
  flights = safe_plan(scenario)
  for fire in 0..2 {
    expect gap_minutes(scenario, flights, fire).all(minutes => minutes < 180)
  }
}

test "offers fit around what's claimed" {
  scenario = valley(4)
  claimed = [safe_plan(scenario)[1]]
  flights = claimed + plan(scenario, 540, claimed)
  expect safety.is_safe(scenario, flights) and gap_minutes(scenario, flights) == []
}

test "an idle aircraft fills a gap only while the day is under its cap on flights" {
  var scenario = valley(1)
  scenario.fires[0].pace = 10
  var flights = safe_plan(scenario)

  // It can drop only in the first minutes of a refueling, or else all through them.
  (duty_starts, duty_ends) = (709, each(763, 1_200))
  scenario.aircraft.push(Aircraft { ..amphibian("Spare"), duty_starts, duty_ends })

  room = each(0, 1)
  empty = Flight { ..flights[0], stops: [] }
  flights = List.filled(max_flights - flights.size - room, empty) + flights
  expect fill_gaps(scenario, Chart(scenario), 540, flights).size == room
}
