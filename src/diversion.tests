import ./planner
import ./safety
import ./samples { lake, north, valley }
import ./scenario { Fire }

// It takes off at 588, fills at 594, drops at 600 and every 10 minutes to 720, and lands at 730.
fn planned() -> Flight { planner.plan(valley(1), 540, [])[0] }

fn close_lake(take scenario: Scenario, now: Minute, others: [Flight] = []) -> Flight {
  scenario.sources[0].closed_at = now
  flight = divert(scenario, planned(), now, Traffic(scenario, others))
  expect safety.is_safe(scenario, others + [flight]) and flight.lands <= 730
  flight
}

fn with_river() -> Scenario {
  var scenario = valley(2)
  scenario.sources.push(lake("River", 15))
  scenario
}

test "a loaded aircraft drops its water and then goes home" {
  flight = close_lake(valley(1), each(605..=610))
  expect flight.drop_times() == [600, 610] and flight.lands == 620
}

test "an empty aircraft turns where it is" {
  flight = close_lake(valley(1), 591)
  expect flight.stops.size == 1 and flight.lands == 594
  expect flight.stops[0].task is :turn(here) and here.meters_to(north(3)) < 10
}

test "a fill that isn't finished gives no water" {
  flight = close_lake(valley(1), 604)
  expect flight.drop_times() == [600] and flight.lands == 610
}

test "it carries on from another source for as long as it was to fly" {
  flight = close_lake(with_river(), 606)
  expect flight.sources() == [0, 1]
  expect flight.drop_times() == [600, 610, 622, 634, 646, 658, 670, 682, 694, 706, 718]
}

test "water that's on its way doesn't bring it to the fire before the fire starts" {
  var scenario = valley(1)
  scenario.sources = [lake("Lake", 13), lake("River", 5)]
  flight = planner.plan(scenario, 540, [])[0]
  expect flight.takes_off == 582 and flight.sources() == [0]

  scenario.sources[0].closed_at = 584
  diverted = divert(scenario, flight, 584, Traffic(scenario, []))
  expect safety.is_safe(scenario, [diverted]) and diverted.sources() == [1]
  expect diverted.drop_times()[0] == 600
}

test "it doesn't go to water that's unsuitable or full" {
  var scenario = with_river()
  scenario.sources[1].suits = [:helicopter]
  expect close_lake(scenario, 606).sources() == [0]

  scenario = with_river()
  scenario.sources[1].limit = 1
  scenario.sources[0].closed_at = 0
  other = Flight { ..planner.plan(scenario, 540, [])[0], aircraft: 1 }
  expect close_lake(scenario, 606, [other]).sources() == [0]
}

test "the lake may close at any minute" {
  for now in 589..715 {
    for scenario in [valley(1), with_river()] {
      drops = close_lake(scenario, now).drop_times()
      expect planned().drop_times().all(drop => drop > now or drops.has(drop))
    }
  }
}

test "if the way straight home were ever too long, it would fly its route without water" {
  var scenario = valley(1)
  scenario.sources[0].closed_at = 604
  dry = fly_dry(scenario, planned(), 604, kept: 2)
  expect safety.is_safe(scenario, [dry]) and dry.drop_times() == [600] and dry.lands == 730

  // No real timetable lands this soon.
  hasty = Flight { ..planned(), lands: 609 }
  expect divert(scenario, hasty, 604, Traffic(scenario, [])).stops == dry.stops
}

test "a flight that's sent home turns where it is, even with water on board" {
  // It leaves the lake at 605, and is 2 minutes further from its base at 607.
  flight = send_home(valley(1), planned(), 607)
  expect flight.drop_times() == [600] and flight.lands == 615
}

test "a flight may be sent home at any minute, and keeps just the drops that it has finished" {
  for now in 589..720 {
    flight = send_home(valley(1), planned(), now)
    expect safety.is_safe(valley(1), [flight]) and flight.lands <= now + 10
    expect flight.drop_times() == planned().drop_times().filter(drop => drop <= now)
  }
}

test "the last resort of a flight that's sent home drops nothing more" {
  dry = send_home(valley(1), Flight { ..planned(), lands: 614 }, 607)
  expect safety.is_safe(valley(1), [Flight { ..dry, lands: 730 }]) and dry.drop_times() == [600]
}

// The second fire is between the lake and the base, 3 minutes from each.
fn with_village() -> Scenario {
  var scenario = valley(2)
  scenario.fires.push(Fire { ..scenario.fires[0], name: "Village", position: north(3), starts: 0 })
  scenario
}

fn to_village(scenario: Scenario, now: Minute, flight: Flight = planned()) -> Flight? {
  sent = try redirect(scenario, flight, 1, now, Traffic(scenario, []))
  expect safety.is_safe(scenario, [sent]) and sent.carries_on(flight, now)
  sent
}

test "a redirect loses a fill that isn't finished, and keeps the water of a drop that isn't" {
  expect to_village(with_village(), 604)?.drops_on(1).first() == 609
  expect to_village(with_village(), 609)?.drops_on(1).first() == 617
}

test "a redirected flight makes no drop once the fire has ended" {
  var scenario = with_village()
  scenario.fires[1].ends = 625
  expect to_village(scenario, 609)?.drops_on(1) == [617]
  scenario.fires[1].ends = 617
  expect to_village(scenario, 609) is none
}

test "a flight on its way home is redirected only if it would land no later" {
  // Its fire is out at 607, with water on board. The village is on the way, but a drop takes time.
  home = send_home(with_village(), planned(), 607)
  expect to_village(with_village(), each(607..615), home) is none
  expect to_village(with_village(), each(720..730)) is none
}

test "a flight may be redirected at any minute, and back again" {
  scenario = with_village()
  minutes_later = each(0, 1, 7)
  for now in 600..680 {
    sent = to_village(scenario, now) else panic("there's time")
    back = redirect(scenario, sent, 0, now + minutes_later, Traffic(scenario, []))
      else panic("there's time")
    expect safety.is_safe(scenario, [back]) and back.lands <= sent.lands
  }
}
