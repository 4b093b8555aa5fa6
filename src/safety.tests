// Each rule is tried at its edge: a plan that just passes, and one that's a minute or an aircraft
// worse.
import ./samples { north, valley }
import ./scenario { Fire }

// Two circuits, which take 32 minutes from takeoff to landing.
fn sortie(aircraft: Size, takes_off: Int) -> Flight {
  var stops = List<Stop>()
  for start in [takes_off + 6, takes_off + 16] {
    stops.push(Stop { task: :fill(0), arrives: start, leaves: start + 1 })
    stops.push(Stop { task: :drop(0), arrives: start + 5, leaves: start + 6 })
  }

  Flight { aircraft, fire: 0, from_base: 0, takes_off, stops, to_base: 0, lands: takes_off + 32 }
}

fn passes_in(change: fn(edit Scenario)) -> Bool {
  var scenario = valley(1)
  change(edit scenario)
  is_safe(scenario, [sortie(0, 600)])
}

fn passes_with(change: fn(edit Flight)) -> Bool {
  var flight = sortie(0, 600)
  change(edit flight)
  is_safe(valley(1), [flight])
}

test "the reserve has to be left of fuel, duty and daylight" {
  short = each(0, 1)
  expect passes_in(it => it.aircraft[0].endurance_minutes = 62 - short) == (short == 0)
  expect passes_in(it => it.aircraft[0].duty_ends = 662 - short) == (short == 0)
  expect passes_in(it => it.sunset = 662 - short) == (short == 0)
  expect passes_in(it => it.aircraft[0].duty_starts = 600 + short) == (short == 0)
  expect passes_in(it => it.sunrise = 600 + short) == (short == 0)
}

test "water has to be suitable and open, and so does the base" {
  expect not passes_in(it => it.aircraft[0].kind = :helicopter)
  expect not passes_in(it => it.bases[0].suits = [:helicopter])
  expect passes_in(it => it.sources[0].closed_at = 617)
  expect not passes_in(it => it.sources[0].closed_at = 616)
}

test "a timetable can't be faster than the aircraft, or drop water that it hasn't got" {
  expect not passes_with(it => it.lands -= 1)
  expect not passes_with(it => it.takes_off += 1)
  expect not passes_with(it => it.stops[each(0..4)].arrives -= 1)
  expect not passes_with(it => it.stops[each(0..4)].leaves -= 1)
  expect not passes_with(it => it.stops[each(0, 2)].task = :turn(north(6)))
}

test "an aircraft refuels where it landed before it flies again" {
  expect is_safe(valley(1), [sortie(0, 600), sortie(0, 662)])
  expect not is_safe(valley(1), [sortie(0, 600), sortie(0, each(500, 600, 661))])

  var scenario = valley(1)
  scenario.bases.push(scenario.bases[0])
  expect not is_safe(scenario, [Flight { ..sortie(0, 600), from_base: 1 }])
  expect not is_safe(scenario, [Flight { ..sortie(0, 600), to_base: 1 }, sortie(0, 700)])
}

test "an aircraft counts against a limit between its circuits too" {
  var scenario = valley(2)
  if each(true, false) { scenario.sources[0].limit = 1 } else { scenario.fires[0].limit = 1 }
  expect is_safe(scenario, [sortie(0, 600), sortie(1, 611)])
  expect not is_safe(scenario, [sortie(0, 600), sortie(1, each(590, 600, 605, 610))])
}

test "a drop is at the fire that it falls on, whichever fire the flight has now" {
  var scenario = valley(2)
  scenario.fires[0].limit = 1
  scenario.fires.push(Fire { ..scenario.fires[0], position: north(each(2, 40)) })
  moved = Flight { ..sortie(0, 600), fire: 1 }
  expect is_safe(scenario, [moved]) and not is_safe(scenario, [moved, sortie(1, 605)])
}

test "water stays on board through a turn, but not through a drop" {
  turn = Stop { task: :turn(north(8)), arrives: 609, leaves: 609 }
  expect passes_with(it => it.stops.insert(1, turn))
  expect not passes_with(it => it.stops[0] = turn)
}
