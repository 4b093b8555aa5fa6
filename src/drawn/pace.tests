// Draws days whose fleet is known to be enough, and expects the pace to be kept.
import random { Rng }
import /src/planner
import /src/safety
import /src/samples { amphibian, between }
import /src/scenario { Aircraft, Source }
import ./days { AmpleDay, Room, draw_ample_day, near, start }

// The first plan is safe and has no lapse, and so is the next, once pilots have claimed some of it.
fn expect_no_lapses(day: AmpleDay, edit rng: Rng) {
  flights = planner.plan(day.scenario, start, [])
  now = between(edit rng, start, 1_000)
  claimed_until = day.scenario.aircraft.map(_ => now + [0, 0, 100, 600][rng.below(4)])
  claimed = flights.filter(flight => flight.takes_off < claimed_until[flight.aircraft])
  for plan in [flights, claimed + planner.plan(day.scenario, now, claimed)] {
    expect safety.is_safe(day.scenario, plan) and day.lapses_while_enough(plan) == []
  }
}

test "a fleet that's enough keeps the pace, however long its fires burn after it has left" {
  var rng = random.new(u64(each(0..200)))
  day = draw_ample_day(edit rng, duty_ends: between(edit rng, 1_000, 1_260))
  expect_no_lapses(day, edit rng)
}

test "a fleet that's enough keeps the pace, though a few other crews work longer and can't" {
  var rng = random.new(u64(each(0..200)))
  var day = draw_ample_day(edit rng, duty_ends: between(edit rng, 900, 1_050))
  late_crew = Aircraft { ..day.scenario.aircraft[0], duty_ends: 1_200 }
  day.scenario.aircraft.grow_by(between(edit rng, 1, 2), late_crew)
  expect_no_lapses(day, edit rng)
}

test "a fleet that's enough keeps the pace within tight limits, whatever other water there is" {
  var rng = random.new(u64(each(0..250)))
  var day = draw_ample_day(edit rng, duty_ends: 1_200, room: each(Room.just_enough, :one))
  by_the_base = near(edit rng, day.scenario.bases[0].position, 0.1)
  day.scenario.sources.push(Source { ..day.scenario.sources[0], position: by_the_base })
  expect_no_lapses(day, edit rng)
}

test "a fleet that's enough keeps the pace when other kinds of aircraft join it" {
  var rng = random.new(u64(each(0..200)))
  var day = draw_ample_day(edit rng, duty_ends: 1_200, room: each(Room.plenty, :just_enough))
  for _ in 0..between(edit rng, 1, 4) {
    day.scenario.aircraft.insert(0, Aircraft {
      ..amphibian("B"),
      speed: between(edit rng, 180, 350),
      endurance_minutes: between(edit rng, 120, 240),
    })
  }

  expect_no_lapses(day, edit rng)
}
