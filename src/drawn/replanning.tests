// Claims the first flights of a drawn day and changes it, and holds the new offers up to those that
// they replace. `lateness` is a plain model of the planner's score, apart from the outlook's hours.
import random { Rng }
import /src/draft { Chart }
import /src/exercise { Exercise, with_offers }
import /src/flight { Flight }
import /src/outlook
import /src/samples { fire_at, gaps_over, longest_dry, water_at }
import /src/scenario { Scenario }
import ./days { a_few_minutes, draw_shared_day, lapses_between_drops, serves_every_fire, start }

// A drawn day, with the flights claimed that take off in its first minutes.
fn under_way(edit rng: Rng, take scenario: Scenario) -> Exercise {
  var exercise = with_offers(Exercise { name: "Drill", instructor: "ann", scenario, now: start })
  first = exercise.flights().map(it => it.takes_off).min() else panic("nothing flies")
  until = first + [0, 10, 60][rng.below(3)]
  for offer in exercise.assignments.filter(it => it.flight.takes_off <= until) {
    exercise.claim_for("pilot {offer.flight.aircraft}", offer.number)
  }

  exercise
}

// The squares of the overdue minutes, as NOTES.md compares them: while the fleet is enough, while
// it can be there at all, and all day. The hours are the outlook's, and the rest is worked out
// here.
fn lateness(exercise: Exercise, flights: [Flight]) -> [Int; 3] {
  scenario = exercise.scenario
  claimed = exercise.assignments.filter(it => it.pilot is not none).map(it => it.flight)
  var squares = [0; 3]
  for index, hours in outlook.of_fires(scenario, Chart(scenario), exercise.now, claimed) {
    for gap in gaps_over(scenario, flights, index) {
      from = gap.from + scenario.fires[index].pace
      all = gap.until - from
      for which, minutes in [hours.sustainable, hours.coverable] {
        count = minutes.count_in(from, gap.until)
        squares[which] += (if count == all { all } else { max(count - a_few_minutes, 0) }).pow(2)
      }

      squares[2] += all.pow(2)
    }
  }

  squares
}

test "once something is claimed, a change that only helps gives no worse a plan" {
  set_time_limit(120s)

  var rng = random.new(u64(each(0..80)))
  var exercise = under_way(edit rng, draw_shared_day(edit rng, 2, paces: [3, 4, 6, 10, 20, 45]))
  for change in 0..3 {
    before = exercise.flights()
    index = rng.below(exercise.scenario.aircraft.size)
    aircraft = exercise.scenario.aircraft[index]
    match change {
      0 => exercise.set_duty_end(index, aircraft.duty_ends + [20, 60][rng.below(2)])
      1 => exercise.edit_scenario(it => it.aircraft.push(aircraft))
      else => exercise.edit_scenario(it => it.sources.push(water_at(39.75, -8.05, limit: 1)))
    }

    // Only ending a wait of over an hour is worth more.
    (scenario, after) = (exercise.scenario, exercise.flights())
    (was_dry, is_dry) = (longest_dry(scenario, before), longest_dry(scenario, after))
    expect lateness(exercise, after) <= lateness(exercise, before)
      or (was_dry > 60 and is_dry < was_dry)
  }
}

test "once something is claimed, neither a mark nor a new fire loses a pace that comes first" {
  set_time_limit(120s)

  var rng = random.new(u64(each(0..80)))
  var exercise = under_way(edit rng, draw_shared_day(edit rng, 2, paces: [3, 4, 6, 10, 20, 45]))
  if not serves_every_fire(exercise.scenario, exercise.flights()) { return }

  exercise.edit_scenario(it => it.fires[0].is_urgent = true)
  for index in 0..2 {
    expect lapses_between_drops(exercise.scenario, exercise.flights(), index) == []
  }

  exercise.edit_scenario(it => it.fires.push(fire_at(39.9, -8.2, limit: 2, pace: 10)))
  expect lapses_between_drops(exercise.scenario, exercise.flights(), 0) == []
}
