// Where a fleet or its water is too little for the pace, fires should take turns. So each drawn
// day's plan is held up to the planner's own for the same day at slower paces.
import random
import /src/planner
import /src/safety
import /src/samples { between, longest_dry }
import /src/scenario { Scenario }
import ./days { draw_shared_day, draw_shared_urgent_day, lapses_between_drops, start }

// Asking for a slower pace mustn't be a way to cut a wait of hours by a third or more.
fn expect_no_better_if_slower(scenario: Scenario) {
  flights = planner.plan(scenario, start, [])
  expect safety.is_safe(scenario, flights)
  dry = longest_dry(scenario, flights)
  if dry < 100 { return }
  for pace in [15, 30, 60] {
    var slower = copy scenario
    for edit fire in slower.fires {
      if not fire.is_urgent { fire.pace = max(fire.pace, pace) }
    }

    expect 2 * dry < 3 * longest_dry(scenario, planner.plan(slower, start, []))
  }
}

test "a faster pace leaves no fire dry for hours that a slower one would serve" {
  set_time_limit(120s)

  var rng = random.new(u64(each(0..120)))
  fire_count = between(edit rng, 2, 4)
  expect_no_better_if_slower(draw_shared_day(edit rng, fire_count, paces: [2, 4, 6, 10, 20]))
}

test "a faster pace leaves no fire dry for hours beside an urgent one that keeps its own" {
  set_time_limit(120s)

  var rng = random.new(u64(each(0..60)))
  scenario = draw_shared_urgent_day(edit rng)
  if lapses_between_drops(scenario, planner.plan(scenario, start, []), 0).is_empty() {
    expect_no_better_if_slower(scenario)
  }
}
