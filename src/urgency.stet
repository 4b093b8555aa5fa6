// How the offers put urgent fires first.
part of planner

// The urgent fires are planned alone first, and every plan is then held to the gaps that they have
// there. These plans are tried, and a tie goes to the one that's listed first:
// 1. The earlier offers, so that they don't change for nothing.
// 2. The plan that ignores the marks, which shares the fleet best. If it keeps every pace and costs
//    the urgent fires none, the search ends there. If it does cost them, it's given more flights.
// 3. The urgent fires' own flights, with the other fires given what's left. That never costs the
//    urgent ones, but it can waste aircraft and water that the fires could have shared.
// 4. Shared plans that favor the urgent fires. These take the longest to find, so they're tried
//    only if the best so far has a long wait, or loses a pace that the unmarked plan keeps.
fn plan_urgent_first(day: Day, earlier: [Flight]) -> List<Flight> {
  proved require day.can_take(earlier)
  claim day.can_take(result)

  only_urgent = with_only(day.scenario, is_urgent: true)
  alone = plan_alike(Day(only_urgent, day.chart, day.now, day.claimed), earlier, work.for_tuning)
  proof rules.stays_safe(only_urgent, day.scenario, day.claimed + alone.flights)
  with_leftovers = add_other_fires(day.scenario, day.now, day.claimed, alone.flights)

  var search = Search { day, judge: day.judge().for_urgent(alone.flights) }
  if not earlier.is_empty() { search.keep_if_best(earlier) }
  if alone.tuning.budget.is_spent() and search.judge.is_hopeless(with_leftovers) {
    // A large day hasn't time for 2 and 4, which could only fail.
    search.keep_if_best(with_leftovers)
  } else {
    try_sharing(edit search, alone, with_leftovers, plan_alike(day, earlier, work.for_tuning))
  }

  search.fill_gaps()
  search.flights
}

// Tries plans 2 to 4 of that list.
fn try_sharing(edit search: Search, alone: Found, with_leftovers: [Flight], unmarked: Found) {
  proved require search.day.can_take(with_leftovers) and search.day.can_take(unmarked.flights)

  if unmarked.is_good_enough {
    if search.judge.rate(unmarked.flights).urgent_losses == 0 {
      search.keep_if_best(unmarked.flights)
      return
    }

    // It may only lack an urgent fire's last drop.
    search.keep_if_best(search.extended(unmarked.flights))
  }

  search.keep_if_best(with_leftovers)

  keeps_fire_waiting = search.rating is some(best) and best.has_long_wait()
  if keeps_fire_waiting or (unmarked.is_good_enough and not search.is_good_enough()) {
    search.keep_if_best(unmarked.flights)
    take_turns_beside_urgent(edit search, alone.tuning.tactics)

    // This tunes the whole day a second time. The two share one budget, to bound a replan's time.
    _ = tune(edit search, unmarked.tuning.budget)
  }
}

// Has each urgent fire aim for its pace, and for a last drop that's late enough to be no loss.
fn Search.favor_urgent(self, take tactics: List<Tactic>) -> List<Tactic> {
  for index, alone in @judge.gaps_alone {
    fire = @day.scenario.fires[index]
    edit tactic = tactics[index]
    (tactic.spacing, tactic.goes_first) = (min(tactic.spacing, fire.pace), true)
    tactic.last_due = rating.earliest_last_drop(fire, alone)
  }

  tactics
}

// Calls off the other fires. They stay in the list, since claims on them still count.
fn with_only(take scenario: Scenario, is_urgent: Bool) -> Scenario {
  claim result.only_opens_up(old scenario) and (old scenario).only_opens_up(result)

  for edit fire in scenario.fires {
    if fire.is_urgent != is_urgent { fire.ends = fire.starts }
  }

  scenario
}

// An aircraft could leave `base` at `from`, and has to be back by `until` for an urgent flight.
data Lull { aircraft: Size, base: Size, from: Int, until: Int }

// Returns the urgent flights along with the other fires'. A draft only adds to the end of an
// aircraft's day, so each lull is planned as one more aircraft, which is on duty just then.
fn add_other_fires(
  scenario: Scenario,
  now: Minute,
  claimed: [Flight],
  urgent: [Flight],
) -> List<Flight> {
  claim if rules.can_join(scenario, claimed, urgent) { rules.can_join(scenario, claimed, result) }

  var rest = with_only(scenario, is_urgent: false), lulls = List<Lull>()
  booked = claimed + urgent
  for index, flight in booked {
    edit aircraft = rest.aircraft[flight.aircraft]
    from = earliest_takeoff(aircraft, scenario, now)
    until = flight.takes_off - aircraft.refuel_minutes
    if index >= claimed.size and from < until {
      lulls.push(Lull { aircraft: flight.aircraft, base: flight.from_base, from, until })
    }

    aircraft.duty_starts = min(flight.lands + aircraft.refuel_minutes, aircraft.duty_ends)
  }

  // A pass takes longer with every aircraft, so it gets just the longest lulls.
  lulls.sort_by(lull => lull.from - lull.until)
  lulls.truncate(max_aircraft)
  for lull in lulls {
    rest.aircraft.push(Aircraft {
      ..scenario.aircraft[lull.aircraft],
      base: lull.base,
      duty_starts: lull.from,
      duty_ends: lull.until + scenario.reserve_minutes,
    })
  }

  chart = Chart(rest, returning: lulls.size)
  var flights = plan_alike(Day(rest, chart, now, booked), [], work.for_tuning_others).flights
  for edit flight in flights {
    if lulls.get(flight.aircraft - scenario.aircraft.size) is some(lull) {
      flight.aircraft = lull.aircraft
    }
  }

  // The planner's proof is about the stand-ins, so the real aircraft's days are checked. If a slip
  // here failed that, it mustn't refuse a closure.
  flights = (urgent + flights).sorted_by(flight => flight.takes_off)
  if safety.is_safe(scenario, claimed + flights) { flights } else { copy urgent }
}
