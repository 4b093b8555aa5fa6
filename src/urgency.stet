// How the offers put urgent fires first.
part of planner

// The urgent fires are planned as if there were no others, and the others get what's left. That can
// waste aircraft and water that the fires could have shared. So the plan that ignores the marks is
// used if it keeps every pace and costs the urgent fires none. If it does cost them, or if a fire
// is starved, the search goes on for a plan that doesn't.
fn Search.put_urgent_first(edit self, earlier: [Flight]) -> List<Flight> {
  proved require rules.can_join(@scenario, @claimed, earlier)
  claim rules.can_join(@scenario, @claimed, result)

  scenario = with_only(@scenario, is_urgent: true)
  var alone = Search(scenario, @chart, @now, @claimed, work.for_tuning)
  urgent = alone.run(earlier)
  proof rules.stays_safe(scenario, @scenario, @claimed + urgent)
  in_turn = add_other_fires(@scenario, @now, @claimed, urgent)

  // A large day hasn't time for more searches that can only fail.
  has_time = not alone.budget.is_spent() or not @is_overwhelmed(in_turn)
  alike: List<Flight> = if has_time { @run(earlier) } else { [] }
  could_keep_pace = @keeps_pace()

  @heed_marks(urgent, alone.tactics)
  if not earlier.is_empty() { @consider(earlier) }
  if could_keep_pace and @rate(alike).score.urgent_losses == 0 {
    @consider(alike)
  } else {
    // It may only lack an urgent fire's last drop.
    if could_keep_pace { @consider(@extended(alike)) }
    @consider(in_turn)
    is_starving = @rating is some(best) and best.longest_wait > long_wait
    if has_time and (is_starving or (could_keep_pace and not @keeps_pace())) {
      @consider(alike)
      @share_out()
      @tune_all()
    }
  }

  @fill_gaps()
  @flights
}

fn Search.keeps_pace(self) -> Bool { @rating is some(best) and best.keeps_pace() }

// Starts again, now holding each plan to what these flights and tactics do for the urgent fires.
fn Search.heed_marks(edit self, urgent: [Flight], tactics: [Tactic]) {
  @gaps_alone = List.filled_by(@scenario.fires.size, index => {
    gaps_between(@scenario.fires[index], drops_on(index, @claimed, urgent))
  })

  (@tactics, @tuned_to, @rating) = (tactics, none, none)
  @least_wait = minutes_per_day
}

// Whether it's a gap that an urgent fire wouldn't have alone. A gap that it has anyway at one end
// of the day may grow by the grace.
fn is_loss(fire: Fire, gap: Span, alone: [Span]) -> Bool {
  not alone.any(anyway => {
    sooner = if gap.until == fire.ends and anyway.until == fire.ends { grace } else { 0 }
    later = if gap.from == fire.starts and anyway.from == fire.starts { grace } else { 0 }
    gap.from >= anyway.from - sooner and gap.until <= anyway.until + later
  })
}

// Has each urgent fire aim for its pace, and for a last drop that's late enough to be no loss.
fn Search.favor_urgent(self, take tactics: List<Tactic>) -> List<Tactic> {
  alone = @gaps_alone else return tactics
  for index, fire in @scenario.fires {
    if not fire.is_urgent { continue }
    edit tactic = tactics[index]
    (tactic.spacing, tactic.goes_first) = (min(tactic.spacing, fire.pace), true)
    tactic.last_due = if alone[index].last() is some(gap) and gap.until == fire.ends {
      gap.from - grace
    } else {
      fire.ends - fire.pace
    }
  }

  tactics
}

// Arithmetic says that the fleet is never enough, and this plan is overdue a quarter of the time.
fn Search.is_overwhelmed(self, flights: [Flight]) -> Bool {
  var coverable = 0, overdue = 0
  for index, fire in @scenario.fires {
    minutes = @outlooks[index].coverable
    coverable += minutes.count_in(fire.starts, fire.ends)
    for span in overdue_spans(fire, drops_on(index, @claimed, flights)) {
      overdue += minutes.count_in(span.from, span.until)
    }
  }

  4 * overdue > coverable
    and @outlooks.any(it => it.sustainable.is_empty() and not it.coverable.is_empty())
}

// Calls off the other fires. They stay in the list, since claims on them still count.
fn with_only(take scenario: Scenario, is_urgent: Bool) -> Scenario {
  claim result.only_opens_up(old scenario) and (old scenario).only_opens_up(result)

  for edit fire in scenario.fires {
    if fire.is_urgent != is_urgent { fire.ends = fire.starts }
  }

  scenario
}

// An aircraft could leave `base` at `from`, and has to be back by `until` for an urgent flight.
data Lull { aircraft: Size, base: Size, from: Int, until: Int }

// Returns the urgent flights along with the other fires'. A draft only adds to the end of an
// aircraft's day, so each lull is planned as one more aircraft, which is on duty just then.
fn add_other_fires(
  scenario: Scenario,
  now: Minute,
  claimed: [Flight],
  urgent: [Flight],
) -> List<Flight> {
  claim if rules.can_join(scenario, claimed, urgent) { rules.can_join(scenario, claimed, result) }

  var rest = with_only(scenario, is_urgent: false), lulls = List<Lull>()
  booked = claimed + urgent
  for index, flight in booked {
    edit aircraft = rest.aircraft[flight.aircraft]
    from = earliest_takeoff(aircraft, scenario, now)
    until = flight.takes_off - aircraft.refuel_minutes
    if index >= claimed.size and from < until {
      lulls.push(Lull { aircraft: flight.aircraft, base: flight.from_base, from, until })
    }

    aircraft.duty_starts = min(flight.lands + aircraft.refuel_minutes, aircraft.duty_ends)
  }

  // A pass takes longer with every aircraft, so it gets just the longest lulls.
  lulls.sort_by(lull => lull.from - lull.until)
  lulls.truncate(max_aircraft)
  for lull in lulls {
    rest.aircraft.push(Aircraft {
      ..scenario.aircraft[lull.aircraft],
      base: lull.base,
      duty_starts: lull.from,
      duty_ends: lull.until + scenario.reserve_minutes,
    })
  }

  chart = Chart(rest, returning: lulls.size)
  var search = Search(rest, chart, now, booked, work.for_tuning_others)
  var flights = search.run()
  for edit flight in flights {
    if lulls.get(flight.aircraft - scenario.aircraft.size) is some(lull) {
      flight.aircraft = lull.aircraft
    }
  }

  // The planner's proof is about the stand-ins, so the real aircraft's days are checked. If a slip
  // here failed that, it mustn't refuse a closure.
  flights = (urgent + flights).sorted_by(flight => flight.takes_off)
  if safety.is_safe(scenario, claimed + flights) { flights } else { copy urgent }
}
