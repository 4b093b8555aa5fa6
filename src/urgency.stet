// How the offers put urgent fires first.
part of planner

// The other two searches have to find just what they would by themselves, so only this one can be
// cut short.
const max_work_for_others = max_work / 4

// The urgent fires are planned as if there were no others, and the others get what's left. That can
// waste aircraft that the fires could have shared. So the plan that ignores the marks is used if it
// keeps every pace and does better, so long as it costs the urgent fires none.
fn Search.put_urgent_first(edit self) -> List<Flight> {
  claim rules.can_join(@scenario, @claimed, result)

  scenario = with_only(@scenario, is_urgent: true)
  var alone = Search(scenario, @chart, @now, @claimed)
  urgent = alone.run()
  proof rules.stays_safe(@scenario, scenario, @claimed)
  proof rules.stays_safe(scenario, @scenario, @claimed + urgent)
  in_turn = add_other_fires(@scenario, @now, @claimed, urgent)

  // A large day hasn't time for a third search that can only fail.
  if alone.work_left <= 0 and @is_overwhelmed(in_turn) { return in_turn }

  alike = @run()
  if @does_better(alike, in_turn) { alike } else { in_turn }
}

// Arithmetic says that the fleet is never enough, and this plan is overdue a quarter of the time.
fn Search.is_overwhelmed(self, flights: [Flight]) -> Bool {
  var coverable = 0, overdue = 0
  for index, fire in @scenario.fires {
    minutes = @outlooks[index].coverable
    coverable += minutes.count_in(fire.starts, fire.ends)
    for span in overdue_spans(fire, drops_on(index, @claimed, flights)) {
      overdue += minutes.count_in(span.from, span.until)
    }
  }

  4 * overdue > coverable
    and @outlooks.any(it => it.sustainable.is_empty() and not it.coverable.is_empty())
}

fn Search.does_better(self, alike: [Flight], in_turn: [Flight]) -> Bool {
  var if_alike = Rating {}, if_in_turn = Rating {}
  for index, fire in @scenario.fires {
    (shared, own) = (drops_on(index, @claimed, alike), drops_on(index, @claimed, in_turn))
    if fire.is_urgent and loses_pace(fire, @outlooks[index], shared, own) { return false }
    @rate_fire(edit if_alike, index, shared)
    @rate_fire(edit if_in_turn, index, own)
  }

  not if_alike.has_lapse and if_alike.score.lateness() < if_in_turn.score.lateness()
}

fn Score.lateness(self) -> (Int, Int) { (@while_sustainable, @while_coverable) }

fn drops_on(fire: Size, claimed: [Flight], offers: [Flight]) -> List<Minute> {
  claimed.flat_map(it => it.drops_on(fire)) + offers.flat_map(it => it.drops_on(fire))
}

// Whether `drops` leave the fire overdue when `best` don't, beyond the grace that any plan has.
fn loses_pace(fire: Fire, outlook: Outlook, drops: [Minute], best: [Minute]) -> Bool {
  // An aircraft that moves to another base may reach a fire when the outlook says that none can.
  has_grace = best.all(drop => outlook.coverable.has(drop) or drops.has(drop))
  lost_anyway = overdue_spans(fire, best)
  overdue_spans(fire, drops).any(overdue => {
    is_excused = has_grace and lateness_in(outlook.coverable, overdue) == 0
    not is_excused
      and not lost_anyway.any(it => it.from <= overdue.from and overdue.until <= it.until)
  })
}

// Calls off the other fires. They stay in the list, since claims on them still count.
fn with_only(take scenario: Scenario, is_urgent: Bool) -> Scenario {
  claim result.only_opens_up(old scenario) and (old scenario).only_opens_up(result)

  for edit fire in scenario.fires {
    if fire.is_urgent != is_urgent { fire.ends = fire.starts }
  }

  scenario
}

// An aircraft could leave `base` at `from`, and has to be back by `until` for an urgent flight.
data Lull { aircraft: Size, base: Size, from: Int, until: Int }

// Returns the urgent flights along with the other fires'. A draft only adds to the end of an
// aircraft's day, so each lull is planned as one more aircraft, which is on duty just then.
fn add_other_fires(
  scenario: Scenario,
  now: Minute,
  claimed: [Flight],
  urgent: [Flight],
) -> List<Flight> {
  claim if rules.can_join(scenario, claimed, urgent) { rules.can_join(scenario, claimed, result) }

  var rest = with_only(scenario, is_urgent: false), lulls = List<Lull>()
  booked = claimed + urgent
  for index, flight in booked {
    edit aircraft = rest.aircraft[flight.aircraft]
    from = earliest_takeoff(aircraft, scenario, now)
    until = flight.takes_off - aircraft.refuel_minutes
    if index >= claimed.size and from < until {
      lulls.push(Lull { aircraft: flight.aircraft, base: flight.from_base, from, until })
    }

    aircraft.duty_starts = min(flight.lands + aircraft.refuel_minutes, aircraft.duty_ends)
  }

  // A pass takes longer with every aircraft, so it gets just the longest lulls.
  lulls.sort_by(lull => lull.from - lull.until)
  lulls.truncate(max_aircraft)
  for lull in lulls {
    rest.aircraft.push(Aircraft {
      ..scenario.aircraft[lull.aircraft],
      base: lull.base,
      duty_starts: lull.from,
      duty_ends: lull.until + scenario.reserve_minutes,
    })
  }

  chart = Chart(rest, returning: lulls.size)
  var search = Search(rest, chart, now, booked)
  (search.work_left, search.effort.rushes_after) = (max_work_for_others, max_work_for_others)
  var flights = search.run()
  for edit flight in flights {
    if lulls.get(flight.aircraft - scenario.aircraft.size) is some(lull) {
      flight.aircraft = lull.aircraft
    }
  }

  // The planner's proof is about the stand-ins, so the real aircraft's days are checked. If a slip
  // here failed that, it mustn't refuse a closure.
  flights = (urgent + flights).sorted_by(flight => flight.takes_off)
  if safety.is_safe(scenario, claimed + flights) { flights } else { copy urgent }
}
