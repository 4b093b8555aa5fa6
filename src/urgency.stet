// How the offers put urgent fires first.
part of planner

// The urgent fires are planned as if there were no others, and the others get what's left. That can
// waste aircraft that the fires could have shared. So `alike`, the plan that ignores the marks, is
// kept if it does better, and costs the urgent fires no pace.
fn put_urgent_first(
  scenario: Scenario,
  chart: Chart,
  now: Minute,
  claimed: [Flight],
  outlooks: [Outlook],
  take alike: List<Flight>,
) -> List<Flight> {
  urgent = plan_only(scenario, chart, now, claimed, is_urgent: true)
  in_turn = urgent + plan_only(scenario, chart, now, claimed + urgent, is_urgent: false)

  var if_alike = Score {}, if_in_turn = Score {}
  for index, fire in scenario.fires {
    (shared, own) = (drops_on(index, claimed, alike), drops_on(index, claimed, in_turn))
    if fire.is_urgent and loses_pace(fire, outlooks[index], shared, own) { return in_turn }
    if_alike.add(fire, outlooks[index], shared)
    if_in_turn.add(fire, outlooks[index], own)
  }

  if if_alike.lateness() < if_in_turn.lateness() { alike } else { in_turn }
}

fn Score.lateness(self) -> (Int, Int) { (@while_sustainable, @while_coverable) }

fn drops_on(fire: Size, claimed: [Flight], offers: [Flight]) -> List<Minute> {
  claimed.flat_map(it => it.drops_on(fire)) + offers.flat_map(it => it.drops_on(fire))
}

// Whether `drops` leave the fire overdue when `best` don't, beyond the grace that any plan has.
fn loses_pace(fire: Fire, outlook: Outlook, drops: [Minute], best: [Minute]) -> Bool {
  lost_anyway = overdue_spans(fire, best)
  overdue_spans(fire, drops).any(overdue => {
    lateness_in(outlook.coverable, overdue) > 0
      and not lost_anyway.any(it => it.from <= overdue.from and overdue.until <= it.until)
  })
}

// The fires that aren't planned for are called off, and not removed, since claims on them count.
fn plan_only(
  scenario: Scenario,
  chart: Chart,
  now: Minute,
  claimed: [Flight],
  is_urgent: Bool,
) -> List<Flight> {
  var fewer = copy scenario
  for edit fire in fewer.fires {
    if fire.is_urgent != is_urgent { fire.ends = fire.starts }
  }

  search_alike(fewer, chart, now, claimed, outlook.of_fires(fewer, chart, now, claimed))
}
