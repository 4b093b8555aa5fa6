// Searches for the plan with the smallest gaps, by drafting the day with different tactics and
// keeping the best draft. rating.stet says which that is, and work.stet limits how long it takes.
part tuning, sharing, urgency

import ./clock { Minute }
import ./draft { Chart, Draft, Tactic, earliest_takeoff }
import ./flight { Flight }
import ./outlook { Outlook }
import ./rating { Judge, Rating }
import ./rules
import ./safety
import ./scenario { Aircraft, Fire, Scenario, max_aircraft }
import ./work { Budget }

// Returns the flights to offer, given those that are claimed. Each aircraft's are in order. The
// search may not find the `earlier` offers again, so they're kept if they stand and do better.
pub fn plan(
  scenario: Scenario,
  now: Minute,
  claimed: [Flight],
  earlier: [Flight] = [],
) -> List<Flight> {
  claim rules.can_join(scenario, claimed, result)

  chart = Chart(scenario)
  day = Day(scenario, chart, now, claimed)
  standing: [Flight] = if can_still_fly(scenario, now, claimed, earlier) { earlier } else { [] }
  left = scenario.fires.filter(fire => fire.ends > now)
  is_mixed = left.any(fire => fire.is_urgent) and left.any(fire => not fire.is_urgent)
  if is_mixed { return plan_urgent_first(day, standing) }
  plan_alike(day, standing, work.for_tuning).flights
}

fn can_still_fly(scenario: Scenario, now: Minute, claimed: [Flight], offers: [Flight]) -> Bool {
  claim if result { rules.can_join(scenario, claimed, offers) }

  are_ahead = offers.all(offer => {
    offer.takes_off >= now and offer.drop_times().all(it => it < scenario.fires[offer.fire].ends)
  })

  not offers.is_empty() and are_ahead and safety.is_safe(scenario, claimed + offers)
}

// What's to be planned. It stays the same through every search.
type Day {
  scenario: read Scenario,
  chart: read Chart,
  now: Minute,
  claimed: [Flight],
  outlooks: List<Outlook>,
}
  claim @chart.is_for(@scenario)

fn Day.new(scenario: Scenario, chart: Chart, now: Minute, claimed: [Flight]) -> Day {
  proved require chart.is_for(scenario)

  Day { scenario, chart, now, claimed, outlooks: outlook.of_fires(scenario, chart, now, claimed) }
}

spec fn Day.can_take(self, offers: [Flight]) -> Bool { rules.can_join(@scenario, @claimed, offers) }

fn Day.judge(self) -> Judge { Judge(@scenario.fires, @outlooks, @now, @claimed) }

// The best plan that a search found, and where its tuning ended.
data Found { flights: List<Flight>, is_good_enough: Bool, tuning: Tuning }

// Plans with all fires counting alike, whether or not they're marked.
fn plan_alike(day: Day, earlier: [Flight], budget: Budget) -> Found {
  proved require day.can_take(earlier)
  claim day.can_take(result.flights)

  var search = Search { day, judge: day.judge() }
  tuning = tune(edit search, budget)
  take_turns(edit search, tuning.tactics)
  search.fill_gaps()

  if not earlier.is_empty() {
    var is_kept = search.keep_if_best(earlier)

    // They may only have lost for not using the time that the fleet has gained.
    if not is_kept { is_kept = search.keep_if_best(search.extended(earlier)) }
    if is_kept { search.fill_gaps() }
  }

  Found { is_good_enough: search.is_good_enough(), flights: search.flights, tuning }
}

// Keeps the best of the plans that it's shown. Of two that are as good, it keeps the first.
type Search { day: read Day, judge: Judge, flights: List<Flight> = [], rating: Rating? = none }
  claim @day.can_take(@flights)

// Drafts the day, and keeps that plan if it's the best so far.
fn Search.try_tactics(edit self, tactics: [Tactic], edit budget: Budget) -> ignorable Rating {
  draft = Draft(@day.scenario, @day.chart, @day.now, @day.claimed, @favor_urgent(tactics), budget)
  budget.spend(draft.work)

  rating = @judge.rate_draft(draft)
  @judge.note(rating)
  if @judge.prefers(rating, over: @rating) { (@flights, @rating) = (draft.flights(), rating) }
  rating
}

// Returns whether it kept them.
fn Search.keep_if_best(edit self, offers: [Flight]) -> ignorable Bool {
  proved require @day.can_take(offers)

  rating = @judge.rate(offers)
  @judge.note(rating)
  if not @judge.prefers(rating, over: @rating) { return false }
  (@flights, @rating) = (offers, rating)
  true
}

// Adds to the best plan what idle aircraft can do in its gaps.
fn Search.fill_gaps(edit self) {
  @flights += draft.fill_gaps(@day.scenario, @day.chart, @day.now, @day.claimed + @flights)
  @rating = @judge.rate(@flights)
}

// Returns these offers, and more for the aircraft that are free after them.
fn Search.extended(self, offers: [Flight]) -> List<Flight> {
  claim if @day.can_take(offers) { @day.can_take(result) }

  Day { scenario, chart, now, claimed, .. } = @day
  tactics = @favor_urgent(scenario.fires.map(fire => Tactic { spacing: fire.pace, hurries: true }))
  offers + Draft(scenario, chart, now, claimed + offers, tactics, work.for_extending).flights()
}

fn Search.is_good_enough(self) -> Bool { @rating is some(best) and best.is_good_enough() }
