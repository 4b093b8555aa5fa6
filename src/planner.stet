// Searches for the plan with the smallest gaps, by drafting the day with different tactics and
// keeping the best draft. work.stet limits how long that takes.
part tuning, sharing, urgency

import bitset { BitSet }
import ./clock { Minute, Span, minutes_per_day }
import ./draft { Chart, Draft, Tactic, earliest_takeoff }
import ./flight { Flight }
import ./gaps
import ./outlook { Outlook }
import ./rules
import ./safety
import ./scenario { Aircraft, Fire, Scenario, max_aircraft }
import ./work { Budget }

// A gap that the fleet can't avoid may grow by this many minutes, to keep the pace elsewhere.
const grace = 5

// Lower is better, and the first field that differs decides. Each gap's lateness is squared, since
// one long gap lets a fire recover more than several short ones do. That makes a minute off a long
// gap worth a whole day of short ones, so gaps that the fleet can't avoid are weighed apart.
data Score {
  urgent_losses: Int = 0,  // the gaps that urgent fires have only because of other fires
  while_sustainable: Int = 0,
  while_coverable: Int = 0,
  all_day: Int = 0,
  drops: Int = 0,  // Fewer save fuel.
}

Score is Ordered

// A fire that's overdue for longer than this is being starved, if another plan does better.
const long_wait = 60

// How well a plan serves the fires.
data Rating {
  longest_wait: Int = 0,    // that a fire is overdue, in the minutes that aircraft can cover
  has_lapse: Bool = false,  // The pace is lost between two drops that are still to come.
  score: Score = Score {},
}

fn Rating.keeps_pace(self) -> Bool {
  not @has_lapse and @longest_wait <= long_wait and @score.urgent_losses == 0
}

// Where a plan stands among those that a search has found. Lower is better, as with a Score.
data Rank {
  urgent_losses: Int,
  loses_pace: Bool,         // While the marks are ignored, this is left to the score.
  starves_badly: Bool,      // Its longest wait is over twice another plan's.
  spoils_good_hours: Bool,  // It's late while the pace is sustainable.
  starves: Bool,            // Its longest wait is over a quarter longer than another plan's.
  score: Score,
}

Rank is Ordered

// Returns the flights to offer, given those that are claimed. Each aircraft's are in order. The
// search may not find the `earlier` offers again, so they're kept if they stand and do better.
pub fn plan(
  scenario: Scenario,
  now: Minute,
  claimed: [Flight],
  earlier: [Flight] = [],
) -> List<Flight> {
  claim rules.can_join(scenario, claimed, result)

  chart = Chart(scenario)
  day = Day(scenario, chart, now, claimed)
  standing: [Flight] = if can_still_fly(scenario, now, claimed, earlier) { earlier } else { [] }
  left = scenario.fires.filter(fire => fire.ends > now)
  is_mixed = left.any(fire => fire.is_urgent) and left.any(fire => not fire.is_urgent)
  if is_mixed { return plan_urgent_first(day, standing) }
  plan_alike(day, standing, work.for_tuning).flights
}

fn can_still_fly(scenario: Scenario, now: Minute, claimed: [Flight], offers: [Flight]) -> Bool {
  claim if result { rules.can_join(scenario, claimed, offers) }

  are_ahead = offers.all(offer => {
    offer.takes_off >= now and offer.drop_times().all(it => it < scenario.fires[offer.fire].ends)
  })

  not offers.is_empty() and are_ahead and safety.is_safe(scenario, claimed + offers)
}

// What's to be planned. It stays the same through every search.
type Day {
  scenario: read Scenario,
  chart: read Chart,
  now: Minute,
  claimed: [Flight],
  outlooks: List<Outlook>,
}
  claim @chart.is_for(@scenario)

fn Day.new(scenario: Scenario, chart: Chart, now: Minute, claimed: [Flight]) -> Day {
  proved require chart.is_for(scenario)

  Day { scenario, chart, now, claimed, outlooks: outlook.of_fires(scenario, chart, now, claimed) }
}

spec fn Day.can_take(self, offers: [Flight]) -> Bool { rules.can_join(@scenario, @claimed, offers) }

// The best plan that a search found, and where its tuning ended.
data Found { flights: List<Flight>, keeps_pace: Bool, tuning: Tuning }

// Plans with all fires counting alike, whether or not they're marked.
fn plan_alike(day: Day, earlier: [Flight], budget: Budget) -> Found {
  proved require day.can_take(earlier)
  claim day.can_take(result.flights)

  var search = Search { day }
  tuning = tune(edit search, budget)
  take_turns(edit search, tuning.tactics)
  search.fill_gaps()

  if not earlier.is_empty() {
    var is_kept = search.keep_if_best(earlier)

    // They may only have lost for not using the time that the fleet has gained.
    if not is_kept { is_kept = search.keep_if_best(search.extended(earlier)) }
    if is_kept { search.fill_gaps() }
  }

  Found { keeps_pace: search.keeps_pace(), flights: search.flights, tuning }
}

// Keeps the best of the plans that it's shown. Of two that are as good, it keeps the first.
type Search {
  day: read Day,
  gaps_alone: Map<Size, List<Span>> = Map(),  // of each fire that comes first, by its index
  puts_pace_first: Bool = false,
  least_wait: Int = minutes_per_day,  // The `longest_wait` of each plan so far was at least this.
  flights: List<Flight> = [],
  rating: Rating? = none,
}
  claim @day.can_take(@flights)

// Drafts the day, and keeps that plan if it's the best so far.
fn Search.try_tactics(edit self, tactics: [Tactic], edit budget: Budget) -> ignorable Rating {
  draft = Draft(@day.scenario, @day.chart, @day.now, @day.claimed, @favor_urgent(tactics), budget)
  budget.spend(draft.work)

  var rating = Rating {}
  for index in 0..@day.scenario.fires.size { @rate_fire(edit rating, index, draft.drops_on(index)) }
  if @is_new_best(rating) { (@flights, @rating) = (draft.flights(), rating) }
  rating
}

// Returns whether it kept them.
fn Search.keep_if_best(edit self, offers: [Flight]) -> ignorable Bool {
  proved require @day.can_take(offers)

  rating = @rate(offers)
  if not @is_new_best(rating) { return false }
  (@flights, @rating) = (offers, rating)
  true
}

// Adds to the best plan what idle aircraft can do in its gaps.
fn Search.fill_gaps(edit self) {
  @flights += draft.fill_gaps(@day.scenario, @day.chart, @day.now, @day.claimed + @flights)
  @rating = @rate(@flights)
}

// Returns these offers, and more for the aircraft that are free after them.
fn Search.extended(self, offers: [Flight]) -> List<Flight> {
  claim if @day.can_take(offers) { @day.can_take(result) }

  Day { scenario, chart, now, claimed, .. } = @day
  tactics = @favor_urgent(scenario.fires.map(fire => Tactic { spacing: fire.pace, hurries: true }))
  offers + Draft(scenario, chart, now, claimed + offers, tactics, work.for_extending).flights()
}

fn Search.keeps_pace(self) -> Bool { @rating is some(best) and best.keeps_pace() }

fn Search.is_new_best(edit self, new: Rating) -> Bool {
  if new.score.urgent_losses == 0 { @least_wait = min(@least_wait, new.longest_wait) }
  best = @rating else return true
  @rank(new) < @rank(best)
}

// The score alone would leave a fire dry for hours, to save a minute elsewhere. But a plan that
// keeps the pace while it's sustainable is given up only to halve such a wait.
fn Search.rank(self, rating: Rating) -> Rank {
  wait = rating.longest_wait
  Rank {
    urgent_losses: rating.score.urgent_losses,
    loses_pace: @puts_pace_first and (rating.has_lapse or wait > short_wait),
    starves_badly: wait > long_wait * 3 / 2 and wait > @least_wait * 2,
    spoils_good_hours: rating.score.while_sustainable > 0,
    starves: wait > long_wait and wait > @least_wait * 5 / 4,
    score: rating.score,
  }
}

fn Search.rate(self, offers: [Flight]) -> Rating {
  var rating = Rating {}
  for index in 0..@day.scenario.fires.size {
    @rate_fire(edit rating, index, drops_on(index, @day.claimed, offers))
  }

  rating
}

fn drops_on(fire: Size, claimed: [Flight], offers: [Flight]) -> List<Minute> {
  claimed.flat_map(it => it.drops_on(fire)) + offers.flat_map(it => it.drops_on(fire))
}

fn Search.rate_fire(self, edit rating: Rating, index: Size, drops: [Minute]) {
  (fire, outlook) = (@day.scenario.fires[index], @day.outlooks[index])
  for overdue in overdue_spans(fire, drops) {
    lateness = lateness_in(outlook.coverable, overdue)
    rating.score.while_sustainable += lateness_in(outlook.sustainable, overdue).pow(2)
    rating.score.while_coverable += lateness.pow(2)
    rating.score.all_day += (overdue.until - overdue.from).pow(2)

    wait = outlook.coverable.count_in(overdue.from, overdue.until)
    rating.longest_wait = max(rating.longest_wait, wait)

    began = overdue.from - fire.pace
    follows_drop = began >= @day.now and (began > fire.starts or drops.has(fire.starts))
    if lateness > 0 and follows_drop and overdue.until < fire.ends { rating.has_lapse = true }
  }

  rating.score.drops += drops.size
  if @gaps_alone.get(index) is some(alone) {
    rating.score.urgent_losses += gaps_between(fire, drops).count(gap => is_loss(fire, gap, alone))
  }
}

fn gaps_between(fire: Fire, drops: [Minute]) -> List<Span> {
  gaps.find(drops, Span { from: fire.starts, until: fire.ends }, fire.pace)
}

// The part of each gap that's beyond the pace.
fn overdue_spans(fire: Fire, drops: [Minute]) -> List<Span> {
  gaps_between(fire, drops).map(gap => Span { from: gap.from + fire.pace, until: gap.until })
}

// Counts the overdue minutes that are among `minutes`, less the grace if there are others too.
fn lateness_in(minutes: BitSet, overdue: Span) -> Int {
  count = minutes.count_in(overdue.from, overdue.until)
  if count == overdue.until - overdue.from { count } else { max(count - grace, 0) }
}
