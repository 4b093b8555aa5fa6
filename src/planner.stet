// Searches for the plan with the smallest gaps, by drafting the day with different tactics and
// keeping the best draft. work.stet limits how long that takes.
part sharing, urgency

import bitset { BitSet }
import ./clock { Minute, Span, minutes_per_day }
import ./draft { Chart, Draft, Tactic, earliest_takeoff }
import ./flight { Flight }
import ./gaps
import ./outlook { Outlook }
import ./rules
import ./safety
import ./scenario { Aircraft, Fire, Scenario, max_aircraft }
import ./work { Budget }

// In minutes, with the likeliest to help first.
const staggers = [0, 40, 20, 60, 10, 30, 50, 15, 80, 25, 5, 35, 45, 70, 100]

// A Tactic, apart from what depends on the fire. Its spacing is `percent` of the pace, and `favors`
// is an index into the fire's `Outlook.periods`.
data Style {
  percent: Int = 100,
  favors: Size? = none,
  hurries: Bool = false,
  drops_singly: Bool = false,
}

// The first is the usual one. The others are for when it loses the pace.
const styles = [
  Style {},
  Style { hurries: true },
  Style { hurries: true, drops_singly: true },

  // Aircraft whose circuits differ drift together. These avoid mixing them, or leave a margin.
  Style { favors: 0 },
  Style { favors: 1 },
  Style { favors: 2 },
  Style { percent: 75 },
  Style { percent: 50 },

  // While there are too few aircraft for the pace, aiming for a slower one spreads their drops
  // evenly where they would otherwise come in bunches.
  Style { percent: 150 },
  Style { percent: 200 },
  Style { percent: 300 },
  Style { percent: 125 },
  Style { percent: 500 },
  Style { percent: 1_000 },
]

// A gap that the fleet can't avoid may grow by this many minutes, to keep the pace elsewhere.
const grace = 5

// Lower is better, and the first field that differs decides. Each gap's lateness is squared, since
// one long gap lets a fire recover more than several short ones do. That makes a minute off a long
// gap worth a whole day of short ones, so gaps that the fleet can't avoid are weighed apart.
data Score {
  urgent_losses: Int = 0,  // the gaps that urgent fires have only because of other fires
  while_sustainable: Int = 0,
  while_coverable: Int = 0,
  all_day: Int = 0,
  drops: Int = 0,  // Fewer save fuel.
}

Score is Ordered

// A fire that's overdue for longer than this is being starved, if another plan does better.
const long_wait = 60

// How well a plan serves the fires.
data Rating {
  longest_wait: Int = 0,    // that a fire is overdue, in the minutes that aircraft can cover
  has_lapse: Bool = false,  // The pace is lost between two drops that are still to come.
  score: Score = Score {},
}

fn Rating.keeps_pace(self) -> Bool {
  not @has_lapse and @longest_wait <= long_wait and @score.urgent_losses == 0
}

// Where a plan stands among those that a search has found. Lower is better, as with a Score.
data Rank {
  urgent_losses: Int,
  loses_pace: Bool,         // While the marks are ignored, this is left to the score.
  starves_badly: Bool,      // Its longest wait is over twice another plan's.
  spoils_good_hours: Bool,  // It's late while the pace is sustainable.
  starves: Bool,            // Its longest wait is over a quarter longer than another plan's.
  score: Score,
}

Rank is Ordered

// Tuning goes on from the `tactics` with the best score. `flights` and `rating` are those of the
// best plan so far, which is another one if those tactics starve a fire.
type Search {
  scenario: read Scenario,
  chart: read Chart,
  now: Minute,
  claimed: [Flight],
  outlooks: List<Outlook>,
  tactics: List<Tactic>,
  gaps_alone: List<List<Span>>? = none,  // By fire. Until it has these, it ignores the marks.
  tuned_to: Score? = none,
  flights: List<Flight> = [],
  rating: Rating? = none,
  least_wait: Int = minutes_per_day,  // The `longest_wait` of each plan so far was at least this.
  budget: Budget,                     // for tuning
}
  claim @chart.is_for(@scenario) and rules.can_join(@scenario, @claimed, @flights)

// Returns the flights to offer, given those that are claimed. Each aircraft's are in order. The
// search may not find the `earlier` offers again, so they're kept if they stand and do better.
pub fn plan(
  scenario: Scenario,
  now: Minute,
  claimed: [Flight],
  earlier: [Flight] = [],
) -> List<Flight> {
  claim rules.can_join(scenario, claimed, result)

  chart = Chart(scenario)
  var search = Search(scenario, chart, now, claimed, work.for_tuning)
  standing: [Flight] = if can_still_fly(scenario, now, claimed, earlier) { earlier } else { [] }
  left = scenario.fires.filter(fire => fire.ends > now)
  is_mixed = left.any(fire => fire.is_urgent) and left.any(fire => not fire.is_urgent)
  if is_mixed { search.put_urgent_first(standing) } else { search.run(standing) }
}

fn can_still_fly(scenario: Scenario, now: Minute, claimed: [Flight], offers: [Flight]) -> Bool {
  claim if result { rules.can_join(scenario, claimed, offers) }

  are_ahead = offers.all(offer => {
    offer.takes_off >= now and offer.drop_times().all(it => it < scenario.fires[offer.fire].ends)
  })

  not offers.is_empty() and are_ahead and safety.is_safe(scenario, claimed + offers)
}

fn Search.new(
  scenario: Scenario,
  chart: Chart,
  now: Minute,
  claimed: [Flight],
  budget: Budget,
) -> Search {
  proved require chart.is_for(scenario)

  tactics = scenario.fires.map(fire => Tactic { spacing: fire.pace })
  outlooks = outlook.of_fires(scenario, chart, now, claimed)
  Search { scenario, chart, now, claimed, outlooks, tactics, budget }
}

// Returns the best plan that it finds, with all fires counting alike.
fn Search.run(edit self, earlier: [Flight] = []) -> List<Flight> {
  proved require rules.can_join(@scenario, @claimed, earlier)
  claim rules.can_join(@scenario, @claimed, result)

  @tune_all()
  @share_out()
  @fill_gaps()

  // If they're beaten as they are, it may only be for not using the time that the fleet has gained.
  if not earlier.is_empty() and (@consider(earlier) or @consider(@extended(earlier))) {
    @fill_gaps()
  }

  @flights
}

fn Search.tune_all(edit self) {
  // One tactic for every fire comes first, as that's all that a large exercise has time for.
  fire_count = @scenario.fires.size
  for stagger in staggers { @try_on(0, fire_count, styles[0], stagger) }
  @tune(0, fire_count, styles[1..])
  if @scenario.fires.count(fire => not fire.is_called_off()) > 1 {
    for fire in 0..fire_count {
      if not @scenario.fires[fire].is_called_off() { @tune(fire, fire + 1, styles) }
    }
  }
}

fn Search.fill_gaps(edit self) {
  @flights += draft.fill_gaps(@scenario, @chart, @now, @claimed + @flights)
  @rating = @rate(@flights)
}

// Returns these offers, and more for the aircraft that are free after them.
fn Search.extended(self, offers: [Flight]) -> List<Flight> {
  claim if rules.can_join(@scenario, @claimed, offers) {
    rules.can_join(@scenario, @claimed, result)
  }

  tactics = @scenario.fires.map(fire => Tactic { spacing: fire.pace, hurries: true })
  draft =
    Draft(@scenario, @chart, @now, @claimed + offers, @favor_urgent(tactics), work.for_extending)
  offers + draft.flights()
}

// Tries each tactic on the fires from `first` up to `end`, until the pace is kept.
fn Search.tune(edit self, first: Size, end: Size, choices: [Style]) {
  for stagger in staggers {
    for style in choices {
      if @tuned_to?.while_coverable == 0 and @tuned_to?.urgent_losses == 0 { return }
      @try_on(first, end, style, stagger)
    }
  }
}

fn Search.try_on(edit self, first: Size, end: Size, style: Style, stagger: Int) {
  if @budget.is_spent() or @tuned_to?.all_day == 0 { return }
  var tactics = copy @tactics
  for fire in first..end {
    tactics[fire] = Tactic {
      spacing: (@scenario.fires[fire].pace * style.percent).ceil_div(100),
      stagger,
      favored_period: if style.favors is some(index) {
        @outlooks[fire].periods.get(index)
      } else {
        none
      },
      hurries: style.hurries,
      drops_singly: style.drops_singly,
      sustainable: @outlooks[fire].sustainable,
    }
  }

  draft = Draft(@scenario, @chart, @now, @claimed, @favor_urgent(tactics), @budget)
  score = @consider_draft(draft).score
  @budget.spend(draft.work)
  if @tuned_to is not some(best) or score < best { (@tactics, @tuned_to) = (tactics, score) }
}

// Keeps the draft if it's the best plan so far.
fn Search.consider_draft(edit self, draft: Draft) -> Rating {
  proved require draft.is_around(@scenario, @claimed)

  var rating = Rating {}
  for index in 0..@scenario.fires.size { @rate_fire(edit rating, index, draft.drops_on(index)) }
  if @is_new_best(rating) { (@flights, @rating) = (draft.flights(), rating) }
  rating
}

// The same, for a plan that's already written out. Returns whether it's kept.
fn Search.consider(edit self, offers: [Flight]) -> ignorable Bool {
  proved require rules.can_join(@scenario, @claimed, offers)

  rating = @rate(offers)
  if not @is_new_best(rating) { return false }
  (@flights, @rating) = (offers, rating)
  true
}

fn Search.is_new_best(edit self, new: Rating) -> Bool {
  if new.score.urgent_losses == 0 { @least_wait = min(@least_wait, new.longest_wait) }
  best = @rating else return true
  @rank(new) < @rank(best)
}

// The score alone would leave a fire dry for hours, to save a minute elsewhere. But a plan that
// keeps the pace while it's sustainable is given up only to halve such a wait.
fn Search.rank(self, rating: Rating) -> Rank {
  wait = rating.longest_wait
  Rank {
    urgent_losses: rating.score.urgent_losses,
    loses_pace: @gaps_alone is not none and (rating.has_lapse or wait > short_wait),
    starves_badly: wait > long_wait * 3 / 2 and wait > @least_wait * 2,
    spoils_good_hours: rating.score.while_sustainable > 0,
    starves: wait > long_wait and wait > @least_wait * 5 / 4,
    score: rating.score,
  }
}

fn Search.rate(self, offers: [Flight]) -> Rating {
  var rating = Rating {}
  for index in 0..@scenario.fires.size {
    @rate_fire(edit rating, index, drops_on(index, @claimed, offers))
  }

  rating
}

fn drops_on(fire: Size, claimed: [Flight], offers: [Flight]) -> List<Minute> {
  claimed.flat_map(it => it.drops_on(fire)) + offers.flat_map(it => it.drops_on(fire))
}

fn Search.rate_fire(self, edit rating: Rating, index: Size, drops: [Minute]) {
  (fire, outlook) = (@scenario.fires[index], @outlooks[index])
  for overdue in overdue_spans(fire, drops) {
    lateness = lateness_in(outlook.coverable, overdue)
    rating.score.while_sustainable += lateness_in(outlook.sustainable, overdue).pow(2)
    rating.score.while_coverable += lateness.pow(2)
    rating.score.all_day += (overdue.until - overdue.from).pow(2)

    wait = outlook.coverable.count_in(overdue.from, overdue.until)
    rating.longest_wait = max(rating.longest_wait, wait)

    began = overdue.from - fire.pace
    follows_drop = began >= @now and (began > fire.starts or drops.has(fire.starts))
    if lateness > 0 and follows_drop and overdue.until < fire.ends { rating.has_lapse = true }
  }

  rating.score.drops += drops.size
  if fire.is_urgent and @gaps_alone is some(alone) {
    rating.score.urgent_losses += gaps_between(fire, drops)
      .count(gap => is_loss(fire, gap, alone[index]))
  }
}

fn gaps_between(fire: Fire, drops: [Minute]) -> List<Span> {
  gaps.find(drops, Span { from: fire.starts, until: fire.ends }, fire.pace)
}

// The part of each gap that's beyond the pace.
fn overdue_spans(fire: Fire, drops: [Minute]) -> List<Span> {
  gaps_between(fire, drops).map(gap => Span { from: gap.from + fire.pace, until: gap.until })
}

// Counts the overdue minutes that are among `minutes`, less the grace if there are others too.
fn lateness_in(minutes: BitSet, overdue: Span) -> Int {
  count = minutes.count_in(overdue.from, overdue.until)
  if count == overdue.until - overdue.from { count } else { max(count - grace, 0) }
}
