// Searches for the plan with the smallest gaps, by drafting the day with different tactics and
// keeping the best draft. The search is bounded by work and not by time, so the same exercise
// always gets the same plan.
part urgency

import bitset { BitSet }
import ./clock { Minute, Span }
import ./draft { Chart, Draft, Tactic, earliest_takeoff }
import ./flight { Flight }
import ./gaps
import ./outlook { Outlook }
import ./rules
import ./safety
import ./scenario { Aircraft, Fire, Scenario, max_aircraft }

// In a Draft's units. This takes about a tenth of a second, and other writes wait for it.
const max_work = 2_000_000

// In minutes, with the likeliest to help first.
const staggers = [0, 40, 20, 60, 10, 30, 50, 15, 80, 25, 5, 35, 45, 70, 100]

// A Tactic, apart from what depends on the fire. Its spacing is `percent` of the pace, and `favors`
// is an index into the fire's `Outlook.periods`.
data Style {
  percent: Int = 100,
  favors: Size? = none,
  hurries: Bool = false,
  drops_singly: Bool = false,
}

// The first is the usual one. The others are for when it loses the pace.
const styles = [
  Style {},
  Style { hurries: true },
  Style { hurries: true, drops_singly: true },

  // Aircraft whose circuits differ drift together. These avoid mixing them, or leave a margin.
  Style { favors: 0 },
  Style { favors: 1 },
  Style { favors: 2 },
  Style { percent: 75 },
  Style { percent: 50 },

  // While there are too few aircraft for the pace, aiming for a slower one spreads their drops
  // evenly where they would otherwise come in bunches.
  Style { percent: 150 },
  Style { percent: 200 },
  Style { percent: 300 },
  Style { percent: 125 },
  Style { percent: 500 },
  Style { percent: 1_000 },
]

// A gap that the fleet can't avoid may grow by this many minutes, to keep the pace elsewhere.
const grace = 5

// Lower is better, and the first field that differs decides. Each gap's lateness is squared, since
// one long gap lets a fire recover more than several short ones do. That makes a minute off a long
// gap worth a whole day of short ones, so gaps that the fleet can't avoid are weighed apart.
data Score {
  while_sustainable: Int = 0,
  while_coverable: Int = 0,
  all_day: Int = 0,
  drops: Int = 0,  // Fewer save fuel.
}

Score is Ordered

// `tactics`, `score` and `flights` are those of the best draft so far.
type Search {
  scenario: read Scenario,
  chart: read Chart,
  now: Minute,
  claimed: [Flight],
  outlooks: List<Outlook>,
  tactics: List<Tactic>,
  score: Score? = none,
  flights: List<Flight> = [],
  work_left: Int = max_work,
  rushes_after: Int? = none,  // for each Draft
}
  claim @chart.is_for(@scenario) and rules.can_join(@scenario, @claimed, @flights)

// Returns the flights to offer, given those that are claimed. Each aircraft's are in order.
pub fn plan(scenario: Scenario, now: Minute, claimed: [Flight]) -> List<Flight> {
  claim rules.can_join(scenario, claimed, result)

  chart = Chart(scenario)
  var search = Search(scenario, chart, now, claimed)
  left = scenario.fires.filter(fire => fire.ends > now)
  is_mixed = left.any(fire => fire.is_urgent) and left.any(fire => not fire.is_urgent)
  if is_mixed { search.put_urgent_first() } else { search.run() }
}

fn Search.new(scenario: Scenario, chart: Chart, now: Minute, claimed: [Flight]) -> Search {
  proved require chart.is_for(scenario)

  tactics = scenario.fires.map(fire => Tactic { spacing: fire.pace })
  outlooks = outlook.of_fires(scenario, chart, now, claimed)
  Search { scenario, chart, now, claimed, outlooks, tactics }
}

// Returns the best plan that it finds, with all fires counting alike.
fn Search.run(edit self) -> List<Flight> {
  claim rules.can_join(@scenario, @claimed, result)

  // One tactic for every fire comes first, as that's all that a large exercise has time for.
  fire_count = @scenario.fires.size
  for stagger in staggers { @try_on(0, fire_count, styles[0], stagger) }
  @tune(0, fire_count, styles[1..])
  if @scenario.fires.count(fire => not fire.is_called_off()) > 1 {
    for fire in 0..fire_count {
      if not @scenario.fires[fire].is_called_off() { @tune(fire, fire + 1, styles) }
    }
  }

  @flights + draft.fill_gaps(@scenario, @chart, @now, @claimed + @flights)
}

// Tries each tactic on the fires from `first` up to `end`, until the pace is kept.
fn Search.tune(edit self, first: Size, end: Size, choices: [Style]) {
  for stagger in staggers {
    for style in choices {
      if @score?.while_coverable == 0 { return }
      @try_on(first, end, style, stagger)
    }
  }
}

fn Search.try_on(edit self, first: Size, end: Size, style: Style, stagger: Int) {
  if @work_left <= 0 or @score?.all_day == 0 { return }
  var tactics = copy @tactics
  for fire in first..end {
    tactics[fire] = Tactic {
      spacing: (@scenario.fires[fire].pace * style.percent).ceil_div(100),
      stagger,
      favored_period: if style.favors is some(index) {
        @outlooks[fire].periods.get(index)
      } else {
        none
      },
      hurries: style.hurries,
      drops_singly: style.drops_singly,
      sustainable: @outlooks[fire].sustainable,
    }
  }

  draft = Draft(@scenario, @chart, @now, @claimed, tactics, @rushes_after)
  score = @score_of(draft)
  @work_left -= draft.work
  if @score is not some(best) or score < best {
    (@tactics, @score, @flights) = (tactics, score, draft.flights())
  }
}

fn Search.score_of(self, draft: Draft) -> Score {
  var score = Score {}
  for index, fire in @scenario.fires { score.add(fire, @outlooks[index], draft.drops_on(index)) }
  score
}

fn Score.add(edit self, fire: Fire, outlook: Outlook, drops: [Minute]) {
  for overdue in overdue_spans(fire, drops) {
    @while_sustainable += lateness_in(outlook.sustainable, overdue).pow(2)
    @while_coverable += lateness_in(outlook.coverable, overdue).pow(2)
    @all_day += (overdue.until - overdue.from).pow(2)
  }

  @drops += drops.size
}

// The part of each gap that's beyond the pace.
fn overdue_spans(fire: Fire, drops: [Minute]) -> List<Span> {
  found = gaps.find(drops, Span { from: fire.starts, until: fire.ends }, fire.pace)
  found.map(gap => Span { from: gap.from + fire.pace, until: gap.until })
}

// Counts the overdue minutes that are among `minutes`, less the grace if there are others too.
fn lateness_in(minutes: BitSet, overdue: Span) -> Int {
  count = minutes.count_in(overdue.from, overdue.until)
  if count == overdue.until - overdue.from { count } else { max(count - grace, 0) }
}
