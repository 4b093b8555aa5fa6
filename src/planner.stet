// Searches for the plan with the smallest gaps, by drafting the day with different tactics and
// keeping the best draft. The search is bounded by work and not by time, so the same exercise
// always gets the same plan.
import bitset { BitSet }
import ./clock { Minute, Span }
import ./draft { Chart, Draft, Tactic }
import ./flight { Flight }
import ./gaps
import ./scenario { Scenario }

// In a Draft's units. This takes about a tenth of a second, and other writes wait for it.
const max_work = 2_000_000

// In minutes, with the likeliest to help first.
const staggers = [0, 40, 20, 60, 10, 30, 50, 15, 80, 25, 5, 35, 45, 70, 100]

// When there are too few aircraft for the pace, aiming for a slower one spreads their drops evenly
// where they would otherwise come in bunches. These are percentages of the pace.
const spacings = [100, 150, 200, 300, 125, 500, 1_000]

// A gap that no plan could avoid may grow by this many minutes, if that keeps the pace elsewhere.
const grace = 5

// Lower is better, and the first field that differs decides. Each gap's minutes are squared, since
// one long gap lets a fire recover more than several short ones do. That makes a minute off a long
// gap worth a whole day of short ones, so what no aircraft can cover is only for breaking ties.
data Score { avoidable_lateness: Int = 0, lateness: Int = 0, drops: Int = 0 }
Score is Ordered

// `tactics`, `score` and `flights` are those of the best draft so far.
type Search {
  scenario: read Scenario,
  chart: read Chart,
  now: Minute,
  claimed: [Flight],
  coverable: List<BitSet>,
  tactics: List<Tactic>,
  score: Score? = none,
  flights: List<Flight> = [],
  work: Int = 0,
}

// Returns the flights to offer, given those that are claimed. Each aircraft's are in order.
pub fn plan(scenario: Scenario, now: Minute, claimed: [Flight]) -> List<Flight> {
  chart = Chart(scenario)
  tactics = scenario.fires.map(fire => Tactic { spacing: fire.pace })
  coverable = draft.coverable(scenario, chart, now, claimed)
  var search = Search { scenario, chart, now, claimed, coverable, tactics }

  // One tactic for every fire comes first, as that's all that a large exercise has time for.
  fire_count = scenario.fires.size
  search.tune(0, fire_count)
  if fire_count > 1 {
    for fire in 0..fire_count { search.tune(fire, fire + 1) }
  }

  take search.flights
}

// Tries each tactic on the fires from `first` up to `end`.
fn Search.tune(edit self, first: Size, end: Size) {
  for percent in spacings {
    for stagger in staggers {
      if @work >= max_work or @score?.lateness == 0 { return }
      var tactics = copy @tactics
      for fire in first..end {
        tactics[fire] = Tactic {
          spacing: (@scenario.fires[fire].pace * percent).ceil_div(100),
          stagger,
        }
      }

      @try_tactics(tactics)
    }
  }
}

fn Search.try_tactics(edit self, take tactics: List<Tactic>) {
  draft = Draft(@scenario, @chart, @now, @claimed, tactics)
  score = @score_of(draft)
  @work += draft.work
  if @score is not some(best) or score < best {
    (@tactics, @score, @flights) = (tactics, score, draft.flights())
  }
}

fn Search.score_of(self, draft: Draft) -> Score {
  var score = Score {}
  for index, fire in @scenario.fires {
    drops = draft.drops_on(index)
    for gap in gaps.find(drops, Span { from: fire.starts, until: fire.ends }, fire.pace) {
      overdue = Span { from: gap.from + fire.pace, until: gap.until }
      score.avoidable_lateness += avoidable_minutes(overdue, @coverable[index]).pow(2)
      score.lateness += (overdue.until - overdue.from).pow(2)
    }

    score.drops += drops.size
  }

  score
}

fn avoidable_minutes(overdue: Span, coverable: BitSet) -> Int {
  minutes = coverable.count_in(overdue.from, overdue.until)
  if minutes == overdue.until - overdue.from { minutes } else { max(minutes - grace, 0) }
}
