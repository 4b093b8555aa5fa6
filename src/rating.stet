// Which of two plans is better. NOTES.md says the same in words, under "Choosing a plan".
import bitset { BitSet }
import ./clock { Minute, Span, minutes_per_day }
import ./draft { Draft }
import ./flight { Flight }
import ./gaps
import ./outlook { Outlook }
import ./scenario { Fire }

// A gap that the fleet can't avoid may grow by this many minutes, to keep the pace elsewhere.
const grace = 5

// A wait is the minutes for which a fire is overdue in one gap, while aircraft could cover it.
const brief_wait = 15
const long_wait = 60

// A plan starves a fire if its longest wait is over so many minutes, and is also over so many
// percent of another plan's.
table Starving | minutes: Int | percent: Int {
  somewhat     | long_wait    | 125
  badly        | 90           | 200
}

// How well a plan serves the fires. Lower is better in every field.
pub data Rating {
  urgent_losses: Int = 0,   // the gaps that urgent fires have only because of other fires
  has_lapse: Bool = false,  // The pace is lost between two drops that are still to come.
  longest_wait: Int = 0,

  // These add up the square of each gap's overdue minutes, since one long gap lets a fire recover
  // more than several short ones do. That makes a minute off a long gap worth a whole day of short
  // ones, so the hours that an Outlook tells apart are weighed apart.
  while_sustainable: Int = 0,
  while_coverable: Int = 0,
  all_day: Int = 0,

  drops: Int = 0,  // Fewer save fuel.
}

pub fn Rating.has_long_wait(self) -> Bool { @longest_wait > long_wait }

// There's no need to look for another kind of plan, though a fire's first or last drop may be late.
pub fn Rating.is_good_enough(self) -> Bool {
  not @has_lapse and not @has_long_wait() and @urgent_losses == 0
}

// This asks more of the pace than `is_good_enough`: not even a first or last drop is very late.
fn Rating.is_steady(self) -> Bool { not @has_lapse and @longest_wait <= brief_wait }

// Lower is better, and the first part that differs decides. Tuning goes by this alone.
pub fn Rating.score(self) -> (Int, Int, Int, Int, Int) {
  (@urgent_losses, @while_sustainable, @while_coverable, @all_day, @drops)
}

// Rates the plans of one search, and compares them.
pub type Judge {
  fires: [Fire],
  outlooks: [Outlook],
  now: Minute,
  claimed: [Flight],
  pub readonly gaps_alone: Map<Size, List<Span>> = Map(),  // by the index of each urgent fire
  puts_steadiness_first: Bool = false,
  least_wait: Int = minutes_per_day,  // the shortest `longest_wait` of a plan with no losses
}

// It counts all fires alike, whether or not they're marked.
pub fn Judge.new(fires: [Fire], outlooks: [Outlook], now: Minute, claimed: [Flight]) -> Judge {
  Judge { fires, outlooks, now, claimed }
}

// It also holds each urgent fire to the gaps that it has with the offers in `alone`. And it takes
// any steady plan over one that isn't, so that a mark doesn't cost a pace for a better score.
pub fn Judge.for_urgent(take self, alone: [Flight]) -> Judge {
  var gaps_alone = Map<Size, List<Span>>()
  for index, fire in @fires {
    if fire.is_urgent {
      gaps_alone[index] = gaps_between(fire, @drops_on(index, alone))
    }
  }

  Judge { ..self, gaps_alone, puts_steadiness_first: true }
}

// Whether a plan starves a fire depends on the others, so each is noted before it's compared.
pub fn Judge.note(edit self, rating: Rating) {
  if rating.urgent_losses == 0 { @least_wait = min(@least_wait, rating.longest_wait) }
}

// Any plan is better than none.
pub fn Judge.prefers(self, rating: Rating, over: Rating?) -> Bool {
  other = over else return true
  (@faults(rating), rating.score()) < (@faults(other), other.score())
}

// What counts against a plan before its score does, with the gravest first. The score alone would
// leave a fire dry for hours, to save a minute elsewhere. But a pace that's kept while it's
// sustainable is given up only for a fire that's badly starved.
fn Judge.faults(self, rating: Rating) -> (Int, Bool, Bool, Bool, Bool) {
  (
    rating.urgent_losses,
    @puts_steadiness_first and not rating.is_steady(),
    @starves(rating, :badly),
    rating.while_sustainable > 0,
    @starves(rating, :somewhat),
  )
}

fn Judge.starves(self, rating: Rating, how: Starving) -> Bool {
  rating.longest_wait > how.minutes and rating.longest_wait > @least_wait * how.percent / 100
}

pub fn Judge.rate(self, offers: [Flight]) -> Rating {
  var rating = Rating {}
  for index in 0..@fires.size { @add_fire(edit rating, index, @drops_on(index, offers)) }
  rating
}

// The same, without writing out the draft's flights.
pub fn Judge.rate_draft(self, draft: Draft) -> Rating {
  var rating = Rating {}
  for index in 0..@fires.size { @add_fire(edit rating, index, draft.drops_on(index)) }
  rating
}

fn Judge.add_fire(self, edit rating: Rating, index: Size, drops: [Minute]) {
  (fire, outlook) = (@fires[index], @outlooks[index])
  found = gaps_between(fire, drops)
  for gap in found {
    overdue = overdue_in(gap, fire)
    lateness = lateness_in(outlook.coverable, overdue)
    rating.while_sustainable += lateness_in(outlook.sustainable, overdue).pow(2)
    rating.while_coverable += lateness.pow(2)
    rating.all_day += (overdue.until - overdue.from).pow(2)

    wait = outlook.coverable.count_in(overdue.from, overdue.until)
    rating.longest_wait = max(rating.longest_wait, wait)

    follows_drop = gap.from >= @now and (gap.from > fire.starts or drops.has(fire.starts))
    if lateness > 0 and follows_drop and gap.until < fire.ends { rating.has_lapse = true }
  }

  rating.drops += drops.size
  if @gaps_alone.get(index) is some(alone) {
    rating.urgent_losses += found.count(gap => is_loss(fire, gap, alone))
  }
}

// Arithmetic says that the fleet is never enough for some fire, and with these offers the fires are
// overdue for more than a quarter of the time that aircraft could cover.
pub fn Judge.is_hopeless(self, offers: [Flight]) -> Bool {
  var coverable = 0, waited = 0
  for index, fire in @fires {
    minutes = @outlooks[index].coverable
    coverable += minutes.count_in(fire.starts, fire.ends)
    for gap in gaps_between(fire, @drops_on(index, offers)) {
      overdue = overdue_in(gap, fire)
      waited += minutes.count_in(overdue.from, overdue.until)
    }
  }

  4 * waited > coverable
    and @outlooks.any(it => it.sustainable.is_empty() and not it.coverable.is_empty())
}

// Whether it's a gap that an urgent fire wouldn't have alone. A gap that it has anyway at one end
// of the day may grow by the grace.
fn is_loss(fire: Fire, gap: Span, alone: [Span]) -> Bool {
  not alone.any(anyway => {
    sooner = if gap.until == fire.ends and anyway.until == fire.ends { grace } else { 0 }
    later = if gap.from == fire.starts and anyway.from == fire.starts { grace } else { 0 }
    gap.from >= anyway.from - sooner and gap.until <= anyway.until + later
  })
}

// The soonest that an urgent fire's last drop can be without a loss.
pub fn earliest_last_drop(fire: Fire, alone: [Span]) -> Int {
  if alone.last() is some(gap) and gap.until == fire.ends { return gap.from - grace }
  fire.ends - fire.pace
}

fn Judge.drops_on(self, fire: Size, offers: [Flight]) -> List<Minute> {
  @claimed.flat_map(it => it.drops_on(fire)) + offers.flat_map(it => it.drops_on(fire))
}

fn gaps_between(fire: Fire, drops: [Minute]) -> List<Span> {
  gaps.find(drops, Span { from: fire.starts, until: fire.ends }, fire.pace)
}

// The part of a gap that's beyond the pace.
fn overdue_in(gap: Span, fire: Fire) -> Span {
  Span { from: gap.from + fire.pace, until: gap.until }
}

// Counts the overdue minutes that are among `minutes`, less the grace if there are others too.
fn lateness_in(minutes: BitSet, overdue: Span) -> Int {
  count = minutes.count_in(overdue.from, overdue.until)
  if count == overdue.until - overdue.from { count } else { max(count - grace, 0) }
}
