// How fires take turns. A flight holds its place at the water from its first fill to its last, so
// where water or aircraft are scarce, long flights to one fire leave the others dry for hours.
part of planner

// Fires take turns only if one would otherwise be overdue for longer than this.
const wait_worth_turns = 15

// The most drops that a flight makes in its turn.
const turns = [1, 2, 4, 8]

// In minutes. The slowest take the least work, so even the largest day has time for some.
const spacings = [240, 180, 120, 90, 72, 60, 50, 42, 36, 30, 25, 21, 18, 15, 13, 12, 10, 8, 6, 4, 1]

// What goes on being flown as it was tuned, while the rest takes turns.
type Spared = nothing | sustainable_hours | urgent_fires

fn Search.needs_turns(self) -> Bool {
  best = @rating else return false
  not @flights.is_empty() and not best.is_good_enough() and best.longest_wait > wait_worth_turns
}

// Tries short flights, evenly spaced, if the best plan so far keeps a fire waiting.
fn take_turns(edit search: Search, tuned: [Tactic]) {
  if not search.needs_turns() { return }

  // The outlook may be wrong that the pace can be kept, since it doesn't know that water is shared.
  // So those hours are tried both ways.
  is_ever_sustainable = search.day.outlooks.any(it => not it.sustainable.is_empty())
  var budget = work.for_turns
  for turn in turns {
    try_spacings(edit search, edit budget, tuned, turn, :nothing)
    if is_ever_sustainable {
      try_spacings(edit search, edit budget, tuned, turn, :sustainable_hours)
    }
  }
}

// The same, given the tactics that suit the urgent fires when they're alone.
fn take_turns_beside_urgent(edit search: Search, tuned: [Tactic]) {
  if not search.needs_turns() { return }
  var budget = work.for_turns
  for turn in turns {
    try_spacings(edit search, edit budget, tuned, turn, :nothing)
    try_spacings(edit search, edit budget, tuned, turn, :urgent_fires)
  }

  // Where an urgent fire's flights relieve each other decides when there's room for the others.
  for stagger in staggers[..4] {
    staggered = tuned.map(tactic => Tactic { ..tactic, stagger })
    try_spacings(edit search, edit budget, staggered, 1, :urgent_fires)
  }
}

fn try_spacings(
  edit search: Search,
  edit budget: Budget,
  tuned: [Tactic],
  turn: Size,
  spared: Spared,
) {
  for slowed_to in spacings {
    if budget.is_spent() { return }
    tactics = List.filled_by(tuned.size, index => {
      fire = search.day.scenario.fires[index]
      spacing = max(slowed_to, fire.pace)
      match spared {
        :sustainable_hours => Tactic { ..tuned[index], spacing, turn }
        :urgent_fires if fire.is_urgent => tuned[index]
        :urgent_fires | :nothing => Tactic { spacing, turn, hurries: true }
      }
    })

    search.try_tactics(tactics, edit budget)
  }
}
