// How fires take turns. A flight holds its place at the water from its first fill to its last, so
// where water or aircraft are scarce, long flights to one fire leave the others dry for hours.
part of planner

// It's not worth taking turns if no fire is ever overdue for longer than this.
const short_wait = 15

// The most drops that a flight makes in its turn.
const turns = [1, 2, 4, 8]

// In minutes. The slowest take the least work, so even the largest day has time for some.
const spacings = [240, 180, 120, 90, 72, 60, 50, 42, 36, 30, 25, 21, 18, 15, 13, 12, 10, 8, 6, 4, 1]

// Tries short flights, evenly spaced, if the best plan so far keeps a fire waiting.
fn Search.share_out(edit self) {
  best = @rating else return
  if @flights.is_empty() or best.keeps_pace() or best.longest_wait <= short_wait { return }

  // The outlook may be wrong that the pace can be kept, since it doesn't know that water is shared.
  can_spare = @gaps_alone is not none or @outlooks.any(it => not it.sustainable.is_empty())
  var budget = work.for_turns
  for turn in turns {
    @try_turns(edit budget, turn, spares: false)
    if can_spare { @try_turns(edit budget, turn, spares: true) }
  }

  // Where an urgent fire's flights relieve each other decides when there's room for the others.
  if @gaps_alone is none { return }
  for stagger in staggers[..4] {
    for edit tactic in @tactics { tactic.stagger = stagger }
    @try_turns(edit budget, 1, spares: true)
  }
}

// If it `spares`, what comes first is flown as it was tuned. That's the urgent fires, or while the
// marks are ignored, the hours in which the pace can be kept.
fn Search.try_turns(edit self, edit budget: Budget, turn: Size, spares: Bool) {
  for slowed_to in spacings {
    if budget.is_spent() { return }
    tactics = List.filled_by(@tactics.size, fire => {
      spacing = max(slowed_to, @scenario.fires[fire].pace)
      if spares and @gaps_alone is none { return Tactic { ..@tactics[fire], spacing, turn } }
      if spares and @scenario.fires[fire].is_urgent { return @tactics[fire] }
      Tactic { spacing, turn, hurries: true }
    })

    draft = Draft(@scenario, @chart, @now, @claimed, @favor_urgent(tactics), budget)
    budget.spend(draft.work)
    _ = @consider_draft(draft)
  }
}
