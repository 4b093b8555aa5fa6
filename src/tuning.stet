// Finds the tactics that suit each fire, by drafting the day with one style after another.
part of planner

// In minutes, with the likeliest to help first.
const staggers = [0, 40, 20, 60, 10, 30, 50, 15, 80, 25, 5, 35, 45, 70, 100]

// A Tactic, apart from what depends on the fire. Its spacing is `percent` of the pace, and `favors`
// is an index into the fire's `Outlook.periods`.
data Style {
  percent: Int = 100,
  favors: Size? = none,
  hurries: Bool = false,
  drops_singly: Bool = false,
}

// The first is the usual one. The others are for when it loses the pace.
const styles = [
  Style {},
  Style { hurries: true },
  Style { hurries: true, drops_singly: true },

  // Aircraft whose circuits differ drift together. These avoid mixing them, or leave a margin.
  Style { favors: 0 },
  Style { favors: 1 },
  Style { favors: 2 },
  Style { percent: 75 },
  Style { percent: 50 },

  // While there are too few aircraft for the pace, aiming for a slower one spreads their drops
  // evenly where they would otherwise come in bunches.
  Style { percent: 150 },
  Style { percent: 200 },
  Style { percent: 300 },
  Style { percent: 125 },
  Style { percent: 500 },
  Style { percent: 1_000 },
]

// The tactics with the best score so far, which the next try varies. Their plan needn't be the
// search's best, since a score takes no account of a fire that's starved.
data Tuning { tactics: List<Tactic>, rating: Rating? = none, budget: Budget }

fn tune(edit search: Search, budget: Budget) -> Tuning {
  fires = search.day.scenario.fires
  var tuning = Tuning { tactics: fires.map(fire => Tactic { spacing: fire.pace }), budget }

  // One tactic for every fire comes first, as that's all that a large exercise has time for.
  for stagger in staggers {
    tuning.try_style(edit search, 0, fires.size, styles[0], stagger)
  }

  tuning.try_styles(edit search, 0, fires.size, styles[1..])
  if fires.count(fire => not fire.is_called_off()) > 1 {
    for index, fire in fires {
      if not fire.is_called_off() { tuning.try_styles(edit search, index, index + 1, styles) }
    }
  }

  tuning
}

// Tries each style on the fires from `first` up to `end`, until the pace is kept.
fn Tuning.try_styles(edit self, edit search: Search, first: Size, end: Size, choices: [Style]) {
  for stagger in staggers {
    for style in choices {
      if @rating?.while_coverable == 0 and @rating?.urgent_losses == 0 { return }
      @try_style(edit search, first, end, style, stagger)
    }
  }
}

fn Tuning.try_style(
  edit self,
  edit search: Search,
  first: Size,
  end: Size,
  style: Style,
  stagger: Int,
) {
  if @budget.is_spent() or @rating?.all_day == 0 { return }
  var tactics = copy @tactics
  for fire in first..end {
    tactics[fire] =
      style.tactic(search.day.scenario.fires[fire], search.day.outlooks[fire], stagger)
  }

  rating = search.try_tactics(tactics, edit @budget)
  if @rating is not some(best) or rating.score() < best.score() {
    (@tactics, @rating) = (tactics, rating)
  }
}

fn Style.tactic(self, fire: Fire, outlook: Outlook, stagger: Int) -> Tactic {
  Tactic {
    spacing: (fire.pace * @percent).ceil_div(100),
    stagger,
    favored_period: if @favors is some(index) { outlook.periods.get(index) } else { none },
    hurries: @hurries,
    drops_singly: @drops_singly,
    sustainable: outlook.sustainable,
  }
}
