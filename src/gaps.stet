// Where a fire goes without water for longer than it should.
import ./clock { Minute, Span }

pub spec fn is_dry(drops: [Minute], from: Int, until: Int) -> Bool {
  every drop in drops { drop <= from or until <= drop }
}

// Returns each stretch of the window that has no drop and is longer than the pace, in order. A gap
// runs from one drop to the next, or from the window's start, or to its end.
pub fn find(drops: [Minute], window: Span, pace: Int) -> List<Span> {
  // Each gap is real.
  claim every gap in result {
    window.from <= gap.from
      and gap.until <= window.until
      and gap.until - gap.from > pace
      and is_dry(drops, gap.from, gap.until)
  }

  // No dry stretch that's longer than the pace is left out.
  claim every from in window.from..window.until {
    every until in from + 1..window.until + 1 {
      if until - from > pace and is_dry(drops, from, until) {
        any gap in result { gap.from <= from and until <= gap.until }
      }
    }
  }

  // None is told twice.
  claim every i in 1..result.size { result[i - 1].until <= result[i].from }

  var gaps = List<Span>(), last = window.from
  in_order = drops.sorted()
  for done, drop in in_order {
    invariant every i in 0..done { in_order[i] <= last or in_order[i] >= window.until }
    invariant last == window.from
      or (last < window.until and any i in 0..done { in_order[i] == last })

    if drop <= last or drop >= window.until { continue }
    if drop - last > pace { gaps.push(Span { from: last, until: drop }) }
    last = drop
  }

  if window.until - last > pace { gaps.push(Span { from: last, until: window.until }) }
  gaps
}

fn find_pairs(drops: [Minute]) -> List<(Int, Int)> {
  find(drops, Span { from: 100, until: 130 }, 10).map(gap => (Int(gap.from), Int(gap.until)))
}

test "a gap is a stretch longer than the pace" {
  expect find_pairs([110, 120]) == []
  expect find_pairs([111, 119]) == [(100, 111), (119, 130)]
  expect find_pairs([]) == [(100, 130)]
}

test "drops may be unsorted, at the same minute or outside the window" {
  expect find_pairs([125, 105, 105]) == [(105, 125)]
  expect find_pairs([50, 100, 130, 135]) == [(100, 130)]
}
