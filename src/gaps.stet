// Where a fire goes without water for longer than it should.
import ./clock { Minute, Span }

// Returns each stretch of the window that has no drop and is longer than the pace, in order. A gap
// runs from one drop to the next, or from the window's start, or to its end.
pub fn find(drops: [Minute], window: Span, pace: Int) -> List<Span> {
  var gaps = List<Span>(), last = window.from
  for drop in drops.sorted() {
    if drop <= last or drop >= window.until { continue }
    if drop - last > pace { gaps.push(Span { from: last, until: drop }) }
    last = drop
  }

  if window.until - last > pace { gaps.push(Span { from: last, until: window.until }) }
  gaps
}

fn find_pairs(drops: [Minute]) -> List<(Int, Int)> {
  find(drops, Span { from: 100, until: 130 }, 10).map(gap => (Int(gap.from), Int(gap.until)))
}

test "a gap is a stretch longer than the pace" {
  expect find_pairs([110, 120]) == []
  expect find_pairs([111, 119]) == [(100, 111), (119, 130)]
  expect find_pairs([]) == [(100, 130)]
}

test "drops may be unsorted, at the same minute or outside the window" {
  expect find_pairs([125, 105, 105]) == [(105, 125)]
  expect find_pairs([50, 100, 130, 135]) == [(100, 130)]
}
