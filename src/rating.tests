fn new_judge() -> Judge { Judge([], [], 600, []) }

fn is_better(take judge: Judge, rating: Rating, other: Rating) -> Bool {
  for it in [rating, other] { judge.note(it) }
  judge.prefers(rating, over: other)
}

test "a wait of over an hour loses to a worse score that cuts it by over a fifth" {
  (wait, shorter, loses) = each((60, 10, false), (61, 10, true), (100, 80, false), (100, 79, true))
  waiting = Rating { longest_wait: wait, while_coverable: 1 }
  sharing = Rating { longest_wait: shorter, while_coverable: 2 }
  expect is_better(new_judge(), sharing, waiting) == loses
}

test "a pace that's sustained is given up only to more than halve a wait of over 90 minutes" {
  (wait, shorter, loses) = each((90, 10, false), (91, 10, true), (200, 100, false), (200, 99, true))
  sustained = Rating { longest_wait: wait }
  sharing = Rating { longest_wait: shorter, while_sustainable: 1 }
  expect is_better(new_judge(), sharing, sustained) == loses
}

test "beside urgent fires, a steady plan beats a better score, and no loss beats both" {
  steady = Rating { longest_wait: 15, while_coverable: 2 }
  unsteady = each(Rating { longest_wait: 16 }, Rating { has_lapse: true })
  expect is_better(new_judge(), unsteady, steady)
  expect is_better(new_judge().for_urgent([]), steady, unsteady)
  expect is_better(new_judge().for_urgent([]), unsteady, Rating { urgent_losses: 1 })
}
