import ./samples

test "each listener stretches one thing, and the rest stay true" {
  expect samples.tale_after([[0, 1, 2]]).features() == [
    Feature { subject: :puddle, size: 1 },
    Feature { subject: :goose, number: 1 },
    Feature { subject: :hedge, danger: 1 },
    Feature { subject: :molehill },
    Feature { subject: :penny },
    Feature { subject: :apple },
  ]
}

test "exaggerations pile up over five rounds, on top of the same fact" {
  goose = samples.tale_after([[1, 0, 2], [0, 1, 2], [3, 4, 5], [0, 2, 1], [1, 2, 3]]).threads[1]
  expect goose.fact == samples.facts[1]
  expect goose.links.map(link => link.round) == [1, 2, 4, 5]
  expect goose.feature_after(0) == Feature { subject: :goose }
  expect goose.feature() == Feature { subject: :goose, size: 2, number: 1, danger: 1 }
}
