import ./samples

test "each listener stretches one thing, and the rest stay true" {
  expect samples.tale_after([[0, 1, 2]]).features() == [
    Feature { subject: :puddle, size: 1 },
    Feature { subject: :goose, number: 1 },
    Feature { subject: :hedge, danger: 1 },
    Feature { subject: :molehill },
    Feature { subject: :penny },
    Feature { subject: :apple },
  ]
}

test "exaggerations pile up over five rounds, on top of the same fact" {
  goose = samples.tale_after([[1, 0, 2], [0, 1, 2], [3, 4, 5], [0, 2, 1], [1, 2, 3]]).threads[1]
  expect goose.fact == samples.facts[1]
  expect goose.links.map(link => link.round) == [1, 2, 4, 5]
  expect goose.feature_after(0) == Feature { subject: :goose }
  expect goose.feature() == Feature { subject: :goose, size: 2, number: 1, danger: 1 }
}

test "a home lasts until an answer moves it, and can be shared" {
  var tale = samples.tale_after([])
  samples.house(edit tale, [0, 4, 2], :penny, :puddle)
  samples.house(edit tale, [3, 4, 1], :goose, :puddle)
  expect tale.features().map(thing => thing.home) == [none, :puddle, none, none, :puddle, none]
  samples.house(edit tale, [0, 1, 4], :penny, :molehill)
  expect tale.features().map(thing => thing.home) == [none, :puddle, none, none, :molehill, none]

  unanswered = samples.tale_after([[0, 4, 2], [3, 4, 1], [0, 1, 4]])
  expect tale.features().map(thing => Feature { ..thing, home: none }) == unanswered.features()
}
