import ./samples
import ./things { Feature }

fn guarded(marks: Str, verge: u8, goose: Feature, columns: [Int]) -> Lane {
  features = [goose, Feature { subject: :puddle, size: 1 }, Feature { subject: :hedge, size: 1 }]
  samples.corridor(marks, features, verge, geese: columns)
}

test "she gets past a goose in a tunnel, in a hedge's gap, on her oar, on a lake or in the door" {
  (marks, verge) =
    each(("..___D", u8('#')), (".....D", '%'), ("...o~D", '#'), (".o~~~D", '#'), ("...D", '#'))

  for goose in samples.every_form(:goose) {
    trip =
      follow(guarded(marks, verge, goose, [3]), List.filled(marks.size - 1, Direction.east), 100)
    expect trip.has_arrived() and not trip.has_fallen()
    expect trip.geese.is_empty()
  }
}

test "she gets past twelve geese that fill a tunnel" {
  geese = Feature { subject: :goose, number: 5 }
  lane = guarded(".____________D", '#', geese, List.filled_by(12, at => 1 + at))
  trip = follow(lane, List.filled(13, Direction.east), 1000)
  expect trip.has_arrived() and trip.geese.is_empty() and trip.turn == 13 + 12 * 2
}
