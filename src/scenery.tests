import random
import ./player
import ./samples { lane_of, truth_but }
import ./things { Feature }

fn drawn(trip: Walk, size: (Int, Int) = (80, 15)) -> Text {
  var frame = Frame.new(size)
  draw(edit frame, trip)
  frame.text()
}

test "the whole stroll is in view" {
  picture = drawn(Walk.new(lane_of(truth_but(Feature { subject: :goose }), 1), 1000))
  expect picture.contains(each("@", "--", "<g", "%", "$$", "o'", ">>", "THE LONGBOW"))
}

test "a goose's picture fills its body" {
  feature = Feature { subject: :goose, size: each(0..=5) }
  picture = goose_picture(feature.size)
  expect picture.size == goose.span(feature)
  expect picture.all(row => row.size == 2 * goose.span(feature))
}

test "she stays in view, even on a tiny screen" {
  var trip =
    Walk.new(lane_of(truth_but(Feature { subject: :molehill, size: 2, number: 1 }), 1), 1000)
  size = each((2, 1), (21, 6), (80, 15))
  while not trip.has_arrived() {
    expect drawn(trip, size).count("@") == 1
    trip.act(:go(player.heading(trip)))
  }
}

test "wherever she gets hurt, the map had shown a warning" {
  var blows = 0
  for seed in 0..10 {
    var rng = random.new(seed)
    var trip = Walk.new(lane_of(samples.random_features(5, edit rng), seed), 1000)
    while not trip.has_arrived() {
      before = copy trip
      trip.act(:go(player.heading(trip)))
      if not trip.notices.any(notice => notice is :hurt_by(_)) { continue }

      blows += 1
      picture = drawn(before, (2 * trip.lane.width(), lane.height))
      expect picture.lines()[trip.position.y][2 * trip.position.x + 1] == '!'
    }
  }

  expect blows > 10
}

test "a tunnel is hidden until she's been near it, apart from its mouths" {
  var trip = Walk.new(samples.corridor(".____________.D", []), 1)
  expect drawn(trip, (30, 15)).lines()[lane.gate.y].count("^^") == 5
  for _ in 0..12 { trip.act(:go(:east)) }
  expect drawn(trip, (30, 15)).lines()[lane.gate.y].count("^^") == 0
}
