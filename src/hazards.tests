import ./game { Game }
import ./player { play_until }
import ./samples { lane_of, truth_but }
import ./screens { press }
import ./view { App }

test "no telling for danger makes a thing strike less often" {
  subject = each(Subject.all.filter(any_one => any_one is not :goose))
  periods = [5, 4, 3, 2, 1].map(
    danger => lane_of(truth_but(Feature { subject, danger }), 1).hazards.values()[0].period
  )
  expect periods.is_sorted() and periods[0] < periods[4]
}

test "only what was told for danger has hazards" {
  subject = each(Subject.all.filter(any_one => any_one is not :goose))
  for seed, feature in samples.every_form(subject) {
    hazards = lane_of(truth_but(feature), seed).hazards
    expect hazards.is_empty() == (feature.danger == 0)
    expect hazards.values().all(hazard => hazard.source == subject)
  }
}

test "a dangerous obstacle has a hazard on every square that she could stand on" {
  subject = each(Subject.puddle, :hedge, :molehill)
  for seed, feature in samples.every_form(subject).filter(form => form.danger > 0) {
    built = lane_of(truth_but(feature), seed)
    for band in built.bands.filter(one => one.subject == subject) {
      for point in lane.points_between(band.west, band.east) {
        expect built.hazards.has(point) == (built.at(point).ground.footing is not :solid)
      }
    }
  }
}

test "a dangerous prize has its own hazard, whatever other dangers are near" (seed: u32) {
  features = [
    Feature { subject: each(Subject.puddle, :hedge, :molehill), size: 2, danger: 2 },
    Feature { subject: :penny, number: 2, danger: 2 },
    Feature { subject: :apple, number: 3, danger: 1 },
  ]

  built = lane_of(features, seed)
  for point in built.points() {
    some(:prize(subject)) = built.at(point).item else continue
    expect built.hazards.get(point)?.source == subject
  }
}

test "an unlucky penny among nine waspy apples can still hurt her" {
  tale = samples.tale_after([[1, 5, 4], [4, 5, 1], [4, 5, 1], [4, 5, 1], [4, 1, 5]])
  expect lane_of(tale.features(), 72).hazards.values().any(hazard => hazard.source is :penny)
}

// On these seeds, this plan puts the apple next to a penny, whose square keeps the tunnel's hazard.
test "a bewitched apple that's in a tunnel among twelve pennies marks its square, and gets her" {
  var plan = List.filled(5, [Subject.molehill, :penny, :apple])
  plan[2] = [:puddle, :penny, :molehill]
  on_apple = play_until(
    Game.new(each(u32(954), 4723, 5439)),
    talk: :planned(plan),
    is_done: state => {
      state.tale.rounds == 5 and state.phase is :walking(trip) and trip.notices.has(:did(:ate))
    },
  )

  var app = App { game: on_apple }
  turns = List.filled_by(4, _ => press(edit app, " "))
  expect [0, 1, 2].any(at => {
    turns[at].warns() and turns[at + 1].text.contains("The bewitched apple gets her!")
  })
}

// Searches over squares and turns, with every tool in hand. All hazards repeat within 12 turns.
fn has_unhurt_route(built: Lane) -> Bool {
  var seen = Set<(Point, Int)>(), pending: List<(Point, Int)> = [(gate, 0)]
  while pending.pop() is some((point, turn)) {
    if built.at(point).ground is :door { return true }
    for next in [point] + Direction.all.reversed().map(way => point.toward(way)) {
      state = (next, (turn + 1) % 12)
      if seen.has(state) or built.hazard_at(next, turn) is not none { continue }
      seen.add(state)
      if built.at(next).ground.admits(Subject.all) { pending.push(state) }
    }
  }

  false
}

test "good timing gets her past every hazard unhurt" (seed: u32) {
  var rng = random.new(seed)
  features = samples.random_features(5, edit rng)
  expect has_unhurt_route(build(features, edit rng))
}

test "it does in a tale with homes too" (seed: u32) {
  var rng = random.new(seed)
  features = samples.random_housed_tale(5, edit rng).features()
  expect has_unhurt_route(build(features, edit rng))
}

test "good timing gets her through a smoking crag that has booby-trapped pennies in it" {
  tale = samples.tale_after([[3, 0, 4], [3, 0, 4], [5, 4, 3], [5, 4, 3], [5, 4, 3]])
  expect has_unhurt_route(lane_of(tale.features(), 904))
}
