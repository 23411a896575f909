import ./flood { is_passable }
import ./samples { lane_of, truth_but }

fn count_in(built: Lane, subject: Subject) -> Int {
  built.bands.count(band => band.subject == subject)
    + built.points().count(point => built.at(point).item == :prize(subject))
}

test "every form of every thing can be passed, and there are as many as the tale says" {
  for seed, feature in samples.every_form(each(Subject.all)) {
    built = lane_of(truth_but(feature), seed)
    expect is_passable(built)
    expect count_in(built, feature.subject) == feature.count()
  }
}

test "any whole tale can be passed" (seed: u32) {
  var rng = random.new(seed)
  features = samples.random_features(5, edit rng)
  expect is_passable(build(features, edit rng))
}

test "each goose starts on grass" (seed: u32) {
  feature = Feature { subject: :goose, size: each(0..=5), number: 1 }
  built = lane_of(truth_but(feature), seed)
  expect built.nests.size == 3
  for nest in built.nests {
    expect goose.Goose.new(feature, nest).body().all(square => built.at(square).ground is :grass)
  }
}

test "a lake or a thicket really needs its tool" (seed: u32) {
  subject = each(Subject.puddle, Subject.hedge)
  var built = lane_of(truth_but(Feature { subject, size: 1 }), seed)
  for point in built.points() { built.set_item(point, none) }
  expect not is_passable(built)
}

test "each telling for size makes an obstacle larger, and there's then no way round it" (
  seed: u32,
) {
  subject = each(Subject.puddle, :hedge, :molehill)
  var smaller_width = 0
  for size in 0..=5 {
    built = lane_of(truth_but(Feature { subject, size }), seed)
    band = built.bands.first_where(one => one.subject == subject) else panic("it's in the tale")
    expect band.east - band.west > smaller_width
    smaller_width = band.east - band.west

    is_spanned = built.columns[band.west..band.east].any(
      column => column.all(cell => cell.ground is not :grass and cell.ground is not :shallows)
    )

    expect is_spanned == (size > 0)
  }
}

// How wide each kind of obstacle is, and how often the hazards strike.
fn measures(built: Lane) -> (Set<(Subject, Int)>, Set<Int>) {
  widths = built.bands.map(band => (band.subject, band.east - band.west))
  (Set.of(widths), Set.of(built.hazards.values().map(hazard => hazard.period)))
}

test "each of many things is as wide, and strikes as often, as it would alone" {
  for seed, feature in samples.every_form(each(Subject.all)).filter(form => form.number > 0) {
    alone = Feature { ..feature, number: 0 }
    expect measures(lane_of(truth_but(feature), seed)) == measures(lane_of(truth_but(alone), seed))
  }
}

test "the stroll has nothing enlarged, and fits on one screen" (seed: u32) {
  built = lane_of(truth_but(Feature { subject: :puddle }), seed)
  expect built.width() <= 40
  for point in built.points() {
    expect not built.at(point).ground is :deeps | :rock | :tunnel
    expect not built.at(point).item is some(:tool(_))
  }
}

test "a thing that isn't in the tale isn't in the lane" {
  built = lane_of([Feature { subject: :puddle, size: 2, number: 1 }], 1)
  expect Subject.all.map(subject => count_in(built, subject)) == [3, 0, 0, 0, 0, 0]
}
