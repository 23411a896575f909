// Lanes in which the landlady has housed something.
import ./flood
import ./samples { lane_of }

const places = [Subject.puddle, :hedge, :molehill]

fn Lane.homes_of(self, thing: Feature) -> List<Band> {
  @bands.filter(band => band.subject == thing.home)
}

// The squares of each one of that thing.
fn Lane.bodies_of(self, thing: Feature) -> List<List<Point>> {
  if thing.subject is :goose {
    return @nests.map(nest => goose.Goose.new(thing, nest).body())
  }

  @points()
    .filter(point => @at(point).item == :prize(thing.subject))
    .map(point => List.filled(1, point))
}

fn is_inside(built: Lane, home: Band, square: Point) -> Bool {
  ground = built.at(square).ground
  home.west < square.x < home.east - 1 and 0 < square.y < lane.height - 1 and match home.subject {
    :puddle => ground is :deeps | :grass
    :hedge => ground is :grass
    else => ground is :tunnel
  }
}

// Whether she could get from one side to the other with no oar, no blade and no tunnel.
fn has_dry_way_across(built: Lane, band: Band) -> Bool {
  var seen = Set<Point>(), pending = lane.points_between(band.west, band.west + 1)
  while pending.pop() is some(point) {
    if point.x == band.east { return true }
    if point.x >= band.west and built.at(point).ground is :grass | :shallows and seen.add(point) {
      pending += Direction.all.map(way => point.toward(way))
    }
  }

  false
}

fn expect_good_homes(built: Lane) {
  expect flood.is_passable(built)
  for thing in built.features.filter(feature => feature.home is not none) {
    (homes, bodies) = (built.homes_of(thing), built.bodies_of(thing))
    shares =
      homes.map(home => bodies.count(body => body.all(square => is_inside(built, home, square))))
    expect bodies.size == thing.count() and shares.sum() == thing.count()
    expect Set.of(bodies.flat_map(body => body)).size == bodies.sum(body => body.size)
    expect not built.bands.any(band => band.subject == thing.subject)
    expect shares.reversed().is_sorted() and shares[0] - shares[shares.size - 1] <= 1

    for home in homes {
      expect not has_dry_way_across(built, home)
      has_own_hazard = built.hazards.any((point, hazard) => {
        home.west <= point.x < home.east and hazard.source == home.subject
      })

      expect has_own_hazard == (built.feature(home.subject).danger > 0)
    }
  }
}

test "every form of a thing is shared out inside its homes, which still bar the lane" {
  place = Feature { subject: each(places), size: 1, number: each(0, 1), danger: 1 }
  for seed, form in samples.every_form(each(Subject.goose, :penny, :apple)) {
    expect_good_homes(lane_of([place, Feature { ..form, home: place.subject }], seed))
  }
}

test "so is all that any whole tale houses" (seed: u32) {
  var rng = random.new(seed)
  expect_good_homes(build(samples.random_housed_tale(5, edit rng).features(), edit rng))
}

test "the smallest home holds thirteen dangerous prizes, and it and they all keep their hazards" {
  home = each(places)
  (pennies, apples) = each((5, 0), (0, 5), (2, 3))
  features = [
    Feature { subject: home, size: 1, danger: 2 },
    Feature { subject: :penny, number: pennies, danger: 1, home },
    Feature { subject: :apple, number: apples, danger: 2, home: each(home, none) },
  ]

  for seed in 0..30 {
    built = lane_of(features, seed)
    expect_good_homes(built)
    expect Set.of(built.hazards.values().map(hazard => hazard.source)).size == 3
    for point in built.points() {
      some(:prize(subject)) = built.at(point).item else continue
      expect built.hazards.get(point)?.source == subject
    }
  }
}

test "her grown weapon lies just before the first home that has a goose" (seed: u32) {
  home = each(places)
  geese = Feature { subject: :goose, size: each(0, 2), home }
  built = lane_of(places.map(subject => Feature { subject, size: 1, number: 1 }) + [geese], seed)
  weapons = built.points().filter(point => built.at(point).item == :tool(:goose))
  expect weapons.size == Int(geese.size > 0)
  for weapon in weapons {
    first_home = built.bands.first_where(band => built.nests.any(nest => band.contains(nest)))
    expect built.bands.first_where(band => band.east > weapon.x) == first_home
    expect built.bands.first_where(band => band.west > weapon.x) == first_home
  }
}

test "only geese widen a home, and each telling for size still adds as much to it" {
  home = each(places)
  for seed, form in samples.every_form(each(Subject.goose, :penny)) {
    thing = Feature { ..form, home }
    gains = [1, 2, 3].map(size => {
      widths = [form, thing].map(one => {
        band = lane_of([Feature { subject: home, size }, one], seed).homes_of(thing)[0]
        band.east - band.west
      })

      widths[1] - widths[0]
    })

    expect gains.all(gain => gain == gains[0]) and (gains[0] == 0 or form.subject is :goose)
  }
}
