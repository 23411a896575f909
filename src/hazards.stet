// Where the hazards go. They're set in three stages, as the lane is laid out:
//
// 1. Each dangerous place endangers its whole band.
// 2. Each dangerous prize endangers the squares that it guards, which takes them over.
// 3. `arm_prizes` gives each dangerous prize its own square, however crowded the lane is.
part of layout

// How far a prize's danger reaches.
const guard_radius = 2

// How often a dangerous thing strikes each of its squares.
fn period_of(source: Feature) -> Int { [6, 4, 4, 3, 3][source.danger - 1] }

// The source takes over that area from any earlier danger. Squares that touch get offsets that are
// one or two apart, so it leaves calm only those squares where it meets another danger.
fn endanger(edit built: Lane, source: Feature, center: Point, area: [Point]) {
  proved require source == built.form_of(source.subject)
  claim if (old built).has_no_untold_danger() { built.has_no_untold_danger() }
  claim if (old built).has_staggered_hazards() { built.has_staggered_hazards() }

  if source.danger == 0 { return }
  for point in area { built.hazards.swap_remove(point) }

  period = period_of(source)
  for point in area {
    if built.at(point).ground.footing is :solid { continue }
    offset = match source.subject {
      :puddle => point.x + (point.y % 4 - 2).abs()  // waves that roll toward her
      :hedge => 2 * point.x + point.y               // scattered thorns
      else => -point.distance(center)               // rings that spread outward
    }

    built.add_hazard(point, Hazard { source: source.subject, period, offset })
  }
}

// The squares that the prize on that spot may endanger. It leaves another item's square alone, so
// that an earlier prize keeps its own danger, and so it does those that a home keeps.
fn guarded_by(built: Lane, spot: Point) -> List<Point> {
  proved require built.has_bands_in_order() and built.contains(spot)
  claim never panics

  homes = built.bands.filter(band => built.is_home(band.subject))
  built.points().filter(point => {
    point == spot
      or (point.distance(spot) <= guard_radius
        and built.at(point).item is none
        and not homes.any(home => is_kept_by(home, point)))
  })
}

// The squares whose hazards a home never gives up. No prize lies on one or touches one, since
// they'd have to give way to the prize's own hazard.
fn is_kept_by(home: Band, point: Point) -> Bool {
  point.x == home.west and not is_interior(home, point.toward(:east))
}

// Where dangers meet, a prize's square may have been left calm. So the prizes take their own
// squares once they've all been laid out, and any hazard that could strike beside them gives way.
fn arm_prizes(edit built: Lane) {
  proved require things.has_few_dangers(built.features, things.round_count)
  proved require built.has_no_untold_danger() and ends_in_clearing(built, tools_so_far(built))
  claim never panics
  claim built.has_armed_prizes() and built.has_no_untold_danger() and built.has_staggered_hazards()
  claim ends_in_clearing(built, tools_so_far(built))

  others = replace(edit built.hazards, own_hazards(built))
  for point in built.points() {
    invariant built.has_armed_prizes()

    hazard = others.get(point) else continue
    if not built.hazards.has(point) { built.add_hazard(point, hazard) }
  }

  proof prizes_block_nothing(old built, built, tools_so_far(built))
}

// Two that touch are a turn apart, so they never strike together if their periods have a common
// factor. Only 3 and 4 have none, and those would take six tellings for danger.
fn own_hazards(built: Lane) -> Map<Point, Hazard> {
  proved require things.has_few_dangers(built.features, things.round_count)
  claim never panics
  claim every spot: Point { result.has(spot) == (danger_at(built, spot) > 0) }
  claim every spot, hazard in result { is_own_hazard(built, spot, hazard) }
  claim Lane { ..built, hazards: result }.has_staggered_hazards()

  var hazards = Map<Point, Hazard>()
  squares = built.points()
  for at, spot in squares {
    invariant every done in squares[..at] { danger_at(built, done) == 0 or hazards.has(done) }
    invariant every done, hazard in hazards { is_own_hazard(built, done, hazard) }

    prize = dangerous_prize_at(built, spot) else continue
    is_crowded = Direction.all.any(way => dangerous_prize_at(built, spot.toward(way)) is not none)
    offset = if is_crowded { (spot.x + spot.y) % 2 } else { 0 }
    hazards[spot] = Hazard { source: prize.subject, period: period_of(prize), offset }
  }

  prove every spot, hazard in hazards {
    every next, other in hazards {
      if touches(spot, next) { hazard.never_strikes_with(other) }
    }
  } by {
    prizes_take_turns(built, spot, hazard, next, other)
  }

  hazards
}

fn dangerous_prize_at(built: Lane, spot: Point) -> Feature? {
  claim (result is not none) == (danger_at(built, spot) > 0)
  claim if result is some(prize) {
    built.cell(spot.x, spot.y).item == :prize(prize.subject)
      and prize == built.form_of(prize.subject)
  }

  some(:prize(subject)) = built.at(spot).item else return none
  prize = try built.features.first_where(thing => thing.subject == subject)
  if prize.danger > 0 { prize } else { none }
}
