// How every dangerous prize gets a hazard on its own square, however crowded the lane is.
part of layout

// Where dangers meet, a prize's square may have been left calm. So the prizes take their own
// squares once they've all been laid out, and any hazard that could strike beside them gives way.
fn arm_prizes(edit built: Lane) {
  proved require things.has_few_dangers(built.features, 5)
  proved require built.has_no_untold_danger() and ends_in_clearing(built, tools_so_far(built))
  claim never panics
  claim built.has_armed_prizes() and built.has_no_untold_danger() and built.has_staggered_hazards()
  claim ends_in_clearing(built, tools_so_far(built))

  others = replace(edit built.hazards, own_hazards(built))
  for point in built.points() {
    invariant built.has_armed_prizes()

    hazard = others.get(point) else continue
    if not built.hazards.has(point) { built.add_hazard(point, hazard) }
  }

  proof prizes_block_nothing(old built, built, tools_so_far(built))
}

// Two that touch are a turn apart, so they never strike together if their periods have a common
// factor. Only 3 and 4 have none, and those would take six tellings for danger.
fn own_hazards(built: Lane) -> Map<Point, Hazard> {
  proved require things.has_few_dangers(built.features, 5)
  claim never panics
  claim every spot: Point { result.has(spot) == (danger_at(built, spot) > 0) }
  claim every spot, hazard in result { is_own_hazard(built, spot, hazard) }
  claim Lane { ..built, hazards: result }.has_staggered_hazards()

  var hazards = Map<Point, Hazard>()
  squares = built.points()
  for at, spot in squares {
    invariant every done in squares[..at] { danger_at(built, done) == 0 or hazards.has(done) }
    invariant every done, hazard in hazards { is_own_hazard(built, done, hazard) }

    prize = dangerous_prize_at(built, spot) else continue
    is_crowded = Direction.all.any(way => dangerous_prize_at(built, spot.toward(way)) is not none)
    offset = if is_crowded { (spot.x + spot.y) % 2 } else { 0 }
    hazards[spot] = Hazard { source: prize.subject, period: period_of(prize), offset }
  }

  prove every spot, hazard in hazards {
    every next, other in hazards {
      if touches(spot, next) { hazard.never_strikes_with(other) }
    }
  } by {
    prizes_take_turns(built, spot, hazard, next, other)
  }

  hazards
}

fn dangerous_prize_at(built: Lane, spot: Point) -> Feature? {
  claim (result is not none) == (danger_at(built, spot) > 0)
  claim if result is some(prize) {
    built.cell(spot.x, spot.y).item == :prize(prize.subject)
      and prize == built.form_of(prize.subject)
  }

  some(:prize(subject)) = built.at(spot).item else return none
  prize = try built.features.first_where(thing => thing.subject == subject)
  if prize.danger > 0 { prize } else { none }
}

// How often the prize on that square has been told for danger.
spec fn danger_at(built: Lane, spot: Point) -> Int {
  if built.cell(spot.x, spot.y).item is some(:prize(prize)) {
    built.form_of(prize).danger
  } else {
    0
  }
}

spec fn is_own_hazard(built: Lane, spot: Point, hazard: Hazard) -> Bool {
  prize = built.form_of(hazard.source)
  built.cell(spot.x, spot.y).item == :prize(hazard.source)
    and prize.danger > 0
    and hazard.period == period_of(prize)
    and every next: Point {
      if touches(spot, next) and danger_at(built, next) > 0 {
        hazard.offset == (spot.x + spot.y) % 2
      }
    }
}

proof fn prizes_take_turns(built: Lane, spot: Point, hazard: Hazard, next: Point, other: Hazard) {
  require things.has_few_dangers(built.features, 5), touches(spot, next)
  require is_own_hazard(built, spot, hazard), is_own_hazard(built, next, other)
  claim hazard.never_strikes_with(other)
}
