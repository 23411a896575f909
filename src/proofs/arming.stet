// Why every dangerous prize can have a hazard on its own square, even where prizes touch.
part of layout

// How often the prize on that square has been told for danger.
spec fn danger_at(built: Lane, spot: Point) -> Int {
  if built.cell(spot.x, spot.y).item is some(:prize(prize)) {
    built.form_of(prize).danger
  } else {
    0
  }
}

spec fn is_own_hazard(built: Lane, spot: Point, hazard: Hazard) -> Bool {
  prize = built.form_of(hazard.source)
  built.cell(spot.x, spot.y).item == :prize(hazard.source)
    and prize.danger > 0
    and hazard.period == period_of(prize)
    and every next: Point {
      if touches(spot, next) and danger_at(built, next) > 0 {
        hazard.offset == (spot.x + spot.y) % 2
      }
    }
}

proof fn prizes_take_turns(built: Lane, spot: Point, hazard: Hazard, next: Point, other: Hazard) {
  require things.has_few_dangers(built.features, things.round_count), touches(spot, next)
  require is_own_hazard(built, spot, hazard), is_own_hazard(built, next, other)
  claim hazard.never_strikes_with(other)
}
