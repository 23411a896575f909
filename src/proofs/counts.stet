// Why a lane has as many of each thing as its tale says.
part of layout

spec fn total_of(features: [Feature], subject: Subject) -> Int {
  features.sum(feature => if feature.subject == subject { feature.count() } else { 0 })
}

proof fn totals_are_as_told(built: Lane) {
  require built.features.all_distinct(feature => feature.subject)
  claim every subject: Subject {
    total_of(built.features, subject) == built.number_of(subject)
  }
}

// What the order has beyond all of the first `done` obstacles, and one of each of the rest.
spec fn surplus(order: [Feature], obstacles: [Feature], done: Int, subject: Subject) -> Int {
  require 0 <= done <= obstacles.size

  order.count(obstacle => obstacle.subject == subject)
    - total_of(obstacles[..done], subject)
    - obstacles[done..].count(obstacle => obstacle.subject == subject)
}

spec fn has_same_prizes(after: Lane, before: Lane) -> Bool {
  every subject: Subject { after.prizes_left(subject) == before.prizes_left(subject) }
}

spec fn has_more_prizes(after: Lane, before: Lane, prize: Subject, added: Int) -> Bool {
  every subject: Subject {
    after.prizes_left(subject)
      == before.prizes_left(subject) + if subject == prize { added } else { 0 }
  }
}

spec fn is_spot(built: Lane, point: Point) -> Bool {
  cell = built.cell(point.x, point.y)
  point.x >= wide_clearing and cell.item is none and cell.ground is :grass | :tunnel | :deeps
}

spec fn are_spots(built: Lane, points: [Point]) -> Bool {
  points.all_distinct(point => point) and every point in points { is_spot(built, point) }
}

spec data Patch { spots: List<Point> }

// There are at least that many squares where a prize could go.
spec fn has_room(built: Lane, count: Int) -> Bool {
  opaque
  any patch: Patch { patch.spots.size >= count and are_spots(built, patch.spots) }
}

// A tale has at most twelve pennies and twelve apples.
spec fn room_needed(built: Lane) -> Int {
  24 - built.prizes_left(:penny) - built.prizes_left(:apple)
}

// The last clearing alone could take them all.
proof fn clearing_has_room(built: Lane) {
  spec east = built.columns.size

  require east >= wide_clearing + 3, every x in east - 3..east { is_bare_grass(built, x) }

  claim has_room(built, 24)

  patch = Patch {
    spots: range_list(0, 24).map(at => Point { x: east - 1 - at / 8, y: max_verge + at % 8 }),
  }

  prove patch.spots.size == 24 and are_spots(built, patch.spots)
}

proof fn room_is_found(built: Lane, found: [Point], count: Int) {
  require has_room(built, count),
    every point: Point {
      if is_spot(built, point) { found.has(point) }
    }

  claim found.size >= count

  prove every patch: Patch {
    if are_spots(built, patch.spots) { patch.spots.size <= found.size }
  } by {
    pigeonhole(patch.spots, spot => spot, found)
  }
}

proof fn prize_takes_one_spot(before: Lane, after: Lane, taken: Point, count: Int) {
  require has_room(before, count)
  require every point: Point {
    if point != taken and is_spot(before, point) { is_spot(after, point) }
  }

  claim has_room(after, count - 1)

  prove every patch: Patch {
    rest = Patch {
      spots: if patch.spots.find_where(spot => spot == taken) is some(at) {
        patch.spots.without(at)
      } else {
        patch.spots
      },
    }

    if are_spots(before, patch.spots) {
      are_spots(after, rest.spots) and rest.spots.size >= patch.spots.size - 1
    }
  }
}
