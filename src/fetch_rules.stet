// What it means that she can fetch a thing, for the claims on a throw.
part of fetch

// She can get to that square from where she stands or, if she couldn't step back onto her own
// square, from wherever she steps off it. There has to be somewhere to step.
pub spec fn can_fetch(place: Lane, from: Point, held: [Subject], x: Int, y: Int) -> Bool {
  opaque
  if can_tread(place.cell(from.x, from.y).ground, held) {
    return can_walk(place, Start { x: from.x, y: from.y, held }, x, y)
  }

  (any way: Direction {
    can_tread(place.cell(from.x + way.dx, from.y + way.dy).ground, held)
  })
    and every way: Direction {
      shore = Start { x: from.x + way.dx, y: from.y + way.dy, held }
      if can_tread(place.cell(shore.x, shore.y).ground, held) { can_walk(place, shore, x, y) }
    }
}

spec data Start { x: Int, y: Int, held: List<Subject> }

spec fn can_walk(place: Lane, start: Start, x: Int, y: Int) -> Bool {
  opaque
  any tour: Tour {
    is_tour(place, start, tour.squares)
      and any square in tour.squares { square.x == x and square.y == y }
  }
}

// Squares in the order that she first steps on them. She can always go back over earlier ones.
spec data Tour { squares: List<Point> }

spec fn is_tour(place: Lane, start: Start, squares: [Point]) -> Bool {
  next = squares.last() else return true
  earlier = squares[..squares.size - 1]
  is_tour(place, start, earlier)
    and adjoins(start, earlier, next)
    and can_enter(place, start, earlier, next)
}

spec fn adjoins(start: Start, earlier: [Point], next: Point) -> Bool {
  (next.x == start.x and next.y == start.y)
    or any square in earlier { (square.x - next.x).abs() + (square.y - next.y).abs() == 1 }
}

// The walk doesn't end there, and she has held or come by any tool that it needs.
spec fn can_enter(place: Lane, start: Start, earlier: [Point], next: Point) -> Bool {
  ground = place.cell(next.x, next.y).ground
  match ground.footing {
    :open => ground is not :door
    :needs_tool(tool) => has_come_by(place, start, earlier, tool)
    :solid => false
  }
}

spec fn has_come_by(place: Lane, start: Start, earlier: [Point], tool: Subject) -> Bool {
  start.held.has(tool)
    or any square in earlier { place.cell(square.x, square.y).item == :tool(tool) }
}

// No square could be added to those.
spec fn is_full(place: Lane, start: Start, squares: [Point]) -> Bool {
  every next: Point {
    if adjoins(start, squares, next) and can_enter(place, start, squares, next) {
      squares.has(next)
    }
  }
}

proof fn full_tour_has_all(place: Lane, start: Start, full: Tour) {
  require is_full(place, start, full.squares), is_tour(place, start, full.squares)
  claim every goal: Point {
    full.squares.has(goal) == can_walk(place, start, goal.x, goal.y)
  }

  prove every tour: Tour {
    if is_tour(place, start, tour.squares) {
      every square in tour.squares { full.squares.has(square) }
    }
  }
}

proof fn tour_fits_in_lane(place: Lane, squares: [Point]) {
  require squares.all_distinct(square => square), every square in squares { place.contains(square) }
  claim squares.size <= place.columns.size * lane.height

  pigeonhole_in_range(
    squares,
    square => square.x * lane.height + square.y,
    0,
    place.columns.size * lane.height,
  )
}
