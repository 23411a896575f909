// What it means that she can fetch a thing, for the claims on a throw.
part of fetch

// She can get to that square from where she stands or, if she couldn't step back onto her own
// square, from wherever she steps off it. There has to be somewhere to step.
pub spec fn can_fetch(lane: Lane, from: Point, held: [Subject], x: Int, y: Int) -> Bool {
  opaque
  if can_tread(lane.cell(from.x, from.y).ground, held) {
    return can_walk(lane, Start { x: from.x, y: from.y, held }, x, y)
  }

  (any way: Direction {
    can_tread(lane.cell(from.x + way.dx, from.y + way.dy).ground, held)
  })
    and every way: Direction {
      shore = Start { x: from.x + way.dx, y: from.y + way.dy, held }
      if can_tread(lane.cell(shore.x, shore.y).ground, held) { can_walk(lane, shore, x, y) }
    }
}

spec data Start { x: Int, y: Int, held: List<Subject> }

spec fn can_walk(lane: Lane, start: Start, x: Int, y: Int) -> Bool {
  opaque
  any tour: Tour {
    is_tour(lane, start, tour.squares)
      and any square in tour.squares { square.x == x and square.y == y }
  }
}

// Squares in the order that she first steps on them. She can always go back over earlier ones.
spec data Tour { squares: List<Point> }

spec fn is_tour(lane: Lane, start: Start, squares: [Point]) -> Bool {
  next = squares.last() else return true
  earlier = squares[..squares.size - 1]
  is_tour(lane, start, earlier)
    and adjoins(start, earlier, next)
    and can_enter(lane, start, earlier, next)
}

spec fn adjoins(start: Start, earlier: [Point], next: Point) -> Bool {
  (next.x == start.x and next.y == start.y) or any square in earlier { touches(square, next) }
}

// The walk doesn't end there, and she has held or come by any tool that it needs.
spec fn can_enter(lane: Lane, start: Start, earlier: [Point], next: Point) -> Bool {
  ground = lane.cell(next.x, next.y).ground
  match ground.footing {
    :open => ground is not :door
    :needs_tool(tool) => has_come_by(lane, start, earlier, tool)
    :solid => false
  }
}

spec fn has_come_by(lane: Lane, start: Start, earlier: [Point], tool: Subject) -> Bool {
  start.held.has(tool)
    or any square in earlier { lane.cell(square.x, square.y).item == :tool(tool) }
}

// No square could be added to those.
spec fn is_full(lane: Lane, start: Start, squares: [Point]) -> Bool {
  every next: Point {
    if adjoins(start, squares, next) and can_enter(lane, start, squares, next) { squares.has(next) }
  }
}

proof fn full_tour_has_all(lane: Lane, start: Start, full: Tour) {
  require is_full(lane, start, full.squares), is_tour(lane, start, full.squares)
  claim every goal: Point {
    full.squares.has(goal) == can_walk(lane, start, goal.x, goal.y)
  }

  prove every tour: Tour {
    if is_tour(lane, start, tour.squares) {
      every square in tour.squares { full.squares.has(square) }
    }
  }
}

proof fn tour_fits_in_lane(lane: Lane, squares: [Point]) {
  require squares.all_distinct(square => square), every square in squares { lane.contains(square) }
  claim squares.size <= lane.columns.size * height

  pigeonhole_in_range(
    squares,
    square => square.x * height + square.y,
    0,
    lane.columns.size * height,
  )
}
