// The rules of a throw, as README.md and NOTES.md give them. They use none of the code's own
// numbers or helpers.
part of throwing

// Which tool she throws, which goose she hits, and where the tool drops.
pub spec data Outcome { tool_at: Int, goose_at: Int, x: Int, y: Int }

// It's none if she can't throw.
pub spec fn outcome(lane: Lane, geese: [Goose], from: Point, tools: [Subject]) -> Outcome? {
  opaque

  (way, distance) = try line_of_throw(lane, geese, from)
  (tool_at, along) = try last_to_drop(lane, from, tools, tools.size - 1, way, distance - 1)
  Outcome {
    tool_at,
    goose_at: try goose_along(geese, from, way, distance),
    x: from.x + along * way.dx,
    y: from.y + along * way.dy,
  }
}

// The way to the nearest goose that she can hit, and how far it is.
spec fn line_of_throw(lane: Lane, geese: [Goose], from: Point) -> (Direction, Int)? {
  line_at(lane, geese, from, 2)
    else line_at(lane, geese, from, 3)
    else line_at(lane, geese, from, 4)
    else line_at(lane, geese, from, 5)
}

spec fn line_at(lane: Lane, geese: [Goose], from: Point, distance: Int) -> (Direction, Int)? {
  ways = [Direction.east, :west, :north, :south]
  (try ways.first_where(way => can_hit(lane, geese, from, way, distance)), distance)
}

spec fn can_hit(lane: Lane, geese: [Goose], from: Point, way: Direction, distance: Int) -> Bool {
  goose_along(geese, from, way, distance) is not none and flies_to(lane, geese, from, way, distance)
}

spec fn flies_to(lane: Lane, geese: [Goose], from: Point, way: Direction, distance: Int) -> Bool {
  opaque
  every along in 1..distance {
    goose_along(geese, from, way, along) is none
      and lane.cell(from.x + along * way.dx, from.y + along * way.dy).ground is not :rock | :inn
        | :door
  }
}

spec fn goose_along(geese: [Goose], from: Point, way: Direction, along: Int) -> Int? {
  geese.find_where(bird => bird.stands_on(from.x + along * way.dx, from.y + along * way.dy))
}

// The last tool, up to the one at `tool_at`, that has somewhere to drop, and how far off that is.
spec fn last_to_drop(
  lane: Lane,
  from: Point,
  tools: [Subject],
  tool_at: Int,
  way: Direction,
  furthest: Int,
) -> (Int, Int)? {
  if not 0 <= tool_at < tools.size { return none }
  if drop_distance(lane, from, tools.without(tool_at), way, furthest) is some(along) {
    return (tool_at, along)
  }

  last_to_drop(lane, from, tools, tool_at - 1, way, furthest)
}

// The furthest square, up to that one, that has nothing on it and that she's sure to get to.
spec fn drop_distance(
  lane: Lane,
  from: Point,
  kept: [Subject],
  way: Direction,
  along: Int,
) -> Int? {
  if along < 1 { return none }
  (x, y) = (from.x + along * way.dx, from.y + along * way.dy)
  if lane.cell(x, y).item is none and fetch.can_fetch(lane, from, kept, x, y) { return along }
  drop_distance(lane, from, kept, way, along - 1)
}
