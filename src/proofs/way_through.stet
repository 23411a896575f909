// Why she can get through every lane. It's built from west to east, and after each clearing or
// obstacle she can reach all of it so far, and bring every tool so far to its east end.
part of layout

spec fn is_solid(built: Lane, x: Int, y: Int) -> Bool { built.cell(x, y).ground.footing is :solid }

// There's no door yet, she can reach all that isn't solid, and nothing lies anywhere else.
spec fn is_all_reachable(built: Lane) -> Bool {
  every x in 0..built.columns.size {
    every y in 0..height {
      built.cell(x, y).ground is not :door
        and if is_solid(built, x, y) {
          built.cell(x, y).item is none
        } else {
          can_reach(built, x, y)
        }
    }
  }
}

// She can bring those tools to just before that column, on a row that no verge reaches.
spec fn can_approach(built: Lane, x: Int, tools: [Subject]) -> Bool {
  if x == 0 { return can_bring(built, gate.x, gate.y, tools) }
  any y in max_verge..height - max_verge {
    can_bring(built, x - 1, y, tools) and built.cell(x - 1, y).ground is not :door
  }
}

spec fn leads_on(built: Lane, tools: [Subject]) -> Bool {
  is_all_reachable(built) and can_approach(built, built.columns.size, tools)
}

// Columns have been added in the east, and the old ones left alone.
spec fn is_extension(after: Lane, before: Lane) -> Bool {
  after.features == before.features
    and after.columns.size > before.columns.size
    and every x in 0..before.columns.size {
      every y in 0..height { after.cell(x, y) == before.cell(x, y) }
    }
}

// Only the column's verges are solid, and those tools are enough for the rest.
spec fn is_open(built: Lane, x: Int, tools: [Subject]) -> Bool {
  has_verges(built, x) and every y in 0..height {
    cell = built.cell(x, y)
    if cell.ground is :nothing {
      cell.item is none
    } else {
      can_tread(cell.ground, tools) and cell.ground is not :door
    }
  }
}

// The column is one unbroken run of ground, which has all the rows that no verge reaches.
spec fn has_verges(built: Lane, x: Int) -> Bool {
  every y in 0..height {
    if built.cell(x, y).ground is :nothing {
      y < max_verge or y >= height - max_verge
    } else {
      built.cell(x, if y < gate.y { y + 1 } else { y - 1 }).ground is not :nothing
    }
  }
}

spec fn is_bare_grass(built: Lane, x: Int) -> Bool {
  has_verges(built, x) and every y in 0..height {
    built.cell(x, y).item is none and built.cell(x, y).ground is :nothing | :grass
  }
}

// Nothing has changed but the ground in that band.
spec fn differs_only_in(band: Band, before: Lane, after: Lane) -> Bool {
  after.columns.size == before.columns.size and has_same_prizes(after, before) and every x: Int {
    every y: Int {
      after.cell(x, y).item == before.cell(x, y).item
        and (band.west <= x < band.east or after.cell(x, y) == before.cell(x, y))
    }
  }
}

spec fn has_same_verges(after: Lane, before: Lane) -> Bool {
  every x: Int {
    every y: Int {
      (after.cell(x, y).ground is :nothing) == (before.cell(x, y).ground is :nothing)
    }
  }
}

// Some squares between the band's verges have been given that ground.
spec fn is_covering(after: Lane, before: Lane, band: Band, ground: Ground) -> Bool {
  differs_only_in(band, before, after) and every x: Int {
    every y: Int {
      (was, now) = (before.cell(x, y).ground, after.cell(x, y).ground)
      now == was or (now == ground and was is not :nothing)
    }
  }
}

// Some empty squares that she could reach have been given a prize, and any islet or glade that they
// needed.
spec fn is_strewn(after: Lane, before: Lane) -> Bool {
  after.features == before.features and after.columns.size == before.columns.size and every x: Int {
    every y: Int {
      (was, now) = (before.cell(x, y), after.cell(x, y))
      now == was
        or (was.item is none
          and was.ground.footing is not :solid
          and now.item is some(:prize(_))
          and (now.ground == was.ground or now.ground is :grass))
    }
  }
}

// The new columns have nothing but the inn and its grass.
spec fn is_built_on(after: Lane, before: Lane) -> Bool {
  is_extension(after, before) and every x in before.columns.size..after.columns.size {
    every y in 0..height {
      after.cell(x, y).item is none and after.cell(x, y).ground is :nothing | :grass | :inn | :door
    }
  }
}

spec fn is_within(band: Band, built: Lane) -> Bool {
  0 <= band.west < band.east <= built.columns.size
}

spec fn is_hill(obstacle: Feature) -> Bool { obstacle.subject is :molehill and obstacle.size > 0 }

spec fn tool_for(subject: Subject) -> [Subject] {
  if subject.has_tool { [subject] } else { [] }
}

spec fn tools_so_far(built: Lane) -> [Subject] {
  lane.pocket(built.features) + built.bands.flat_map(band => tool_for(band.subject))
}

proof fn column_is_joined(built: Lane, x: Int, y: Int, tools: [Subject]) {
  require is_open(built, x, tools), not is_solid(built, x, y)
  decreases (y - gate.y).abs()
  claim can_bring(built, x, y, tools) == can_bring(built, x, gate.y, tools)

  if y < gate.y {
    column_is_joined(built, x, y + 1, tools)
    neighbors_are_joined(built, Point { x, y }, Point { x, y: y + 1 }, tools)
  } else if y > gate.y {
    column_is_joined(built, x, y - 1, tools)
    neighbors_are_joined(built, Point { x, y }, Point { x, y: y - 1 }, tools)
  }
}

proof fn neighbors_are_joined(built: Lane, square: Point, next: Point, tools: [Subject]) {
  spec here = built.cell(square.x, square.y).ground
  spec there = built.cell(next.x, next.y).ground

  require touches(square, next)
  require can_tread(here, tools), here is not :door, can_tread(there, tools), there is not :door

  claim can_bring(built, square.x, square.y, tools) == can_bring(built, next.x, next.y, tools)

  if can_bring(built, square.x, square.y, tools) {
    route.takes_step(built, square.x, square.y, heading(square, next), tools)
  } else if can_bring(built, next.x, next.y, tools) {
    route.takes_step(built, next.x, next.y, heading(next, square), tools)
  }
}

spec fn heading(from: Point, to: Point) -> Direction {
  (dx, dy) = (to.x - from.x, to.y - from.y)
  if dx > 0 { :east } else if dx < 0 { :west } else if dy > 0 { :south } else { :north }
}

proof fn open_columns_are_crossed(built: Lane, west: Int, x: Int, tools: [Subject]) {
  require 0 <= west <= x, can_approach(built, west, tools)
  require every column in west..x + 1 { is_open(built, column, tools) }
  decreases x - west
  claim every y in 0..height { is_solid(built, x, y) or can_bring(built, x, y, tools) }

  if x > west {
    open_columns_are_crossed(built, west, x - 1, tools)
    route.takes_step(built, x - 1, gate.y, :east, tools)
  } else if x > 0 {
    prove every y in max_verge..height - max_verge {
      if can_bring(built, x - 1, y, tools) and built.cell(x - 1, y).ground is not :door {
        can_bring(built, x, gate.y, tools)
      }
    } by {
      route.takes_step(built, x - 1, y, :east, tools)
      column_is_joined(built, x, y, tools)
    }
  }
}

proof fn open_ground_leads_on(before: Lane, after: Lane, tools: [Subject]) {
  spec west = before.columns.size

  require leads_on(before, tools), is_extension(after, before)
  require every x in west..after.columns.size { is_open(after, x, tools) }

  claim leads_on(after, tools)
  claim every x in west..after.columns.size {
    every y in 0..height { is_solid(after, x, y) or can_bring(after, x, y, tools) }
  }

  route.routes_are_kept(before, after, [])
  prove every x in west..after.columns.size {
    every y in 0..height {
      is_solid(after, x, y) or (can_bring(after, x, y, tools) and can_reach(after, x, y))
    }
  } by {
    open_columns_are_crossed(after, west, x, tools)
  }

  prove can_bring(after, after.columns.size - 1, gate.y, tools)
}

proof fn tunnel_is_joined(built: Lane, band: Band, dug: Tunnel, at: Int, tools: [Subject]) {
  require has_tunnel(built, band, dug), 0 <= at < dug.squares.size
  decreases at

  spec square = dug.squares[at]
  spec is_start_reached = can_bring(built, dug.squares[0].x, dug.squares[0].y, tools)
  claim can_bring(built, square.x, square.y, tools) == is_start_reached

  if dug.squares[..at].find_where(other => touches(square, other)) is some(earlier) {
    tunnel_is_joined(built, band, dug, earlier, tools)
    neighbors_are_joined(built, square, dug.squares[earlier], tools)
  }
}

spec fn can_explore(built: Lane, band: Band, tools: [Subject]) -> Bool {
  every x in band.west..band.east {
    every y in 0..height {
      built.cell(x, y).ground is :rock
        or (built.cell(x, y).ground is :tunnel and can_bring(built, x, y, tools))
    }
  }
}

proof fn tunnel_is_explored(built: Lane, band: Band, dug: Tunnel, row: Int, tools: [Subject]) {
  require has_tunnel(built, band, dug), band.west < band.east
  require built.cell(band.west, row).ground is :tunnel
  require can_bring(built, band.west - 1, row, tools),
    built.cell(band.west - 1, row).ground is not :door
  claim can_explore(built, band, tools)

  route.takes_step(built, band.west - 1, row, :east, tools)
  prove every at, square in dug.squares {
    can_bring(built, square.x, square.y, tools)
      == can_bring(built, dug.squares[0].x, dug.squares[0].y, tools)
  } by {
    tunnel_is_joined(built, band, dug, at, tools)
  }
}

// She can bring those tools to its east end on any open row, so it doesn't matter where a mouth is.
spec fn ends_in_clearing(built: Lane, tools: [Subject]) -> Bool {
  built.columns.size > 0 and is_all_reachable(built) and every y in max_verge..height - max_verge {
    can_bring(built, built.columns.size - 1, y, tools)
  }
}

proof fn maze_leads_on(before: Lane, after: Lane, band: Band, tools: [Subject]) {
  require ends_in_clearing(before, tools), is_extension(after, before), is_maze(after, band)
  require band.west == before.columns.size, band.east == after.columns.size
  require every x in band.west..band.east {
    every y in 0..height { after.cell(x, y).item is none }
  }

  claim leads_on(after, tools)

  route.routes_are_kept(before, after, [])
  prove every dug: Tunnel {
    every row in max_verge..height - max_verge {
      if has_tunnel(after, band, dug) and after.cell(band.west, row).ground is :tunnel {
        can_explore(after, band, tools)
      }
    }
  } by {
    tunnel_is_explored(after, band, dug, row, tools)
  }

  prove every x in band.west..band.east {
    every y in 0..height { is_solid(after, x, y) or can_reach(after, x, y) }
  } by {
    route.brings_fewer(after, x, y, tools, [])
  }
}

proof fn tool_is_brought(before: Lane, after: Lane, spot: Point, tool: Subject, tools: [Subject]) {
  require leads_on(before, tools), is_extension(after, before)
  require every x in before.columns.size..after.columns.size { is_open(after, x, []) }
  require before.columns.size < spot.x, spot.x == after.columns.size - 2
  require max_verge <= spot.y < height - max_verge, after.cell(spot.x, spot.y).item == :tool(tool)
  claim ends_in_clearing(after, tools + [tool])

  open_ground_leads_on(before, after, tools)
  route.takes_step(after, spot.x - 1, spot.y, :east, tools)
  open_columns_are_crossed(after, spot.x + 1, spot.x + 1, tools + [tool])
}

proof fn fewer_are_brought(built: Lane, tools: [Subject], fewer: [Subject]) {
  require ends_in_clearing(built, tools), every tool in fewer { tools.has(tool) }
  claim ends_in_clearing(built, fewer)

  prove every y in max_verge..height - max_verge {
    can_bring(built, built.columns.size - 1, y, fewer)
  } by {
    route.brings_fewer(built, built.columns.size - 1, y, tools, fewer)
  }
}

proof fn prizes_block_nothing(before: Lane, after: Lane, tools: [Subject]) {
  require ends_in_clearing(before, tools), is_strewn(after, before)
  claim ends_in_clearing(after, tools)

  route.routes_are_kept(before, after, [])
}

proof fn inn_is_reached(before: Lane, after: Lane, tools: [Subject]) {
  spec x = before.columns.size

  require ends_in_clearing(before, tools), is_built_on(after, before)
  require after.cell(x, gate.y).ground is :door, is_settled(before), after.nests == before.nests

  claim route.is_passable(after)

  route.routes_are_kept(before, after, [])
  route.takes_step(after, x - 1, gate.y, :east, [])
}
