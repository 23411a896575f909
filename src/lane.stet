// The map of one walk: a grid from her gate in the west to the inn's door in the east.
part lane_rules

import ./things { Feature, Subject }

pub const height = 15

// How far she can be from a place, and still be near it.
const near_distance = 4

pub data Point { x: Int, y: Int }

pub table Direction | dx: Int | dy: Int {
  east              | 1       | 0
  north             | 0       | -1
  south             | 0       | 1
  west              | -1      | 0
}

pub fn Point.toward(self, direction: Direction, distance: Int = 1) -> Point {
  Point { x: @x + distance * direction.dx, y: @y + distance * direction.dy }
}

pub fn Point.distance(self, other: Point) -> Int { (@x - other.x).abs() + (@y - other.y).abs() }

pub const gate = Point { x: 0, y: height / 2 }

// A tool is known by the obstacle that it's for.
pub type Footing = open | needs_tool(Subject) | solid

pub table Ground | footing: Footing     | place: Subject? {
  nothing        | :solid               | none
  grass          | :open                | none
  shallows       | :open                | :puddle
  deeps          | :needs_tool(:puddle) | :puddle
  hedge          | :needs_tool(:hedge)  | :hedge
  stubble        | :open                | :hedge
  mound          | :open                | :molehill
  rock           | :solid               | :molehill
  tunnel         | :open                | :molehill
  inn            | :solid               | none
  door           | :open                | none
}

pub fn Ground.admits(self, tools: [Subject]) -> Bool {
  match @footing {
    :open => true
    :needs_tool(subject) => tools.has(subject)
    :solid => false
  }
}

pub type Item = tool(Subject) | prize(Subject)

pub data Cell { ground: Ground, item: Item? = none }

// The columns from `west` up to `east` hold one obstacle, such as one lake of three.
pub data Band { subject: Subject, west: Int, east: Int }

pub fn Band.contains(self, point: Point) -> Bool { @west <= point.x < @east }

// A square that a dangerous thing strikes once in every `period` turns.
pub data Hazard { source: Subject, period: Int, offset: Int } where period >= 3

fn Hazard.can_strike_with(self, other: Hazard) -> Bool {
  claim result or @never_strikes_with(other)

  @period != other.period or @offset.floor_mod(@period) == other.offset.floor_mod(@period)
}

pub data Lane {
  features: List<Feature>,
  columns: List<[Cell; height]> = [],
  bands: List<Band> = [],
  hazards: Map<Point, Hazard> = Map(),
  nests: List<Point> = [],  // where the geese start
}

pub fn Lane.width(self) -> Size { @columns.size }

pub fn Lane.contains(self, point: Point) -> Bool {
  0 <= point.x < @width() and 0 <= point.y < height
}

// There's nothing beyond the edges.
pub fn Lane.at(self, point: Point) -> Cell {
  if @contains(point) { @columns[point.x][point.y] } else { Cell { ground: :nothing } }
}

// The same, for claims, whose numbers can be of any size.
pub spec fn Lane.cell(self, x: Int, y: Int) -> Cell {
  if 0 <= x < @columns.size and 0 <= y < height {
    @columns[x][y]
  } else {
    Cell { ground: :nothing }
  }
}

// This is the earlier lane, with that cell at that point.
pub spec fn Lane.is_with_cell(self, earlier: Lane, point: Point, cell: Cell) -> Bool {
  @columns.size == earlier.columns.size and every x: Int {
    every y: Int {
      @cell(x, y) == if x == point.x and y == point.y { cell } else { earlier.cell(x, y) }
    }
  }
}

pub spec fn Lane.is_with_ground(self, earlier: Lane, point: Point, ground: Ground) -> Bool {
  @is_with_cell(earlier, point, Cell { ..earlier.cell(point.x, point.y), ground })
}

pub fn Lane.set_ground(edit self, point: Point, ground: Ground) {
  claim @is_with_ground(old self, point, ground)
  claim every subject: Subject { @prizes_left(subject) == (old self).prizes_left(subject) }
  claim every tool: Subject { @tools_lying(tool) == (old self).tools_lying(tool) }

  @columns[point.x][point.y].ground = ground
}

pub fn Lane.set_item(edit self, point: Point, item: Item?) {
  claim @is_with_cell(old self, point, Cell { ..(old self).cell(point.x, point.y), item })
  claim every subject: Subject {
    @prizes_left(subject)
      == (old self).prizes_left(subject)
        + Int(item == :prize(subject))
        - Int((old self).cell(point.x, point.y).item == :prize(subject))
  }

  claim every tool: Subject {
    @tools_lying(tool)
      == (old self).tools_lying(tool)
        + Int(item == :tool(tool))
        - Int((old self).cell(point.x, point.y).item == :tool(tool))
  }

  @columns[point.x][point.y].item = item
}

pub fn points_between(west: Int, east: Int) -> List<Point> {
  claim every point: Point {
    result.has(point) == (west <= point.x < east and 0 <= point.y < height)
  }

  claim result.all_distinct(point => point)

  var points = List<Point>()
  for x in west..east {
    for y in 0..height {
      invariant every point: Point {
        points.has(point)
          == (west <= point.x <= x and 0 <= point.y < if point.x == x { y } else { height })
      }

      points.push(Point { x, y })
    }
  }

  points
}

pub fn Lane.points(self) -> List<Point> { points_between(0, @width()) }

// The thing as this lane has it, or the plain truth if it has no such thing.
pub spec fn Lane.form_of(self, subject: Subject) -> Feature {
  @features.first_where(feature => feature.subject == subject) else Feature { subject }
}

pub fn Lane.feature(self, subject: Subject) -> Feature {
  claim result == @form_of(subject)

  @features.first_where(feature => feature.subject == subject)
    else panic("all that's in a lane comes from its features")
}

pub fn Lane.is_home(self, place: Subject) -> Bool { @features.any(thing => thing.home == place) }

pub fn Lane.band_at(self, point: Point) -> Band {
  @bands.first_where(band => band.contains(point))
    else panic("every square of an obstacle is in its band")
}

// The closest place that's near that point. Of two that are as close, it's the earlier subject.
pub fn Lane.place_near(self, point: Point) -> Subject? {
  claim @is_whereabouts(point, result)

  var closest: (Int, Subject)? = none
  squares = points_between(point.x - near_distance, point.x + near_distance + 1)
  for at, square in squares {
    invariant @is_closest_of(squares[..at], point, closest)

    place = @at(square).ground.place else continue
    distance = square.distance(point)
    if distance > near_distance { continue }
    if closest is some((least, rival)) and (least, Int(rival)) <= (distance, Int(place)) {
      continue
    }

    closest = (distance, place)
  }

  closest?.1
}

// Leaves the square as it is if that hazard could strike in the same turn as one next to it.
pub fn Lane.add_hazard(edit self, point: Point, hazard: Hazard) {
  claim if (old self).has_staggered_hazards() { @has_staggered_hazards() }
  claim if (old self).has_no_untold_danger() and @form_of(hazard.source).danger > 0 {
    @has_no_untold_danger()
  }

  for way in Direction.all {
    if @hazards.get(point.toward(way)) is some(other) and hazard.can_strike_with(other) { return }
  }

  @hazards[point] = hazard
}

// What strikes that square at the end of that turn, if anything does.
pub fn Lane.hazard_at(self, point: Point, turn: Size) -> Subject? {
  hazard = try @hazards.get(point)
  if (turn + hazard.offset) % hazard.period == 0 { hazard.source } else { none }
}

// A spoon fits in her pocket. Once it's an oar it doesn't, and she has to find it.
pub spec fn pocket(features: [Feature]) -> [Subject] {
  features.filter(thing => thing.subject.has_tool and thing.size == 0).map(thing => thing.subject)
}

pub fn Lane.pocket_tools(self) -> List<Subject> {
  claim result == pocket(@features)

  @features
    .filter(feature => feature.subject.has_tool and feature.size == 0)
    .map(feature => feature.subject)
}
