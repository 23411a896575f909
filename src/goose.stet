// A goose chases her, rears up over some squares, strikes them a turn later, and is then winded.
import ./lane { Direction, Lane, Point }
import ./things { Feature }

const eyesight = 6
const winded_turns = 2

// A throw winds it for that turn and the next three.
const reeling_turns = 4

pub type Mood = grazing | chasing | rearing(List<Point>) | winded(turns_left: Int)

// Its body is a square, with `corner` at the north-west. It flees when its pluck runs out.
pub data Goose { feature: Feature, corner: Point, pluck: Int, mood: Mood = :grazing }

pub fn span(feature: Feature) -> Int { 1 + feature.size }

pub fn Goose.new(feature: Feature, corner: Point) -> Goose {
  Goose { feature, corner, pluck: 2 + 3 * feature.size }
}

// The square of its body that's nearest to the point.
fn Goose.nearest_to(self, point: Point) -> Point {
  extent = span(@feature) - 1
  Point {
    x: point.x.clamp(@corner.x, @corner.x + extent),
    y: point.y.clamp(@corner.y, @corner.y + extent),
  }
}

pub fn Goose.distance(self, point: Point) -> Int { @nearest_to(point).distance(point) }

pub spec fn Goose.stands_on(self, x: Int, y: Int) -> Bool {
  @corner.x <= x <= @corner.x + @feature.size and @corner.y <= y <= @corner.y + @feature.size
}

pub fn Goose.covers(self, point: Point) -> Bool {
  claim result == @stands_on(point.x, point.y)

  @distance(point) == 0
}

pub fn Goose.threatens(self, point: Point) -> Bool { @mood is :rearing(marks) and marks.has(point) }

pub fn Goose.body(self) -> List<Point> {
  var squares = List<Point>()
  for dx in 0..span(@feature) {
    for dy in 0..span(@feature) { squares.push(Point { x: @corner.x + dx, y: @corner.y + dy }) }
  }

  squares
}

// A thrown tool has hit it, so it gives up any squares that it has marked.
pub fn Goose.reel(edit self) { @mood = :winded(reeling_turns) }

// If it was winded, it has neither moved nor reared, and has one turn less to wait.
pub spec fn Goose.has_rested_since(self, before: Goose) -> Bool {
  :winded(turns_left) = before.mood else return true
  @corner == before.corner
    and if turns_left > 1 {
      @mood is :winded(left) and left == turns_left - 1
    } else {
      @mood is :chasing
    }
}

// The goose a turn later. `flock` is all the geese, with this one among them.
pub fn Goose.after_turn(self, prey: Point, lane: Lane, flock: [Goose]) -> Goose {
  claim result.feature == @feature and result.pluck == @pluck and result.has_rested_since(self)

  // It never treads on her, which would hide her and any warning on her square.
  claim if not @stands_on(prey.x, prey.y) { not result.stands_on(prey.x, prey.y) }

  match @mood {
    :grazing if @distance(prey) > eyesight => self
    :rearing(_) => Goose { ..self, mood: :winded(winded_turns) }
    :winded(turns_left) if turns_left > 1 => Goose { ..self, mood: :winded(turns_left - 1) }
    :grazing | :winded(_) => Goose { ..self, mood: :chasing }
    :chasing => {
      var moved = if @can_reach(prey, lane) { self } else { @waddled(prey, lane, flock) }
      if moved.can_reach(prey, lane) { moved.mood = :rearing(moved.aim(prey)) }
      moved
    }
  }
}

// Danger lengthens its reach, but not through rock.
fn Goose.can_reach(self, prey: Point, lane: Lane) -> Bool {
  is_underground = lane.at(prey).ground is :tunnel or lane.at(@corner).ground is :tunnel
  @distance(prey) <= if is_underground { 1 } else { 1 + @feature.danger }
}

// A goose pecks where she stands. A large or dangerous one lunges through her, and heads her off.
fn Goose.aim(self, prey: Point) -> List<Point> {
  if @feature.size == 0 and @feature.danger == 0 { return [prey] }

  beak = @nearest_to(prey)
  line: Direction = if (beak.x - prey.x).abs() >= (beak.y - prey.y).abs() { :east } else { :south }
  length = 1 + @feature.danger
  var marks: List<Point> = [prey.toward(:east)]
  for along in -length..=length {
    marks.push_unique(Point { x: prey.x + along * line.dx, y: prey.y + along * line.dy })
  }

  marks
}

fn Goose.waddled(self, prey: Point, lane: Lane, flock: [Goose]) -> Goose {
  for way in Direction.all {
    moved = Goose { ..self, corner: @corner.toward(way) }
    if not 0 < moved.distance(prey) < @distance(prey) { continue }
    has_room = moved.body().all(square => @covers(square) or is_free(square, lane, flock))
    if has_room { return moved }
  }

  self
}

// Geese swim, but can't get through a hedge.
fn is_free(square: Point, lane: Lane, flock: [Goose]) -> Bool {
  ground = lane.at(square).ground
  (ground.footing is :open or ground is :deeps) and not flock.any(other => other.covers(square))
}
